import flock { Agent, Behavior, Obstacle, Scene, Steering, Step, Vector, View, vector }
import random { Rng }

pub type Kind = fish | shark | crab

// An agent whose force can bring it from rest to full speed in half a second.
pub fn fish(id: Int, x: F64, y: F64, velocity: Vector = vector(0.0, 0.0)) -> Agent<Kind> {
  position = vector(x, y)
  Agent {
    id,
    kind: :fish,
    position,
    velocity,
    max_speed: 10.0,
    max_force: 20.0,
    view: View { range: 30.0 },
  }
}

pub fn shark(id: Int, x: F64, y: F64, velocity: Vector = vector(0.0, 0.0)) -> Agent<Kind> {
  Agent { ..fish(id, x, y, velocity), kind: :shark }
}

// A person on foot, in meters. It's of the kind `fish`, so that it gets the ranking in `scene_of`.
pub fn walker(id: Int, x: F64, y: F64, range: F64 = 8.0) -> Agent<Kind> {
  Agent { ..fish(id, x, y), radius: 0.25, max_speed: 1.4, max_force: 3.0, view: View { range } }
}

// A scene in which the fish have the given ranking, and the other kinds coast.
pub fn scene_of(ranking: [Behavior<Kind>], obstacles: [Obstacle] = []) -> Scene<Kind> {
  Scene {
    rankings: Map.of_pairs([(Kind.fish, copy ranking), (:shark, []), (:crab, [])]),
    obstacles,
    join_distance: 5.0,
  }
}

// A scene in which the fish only follow a path.
pub fn following(path: [Vector], width: F64 = 4.0, is_loop: Bool = false) -> Scene<Kind> {
  scene_of([Behavior.follow_path(path, width, is_loop)])
}

// Has a test try both rankings of two behaviors.
pub fn in_either_order(a: Behavior<Kind>, b: Behavior<Kind>) -> List<Behavior<Kind>> {
  if each(true, false) { [a, b] } else { [b, a] }
}

// How the first of the agents is steered in one short step.
pub fn first_steering(agents: [Agent<Kind>], scene: Scene<Kind>) -> Steering {
  flock.step(agents, scene, 20ms).steering[0]
}

// A scene that's being run. Loop over it to see each step, or call `ending` to skip to the last.
pub data Run {
  agents: List<Agent<Kind>>,
  scene: Scene<Kind>,
  total: Duration,
  elapsed: Duration,
  time: Duration = 0s,
}

// One step of a run. The time is at its end, and `before` has the agents that went into it.
pub data Frame {
  time: Duration,
  before: List<Agent<Kind>>,
  agents: List<Agent<Kind>>,
  steering: List<Steering>,
  touching: List<Int?>,
}

// Runs a scene in steps of the elapsed time, until they add up to the total.
pub fn run(
  agents: [Agent<Kind>],
  scene: Scene<Kind>,
  total: Duration,
  elapsed: Duration = 20ms,
) -> Run {
  Run { agents, scene, total, elapsed }
}

pub Run is Iterator {
  fn next(edit self) -> Frame? fails flock.Problem {
    if @time >= @total { return none }

    Step { agents, steering, touching, .. } = flock.step(@agents, @scene, @elapsed)
    @time += @elapsed
    Frame { time: @time, before: replace(edit @agents, agents), agents, steering, touching }
  }
}

// Takes all of the steps, and returns the agents as they end.
pub fn Run.ending(take self) -> List<Agent<Kind>> {
  @ending_with(_ => {})
}

// The same, with a check of each step on the way.
pub fn Run.ending_with(take self, check: fn(Frame)) -> List<Agent<Kind>> {
  while @next() is some(frame) { check(frame) }
  @agents
}

// Takes one step, for a test that's waiting for something to happen before the time is up.
pub fn Run.wait(edit self) -> Frame {
  frame = @next() else panic("the run is over")
  expect frame.time < @total
  frame
}

pub fn is_near(a: Vector, b: Vector, tolerance: F64 = 1e-9) -> Bool {
  (a - b).length() <= tolerance
}

pub fn points(pairs: [(Int, Int)]) -> List<Vector> { pairs.map(((x, y)) => vector(F64(x), F64(y))) }

pub fn direction_at(radians: F64) -> Vector { vector(radians.cos(), radians.sin()) }

pub fn between(edit rng: Rng, low: F64, high: F64) -> F64 { low + rng.float() * (high - low) }

pub fn any_point(edit rng: Rng) -> Vector { vector(rng.normal(), rng.normal()) * 6.0 }

// Draws a number from 10 to the power of `low`, up to 10 to the power of `high`.
pub fn any_power_of_ten(edit rng: Rng, low: F64, high: F64) -> F64 {
  F64(10).pow(between(edit rng, low, high))
}

// The least clearance that README.md asks for giving way, with this many behaviors in the ranking.
pub fn clearance_for(agent: Agent<Kind>, seconds: F64, behaviors: Size) -> F64 {
  (speed, force) = (agent.max_speed, agent.max_force)
  8.0 * seconds * min(force * seconds, speed * F64(behaviors)) + speed * speed / force / 64.0
}

// Cuts the line from one point to another into walls of equal length.
pub fn pieces(start: Vector, end: Vector, count: Size) -> List<Obstacle> {
  corners = List.filled_by(count + 1, i => start.mix(end, F64(i) / F64(count)))
  List.filled_by(count, i => Obstacle.wall(corners[i], corners[i + 1]))
}

// The same line, with each leg cut into parts.
pub fn divided(path: [Vector], parts: Int) -> List<Vector> {
  List.filled_by((path.size - 1) * parts, i => {
    path[i / parts].mix(path[i / parts + 1], F64(i % parts) / F64(parts))
  }) + path.last_items(1)
}

// Whether the first agent comes near each of the points, in their order.
pub fn visits(frames: [Frame], stops: [Vector], tolerance: F64) -> Bool {
  var reached = 0
  for frame in frames {
    if reached < stops.size and is_near(frame.agents[0].position, stops[reached], tolerance) {
      reached += 1
    }
  }

  reached == stops.size
}
