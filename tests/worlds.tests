// Draws whole worlds, with every behavior and with extreme numbers.

import flock { Agent, Behavior, Lane, Obstacle, Place, Scene, Vector, View, vector }
import random { Rng }
import ./helpers { Kind, scene_of }

pub data World { agents: List<Agent<Kind>>, scene: Scene<Kind>, elapsed: Duration }

const extremes = [0.0, 5e-324, 1e-300, 1e-160, 1e-20, 1.0, 1e15]

// Draws a world's numbers. In half of all worlds, some of them are extreme.
type Dice { rng: Rng, wildness: F64, paths: List<List<Vector>> = [] }

fn Dice.amount(edit self) -> F64 {
  if @rng.chance(@wildness) {
    extremes[@rng.below(extremes.size)]
  } else {
    F64(@rng.below(60)) / 3.0
  }
}

fn Dice.point(edit self) -> Vector {
  vector(@amount().copysign(@rng.normal()), @amount().copysign(@rng.normal()))
}

fn Dice.kinds(edit self) -> List<Kind> { @rng.sample(Kind.all, @rng.below(4)) }

// A ranking has at most two paths, and may share one with the ranking that was drawn before it.
fn Dice.ranking(edit self) -> List<Behavior<Kind>> {
  @paths = copy @paths.last_items(1)
  List.filled_by(@rng.below(7), _ => @behavior())
}

// Behaviors often share a path's points, and so share an agent's place on them.
fn Dice.path(edit self) -> List<Vector> {
  if @paths.is_empty() or (@paths.size < 2 and @rng.chance(0.5)) {
    corners = List.filled_by(1 + @rng.below(4), _ => @point())
    @paths.push([vector(0.5, 0.5)] + corners)
  }

  @paths[@rng.below(@paths.size)]
}

fn Dice.behavior(edit self) -> Behavior<Kind> {
  weight = @amount()
  match @rng.below(17) {
    0 => Behavior.avoid_obstacles(@amount(), weight)
    1 => Behavior.stay_within(@point(), @point(), weight)
    2 => Behavior.separate(@amount(), weight)
    3 => Behavior.align(weight)
    4 => Behavior.cohere(weight)
    5 => Behavior.flee(@kinds(), @amount(), weight)
    6 => Behavior.flee_point(@point(), @amount(), weight)
    7 => Behavior.chase(@kinds(), weight)
    8 => Behavior.cruise(@rng.float(), weight)
    9 => Behavior.seek(@point(), weight)
    10 => Behavior.reach_goal(weight)
    11 => Behavior.give_way(@amount(), weight)
    12 => Behavior.give_way(@amount(), weight, to: @kinds())
    else => Behavior.follow_path(@path(), @amount(), @rng.chance(0.5), weight)
  }
}

fn Dice.agent(edit self, id: Int) -> Agent<Kind> {
  Agent {
    id,
    kind: Kind.all[@rng.below(3)],
    position: @point(),
    radius: if @rng.chance(0.5) { @amount() } else { 0.0 },
    velocity: @point(),
    max_speed: @amount(),
    max_force: @amount(),
    view: View {
      range: @amount(),
      degrees: F64(@rng.below(9) * 45),
      companions: @rng.below(9),
      rest_speed: @amount(),
    },
    goal: if @rng.chance(0.8) { @point() } else { none },
    group: if @rng.chance(0.8) { @rng.below(5) } else { none },
  }
}

fn Dice.place(edit self) -> Place {
  Place { leg: [0, 1, 2, 3, 4, 5, 1 << 56][@rng.below(7)], fraction: min(@amount() / 15.0, 1.0) }
}

pub fn any_world(seed: u32) -> World {
  var dice = Dice { rng: random.new(seed), wildness: if seed % 2 == 0 { 0.0 } else { 0.5 } }
  var scene = Scene { ..scene_of([]), join_distance: dice.amount() / 4.0 }
  scene.split_distance = scene.join_distance * 1.5
  for kind in Kind.all { scene.rankings[kind] = dice.ranking() }

  scene.obstacles.push(Obstacle.circle(dice.point(), dice.amount()))
  scene.obstacles.push(Obstacle.wall(dice.point(), dice.point(), dice.amount()))
  var agents = List.filled_by(dice.rng.below(50), i => dice.agent((i - 25) * (1 << 58)))

  // Some agents are partway along their paths, and some have a made-up place and lane.
  for i, stepped in flock.step(agents, scene, 0s).agents {
    if dice.rng.chance(0.7) { agents[i].progress = stepped.progress }
    if edit agents[i].progress is some(progress) and dice.rng.chance(0.5) {
      progress.first.place = dice.place()
      progress.first.lane = Lane { offset: dice.point().x, slack: dice.amount() }
    }
  }

  elapsed = [0s, 1us, 16ms, 1s, Duration.from_ms(Int.max_value())][dice.rng.below(5)]
  scene.least_size = dice.rng.below(5)
  World { agents, scene, elapsed }
}
