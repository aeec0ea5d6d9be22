// Tries the rules in NOTES.md on whole steps, with every behavior and with extreme numbers.

import flock { Agent, Behavior, Lane, Obstacle, Place, Scene, Vector, View, vector }
import random { Rng }
import ./helpers { Kind, fish, scene_of }

type World { agents: List<Agent<Kind>>, scene: Scene<Kind>, elapsed: Duration }

const extremes = [0.0, 5e-324, 1e-300, 1e-160, 1e-20, 1.0, 1e15]

// Draws a world's numbers. In half of all worlds, some of them are extreme.
type Dice { rng: Rng, wildness: F64, paths: List<List<Vector>> = [] }

fn Dice.amount(edit self) -> F64 {
  if @rng.chance(@wildness) {
    extremes[@rng.below(extremes.size)]
  } else {
    F64(@rng.below(60)) / 3.0
  }
}

fn Dice.point(edit self) -> Vector {
  vector(@amount().copysign(@rng.normal()), @amount().copysign(@rng.normal()))
}

fn Dice.kinds(edit self) -> List<Kind> { @rng.sample(Kind.all, @rng.below(4)) }

// A ranking has at most two paths, and may share one with the ranking that was drawn before it.
fn Dice.ranking(edit self) -> List<Behavior<Kind>> {
  @paths = copy @paths.last_items(1)
  List.filled_by(@rng.below(7), _ => @behavior())
}

// Behaviors often share a path's points, and so share an agent's place on them.
fn Dice.path(edit self) -> List<Vector> {
  if @paths.is_empty() or (@paths.size < 2 and @rng.chance(0.5)) {
    corners = List.filled_by(1 + @rng.below(4), _ => @point())
    @paths.push([vector(0.5, 0.5)] + corners)
  }

  @paths[@rng.below(@paths.size)]
}

fn Dice.behavior(edit self) -> Behavior<Kind> {
  weight = @amount()
  match @rng.below(17) {
    0 => Behavior.avoid_obstacles(@amount(), weight)
    1 => Behavior.stay_within(@point(), @point(), weight)
    2 => Behavior.separate(@amount(), weight)
    3 => Behavior.align(weight)
    4 => Behavior.cohere(weight)
    5 => Behavior.flee(@kinds(), @amount(), weight)
    6 => Behavior.flee_point(@point(), @amount(), weight)
    7 => Behavior.chase(@kinds(), weight)
    8 => Behavior.cruise(@rng.float(), weight)
    9 => Behavior.seek(@point(), weight)
    10 => Behavior.reach_goal(weight)
    11 => Behavior.give_way(@amount(), weight)
    12 => Behavior.give_way(@amount(), weight, to: @kinds())
    else => Behavior.follow_path(@path(), @amount(), @rng.chance(0.5), weight)
  }
}

fn Dice.agent(edit self, id: Int) -> Agent<Kind> {
  Agent {
    id,
    kind: Kind.all[@rng.below(3)],
    position: @point(),
    radius: if @rng.chance(0.5) { @amount() } else { 0.0 },
    velocity: @point(),
    max_speed: @amount(),
    max_force: @amount(),
    view: View {
      range: @amount(),
      degrees: F64(@rng.below(9) * 45),
      companions: @rng.below(9),
      rest_speed: @amount(),
    },
    goal: if @rng.chance(0.8) { @point() } else { none },
    group: if @rng.chance(0.8) { @rng.below(5) } else { none },
  }
}

fn Dice.place(edit self) -> Place {
  Place { leg: [0, 1, 2, 3, 4, 5, 1 << 56][@rng.below(7)], fraction: min(@amount() / 15.0, 1.0) }
}

fn any_world(seed: u32) -> World {
  var dice = Dice { rng: random.new(seed), wildness: if seed % 2 == 0 { 0.0 } else { 0.5 } }
  var scene = Scene { ..scene_of([]), join_distance: dice.amount() / 4.0 }
  scene.split_distance = scene.join_distance * 1.5
  for kind in Kind.all { scene.rankings[kind] = dice.ranking() }

  scene.obstacles.push(Obstacle.circle(dice.point(), dice.amount()))
  scene.obstacles.push(Obstacle.wall(dice.point(), dice.point(), dice.amount()))
  var agents = List.filled_by(dice.rng.below(50), i => dice.agent((i - 25) * (1 << 58)))

  // Some agents are partway along their paths, and some have a made-up place and lane.
  for i, stepped in flock.step(agents, scene, 0s).agents {
    if dice.rng.chance(0.7) { agents[i].progress = stepped.progress }
    if edit agents[i].progress is some(progress) and dice.rng.chance(0.5) {
      progress.first.place = dice.place()
      progress.first.lane = Lane { offset: dice.point().x, slack: dice.amount() }
    }
  }

  elapsed = [0s, 1us, 16ms, 1s, Duration.from_ms(Int.max_value())][dice.rng.below(5)]
  scene.least_size = dice.rng.below(5)
  World { agents, scene, elapsed }
}

fn at_most(x: F64, limit: F64) -> Bool { x <= limit * (1.0 + 1e-12) + 1e-20 }

test "force goes down the ranking, and no limit is broken" (seed: u32) {
  World { agents, scene, elapsed } = any_world(seed)
  step = flock.step(agents, scene, elapsed)
  for i, before in agents {
    (agent, steering) = (step.agents[i], step.steering[i])
    expect agent == Agent {
      ..before,
      position: agent.position,
      velocity: agent.velocity,
      group: agent.group,
      progress: agent.progress,
    }

    expect agent.position.is_finite()
    expect at_most(agent.velocity.length(), before.max_speed)
    expect at_most(steering.force.length(), before.max_force)

    // Within the speed limit, only the force changes the velocity.
    if before.velocity.length() <= before.max_speed {
      most_change = before.max_force * elapsed.float_seconds() + before.max_speed * 1e-12
      expect at_most((agent.velocity - before.velocity).length(), most_change)
    }

    var left = before.max_force
    for share in steering.shares {
      expect share.asked.is_finite() and share.granted == min(share.asked, left)
      left -= share.granted
    }

    if steering.dominant is some(dominant) {
      most = steering.shares[dominant.rank].granted
      expect most > 0.0 and steering.shares.all(share => share.granted <= most)
      expect scene.rankings.get(agent.kind) is some(ranking)
        and ranking[dominant.rank].need() == dominant.need
    } else {
      expect steering.force == vector(0.0, 0.0)
    }
  }
}

// A step refuses a NaN, so this also shows that none comes out.
test "a step accepts the agents that the last one returned, until one strays too far" (seed: u32) {
  World { agents, scene, elapsed } = any_world(seed)
  var now = copy agents
  for _ in 0..10 {
    now = flock.step(now, scene, elapsed).agents
    expect now.all(agent => agent.position.is_finite())
    now.retain(agent => agent.position.max_abs_component() <= 1e15)
  }
}

test "dropping the lowest behavior leaves the others' shares as they were" (seed: u32) {
  World { agents, scene, elapsed } = any_world(seed)
  var shorter = copy scene
  for kind, ranking in scene.rankings {
    shorter.rankings[kind] = ranking[..max(ranking.size - 1, 0)]
  }

  (full, cut) = (flock.step(agents, scene, elapsed), flock.step(agents, shorter, elapsed))
  for i, steering in cut.steering {
    expect steering.shares == full.steering[i].shares[..steering.shares.size]
  }
}

test "a rest speed opens a slow agent's view, and changes nothing else" (seed: u32) {
  World { agents, scene, elapsed } = any_world(seed)
  plain = agents.map(agent => {
    is_resting = agent.velocity.length() <= agent.view.rest_speed
    degrees = if is_resting { 360.0 } else { agent.view.degrees }
    Agent { ..agent, view: View { ..agent.view, degrees, rest_speed: 0.0 } }
  })

  var expected = flock.step(plain, scene, elapsed)
  for i, agent in agents { expected.agents[i].view = agent.view }
  expect flock.step(agents, scene, elapsed) == expected
}

test "every agent is in exactly one group" (seed: u32) {
  World { agents, scene, elapsed } = any_world(seed)
  groups = flock.step(agents, scene, elapsed).groups
  expect groups.flat_map(group => group.members).sorted() == agents.map(agent => agent.id).sorted()
  expect Set.of(groups.map(group => group.id)).size == groups.size
  expect groups.all(group => not group.members.is_empty())
}

test "no group mixes kinds, or is too small if its kind has a large enough chain" (seed: u32) {
  World { agents, scene, elapsed } = any_world(seed)
  kinds = Map.of(agents, agent => (agent.id, agent.kind))
  chains = flock.step(agents, Scene { ..scene, least_size: 1 }, elapsed).groups
  large = chains.filter(chain => chain.members.size >= scene.least_size)
  for group in flock.step(agents, scene, elapsed).groups {
    kind = kinds.get(group.members[0])
    expect group.members.all(id => kinds.get(id) == kind)
    if large.any(chain => kinds.get(chain.members[0]) == kind) {
      expect large.count(chain => chain.members.all(id => group.members.has(id))) == 1
    } else {
      expect chains.any(chain => chain.members == group.members)
    }
  }
}

test "the least size changes nobody's steering, motion or touching, step after step" (seed: u32) {
  World { agents, scene, elapsed } = any_world(seed)
  var plain = copy agents, counted = copy agents
  for _ in 0..3 {
    a = flock.step(plain, Scene { ..scene, least_size: 1 }, elapsed)
    b = flock.step(counted, Scene { ..scene, least_size: scene.least_size + 2 }, elapsed)
    expect a.steering == b.steering and a.touching == b.touching
    for i, agent in a.agents {
      expect b.agents[i] == Agent { ..agent, group: b.agents[i].group }
    }

    plain = a.agents.filter(agent => agent.position.max_abs_component() <= 1e15)
    counted = b.agents.filter(agent => agent.position.max_abs_component() <= 1e15)
  }
}

test "reordering the agents changes no motion and no group, to the last bit" (seed: u32) {
  World { agents, scene, elapsed } = any_world(seed)
  var shuffled = copy agents, rng = random.new(seed)
  rng.shuffle(edit shuffled)
  (a, b) = (flock.step(agents, scene, elapsed), flock.step(shuffled, scene, elapsed))
  expect a.agents == b.agents.sorted_by(agent => agent.id)
  expect a.groups == b.groups and a.formed == b.formed and a.splits == b.splits
  for i, agent in shuffled { expect b.touching[i] == a.touching[(agent.id >> 58) + 25] }
}

test "thousands of agents on one spot are one group" {
  pile = List.filled_by(3000, id => fish(id, 1.0, 1.0))
  step = flock.step(pile, scene_of([Behavior.separate(2.0), Behavior.cohere()]), 16ms)
  expect step.groups.size == 1
    and step.steering.all(steering => steering.dominant?.need == :separate)
}
