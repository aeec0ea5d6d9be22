// Steps large crowds, in the layouts that would make a naive search quadratic, and prints how long
// each step took. An argument sets the number of agents.

import flock { Agent, Behavior, Scene, View, vector }
import random

type Layout =
  | spread
  | pile
  | dense
  | line
  | facing_away
  | many_kinds
  | bodies
  | few_giants
  | pile_of_bodies
  | two_sizes_nearly_piled
  | scattered_strays
  | strays_around_pile
  | pile_of_strays

// Agents of this kind have bodies, and give way.
const with_bodies = 1000

fn radius_in(layout: Layout, id: Int, count: Size, side: F64) -> F64 {
  match layout {
    :spread | :pile | :dense | :line | :facing_away | :many_kinds => 0.0
    :scattered_strays | :strays_around_pile | :pile_of_strays => 0.0
    :bodies | :pile_of_bodies => 0.5 + F64(id % 1009) / 1000.0
    :few_giants => if id % (count / 20 + 1) == 0 { side / F64(3 + id % 11) } else { 0.5 }
    :two_sizes_nearly_piled => if id < count / 2 { 0.5 } else { 1.0 }
  }
}

fn least_size_in(layout: Layout, count: Size) -> Size {
  match layout {
    :scattered_strays | :strays_around_pile => 5
    :pile_of_strays => count / 2
    else => 1
  }
}

fn agents_in(layout: Layout, count: Size) -> List<Agent<Int>> {
  var rng = random.new(1)
  side = F64(count).sqrt() * 4.0
  List.filled_by(count, id => {
    (x, y) = (rng.float(), rng.float())
    position = match layout {
      :spread | :many_kinds | :bodies | :few_giants => vector(x, y) * side
      :pile | :pile_of_bodies => vector(0.0, 0.0)
      :two_sizes_nearly_piled => vector(x, y) * 1e-20
      :dense => vector(x, y)
      :scattered_strays => vector(x, y) * side * 2.0
      :strays_around_pile => vector(x - 0.5, y - 0.5) * side * F64(id % 2 * 100)
      :pile_of_strays => vector(x, y) + vector(if id % 3 == 0 { side } else { 0.0 }, 0.0)
      :line | :facing_away => vector(F64(id) * 3.0, 0.0)
    }

    radius = radius_in(layout, id, count, side)
    Agent {
      id,
      kind: if radius > 0.0 { with_bodies } else if layout == :many_kinds { id % 1000 } else { 0 },
      position,
      radius,
      velocity: if layout == :facing_away {
        vector(0.0, 5.0)
      } else {
        vector(rng.normal(), rng.normal())
      },
      max_speed: 10.0,
      max_force: 20.0,
      view: if layout == :facing_away {
        View { range: 1e9, degrees: 90.0 }
      } else {
        View { range: 30.0, degrees: 270.0 }
      },
    }
  })
}

fn main() {
  count = if Env.args() is [argument] {
    argument.to_int() else panic("not a count")
  } else {
    50_000
  }

  ranking: List<Behavior<Int>> = [
    Behavior.separate(4.0),
    Behavior.align(),
    Behavior.cohere(),
    Behavior.cruise(0.7),
  ]
  var rankings = Map.of(List.filled_by(1000, kind => kind), kind => (kind, ranking))
  rankings[with_bodies] = [Behavior<Int>.give_way(0.5)] + ranking[1..]
  var scene = Scene { rankings, join_distance: 5.0, split_distance: 8.0 }
  for layout in Layout.all {
    scene.least_size = least_size_in(layout, count)

    // A step of no time leaves a pile as it is, so that one is timed too.
    start = Clock.monotonic()
    agents = flock.step(agents_in(layout, count), scene, 0s).agents
    middle = Clock.monotonic()
    step = flock.step(agents, scene, 16ms)
    times = "{middle - start} and {Clock.monotonic() - middle}"
    touching = step.touching.count(id => id is not none)
    Console.print("{layout.name}: {step.groups.size} groups and {touching} touching in {times}")

    if step.groups.flat_map(group => group.members).sorted() != agents.map(agent => agent.id) {
      panic("the groups don't have every agent once")
    }

    if step.groups.any(group => group.members.size < scene.least_size) {
      panic("a group is too small")
    }

    if step.agents.any(agent => not (agent.velocity.length() <= 10.000001)) {
      panic("an agent is too fast")
    }
  }
}
