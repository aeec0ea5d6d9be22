import math { tau }
import random
import ./agents { View }
import ./tree { Entry }

fn watcher(position: Vector, velocity: Vector, degrees: F64) -> Agent<Int> {
  view = View { range: 0.0, degrees }
  Agent { id: 0, kind: 0, position, velocity, max_speed: 1.0, max_force: 1.0, view }
}

// The ids that a search finds among some points, each of whose id is its position in the list.
fn seen(agent: Agent<Int>, points: [Vector], range: F64, count: Size) -> List<Int> {
  entries = List.filled_by(points.size, id => Entry { position: points[id], id, slot: id })
  trees = [0, 1].map(part => Tree.new(entries.filter(entry => entry.id % 2 == part)))
  Sight.of(agent).nearest(trees, [0, 1], range, count).map(neighbor => neighbor.id).sorted()
}

// The same, by measuring the distance and the angle to every point.
fn plainly_seen(agent: Agent<Int>, points: [Vector], range: F64, count: Size) -> List<Int> {
  var visible = List<(F64, Int)>()
  for id, point in points {
    offset = point - agent.position
    angle = agent.velocity.cross(offset).atan2(agent.velocity.dot(offset)).abs().to_degrees()
    is_in_view =
      agent.velocity == zero or offset == zero or angle <= agent.view.degrees / 2.0 + 1e-8
    if id != agent.id and is_in_view and offset.length() <= range {
      visible.push((offset.length(), id))
    }
  }

  visible.sorted_by(pair => pair).first_items(count).map(((_, id)) => id).sorted()
}

test "the field of view includes its edges, and an agent at rest sees all around" {
  around = [
    zero,
    vector(1.0, 0.0),
    vector(1.0, 1.0),
    vector(0.0, -1.0),
    vector(-1.0, 1.0),
    vector(-1.0, 0.0),
  ]
  east = vector(2.0, 0.0)
  expect seen(watcher(zero, east, 0.0), around, 9.0, 9) == [1]
  expect seen(watcher(zero, east, 90.0), around, 9.0, 9) == [1, 2]
  expect seen(watcher(zero, east, 180.0), around, 9.0, 9) == [1, 2, 3]
  expect seen(watcher(zero, east, 270.0), around, 9.0, 9) == [1, 2, 3, 4]
  expect seen(watcher(zero, east, 360.0), around, 1.0, 9) == [1, 3, 5]
  expect seen(watcher(zero, zero, 10.0), around, 9.0, 9) == [1, 2, 3, 4, 5]
}

// Whole coordinates in a small area make for many ties, piles and agents on the edge of the view.
test "a search finds what looking at every agent does" (seed: u32) {
  var rng = random.new(seed)
  side = 1 + rng.below(30)
  points =
    List.filled_by(1 + rng.below(200), _ => vector(F64(rng.below(side)), F64(rng.below(side))))
  for _ in 0..10 {
    velocity = vector(F64(rng.below(5) - 2), F64(rng.below(5) - 2))
    agent = watcher(points[0], velocity, F64(rng.below(25) * 15))
    (range, count) = (F64(rng.below(40)), rng.below(20))
    expect seen(agent, points, range, count) == plainly_seen(agent, points, range, count)
  }
}

// The views close in on each width at which a view changes its shape, down to the last bit.
test "widening a view never hides an agent that was in it" (seed: u32) {
  var rng = random.new(seed)
  widths = List.filled_by(120, i => {
    (middle, offset) = (F64(i % 3 * 180), F64(10).pow(2.0 - 16.0 * rng.float()))
    if i % 3 == 0 or (i % 3 == 1 and rng.chance(0.5)) { middle + offset } else { middle - offset }
  })

  // The others are dead ahead, abeam, dead behind and anywhere.
  ahead = vector(rng.normal(), rng.normal())
  turns = [0.0, 0.25, 0.5, 0.75] + List.filled_by(20, _ => rng.float())
  points = [zero] + turns.map(turn => ahead.rotate(vector((turn * tau).cos(), (turn * tau).sin())))

  // With this width, the margin at each edge just closes the blind spot.
  closing = 360.0 - (2.0 * edge_margin).to_degrees()
  var narrower: List<Int> = [1]
  for degrees in (widths + [0.0, 180.0, closing, 360.0]).sorted_by(width => width) {
    wider = seen(watcher(zero, ahead * 3.0, degrees), points, 99.0, 99)
    expect narrower.all(id => wider.has(id))
    narrower = wider
  }
}
