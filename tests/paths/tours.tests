// Two paths that come back near themselves, and what an agent's trip along one passed.

import flock { Vector }
import ../helpers { Frame, is_near, points }

pub const tour = points([(0, 0), (50, 0), (50, 50), (0, 50), (0, 0)])
pub const block = points([(0, 0), (60, 0), (60, 40), (20, 40), (20, 0), (100, 0)])

// Lists one of the stops each time that an agent comes within 8 of it.
pub fn passes(frames: [Frame], stops: [Vector], slot: Size = 0) -> List<Vector> {
  var passed = stops.filter(stop => is_near(frames[0].before[slot].position, stop, 8.0))
  for frame in frames {
    for stop in stops {
      was_near = is_near(frame.before[slot].position, stop, 8.0)
      if is_near(frame.agents[slot].position, stop, 8.0) and not was_near { passed.push(stop) }
    }
  }

  passed
}

// Whether the first agent is at a point from 60 seconds on.
pub fn stays_at(frames: [Frame], point: Vector) -> Bool {
  frames[frames.size - 1].time >= 60s
    and frames.all(frame => frame.time < 60s or is_near(frame.agents[0].position, point, 2.1))
}
