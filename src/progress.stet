// What an agent remembers of the paths that it's following.

import ./problems { is_amount }

// This has room for two paths and not a list of them, because an agent that owned memory would no
// longer be `Plain`, and callers' uses of `parallel.sort_by` or `copy_from` would stop compiling.
pub data Progress { first: Trip, second: Trip? = none }

// The path is a hash of its points, so that it's still known in a scene that's built afresh.
pub data Trip { path: u64, place: Place, lane: Lane = Lane {} }

// A place on a path, as a fraction of the way along one of its legs.
pub data Place { leg: Size, fraction: F64 }

// How far to the left of a path an agent means to be. Cutting a corner takes it out of its lane for
// a while, so the lane only moves over once the agent is further from it than the slack. With no
// slack, as on a straight path, the lane is wherever the agent is.
pub data Lane { offset: F64 = 0.0, slack: F64 = 0.0 }

pub fn Progress.is_in_range(self) -> Bool {
  @first.is_in_range() and (@second?.is_in_range() else true)
}

fn Trip.is_in_range(self) -> Bool {
  0.0 <= @place.fraction <= 1.0 and is_amount(@lane.offset.abs()) and is_amount(@lane.slack)
}

pub fn Progress.trip_on(self, path: u64) -> Trip? {
  if @first.path == path { return @first }
  if @second is some(trip) and trip.path == path { trip } else { none }
}

pub fn Progress.place_on(self, path: u64) -> Place? {
  claim (result is not none) == (@first.path == path or @second?.path == path)
  claim if result is some(place) {
    (@first.path == path and identical(place, @first.place))
      or (@second is some(trip) and trip.path == path and identical(place, trip.place))
  }

  @trip_on(path)?.place
}

pub spec fn is_before(a: Place, b: Place) -> Bool {
  a.leg < b.leg or (a.leg == b.leg and a.fraction < b.fraction)
}
