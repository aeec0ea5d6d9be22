// What an agent remembers of the paths that it's following.

// This has room for two paths and not a list of them, because an agent that owned memory would no
// longer be `Plain`, and callers' uses of `parallel.sort_by` or `copy_from` would stop compiling.
pub data Progress { first: Trip, second: Trip? = none }

// The path is a hash of its points, so that it's still known in a scene that's built afresh.
pub data Trip { path: u64, place: Place }

// A place on a path, as a fraction of the way along one of its legs.
pub data Place { leg: Size, fraction: F64 }

pub fn Progress.is_in_range(self) -> Bool {
  0.0 <= @first.place.fraction <= 1.0 and 0.0 <= (@second?.place.fraction else 0.0) <= 1.0
}

pub fn Progress.place_on(self, path: u64) -> Place? {
  claim (result is not none) == (@first.path == path or @second?.path == path)
  claim if result is some(place) {
    identical(Trip { path, place }, @first) or identical(some(Trip { path, place }), @second)
  }

  if @first.path == path { return @first.place }
  if @second is some(trip) and trip.path == path { trip.place } else { none }
}

pub spec fn is_before(a: Place, b: Place) -> Bool {
  a.leg < b.leg or (a.leg == b.leg and a.fraction < b.fraction)
}
