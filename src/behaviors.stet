// What an agent can want. A behavior's numbers are checked once, when it's made.
//
// Every behavior has a weight, which says how hard it asks. At a weight of 1 it asks for all of an
// agent's force when it wants to change the velocity by the agent's whole speed limit. So weights
// have no unit, and the defaults suit any scale.

import ./geometry { Rectangle, Vector }
import ./paths { Route, is_valid_path }
import ./problems { Problem, check_amount, check_point, is_valid_amount, is_valid_point }
import ./progress { Place }

// Names each sort of behavior, for reports.
pub type Need =
  | avoid_obstacles
  | stay_within
  | separate
  | align
  | cohere
  | flee
  | flee_point
  | chase
  | follow_path
  | seek
  | reach_goal
  | cruise
  | give_way

pub type Behavior<Kind> { internal readonly aim: Aim<Kind>, internal readonly weight: F64 }

internal type Aim<Kind> =
  | avoid_obstacles(F64)
  | stay_within(Rectangle)
  | separate(F64, List<Kind>?)
  | align
  | cohere
  | flee(List<Kind>, F64)
  | flee_point(Vector, F64)
  | chase(List<Kind>)
  | follow_path(Route)
  | seek(Vector)
  | reach_goal
  | cruise(F64)
  | give_way(F64, List<Kind>?)

// Brakes and turns to keep a clearance from the scene's obstacles, whether or not they're in view.
pub fn Behavior.avoid_obstacles(clearance: F64, weight: F64 = 16.0) -> Behavior<Kind>
    fails Problem {
  claim succeeds == (is_valid_amount(clearance) and is_valid_amount(weight))
  claim if succeeds { result.need() == :avoid_obstacles }

  check_amount("clearance", clearance)
  weighted(:avoid_obstacles(clearance), weight)
}

// Turns aside at the edges of the rectangle with these opposite corners, or comes back into it.
pub fn Behavior.stay_within(corner: Vector, opposite: Vector, weight: F64 = 16.0) -> Behavior<Kind>
    fails Problem {
  claim succeeds
    == (is_valid_point(corner) and is_valid_point(opposite) and is_valid_amount(weight))
  claim if succeeds { result.need() == :stay_within }

  check_point("corner", corner)
  check_point("opposite", opposite)
  weighted(:stay_within(Rectangle.at(corner).including(opposite)), weight)
}

// Turns and brakes for agents whose bodies are on course to come within the clearance of its own,
// and moves away from those that are within it. They may be of any kind, unless `to` lists some.
pub fn Behavior.give_way<Kind: Key + Copy>(
  clearance: F64,
  weight: F64 = 16.0,
  to: [Kind]? = none,
) -> Behavior<Kind> fails Problem {
  claim succeeds == (is_valid_amount(clearance) and is_valid_amount(weight))
  claim if succeeds { result.need() == :give_way }

  check_amount("clearance", clearance)
  weighted(:give_way(clearance, to.map(kinds => distinct(kinds))), weight)
}

// Moves away from agents that are closer than the distance. They may be of any kind, unless `from`
// lists some.
pub fn Behavior.separate<Kind: Key + Copy>(
  distance: F64,
  weight: F64 = 2.0,
  from: [Kind]? = none,
) -> Behavior<Kind> fails Problem {
  claim succeeds == (is_valid_amount(distance) and is_valid_amount(weight))
  claim if succeeds { result.need() == :separate }

  check_amount("distance", distance)
  weighted(:separate(distance, from.map(kinds => distinct(kinds))), weight)
}

// Matches the mean velocity of the nearest agents of its own kind.
pub fn Behavior.align(weight: F64 = 1.5) -> Behavior<Kind> fails Problem {
  claim succeeds == is_valid_amount(weight)
  claim if succeeds { result.need() == :align }

  weighted(:align, weight)
}

// Moves toward the middle of the nearest agents of its own kind.
pub fn Behavior.cohere(weight: F64 = 0.3) -> Behavior<Kind> fails Problem {
  claim succeeds == is_valid_amount(weight)
  claim if succeeds { result.need() == :cohere }

  weighted(:cohere, weight)
}

// Runs from agents of these kinds that are closer than the distance, and harder as they close in.
pub fn Behavior.flee<Kind: Key + Copy>(
  kinds: [Kind],
  distance: F64,
  weight: F64 = 4.0,
) -> Behavior<Kind> fails Problem {
  claim succeeds == (is_valid_amount(distance) and is_valid_amount(weight))
  claim if succeeds { result.need() == :flee }

  check_amount("distance", distance)
  weighted(:flee(distinct(kinds), distance), weight)
}

// Runs from a point, such as the mouse pointer, whether or not it's in view.
pub fn Behavior.flee_point(point: Vector, distance: F64, weight: F64 = 4.0) -> Behavior<Kind>
    fails Problem {
  claim succeeds
    == (is_valid_point(point) and is_valid_amount(distance) and is_valid_amount(weight))
  claim if succeeds { result.need() == :flee_point }

  check_point("point", point)
  check_amount("distance", distance)
  weighted(:flee_point(point, distance), weight)
}

// Heads off the nearest agent of these kinds.
pub fn Behavior.chase<Kind: Key + Copy>(kinds: [Kind], weight: F64 = 2.0) -> Behavior<Kind>
    fails Problem {
  claim succeeds == is_valid_amount(weight)
  claim if succeeds { result.need() == :chase }

  weighted(:chase(distinct(kinds)), weight)
}

// Joins the path through these points at its start if that's within one width, and otherwise at its
// nearest place. It takes the legs from there in order, anywhere within the width, and stays at the
// end, unless the path is a loop, which leads back to its first point.
pub fn Behavior.follow_path(
  points: [Vector],
  width: F64,
  is_loop: Bool = false,
  weight: F64 = 2.0,
) -> Behavior<Kind> fails Problem {
  claim succeeds
    == (is_valid_path(points, is_loop) and is_valid_amount(width) and is_valid_amount(weight))
  claim if succeeds { result.need() == :follow_path }

  // A step's claims let a place move back on a loop, so a path is one only if the caller says so.
  claim if succeeds {
    result.aim is :follow_path(route)
      and route.is_open_at(Place { leg: 0, fraction: 0.0 }) == (not is_loop)
  }

  weighted(:follow_path(Route.new(points, width, is_loop)), weight)
}

// Heads for a point that all agents of the kind share, and slows to a stop there.
pub fn Behavior.seek(point: Vector, weight: F64 = 2.0) -> Behavior<Kind> fails Problem {
  claim succeeds == (is_valid_point(point) and is_valid_amount(weight))
  claim if succeeds { result.need() == :seek }

  check_point("point", point)
  weighted(:seek(point), weight)
}

// Heads for the agent's own `goal`, if it has one, and slows to a stop there.
pub fn Behavior.reach_goal(weight: F64 = 2.0) -> Behavior<Kind> fails Problem {
  claim succeeds == is_valid_amount(weight)
  claim if succeeds { result.need() == :reach_goal }

  weighted(:reach_goal, weight)
}

// Holds a pace, from 0 to 1 of the agent's speed limit, whichever way it's going. At 0 it brakes.
pub fn Behavior.cruise(pace: F64, weight: F64 = 1.0) -> Behavior<Kind> fails Problem {
  claim succeeds == (0.0 <= pace <= 1.0 and is_valid_amount(weight))
  claim if succeeds { result.need() == :cruise }

  if not (0.0 <= pace <= 1.0) { fail :bad_argument("pace") }
  weighted(:cruise(pace), weight)
}

pub fn Behavior.need(self) -> Need {
  match @aim {
    :avoid_obstacles(_) => :avoid_obstacles
    :stay_within(_) => :stay_within
    :separate(_, _) => :separate
    :align => :align
    :cohere => :cohere
    :flee(_, _) => :flee
    :flee_point(_, _) => :flee_point
    :chase(_) => :chase
    :follow_path(_) => :follow_path
    :seek(_) => :seek
    :reach_goal => :reach_goal
    :cruise(_) => :cruise
    :give_way(_, _) => :give_way
  }
}

// A kind that was listed twice would have its agents counted twice.
fn distinct<Kind: Key + Copy>(kinds: [Kind]) -> List<Kind> { Set.of(kinds).keys() }

fn weighted<Kind>(take aim: Aim<Kind>, weight: F64) -> Behavior<Kind> fails Problem {
  check_amount("weight", weight)
  Behavior { aim, weight }
}
