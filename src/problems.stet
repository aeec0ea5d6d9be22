// The ways that a caller's input can be refused.

import ./geometry { Vector, max_magnitude }

pub type Problem =
  // Holds the name of an argument that's outside its range. For "rankings", one has too many paths.
  // That isn't a case of its own, because a caller's `match` on these would stop compiling.
  | bad_argument(Text)
  // A path has fewer than two different points.
  | path_too_short
  // Holds an agent's id, and the name of its field that's outside its range.
  | bad_agent(Int, Text)
  // Two agents have this id.
  | duplicate_id(Int)
  // The scene has no ranking for the kind of the agent with this id.
  | no_ranking(Int)

pub Problem is Shown {
  fn text(self) -> Text {
    match self {
      :bad_argument("rankings") => "a ranking may have at most two paths"
      :bad_argument(name) => "{name} is out of range"
      :path_too_short => "a path needs two different points"
      :bad_agent(id, field) => "agent {id}'s {field} is out of range"
      :duplicate_id(id) => "two agents have the id {id}"
      :no_ranking(id) => "the scene has no ranking for agent {id}'s kind"
    }
  }
}

// Whether a number can be a distance, a speed, a force or a weight. A NaN can't.
pub fn is_amount(x: F64) -> Bool { 0.0 <= x <= max_magnitude }

pub fn is_in_range(v: Vector) -> Bool { is_amount(v.x.abs()) and is_amount(v.y.abs()) }

pub fn check_amount(name: Str, x: F64) fails Problem {
  if not is_amount(x) { fail :bad_argument(name) }
}

pub fn check_point(name: Str, point: Vector) fails Problem {
  if not is_in_range(point) { fail :bad_argument(name) }
}

// Claims use these, and not the checks above, so that a slip in a check can't change both.
pub spec fn is_valid_amount(x: F64) -> Bool { 0.0 <= x <= 1e15 }

pub spec fn is_valid_point(point: Vector) -> Bool {
  -1e15 <= point.x <= 1e15 and -1e15 <= point.y <= 1e15
}
