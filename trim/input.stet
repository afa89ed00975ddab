// What trimming is given, and how that can be wrong.

// One bone's pull on a vertex. Only the proportions among a vertex's weights matter.
pub data Influence { bone: u16, weight: F32 }

// A bone's number is a u16, so there can be this many.
pub const possible_bones = 1 << 16

pub type BonesPerVertex = Int where 1 <= it <= 4

// A bone with less than this part of its vertex's weight is dropped.
pub type LeastWeight = F32 where 0.0 <= it <= 0.25

pub type TrimError =
  | wrong_counts(counted: Int, given: Int)
  | bad_weight(vertex: Int, bone: u16)
  | no_weight(vertex: Int)
  | outside_skeleton(vertex: Int, bone: u16)
  | bad_least_weight

pub TrimError is Shown {
  fn text(self) -> Text {
    match self {
      :wrong_counts(counted, given) =>
        "the counts add up to {counted}, but there are {given} influences"
      :bad_weight(vertex, bone) =>
        "bone {bone}'s weight on vertex {vertex} is negative or isn't finite"
      :no_weight(vertex) => "no bone has any weight on vertex {vertex}"
      :outside_skeleton(vertex, bone) =>
        "bone {bone} has weight on vertex {vertex}, but isn't in the skeleton"
      :bad_least_weight => "the least weight isn't a number from 0 to 0.25"
    }
  }
}
