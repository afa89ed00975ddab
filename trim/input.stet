// What trimming is given, and how that can be wrong.

// One bone's pull on a vertex. Only the proportions among a vertex's weights matter.
pub data Influence { bone: u16, weight: F32 }

pub type BonesPerVertex = Int where 1 <= it <= 4

pub type TrimError =
  | wrong_counts(counted: Int, given: Int)
  | bad_weight(vertex: Int, bone: u16)
  | no_weight(vertex: Int)
  | outside_skeleton(vertex: Int, bone: u16)

pub TrimError is Shown {
  fn text(self) -> Text {
    match self {
      :wrong_counts(counted, given) =>
        "the counts add up to {counted}, but there are {given} influences"
      :bad_weight(vertex, bone) =>
        "bone {bone}'s weight on vertex {vertex} is negative or isn't finite"
      :no_weight(vertex) => "no bone has any weight on vertex {vertex}"
      :outside_skeleton(vertex, bone) =>
        "bone {bone} has weight on vertex {vertex}, but isn't in the skeleton"
    }
  }
}
