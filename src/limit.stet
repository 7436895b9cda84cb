// Keeps a list from filling a caller's memory, whatever numbers its users choose.

part of scales

// Only the code uses this. The claims spell out 1_000_000, the number that README.md promises, so
// that a slip here fails their proofs. If they named this constant, they'd change along with it.
const max_list_size = 1_000_000

// A list of notes, modes or scales would have more than 1,000,000 members.
pub data TooMany {}

TooMany is Shown {
  fn text(self) -> Text {
    "there are too many to list, since the limit is {max_list_size.with_commas()}"
  }
}
