// The changes of number that a caller reports between frames.

import ./scene { ObjectNumber }

// An object's old number, and then its new one.
pub type NumberPair = (ObjectNumber, ObjectNumber)

// Each case holds the number that's in the list twice.
pub type RenumberError = repeated_old(u32) | repeated_new(u32)

pub RenumberError is Shown {
  fn text(self) -> Text {
    match self {
      :repeated_old(number) => "more than one pair has the old number {number}"
      :repeated_new(number) => "more than one pair has the new number {number}"
    }
  }
}

pub fn check_pairs(pairs: [NumberPair]) fails RenumberError {
  var olds = Set<u32>(), news = Set<u32>()
  olds.reserve(pairs.size)
  news.reserve(pairs.size)
  for (from, to) in pairs {
    if not olds.add(from) { fail :repeated_old(from) }
    if not news.add(to) { fail :repeated_new(to) }
  }
}
