// The changes of number that a caller reports between frames.

import ./scene { ObjectNumber }

// An object's old number, and then its new one.
pub type NumberPair = (ObjectNumber, ObjectNumber)

// Each case holds the number that's in the list twice.
pub type RenumberError = repeated_old(u32) | repeated_new(u32)

pub RenumberError is Shown {
  fn text(self) -> Text {
    match self {
      :repeated_old(number) => "more than one pair has the old number {number}"
      :repeated_new(number) => "more than one pair has the new number {number}"
    }
  }
}

pub fn check_pairs(pairs: [NumberPair]) fails RenumberError {
  if least_repeat(pairs.map(pair => pair.0)) is some(number) { fail :repeated_old(number) }
  if least_repeat(pairs.map(pair => pair.1)) is some(number) { fail :repeated_new(number) }
}

// On a long list, sorting is a few times as quick as a Set.
fn least_repeat(take numbers: List<ObjectNumber>) -> ObjectNumber? {
  numbers.sort_by_int(number => Int(number))
  for i in 1..numbers.size {
    if numbers[i - 1] == numbers[i] { return numbers[i] }
  }

  none
}
