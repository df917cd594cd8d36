// The changes of number that a caller reports between frames.

import ./scene { ObjectNumber }

// An object's old number, and then its new one.
pub type NumberPair = (ObjectNumber, ObjectNumber)

// Each case holds the number that's in the list twice.
pub type RenumberError = repeated_old(u32) | repeated_new(u32)

pub RenumberError is Shown {
  fn text(self) -> Text {
    match self {
      :repeated_old(number) => "more than one pair has the old number {number}"
      :repeated_new(number) => "more than one pair has the new number {number}"
    }
  }
}

// Whether no two pairs have the same old number, or the same new one.
pub spec fn are_distinct(pairs: [NumberPair]) -> Bool {
  every j in 0..pairs.size {
    every i in 0..j { pairs[i].0 != pairs[j].0 and pairs[i].1 != pairs[j].1 }
  }
}

// Whether two pairs have the number that this failure gives, on the side that it says.
pub spec fn is_repeated(pairs: [NumberPair], failure: RenumberError) -> Bool {
  any j in 0..pairs.size {
    any i in 0..j {
      match failure {
        :repeated_old(number) => pairs[i].0 == number and pairs[j].0 == number
        :repeated_new(number) => pairs[i].1 == number and pairs[j].1 == number
      }
    }
  }
}

pub spec fn gives_up(pairs: [NumberPair], number: u32) -> Bool {
  any pair in pairs { pair.0 == number }
}

pub fn check_pairs(pairs: [NumberPair]) fails RenumberError {
  claim succeeds == are_distinct(pairs)
  claim if fails failure { is_repeated(pairs, failure) }

  if least_repeat(pairs.map(pair => pair.0)) is some(number) { fail :repeated_old(number) }
  if least_repeat(pairs.map(pair => pair.1)) is some(number) { fail :repeated_new(number) }
}

// On a long list, sorting is a few times as quick as a Set.
fn least_repeat(take numbers: List<ObjectNumber>) -> ObjectNumber? {
  claim (result is none) == (old numbers).all_distinct(number => number)
  claim if result is some(number) {
    any j in 0..(old numbers).size {
      any i in 0..j { (old numbers)[i] == number and (old numbers)[j] == number }
    }
  }

  numbers.sort_by_int(number => Int(number))
  for i in 1..numbers.size {
    if numbers[i - 1] == numbers[i] { return numbers[i] }
  }

  none
}
