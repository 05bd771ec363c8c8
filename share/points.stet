// Points are counted in whole parts, so that no fraction is ever rounded.
import ./award { BallotSize }

// This is the least number that every size of ballot divides.
pub const one_point = 2520

// What each work gets from a ballot that has this many surviving.
pub fn share_among(works: BallotSize) -> Int {
  claim result * works == one_point

  one_point / works
}

// The fraction is in its lowest terms, and its numerator is 0 for a whole number.
pub data MixedNumber { whole: Int, numerator: Int, denominator: Int }

pub fn as_mixed_number(parts: Int) -> MixedNumber {
  rest = parts % one_point
  divisor = greatest_common_divisor(one_point, rest)
  MixedNumber {
    whole: parts / one_point,
    numerator: rest / divisor,
    denominator: one_point / divisor,
  }
}

fn greatest_common_divisor(a: Int, b: Int) -> Int {
  var divisor = a, rest = b
  while rest > 0 { (divisor, rest) = (rest, divisor % rest) }
  divisor
}

expect as_mixed_number(2 * one_point) == MixedNumber { whole: 2, numerator: 0, denominator: 1 }
expect as_mixed_number(4620) == MixedNumber { whole: 1, numerator: 5, denominator: 6 }

test "every number of parts is shown exactly" {
  for parts in 0..=2 * one_point {
    MixedNumber { whole, numerator, denominator } = as_mixed_number(parts)
    expect (whole * denominator + numerator) * one_point == parts * denominator
  }
}
