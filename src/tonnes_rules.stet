// How a hatch's cargo is written, and what it comes to. Only claims use this.
import ./rate_rules { are_digits, has_point_at }

// The cargo in kilograms, if the word is one or more digits, then perhaps a point and one to three
// digits, and then "t", and is above 0 and at most 100,000 tonnes.
pub spec fn cargo_in(word: [u8]) -> Int? {
  if word.last() != 't' { return none }
  kilograms = try thousandths_in(word[..word.size - 1])
  if 0 < kilograms <= 1_000 * 100_000 { kilograms } else { none }
}

spec fn thousandths_in(number: [u8]) -> Int? {
  end = number.size
  if are_digits(number) { return 1_000 * value_of_digits(number, 10) }
  if has_point_at(number, end - 2) { return value_with_point(number, end - 2, 100) }
  if has_point_at(number, end - 3) { return value_with_point(number, end - 3, 10) }
  if has_point_at(number, end - 4) { value_with_point(number, end - 4, 1) } else { none }
}

spec fn value_with_point(number: [u8], at: Int, last_place: Int) -> Int {
  require 0 <= at < number.size

  1_000 * value_of_digits(number[..at], 10) + last_place * value_of_digits(number[at + 1..], 10)
}
