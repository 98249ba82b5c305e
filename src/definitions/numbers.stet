// How a day's rate and a hatch's cargo are written, and what they come to. Only claims use this.

// The rate in cents, if the word is one or more digits, then perhaps a point and one or two digits,
// and comes to no more than the largest rate.
pub spec fn rate_in(word: [u8]) -> Int? {
  if cents_in(word) is some(cents) and cents <= 100 * 1_000_000_000 { cents } else { none }
}

spec fn cents_in(word: [u8]) -> Int? {
  end = word.size
  if are_digits(word) { return 100 * value_of_digits(word, 10) }
  if has_point_at(word, end - 2) {
    return 100 * value_of_digits(word[..end - 2], 10) + 10 * value_of_digits(word[end - 1..], 10)
  }

  if has_point_at(word, end - 3) {
    return 100 * value_of_digits(word[..end - 3], 10) + value_of_digits(word[end - 2..], 10)
  }

  none
}

// The cargo in kilograms, if the word is one or more digits, then perhaps a point and one to three
// digits, and then "t", and is above 0 and at most 100,000 tonnes.
pub spec fn cargo_in(word: [u8]) -> Int? {
  if word.last() != 't' { return none }
  kilograms = try thousandths_in(word[..word.size - 1])
  if 0 < kilograms <= 1_000 * 100_000 { kilograms } else { none }
}

spec fn thousandths_in(number: [u8]) -> Int? {
  end = number.size
  if are_digits(number) { return 1_000 * value_of_digits(number, 10) }
  if has_point_at(number, end - 2) { return value_with_point(number, end - 2, 100) }
  if has_point_at(number, end - 3) { return value_with_point(number, end - 3, 10) }
  if has_point_at(number, end - 4) { value_with_point(number, end - 4, 1) } else { none }
}

spec fn value_with_point(number: [u8], at: Int, last_place: Int) -> Int {
  require 0 <= at < number.size

  1_000 * value_of_digits(number[..at], 10) + last_place * value_of_digits(number[at + 1..], 10)
}

spec fn has_point_at(word: [u8], at: Int) -> Bool {
  0 <= at < word.size and word[at] == '.' and are_digits(word[..at]) and are_digits(word[at + 1..])
}

spec fn are_digits(part: [u8]) -> Bool {
  part.size > 0 and every c in part { '0' <= c <= '9' }
}
