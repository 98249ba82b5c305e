// How a day's rate is written, and what it comes to. Only claims use this.

// The rate in cents, if the word is one or more digits, then perhaps a point and one or two digits,
// and comes to no more than the largest rate.
pub spec fn rate_in(word: [u8]) -> Int? {
  if cents_in(word) is some(cents) and cents <= 100 * 1_000_000_000 { cents } else { none }
}

spec fn cents_in(word: [u8]) -> Int? {
  end = word.size
  if are_digits(word) { return 100 * value_of_digits(word, 10) }
  if has_point_at(word, end - 2) {
    return 100 * value_of_digits(word[..end - 2], 10) + 10 * value_of_digits(word[end - 1..], 10)
  }

  if has_point_at(word, end - 3) {
    return 100 * value_of_digits(word[..end - 3], 10) + value_of_digits(word[end - 2..], 10)
  }

  none
}

pub spec fn has_point_at(word: [u8], at: Int) -> Bool {
  0 <= at < word.size and word[at] == '.' and are_digits(word[..at]) and are_digits(word[at + 1..])
}

pub spec fn are_digits(part: [u8]) -> Bool {
  part.size > 0 and every c in part { '0' <= c <= '9' }
}
