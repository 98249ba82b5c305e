// Reads a plainly written decimal. Decimal's own reader accepts too much: it takes 24.000 as 24,
// where a contract may mean 24,000.

pub type Places = Int where 1 <= it <= 3

// Reads digits, and then perhaps a point and from one to `places` digits. The result is in units of
// the last place, so with two places, 1.5 is 150.
pub fn read_units(word: Str, places: Places) -> Int? {
  (whole, fraction) = word.cut('.')
  digits = fraction else "0"
  if digits.size > places { return none }
  fraction_units = (try digits.parse_digits(10)) * 10.pow(places - digits.size)
  whole_units = try (try whole.parse_digits(10)).checked_mul(10.pow(places))
  whole_units.checked_add(fraction_units)
}
