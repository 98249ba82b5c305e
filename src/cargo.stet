// Weights of cargo, to the kilogram.
import ./definitions/numbers { cargo_in }

pub type Tonnes = Decimal(3)

// What one hatch holds.
pub type Cargo = Tonnes where 0 < it <= 100_000

// Reads digits, then perhaps a point and one to three digits, and then "t".
pub fn parse_cargo(word: Str) -> Cargo? {
  claim result?.units == cargo_in(word)

  (whole, fraction) = (try word.strip_suffix("t")).cut('.')
  kilograms = match fraction {
    none => 0
    some(digits) if digits.size == 1 => 100 * try digits.parse_digits(10)
    some(digits) if digits.size == 2 => 10 * try digits.parse_digits(10)
    some(digits) if digits.size == 3 => try digits.parse_digits(10)
    else => return none
  }

  whole_kilograms = try (try whole.parse_digits(10)).checked_mul(1_000)
  Cargo.of(Tonnes.units(try whole_kilograms.checked_add(kilograms)))
}

pub fn tonnes_text(weight: Tonnes) -> Text { "{weight.text().without_trailing_zeros()}t" }
