// Weights of cargo, to the kilogram.
import ./decimals { read_units }
import ./definitions/numbers { cargo_in }

pub type Tonnes = Decimal(3)

// What one hatch holds.
pub type Cargo = Tonnes where 0 < it <= 100_000

// Reads digits, then perhaps a point and one to three digits, and then "t".
pub fn parse_cargo(word: Str) -> Cargo? {
  claim result?.units == cargo_in(word)

  Cargo.of(Tonnes.units(try read_units(try word.strip_suffix("t"), 3)))
}

pub fn tonnes_text(weight: Tonnes) -> Text { "{weight.text().without_trailing_zeros()}t" }
