expect parse_cargo("7.500t") == 7.5
expect parse_cargo("7.05t") == 7.05
expect parse_cargo("0.001t") == 0.001
expect parse_cargo("0100000.000t") == 100_000
expect tonnes_text(1_500) == "1500t"
expect tonnes_text(13_250.120) == "13250.12t"

test "tonnes that are malformed or out of range are refused" {
  word = each(
    "t",
    "5.t",
    "5tt",
    "+5t",
    "-5t",
    "1e3t",
    "1.2.3t",
    "1.-5t",
    "1.0000t",
    "0.000t",
    "9223372036854775.808t",
    "9223372036854775807t",
    "9223372036854775808t",
  )
  expect parse_cargo(word) is none
}

test "a cargo reads back as it was shown" (cargo: Cargo) {
  expect parse_cargo(tonnes_text(cargo)) == cargo
}
