import ./calls { call_with }

// The minutes that are allowed to a ship whose hatches hold these tonnes.
fn allowed(allowance: Str, cargoes: [Str]) -> Int? {
  var lines = "TERMS working {cargoes.size} {allowance} 1"
  for index, tonnes in cargoes { lines.add("\nLOADED {index + 1} {tonnes} 4th 06:00") }
  call = call_with(lines)
  allowed_length(call.agreed_terms(), call.ours) else none
}

expect allowed("1440t", ["10t", "20t"]) == 30
expect allowed("1440t", ["10t", "20.001t"]) == 31
expect allowed("1440t", ["10.5t", "20.5t"]) == 31
expect allowed("1440t/workable", ["20t", "10t", "20t"]) == 20
expect allowed("1000000t", ["0.001t"]) == 1
expect allowed("1t", List.filled(16, "100000t")) == 1_600_000 * 1_440
