import ./refusal { Refusal }

test "the terms as shown can be typed back in, whatever they were before" (shown: Terms) {
  var typed = parse_terms(each("running", "working"), "1", "1m", "1")
  for line in shown.lines() { typed = typed.amended(parse_amendment(line.words().list())) }
  expect typed == shown
}

test "typing one term's line changes no other line" (before: Terms, wanted: Terms) {
  for index, line in wanted.lines() {
    var expected = before.lines()
    expected[index] = line
    expect before.amended(parse_amendment(line.words().list())).lines() == expected
  }
}

test "a term that's malformed or out of range is refused" {
  line = each(
    "hatches 0",
    "hatches 17",
    "allowance 0h",
    "allowance 72",
    "allowance t",
    "allowance +5t",
    "allowance 6,000t",
    "allowance 2000t/",
    "allowance 2000/workable",
    "allowance 0t/workable",
    "demurrage -1",
    "demurrage 1.005",
    "demurrage 12,000",
    "demurrage 1.2.3",
    "demurrage 1.-5",
    "demurrage 92233720368547758.08",
    "demurrage 9223372036854775807",
    "demurrage 9223372036854775808",
    "despatch 1000000000.01",
    "currency rupees",
    "rain",
    "rain 50%",
    "rain excused 101%",
    "other excused",
    "excuses maybe",
    "excuses except breakdown",
    "excuses end except breakdown strike",
  )
  expect parse_amendment(line.words().list()) fails Refusal { code: :syntax, .. }
}

expect parse_terms("weather", "4", "3d", "12000.50").despatch_rate() == 6000.25
