import ./calls { call_with }

// The ship's time counts from the start of the 4th, and the lines given are entries E3 onwards.
fn sheet_for(lines: Str) -> Sheet {
  call = call_with("TERM notice 0h\nARRIVED 4th 00:00\nREADY all 4th 00:00\n{lines}")
  settle(call.agreed_terms(), call.ours)
}

expect sheet_for("COMPLETED 5th 03:00").balance == 3000
expect sheet_for("COMPLETED 5th 00:00").balance == 0
expect sheet_for("COMPLETED 4th 21:00").balance == -1500
expect sheet_for("COMPLETED 4th 21:00\nTERM despatch 0").balance == 0
expect sheet_for("COMPLETED 5th 03:00\nSTOP breakdown 2 4th 01:00 03:00").balance == 2000

test "half a cent is rounded up, for a charge or a bonus" {
  expect sheet_for("TERM demurrage 0.01\nCOMPLETED 5th 12:00").balance == 0.01
  expect sheet_for("TERM demurrage 0.01\nCOMPLETED 5th 11:59").balance == 0
  expect sheet_for("TERM despatch 0.01\nCOMPLETED 4th 12:00").balance == -0.01
}

test "the highest rate can be charged for the whole calendar" {
  call = call_with("""
    TERMS running 16 1m 1000000000
    TERM notice 0h
    ARRIVED 0000-01-01 00:00
    READY all 0000-01-01 00:00
    COMPLETED 9999-12-31 00:01
    """)
  expect settle(call.agreed_terms(), call.ours).balance == 3_652_424_000_000_000
}

test "there's no sheet while something is missing or contradicted" {
  lines = each(
    "",
    "COMPLETED 4th 00:00",
    "COMPLETED 6th 00:00\nTERM hatches 3\nREMOVE E2\nREADY 1,2 4th 00:00",
    "COMPLETED 6th 00:00\nWORK 1 6th 00:00 01:00",
    "COMPLETED 6th 00:00\nWORK 1 4th 00:00 6th 00:00\nSTOP rain 1 4th 23:59 5th 01:00",
  )
  expect sheet_for(lines) fails Unsettled { questions: [_] }
}

test "rain after the excuses have ended changes nothing, and needs no answer" {
  dry = "COMPLETED 6th 00:00\nWORK all 4th 00:00 6th 00:00"
  wet = "{dry}\nSTOP rain all 5th 00:00 06:00"
  expect sheet_for(wet + each("", "\nANSWER E5 stopped", "\nANSWER E5 worked")) == sheet_for(dry)
  expect sheet_for("{wet}\nTERM excuses continue") fails Unsettled { .. }
}

const except_breakdown = "TERM excuses end except breakdown\nCOMPLETED 6th 00:00"

test "when only a breakdown outlasts the allowance, no other later stoppage needs an answer" {
  dry = "{except_breakdown}\nWORK 1 4th 00:00 6th 00:00\nSTOP breakdown 2 5th 02:00 04:00"
  wet = "{dry}\nSTOP {each("rain", "strike", "other")} all 5th 00:00 06:00"
  expect sheet_for(wet + each("", "\nANSWER E6 stopped", "\nANSWER E6 worked")) == sheet_for(dry)
  expect sheet_for(dry).balance == 23_000
}

test "a breakdown that outlasts the allowance holds up the sheet while it contradicts the work" {
  lines = "{except_breakdown}\nWORK all 5th 00:00 08:00\nSTOP breakdown all 5th 06:00 09:00"
  expect sheet_for(lines + each("", "\nTERM breakdown counts")) fails Unsettled { questions: [_] }
  expect sheet_for("{lines}\nANSWER E5 stopped").balance == 21_000
  expect sheet_for("{lines}\nANSWER E5 worked").balance == 23_000
  expect sheet_for("{lines}\nANSWER E5 stopped\nWORK 1 5th 08:00 09:00") fails Unsettled { .. }
  expect sheet_for("{lines}\nTERM excuses end").balance == 24_000
}

test "an excuse that has ended doesn't hide a breakdown, even if it's larger or came first" {
  ended = each(
    "STOP rain all 5th 00:00 12:00",
    "STOP holiday all 5th 00:00 12:00",
    "REMOVE E2\nREADY all 5th 12:00\nWORK all 4th 00:00 24:00",
  )
  lines = "{except_breakdown}\n{ended}\nSTOP breakdown all 5th 02:00 06:00"
  expect sheet_for(lines).balance == 20_000
  expect sheet_for("{lines}\nTERM breakdown excused 50%").balance == 22_000
}

test "each form excuses just the stoppages that README.md says it does" {
  (form, excused) = each(
    ("running", "breakdown"),
    ("weather", "breakdown rain"),
    ("working", "breakdown rain holiday strike"),
  )
  cause = each(terms.Cause.all).name
  sheet = sheet_for("""
    TERMS {form} 2 24h 24000
    TERM notice 0h
    COMPLETED 5th 03:00
    STOP {cause} all 4th 01:00 03:00
    """)
  expect sheet.balance == if excused.contains(cause) { 1000 } else { 3000 }
}

test "a minute is shared exactly, however many hatches are open" {
  open_hatches = each(1..=16)
  var lines = "TERMS working 16 1h 1000000000\nTERM notice 0h\nTERM excuses continue\n"
  for hatch in open_hatches + 1..=16 { lines.add("LOADED {hatch} 1t 4th 00:00\n") }
  sheet = sheet_for(
    "{lines}STOP rain 1 4th 00:00 0{open_hatches / 4}:{(open_hatches % 4 * 15).zero_pad(2)}\nCOMPLETED 5th 01:15"
  )

  // The rain lasts a quarter of an hour for each open hatch.
  expect sheet.balance == 1_000_000_000
}
