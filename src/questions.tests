import ./calls { call_with }
import ./refusal { Refusal }

fn asked(lines: Str) -> List<Text> { contradictions(call_with(lines).ours).map(it => it.text()) }

test "an unfinished diary is asked for what it lacks" {
  call = call_with("TERM hatches 3\nREADY 1 4th 08:00")
  expect questions_about(call.agreed_terms(), call.ours)
    == [:no_arrival, :no_readiness([2, 3]), :no_completion]
}

test "a loading rate asks once for all the missing cargo, after any readiness" {
  call = call_with(
    "TERMS working 3 {each("1t", "1t/workable")} 1\nREADY 1 4th 08:00\nLOADED 2 1t 4th 09:00"
  )
  expect questions_about(call.agreed_terms(), call.ours)
    == [:no_arrival, :no_readiness([2, 3]), :no_cargo([1, 3]), :no_completion]
}

test "entries that can't both be true are asked about once, in either order" {
  (first, second) = each(
    ("ARRIVED 4th 06:00", "ARRIVED 4th 06:01"),
    ("COMPLETED 4th 06:00", "COMPLETED 4th 06:01"),
    ("READY all 4th 06:00", "READY 2 4th 06:01"),
    ("ARRIVED 4th 06:00", "READY 1 4th 05:59"),
    ("ARRIVED 4th 06:00", "WORK 1 4th 05:59 07:00"),
    ("ARRIVED 4th 06:00", "COMPLETED 4th 06:00"),
    ("COMPLETED 4th 06:00", "READY 1 4th 06:01"),
    ("COMPLETED 4th 06:00", "WORK 1 4th 05:00 06:01"),
    ("LOADED 1 10t 4th 06:00", "ARRIVED 4th 06:01"),
    ("LOADED 1 10t 4th 06:00", "COMPLETED 4th 05:59"),
    ("LOADED 1 10t 4th 06:00", "WORK 1 4th 05:00 06:01"),
    ("LOADED 1 10t 4th 06:00", "WORK all 4th 07:00 08:00"),
    ("LOADED 1 10t 4th 06:00", "LOADED 1 10t 4th 06:01"),
    ("LOADED 1 10t 4th 06:00", "LOADED 1 10.001t 4th 06:00"),
    ("LOADED 1 10t 4th 06:00", "LOADED 1 9t 4th 06:01"),
  )
  diary = call_with(each("{first}\n{second}", "{second}\n{first}")).ours
  expect contradictions(diary) is [:clash(_, _)]
}

test "entries that can both be true aren't asked about" {
  lines = each(
    "ARRIVED 4th 06:00\nARRIVED 4th 06:00",
    "READY 1 4th 06:00\nREADY 2 4th 07:00",
    "ARRIVED 4th 06:00\nREADY 1 4th 06:00\nWORK 1 4th 06:00 07:00\nCOMPLETED 4th 07:00",
    "READY 1 4th 08:00\nWORK 1 4th 06:00 07:00",
    "ARRIVED 4th 06:00\nSTOP rain all 4th 05:00 07:00",
    "WORK 1 4th 06:00 07:00\nSTOP rain 1 4th 07:00 08:00\nWORK 1 4th 08:00 09:00",
    "WORK 1 4th 06:00 07:00\nSTOP breakdown 2 4th 06:00 07:00",
    "WORK 1 4th 06:00 07:00\nSTOP holiday all 4th 00:00 24:00",
    "STOP rain all 4th 06:00 07:00\nSTOP breakdown 2 4th 06:00 07:00",
    "LOADED 1 10t 4th 06:00\nLOADED 1 10.0t 4th 06:00 # again",
    "LOADED 1 10t 4th 06:00\nLOADED 2 20t 4th 07:00",
    "ARRIVED 4th 06:00\nLOADED 1 10t 4th 06:00\nLOADED 2 10t 4th 07:00\nCOMPLETED 4th 07:00",
    "LOADED 1 10t 4th 06:00\nWORK 1 4th 05:00 06:00\nWORK 2 4th 05:00 07:00",
    "LOADED 1 10t 4th 06:00\nREADY 1 4th 07:00\nSTOP rain 1 4th 07:00 08:00",
  )
  expect asked(lines) == []
}

const rain_in_work = "WORK 1 4th 08:00 12:00\nSTOP rain all 4th 11:00 15:00"

test "work during a stoppage is asked about until it's answered" {
  expect asked(rain_in_work) == [
    "Did the work in E1 go on during (E2 STOP rain all 2027-01-04 11:00 2027-01-04 15:00)? "
      + "ANSWER E2 worked or stopped.",
  ]
  expect asked("{rain_in_work}\n{each("ANSWER E2 worked", "ANSWER E2 stopped", "REMOVE E1")}") == []
}

test "an answer doesn't settle work that's entered later" {
  diary = call_with("{rain_in_work}\nANSWER E2 stopped\nWORK 2 4th 14:00 16:00").ours
  expect contradictions(diary) is [:overlap(_, [1, 3], _)]
}

test "only a stoppage that overlaps work can be answered" {
  lines = "{rain_in_work}\nSTOP rain all 5th 11:00 15:00\nANSWER E{each(1, 3, 4)} worked"
  expect call_with(lines) fails Refusal { code: :entry, .. }
}
