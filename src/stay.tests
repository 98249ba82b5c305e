import time
import ./calls { call_with }

// What is deducted at hatch 1, at that time on the 4th. It arrives at 02:00, is ready at 04:00, and
// the lines given are entries E4 onwards.
fn deducted(time_of_day: Str, lines: Str) -> Text {
  call = call_with("ARRIVED 4th 02:00\nREADY all 4th 04:00\nCOMPLETED 5th 00:00\n{lines}")
  stay = stay_of(call.agreed_terms(), call.ours) else panic("the diary is whole")
  minute = clock.parse_time(time.Date { year: 2027, month: 1, day: 4 }, time_of_day)
    else panic("that's a time")
  found = stay.deduction_at(1, minute) else return "nothing"
  "{found.percent}% E{found.entry} {found.term.text()}"
}

test "time counts once the hatch is ready and the notice has run" {
  expect deducted("03:59", "") == "100% E2 readiness"
  expect deducted("04:00", "") == "100% E2 notice"
  expect deducted("09:59", "") == "100% E2 notice"
  expect deducted("10:00", "") == "nothing"
  expect deducted("04:00", "TERM notice 0h") == "nothing"
}

test "early work and holiday work count if the terms say so" {
  early = "WORK 1 4th 03:00 05:00"
  expect deducted(each("03:00", "04:00"), early) == "nothing"
  expect deducted("04:00", "{early}\nTERM early-work excused") == "100% E2 notice"

  holiday = "STOP holiday all 4th 00:00 24:00\nWORK 1 4th 12:00 13:00"
  expect deducted("12:00", holiday) == "nothing"
  expect deducted("13:00", holiday) == "100% E4 holiday"
  expect deducted("12:00", "{holiday}\nTERM holiday-work excused") == "100% E4 holiday"
}

test "of overlapping excuses, only the largest is deducted" {
  both = "STOP rain all 4th 12:00 14:00\nSTOP breakdown 1 4th 12:00 14:00"
  expect deducted("12:00", both) == "100% E4 rain"
  expect deducted("12:00", "{both}\nTERM rain excused 50%") == "100% E5 breakdown"
  expect deducted("12:00", "{both}\nTERM rain excused 50%\nTERM breakdown excused 50%")
    == "50% E4 rain"
}

test "of equal excuses, the one entered first is named, whichever began first" {
  (sooner, later) = ("STOP rain all 4th 11:00 14:00", "STOP strike 1 4th 12:00 13:00")
  expect deducted("12:00", "{sooner}\n{later}") == "100% E4 rain"
  expect deducted("12:00", "{later}\n{sooner}") == "100% E4 strike"
  expect deducted("12:00", "{sooner}\nTERM notice 12h") == "100% E2 notice"
  expect deducted("12:00", "{sooner}\nREMOVE E2\nREADY all 4th 10:00") == "100% E4 rain"
}

test "a stoppage excuses nothing at another hatch, or without a term" {
  expect deducted("12:00", "STOP {each("breakdown 2", "other 1")} 4th 12:00 14:00") == "nothing"
}

test "the answer decides between a stoppage and work, and only where they overlap" {
  both = "STOP rain all 4th 12:00 14:00\nWORK 1 4th 11:00 13:00"
  expect deducted("12:00", "{both}\nANSWER E4 stopped") == "100% E4 rain"
  expect deducted("12:00", "{both}\nANSWER E4 worked") == "nothing"
  expect deducted("13:00", "{both}\nANSWER E4 worked") == "100% E4 rain"
}

test "work that was ruled out doesn't use up a holiday" {
  lines = "STOP holiday all 4th 00:00 24:00\nWORK 1 4th 11:00 13:00\nSTOP other 1 4th 12:00 13:00"
  expect deducted("12:00", "{lines}\nANSWER E6 stopped") == "100% E4 holiday"
}

test "work that was ruled out isn't early work, even in rain that was worked through" {
  lines = "STOP rain all 4th 02:00 10:00\nWORK 1 4th 03:00 05:00\nSTOP other 1 4th 03:00 05:00"
  answered = "{lines}\nANSWER E4 worked\nANSWER E6 stopped"
  expect deducted("03:00", answered) == "100% E2 readiness"
  expect deducted("04:00", answered) == "100% E2 notice"
}

test "nothing is deducted at a closed hatch, under any term" {
  loaded = "LOADED 1 10t 4th 03:00\nSTOP holiday all 4th 00:00 24:00\nSTOP rain 1 4th 02:00 24:00"
  expect deducted("02:59", loaded) == "100% E2 readiness"
  expect deducted(each("03:00", "04:00", "12:00"), loaded) == "nothing"
}

test "the hatches that finish last stay open, and one with no LOADED is the last" {
  lines = "STOP rain all 4th 12:00 24:00\nLOADED 1 10t 4th 12:00"
  expect deducted("23:59", "{lines}\nLOADED 2 10t 4th {each("11:59", "12:00")}") == "100% E4 rain"
  expect deducted("12:00", lines + each("", "\nLOADED 2 10t 4th 12:01")) == "nothing"
}
