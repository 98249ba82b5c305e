import ./calls { call_with, type_in }
import ./port_call { PortCall }
import ./questions { contradictions }
import ./refusal { Refusal }

fn disputed(lines: Str) -> PortCall {
  var call = call_with("WORK 1 4th 08:00 12:00\nSTOP rain all 4th 11:00 15:00\nANSWER E2 worked")
  type_in(edit call, lines, :theirs)
  call
}

fn their_ids(call: PortCall) -> List<Int> { call.version(:theirs).entries.map(entry => entry.id) }

test "their version begins as ours, and follows our corrections" {
  expect disputed("").version(:theirs) == disputed("").ours

  var call = disputed("ARRIVED 4th 06:00")
  type_in(edit call, "REMOVE E1\nCOMPLETED 5th 06:00")
  expect their_ids(call) == [2, 3, 4]
}

test "they can leave out an entry, restore it, and withdraw one of their own" {
  expect their_ids(disputed("REMOVE E1")) == [2]
  expect disputed("REMOVE E1\nRESTORE E1").dispute == Dispute {}
  expect disputed("ARRIVED 4th 06:00\nREMOVE E3").dispute == Dispute {}
  expect disputed(each("REMOVE E1\nREMOVE E1", "RESTORE E1")) fails Refusal { code: :entry, .. }
}

test "a hatch that either side has loaded can't be taken off the ship" {
  var call = call_with("")
  type_in(edit call, "LOADED 2 10t 4th 06:00", each(port_call.Side.all))
  expect type_in(edit call, "TERM hatches 1") fails Refusal { code: :hatch, .. }
}

test "an entry that we remove is no longer in dispute" {
  var call = disputed(each("REMOVE E2", "ANSWER E2 stopped", "ANSWER E2 stopped\nREMOVE E2"))
  type_in(edit call, "REMOVE E2")
  expect call.dispute == Dispute {}
}

test "their answer replaces ours in their version alone" {
  call = disputed("ANSWER E2 stopped")
  expect call.version(:theirs).answers.map(answer => answer.verdict) == [:stopped]
  expect call.ours == disputed("").ours
}

test "our answer doesn't settle work that only they have entered" {
  var call = disputed("WORK 2 4th 12:00 13:00")
  type_in(edit call, "ANSWER E2 stopped")
  expect contradictions(call.version(:theirs)) is [:overlap(_, [1, 3], _)]
}

test "they can't change the terms, and we can't remove their entries or their hatches" {
  expect disputed("TERM rain counts") fails Refusal { code: :order, .. }

  var call = disputed("READY 2 4th 06:00")
  expect type_in(edit call, "REMOVE E3") fails Refusal { code: :entry, .. }
  expect type_in(edit call, "TERM hatches 1") fails Refusal { code: :hatch, .. }
}
