import ./calls { call_with, type_in }
import ./sheet { settle }

type Hour = Int where 0 <= it <= 23

// A stay with breakdowns at hatch 1, each from an hour on the 5th to an hour on the 6th.
data Visit { arrival: Hour, completion: Hour, breakdowns: List<(Hour, Hour)> }

fn sheet_of(visit: Visit) -> Sheet {
  var call = call_with("""
    ARRIVED 4th {visit.arrival.zero_pad(2)}:00
    READY all 4th 23:00
    COMPLETED 6th {visit.completion.zero_pad(2)}:00
    """)
  for (from, to) in visit.breakdowns {
    type_in(edit call, "STOP breakdown 1 5th {from.zero_pad(2)}:00 6th {to.zero_pad(2)}:00")
  }

  settle(call.agreed_terms(), call.ours)
}

test "the differences add up to the whole gap in counted time" (
  our_visit: Visit,
  their_visit: Visit,
) {
  ours = sheet_of(our_visit)
  theirs = sheet_of(their_visit)
  found = differences(ours.stretches, theirs.stretches)
  expect found.sum(piece => piece.counted(piece.theirs) - piece.counted(piece.ours))
    == theirs.counted - ours.counted
  expect differences(ours.stretches, ours.stretches) == []
}

test "the gap between a charge and a bonus is their sum" {
  agreed = call_with("").agreed_terms()
  expect gap_text(agreed, 1000, -250) == "Their version is USD 1,250.00 better for the charterer."
  expect gap_text(agreed, -250, 1000) == "Their version is USD 1,250.00 better for the owner."
  expect gap_text(agreed, 5, 5) == "Both versions come to the same."
}
