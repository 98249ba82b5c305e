// Sets the two parties' sheets side by side.
import ./clock { Minute, time_text }
import ./dispute { Dispute }
import ./diary { Diary }
import ./rows { grouped }
import ./sheet { Sheet }
import ./sheet_text { balance_text, deduction_text, money_text, shares_text, time_summary }
import ./stretches { Stretch }
import ./terms { Money, Terms }

// A time in which the sides count at different paces. A side has no stretch there if it says that
// the ship hadn't arrived, or had completed.
data Difference { from: Minute, to: Minute, ours: Stretch?, theirs: Stretch? }

fn differences(ours: [Stretch], theirs: [Stretch]) -> List<Difference> {
  var edges = List<Minute>()
  for stretch in ours + theirs { edges.extend([stretch.from, stretch.to]) }
  edges.sort()
  edges.dedup()

  var found = List<Difference>()
  for i in 1..edges.size {
    from = edges[i - 1]
    piece = Difference {
      from,
      to: edges[i],
      ours: holding(ours, from),
      theirs: holding(theirs, from),
    }

    if piece.counted(piece.ours) != piece.counted(piece.theirs) { found.push(piece) }
  }

  found
}

fn holding(stretches: [Stretch], minute: Minute) -> Stretch? {
  stretch = try stretches.get(stretches.partition_point(it => it.to <= minute))
  if stretch.from <= minute { stretch } else { none }
}

fn Difference.counted(self, stretch: Stretch?) -> Int { (@to - @from) * (stretch?.pace() else 0) }

// What the other party says differently.
pub fn dispute_lines(ours: Diary, dispute: Dispute) -> List<Text> {
  left_out = ours.entries.filter(entry => dispute.left_out.has(entry.id))
  left_out.map(entry => "They leave out {entry.text()}")
    + dispute.own.entries.map(entry => "They add {entry.text()}")
    + dispute.shown_answers().map(answer => "They say {answer.text()}")
}

// Where that makes the count differ, and what each side comes to.
pub fn comparison_lines(agreed: Terms, ours: Sheet, theirs: Sheet) -> List<Text> {
  var lines = List<Text>()
  for piece in differences(ours.stretches, theirs.stretches) {
    we = shares_text(piece.counted(piece.ours))
    they = shares_text(piece.counted(piece.theirs))
    lines.push("{time_text(piece.from)} to {time_text(piece.to)} we count {we}, they count {they}")
    for reason in reasons(piece.ours) { lines.push("  ours: {reason}") }
    for reason in reasons(piece.theirs) { lines.push("  theirs: {reason}") }
  }

  lines + outcome_lines(agreed, "Ours", ours) + outcome_lines(agreed, "Theirs", theirs)
}

fn outcome_lines(agreed: Terms, whose: Str, sheet: Sheet) -> List<Text> {
  ["{whose}: {time_summary(agreed, sheet)}", "  {balance_text(agreed, sheet.balance)}"]
}

fn reasons(place: Stretch?) -> List<Text> {
  stretch = place else return ["outside the stay"]
  deductions = grouped(stretch).map(less => deduction_text(stretch, less))
  if stretch.is_late { deductions + ["the allowance has run out"] } else { deductions }
}

pub fn gap_text(agreed: Terms, ours: Money, theirs: Money) -> Text {
  // A balance is what the charterer owes.
  claim if theirs < ours { result.ends_with(" better for the charterer.") }
  claim if theirs > ours { result.ends_with(" better for the owner.") }

  if ours == theirs { return "Both versions come to the same." }
  gainer = if theirs < ours { "charterer" } else { "owner" }
  "Their version is {money_text(agreed, (theirs - ours).abs())} better for the {gainer}."
}
