// Lays out a time sheet for the agent to read.
import ./clock { fine_length_text, length_text, time_text }
import ./diary { Diary, EntryId }
import ./sheet { Sheet, late_from }
import ./stay { Deduction }
import ./stretches { Stretch }
import ./terms { Money, Terms }

pub fn sheet_lines(agreed: Terms, diary: Diary, sheet: Sheet) -> List<Text> {
  var lines = List<Text>(), total = 0
  runs_out = late_from(sheet.stretches)
  for stretch in sheet.stretches {
    if runs_out == stretch.from { lines.push("The allowance has run out.") }
    total += stretch.counted()
    span = "{time_text(stretch.from)} to {time_text(stretch.to)}"
    counted = "{shares_text(agreed, stretch.counted())} of {length_text(stretch.to - stretch.from)}"
    lines.push("{span} {stretch.kind().name} {counted}, total {shares_text(agreed, total)}")
    for (deduction, hatches) in grouped(stretch) {
      shares = (stretch.to - stretch.from) * deduction.percent * hatches.size
      lines.push("  less {shares_text(agreed, shares)}: {deduction_text(deduction, hatches)}")
    }
  }

  unused = undeducted(diary, sheet).map(id => "E{id}")
  if not unused.is_empty() { lines.push("Nothing is deducted for {unused.join(", ")}.") }
  lines.push(time_summary(agreed, sheet))
  lines
}

// A stretch's different deductions, each with the hatches that it's made at.
pub fn grouped(stretch: Stretch) -> List<(Deduction, List<Int>)> {
  var groups = List<(Deduction, List<Int>)>()
  for index, place in stretch.deductions {
    deduction = place else continue
    if groups.find_where(group => group.0 == deduction) is some(at) {
      groups[at].1.push(index + 1)
    } else {
      groups.push((deduction, [index + 1]))
    }
  }

  groups
}

pub fn deduction_text(deduction: Deduction, hatches: [Int]) -> Text {
  numbers = hatches.map(hatch => "{hatch}").join(",")
  "E{deduction.entry} under term {deduction.term.text()}, {deduction.percent}% at hatch {numbers}"
}

// Listing these shows up a stoppage whose date was mistyped.
fn undeducted(diary: Diary, sheet: Sheet) -> List<EntryId> {
  var deducted = Set<EntryId>()
  for stretch in sheet.stretches {
    deducted.extend(stretch.deductions.filter_map(deduction => deduction?.entry))
  }

  diary.entries
    .filter(entry => entry.event is :stoppage(_, _) and not deducted.has(entry.id))
    .map(entry => entry.id)
}

pub fn time_summary(agreed: Terms, sheet: Sheet) -> Text {
  over = sheet.counted - agreed.allowed_shares()
  against =
    "Counted {shares_text(agreed, sheet.counted)} of {length_text(agreed.allowance)} allowed"
  if over == 0 { return "{against}." }
  gap = shares_text(agreed, over.abs())
  if over > 0 {
    return "{against}: {gap} late at {money_text(agreed, agreed.demurrage)} a day."
  }

  "{against}: {gap} saved at {money_text(agreed, agreed.despatch_rate())} a day."
}

pub fn balance_text(agreed: Terms, balance: Money) -> Text {
  amount = money_text(agreed, balance.abs())
  if balance > 0 { return "Late charge {amount}, which the charterer pays." }
  if balance < 0 { "Early bonus {amount}, which the owner pays." } else { "Nobody pays." }
}

pub fn money_text(agreed: Terms, amount: Money) -> Text {
  "{agreed.currency} {amount.text().with_commas()}"
}

// This rounds to a hundredth of a minute, but only for show.
pub fn shares_text(agreed: Terms, shares: Int) -> Text {
  fine_length_text((2 * shares + agreed.hatches) / (2 * agreed.hatches))
}
