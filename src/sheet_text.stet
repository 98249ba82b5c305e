// Lays out a time sheet for the agent to read.
import ./clock { fine_length_text, length_text, time_text }
import ./diary { Diary, EntryId }
import ./rows { Less, Row, grouped, rows_of }
import ./sheet { Sheet }
import ./terms { Money, Terms }

pub fn sheet_lines(agreed: Terms, diary: Diary, sheet: Sheet) -> List<Text> {
  var lines = rows_of(sheet.stretches).flat_map(row => row_lines(agreed, row))
  unused = undeducted(diary, sheet).map(id => "E{id}")
  if not unused.is_empty() { lines.push("Nothing is deducted for {unused.join(", ")}.") }
  lines.push(time_summary(agreed, sheet))
  lines
}

fn row_lines(agreed: Terms, row: Row) -> List<Text> {
  var lines = List<Text>()
  if row.is_first_late { lines.push("The allowance has run out.") }

  stretch = row.stretch
  span = "{time_text(stretch.from)} to {time_text(stretch.to)}"
  counted = "{shares_text(agreed, stretch.counted())} of {length_text(stretch.to - stretch.from)}"
  lines.push("{span} {stretch.kind().name} {counted}, total {shares_text(agreed, row.total)}")
  for less in grouped(stretch) {
    lines.push("  less {shares_text(agreed, less.shares)}: {deduction_text(less)}")
  }

  lines
}

pub fn deduction_text(less: Less) -> Text {
  deduction = less.deduction
  numbers = less.hatches.map(hatch => "{hatch}").join(",")
  "E{deduction.entry} under term {deduction.term.text()}, {deduction.percent}% at hatch {numbers}"
}

// Listing these shows up a stoppage whose date was mistyped.
fn undeducted(diary: Diary, sheet: Sheet) -> List<EntryId> {
  var deducted = Set<EntryId>()
  for stretch in sheet.stretches {
    deducted.extend(stretch.deductions.filter_map(deduction => deduction?.entry))
  }

  diary.entries
    .filter(entry => entry.event is :stoppage(_, _) and not deducted.has(entry.id))
    .map(entry => entry.id)
}

pub fn time_summary(agreed: Terms, sheet: Sheet) -> Text {
  over = sheet.counted - agreed.allowed_shares()
  against =
    "Counted {shares_text(agreed, sheet.counted)} of {length_text(agreed.allowance)} allowed"
  if over == 0 { return "{against}." }
  gap = shares_text(agreed, over.abs())
  if over > 0 {
    return "{against}: {gap} late at {money_text(agreed, agreed.demurrage)} a day."
  }

  "{against}: {gap} saved at {money_text(agreed, agreed.despatch_rate())} a day."
}

pub fn balance_text(agreed: Terms, balance: Money) -> Text {
  claim if balance > 0 { result.ends_with(", which the charterer pays.") }
  claim if balance < 0 { result.ends_with(", which the owner pays.") }
  claim if balance == 0 { result == "Nobody pays." }

  amount = money_text(agreed, balance.abs())
  if balance > 0 { return "Late charge {amount}, which the charterer pays." }
  if balance < 0 { "Early bonus {amount}, which the owner pays." } else { "Nobody pays." }
}

pub fn money_text(agreed: Terms, amount: Money) -> Text {
  "{agreed.currency} {amount.text().with_commas()}"
}

// This rounds to a hundredth of a minute, but only for show.
pub fn shares_text(agreed: Terms, shares: Int) -> Text {
  fine_length_text((2 * shares + agreed.hatches) / (2 * agreed.hatches))
}
