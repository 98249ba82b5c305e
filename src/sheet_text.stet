// Lays out a time sheet for the agent to read.
import ./allowance { tally }
import ./cargo { tonnes_text }
import ./clock { fine_length_text, length_text, time_text }
import ./definitions/warnings { is_deducted, points_out_overrun }
import ./diary { Diary, Entry, EntryId, entries_text, hatches_text }
import ./rows { Less, Row, grouped, rows_of }
import ./shares { shares_per_minute }
import ./sheet { Sheet }
import ./stretches { Stretch }
import ./terms { Allowance, Money, Terms }

pub fn sheet_lines(agreed: Terms, diary: Diary, sheet: Sheet) -> List<Text> {
  // Rule 13: No sheet deducts for a stoppage that runs outside the stay without saying so.
  claim every entry in diary.entries {
    if is_deducted(sheet, entry.id) { points_out_overrun(result, diary, entry) }
  }

  var lines = List<Text>()
  if calculation(agreed, diary) is some(text) {
    lines.push("Allowance {shares_text(sheet.allowed)}: {text}")
  }

  lines.append(rows_of(sheet.stretches).flat_map(row => row_lines(row)))
  deducted = deducted_entries(sheet)
  unused = undeducted(diary, deducted)
  if not unused.is_empty() {
    lines.push("Nothing is deducted for {entries_text(unused)}.")
  }

  for entry in diary.entries {
    if deducted.has(entry.id) { lines.append(overrun_lines(diary, entry)) }
  }

  lines.push(time_summary(agreed, sheet))
  lines
}

// How a loading rate gives the allowance.
fn calculation(agreed: Terms, diary: Diary) -> Text? {
  cargo = try tally(diary, agreed.hatches)
  match agreed.allowance {
    :length(_) => none
    :whole(rate) => "{tonnes_text(cargo.whole)} at {rate}t a day."
    :workable(rate) => "{tonnes_text(cargo.largest)} in the largest hatch at {rate}t a day."
  }
}

fn row_lines(row: Row) -> List<Text> {
  var lines = List<Text>()
  if row.is_first_late { lines.push("The allowance has run out.") }

  stretch = row.stretch
  span = "{time_text(stretch.from)} to {time_text(stretch.to)}"
  counted = "{shares_text(stretch.counted())} of {length_text(stretch.to - stretch.from)}"
  lines.push("{span} {stretch.kind().name} {counted}, total {shares_text(row.total)}")
  for less in grouped(stretch) {
    lines.push("  less {shares_text(less.shares)}: {deduction_text(stretch, less)}")
  }

  lines
}

pub fn deduction_text(stretch: Stretch, less: Less) -> Text {
  deduction = less.deduction
  reason = "E{deduction.entry} under term {deduction.term.text()}"
  text = "{reason}, {deduction.percent}% at hatch {hatches_text(less.hatches)}"
  hatches = stretch.deductions.size
  if stretch.open_hatches < hatches {
    "{text}, with {stretch.open_hatches} of {hatches} hatches open"
  } else {
    text
  }
}

fn deducted_entries(sheet: Sheet) -> Set<EntryId> {
  claim every id: EntryId { result.has(id) == is_deducted(sheet, id) }

  var deducted = Set<EntryId>()
  for stretch in sheet.stretches {
    deducted.extend(stretch.deductions.filter_map(deduction => deduction?.entry))
  }

  deducted
}

// Listing these shows up a stoppage whose date was mistyped.
fn undeducted(diary: Diary, deducted: Set<EntryId>) -> List<EntryId> {
  diary.entries
    .filter(entry => entry.event is :stoppage(_, _) and not deducted.has(entry.id))
    .map(entry => entry.id)
}

// A stoppage may really run outside the stay, but a mistyped date looks just the same.
fn overrun_lines(diary: Diary, entry: Entry) -> List<Text> {
  claim points_out_overrun(result, diary, entry)

  :stoppage(_, spell) = entry.event else return []
  var lines = List<Text>()
  if diary.arrival() is some(arrival) and spell.from < arrival {
    lines.push(
      "Check E{entry.id}: it begins {length_text(arrival - spell.from)} before the arrival."
    )
  }

  if diary.completion() is some(end) and end < spell.to {
    lines.push("Check E{entry.id}: it ends {length_text(spell.to - end)} after the completion.")
  }

  lines
}

pub fn time_summary(agreed: Terms, sheet: Sheet) -> Text {
  over = sheet.counted - sheet.allowed
  against = "Counted {shares_text(sheet.counted)} of {shares_text(sheet.allowed)} allowed"
  if over == 0 { return "{against}." }
  gap = shares_text(over.abs())
  if over > 0 {
    return "{against}: {gap} late at {money_text(agreed, agreed.demurrage)} a day."
  }

  "{against}: {gap} saved at {money_text(agreed, agreed.despatch_rate())} a day."
}

pub fn balance_text(agreed: Terms, balance: Money) -> Text {
  claim if balance > 0 { result.ends_with(", which the charterer pays.") }
  claim if balance < 0 { result.ends_with(", which the owner pays.") }
  claim if balance == 0 { result == "Nobody pays." }

  amount = money_text(agreed, balance.abs())
  if balance > 0 { return "Late charge {amount}, which the charterer pays." }
  if balance < 0 { "Early bonus {amount}, which the owner pays." } else { "Nobody pays." }
}

pub fn money_text(agreed: Terms, amount: Money) -> Text {
  "{agreed.currency} {amount.text().with_commas()}"
}

// This rounds to a hundredth of a minute, but only for show.
pub fn shares_text(shares: Int) -> Text {
  hundredth = shares_per_minute / 100
  fine_length_text((shares + hundredth / 2) / hundredth)
}
