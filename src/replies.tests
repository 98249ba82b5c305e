// Checks the whole text of SHEET and COMPARE against a plain model, which counts minute by minute
// and does its own arithmetic and wording.
import ./calls { call_with, type_in }
import ./cargo { Tonnes }
import ./diary { Load }
import ./drawn_diary { Item, Small, enter_drawn, episodes_of, is_open }
import ./terms { AllowanceTerm, ExcusesTerm, Terms }

// ## Two generated versions of a stay

type Basis = length | whole | workable

data Hold { finish: Small, cargo: Small }

// A drawn diary, with its terms and each side's cargo.
data Story {
  drawn: Terms,
  basis: Basis,
  allowance: Small,
  notice: Small,
  ready: [Small; 3],
  items: List<Item>,
  our_holds: [Hold?; 3],
  their_holds: [Hold?; 3],
}

fn Story.agreed(self) -> Terms {
  allowance: AllowanceTerm = match @basis {
    :length => :length(2 * @allowance + 1)
    :whole => :whole(@loading_rate())
    :workable => :workable(@loading_rate())
  }

  Terms { ..@drawn, hatches: 3, allowance, notice: @notice / 2 }
}

// This is about a tonne a minute, so that the allowance often runs out within the stay.
fn Story.loading_rate(self) -> Int { 720 + 90 * @allowance }

// A loading rate needs a LOADED for every hatch.
fn Story.holds(self, side: Side) -> List<Hold?> {
  drawn = if side is :ours { @our_holds } else { @their_holds }
  if @basis is :length { return drawn.map(hold => hold) }
  drawn.map(hold => some(hold else Hold { finish: 30, cargo: 0 }))
}

// A hatch's finish is put off until its work has ended, so that they don't clash.
fn Story.finishes(self, side: Side) -> List<Int?> {
  var finishes = @holds(side).map(hold => hold.map(it => 2 * it.finish))
  for (_, episode) in episodes_of(@items, side) {
    for index in 0..3 {
      if episode.cause is none
          and episode.holds(index, episode.from())
          and finishes[index] is some(at) {
        finishes[index] = max(at, episode.to())
      }
    }
  }

  finishes
}

fn Story.loads(self, side: Side) -> List<Load> {
  var loads = List<Load>()
  for index, finish in @finishes(side) {
    hold = @holds(side)[index] else continue
    at = finish else panic("it has a hold")
    loads.push(Load { hatch: index + 1, cargo: Tonnes(hold.cargo + 1), at })
  }

  loads
}

fn Story.entered(self) -> PortCall {
  enter_drawn(@agreed(), @ready, @items, @loads(:ours), @loads(:theirs))
}

// ## The model

data Reason { entry: Int, term: Text, percent: Int, open_hatches: Int }

// One minute, with the reason for each hatch's deduction.
data Tick { is_late: Bool, reasons: List<Reason?> }

// There are 600 shares to a minute.
fn Reason.shares(self) -> Int { @percent * 6 / @open_hatches }

fn Tick.shares(self) -> Int { 600 - @reasons.sum(reason => reason?.shares() else 0) }

fn Story.reason(self, side: Side, index: Int, minute: Int, is_late: Bool) -> Reason? {
  if is_late and @drawn.excuses_term is :end { return none }
  only_breakdowns = is_late and @drawn.excuses_term is :end_except_breakdown
  finishes = @finishes(side)
  if not is_open(finishes, index, minute) { return none }
  open_hatches = [0, 1, 2].count(other => is_open(finishes, other, minute))
  agreed = @agreed()
  here = episodes_of(@items, side).filter(((_, episode)) => episode.holds(index, minute))
  has_work = here.any(((_, episode)) => episode.cause is none)
  is_worked = has_work
    and here.all(
      ((_, episode)) => episode.cause is none | some(:holiday) or episode.verdict is :worked
    )
  is_waiting = minute < @ready[index] + agreed.notice and not only_breakdowns
  if is_waiting and not (is_worked and agreed.early_work_counts) {
    term = if minute < @ready[index] { "readiness" } else { "notice" }
    return Reason { entry: index + 3, term, percent: 100, open_hatches }
  }

  var best: Reason? = none
  for (entry, episode) in here {
    if only_breakdowns and episode.cause != :breakdown { continue }
    is_worked_through = has_work and episode.verdict is :worked
    (term, percent) = match episode.cause else continue {
      :rain if not is_worked_through => ("rain", agreed.rain)
      :breakdown if not is_worked_through => ("breakdown", agreed.breakdown)
      :strike if not is_worked_through => ("strike", agreed.strike)
      :holiday if not (is_worked and agreed.holiday_work_counts) => ("holiday", agreed.holiday)
      else => continue
    }

    if percent > (best?.percent else 0) { best = Reason { entry, term, percent, open_hatches } }
  }

  best
}

// The tonnes that a loading rate applies to.
fn Story.tonnes(self, side: Side) -> Int {
  each_hatch = @holds(side).filter_map(hold => hold.map(it => it.cargo + 1))
  if @basis is :whole { each_hatch.sum() } else { each_hatch.max() else 0 }
}

fn Story.allowed(self, side: Side) -> Int {
  if @basis is :length { return 600 * (2 * @allowance + 1) }
  var minutes = 0
  while minutes * @loading_rate() < 1_440 * @tonnes(side) { minutes += 1 }
  600 * minutes
}

fn Story.ticks(self, side: Side) -> List<Tick> {
  allowed = @allowed(side)
  var ticks = List<Tick>()
  for minute in 0..61 {
    is_late = total_of(ticks) >= allowed
    reasons: List<Reason?> = List.filled_by(3, index => @reason(side, index, minute, is_late))
    ticks.push(Tick { is_late, reasons })
  }

  ticks
}

fn total_of(ticks: [Tick]) -> Int { ticks.sum(tick => tick.shares()) }

// The runs of minutes in which neither list changes.
fn runs_of(ticks: [Tick], others: [Tick]) -> List<(Int, Int)> {
  var runs = List<(Int, Int)>(), from = 0
  for to in 1..=61 {
    if to < 61 and ticks[to] == ticks[from] and others[to] == others[from] { continue }
    runs.push((from, to))
    from = to
  }

  runs
}

fn clock_words(minute: Int) -> Text { "1970-01-01 0{minute / 60}:{(minute % 60).zero_pad(2)}" }

fn time_words(shares: Int) -> Text {
  hundredths = (shares + 3) / 6
  minutes = "{hundredths / 100 % 60}.{(hundredths % 100).zero_pad(2)}".without_trailing_zeros()
  hours = hundredths / 6_000
  if hours == 0 { "{minutes}m" } else if minutes == "0" { "{hours}h" } else { "{hours}h{minutes}m" }
}

fn money_words(agreed: Terms, cents: Int) -> Text {
  "{agreed.currency} {(cents / 100).with_commas()}.{(cents % 100).zero_pad(2)}"
}

// Each reason in words, with the shares that it takes off the minute.
fn Tick.explained(self) -> List<(Text, Int)> {
  var found = List<(Text, Int)>()
  for place in @reasons {
    reason = place else continue
    hatches = [1, 2, 3].filter(hatch => @reasons[hatch - 1] == reason).map(hatch => "{hatch}")
    words =
      "E{reason.entry} under term {reason.term}, {reason.percent}% at hatch {hatches.join(",")}"
    ending = if reason.open_hatches == 3 {
      ""
    } else {
      ", with {reason.open_hatches} of 3 hatches open"
    }

    found.push_unique((words + ending, reason.shares() * hatches.size))
  }

  found
}

data Ending { summary: Text, payment: Text, cents_owed: Int }

fn Story.ending(self, side: Side) -> Ending {
  (agreed, ticks) = (@agreed(), @ticks(side))
  allowed = @allowed(side)
  over = total_of(ticks) - allowed
  rate = if over > 0 {
    agreed.demurrage.units
  } else {
    agreed.despatch?.units else (agreed.demurrage.units / 2)
  }

  cents = (rate * over.abs() + 300 * 1_440) / (600 * 1_440)

  var summary = "Counted {time_words(total_of(ticks))} of {time_words(allowed)} allowed"
  if over != 0 {
    way = if over > 0 { "late" } else { "saved" }
    summary.add(": {time_words(over.abs())} {way} at {money_words(agreed, rate)} a day")
  }

  cents_owed = cents * over.sign()
  payment = match cents_owed.sign() {
    1 => "Late charge {money_words(agreed, cents)}, which the charterer pays."
    -1 => "Early bonus {money_words(agreed, cents)}, which the owner pays."
    else => "Nobody pays."
  }

  Ending { summary: "{summary}.", payment, cents_owed }
}

fn Story.sheet(self, side: Side) -> List<Text> {
  ticks = @ticks(side)
  var lines = List<Text>()
  if @basis is not :length {
    cargo = "{@tonnes(side)}t{if @basis is :workable { " in the largest hatch" } else { "" }}"
    lines.push("  Allowance {time_words(@allowed(side))}: {cargo} at {@loading_rate()}t a day.")
  }

  for (from, to) in runs_of(ticks, ticks) {
    tick = ticks[from]
    if ticks.find_where(it => it.is_late) == from { lines.push("  The allowance has run out.") }
    kind = match tick.shares() {
      0 => "excused"
      600 => "counted"
      else => "partly"
    }

    counted = "{time_words(total_of(ticks[from..to]))} of {time_words(600 * (to - from))}"
    total = time_words(total_of(ticks[..to]))
    lines.push("  {clock_words(from)} to {clock_words(to)} {kind} {counted}, total {total}")
    for (words, shares) in tick.explained() {
      lines.push("    less {time_words(shares * (to - from))}: {words}")
    }
  }

  var unused = List<Text>(), checks = List<Text>()
  for (id, episode) in episodes_of(@items, side) {
    if episode.cause is none { continue }
    if ticks.all(tick => tick.reasons.all(reason => reason?.entry != id)) {
      unused.push("E{id}")
      continue
    }

    for (minutes, verb, place) in [
      (-episode.from(), "begins", "before the arrival"),
      (episode.to() - 61, "ends", "after the completion"),
    ] {
      if minutes > 0 {
        checks.push("  Check E{id}: it {verb} {time_words(600 * minutes)} {place}.")
      }
    }
  }

  if not unused.is_empty() { lines.push("  Nothing is deducted for {unused.join(", ")}.") }
  lines.append(checks)

  ending = @ending(side)
  whose = if side is :theirs { "In their version: " } else { "" }
  lines + ["  {ending.summary}", "OK {whose}{ending.payment}"]
}

fn Story.compared(self) -> List<Text> {
  (ours, theirs) = (@ticks(:ours), @ticks(:theirs))
  var lines = List<Text>()
  for (from, to) in runs_of(ours, theirs) {
    (we, they) = (total_of(ours[from..to]), total_of(theirs[from..to]))
    if we == they { continue }
    counts = "we count {time_words(we)}, they count {time_words(they)}"
    lines.push("  {clock_words(from)} to {clock_words(to)} {counts}")
    for (whose, tick) in [("ours", ours[from]), ("theirs", theirs[from])] {
      for (words, _) in tick.explained() { lines.push("    {whose}: {words}") }
      if tick.is_late { lines.push("    {whose}: the allowance has run out") }
    }
  }

  (our_end, their_end) = (@ending(:ours), @ending(:theirs))
  gap = their_end.cents_owed - our_end.cents_owed
  gain = "{money_words(@agreed(), gap.abs())} better for the {if gap > 0 { "owner" } else { "charterer" }}"
  lines + [
    "  Ours: {our_end.summary}",
    "    {our_end.payment}",
    "  Theirs: {their_end.summary}",
    "    {their_end.payment}",
    if gap == 0 { "OK Both versions come to the same." } else { "OK Their version is {gain}." },
  ]
}

// ## The tests

test "each side's sheet reads as the model's does" (story: Story) {
  call = story.entered()
  for side in Side.all {
    expect to_query(call, side, :sheet) == "{story.sheet(side).join("\n")}\n"
  }
}

test "the comparison reads as the model's does, from either side" (story: Story, side: Side) {
  reply = to_query(story.entered(), side, :comparison)
  expect reply.lines().filter(line => not line.starts_with("  They ")).join("\n")
    == story.compared().join("\n")
  for index, item in story.items {
    expect reply.contains("They leave out E{index + 6} ") == (item.holder is :only_us)
    expect reply.contains("They add E{index + 6} ") == (item.holder is :only_them)
  }
}

fn Story.under(self, excuses_term: ExcusesTerm) -> PortCall {
  Story { ..self, drawn: Terms { ..@drawn, excuses_term } }.entered()
}

test "a ship that's in time has one sheet, word for word, however excuses end" (story: Story) {
  if story.ticks(:ours).any(tick => tick.is_late) { return }
  sheet = to_query(story.entered(), :ours, :sheet)
  for excuses_term in ExcusesTerm.all {
    expect to_query(story.under(excuses_term), :ours, :sheet) == sheet
  }
}

test "the comparison shows time that's in only one side's stay" {
  var call =
    call_with("TERM notice 0h\nARRIVED 4th 00:00\nREADY all 4th 00:00\nCOMPLETED 5th 00:00")
  type_in(edit call, "REMOVE E3\nCOMPLETED 4th 22:00", :theirs)
  expect to_query(call, :ours, :comparison).trim_end() == """
      They leave out E3 COMPLETED 2027-01-05 00:00
      They add E4 COMPLETED 2027-01-04 22:00
      2027-01-04 22:00 to 2027-01-05 00:00 we count 2h, they count 0m
        theirs: outside the stay
      Ours: Counted 1d of 1d allowed.
        Nobody pays.
      Theirs: Counted 22h of 1d allowed: 2h saved at USD 12,000.00 a day.
        Early bonus USD 1,000.00, which the owner pays.
    OK Their version is USD 1,000.00 better for the charterer.
    """
}

// ## The questions and the diary

test "an entry's reply asks just the questions that it's part of" {
  // E1 and E2 clash, and E3 overlaps E4.
  var call = call_with("""
    READY 1 4th 06:00
    READY 1 4th 07:00
    WORK 1 4th 08:00 12:00
    STOP rain all 4th 11:00 15:00
    COMPLETED 5th 00:00
    """)
  (line, asked) = each(
    ("WORK 2 4th 14:00 16:00", "Did the work in E3, E6 go on during (E4 "),
    ("STOP strike 1 4th 09:00 10:00", "Did the work in E3 go on during (E6 "),
    ("COMPLETED 4th 23:00", "Which is wrong, (E6 COMPLETED 2027-01-04 23:00) or (E5 "),
    ("COMPLETED 5th 01:00", "Which is wrong, (E5 COMPLETED 2027-01-05 00:00) or (E6 "),
  )
  side = each(Side.all)
  before = call
  type_in(edit call, line, side)
  entry = call.version(side).entry(6) else panic("it was just entered")
  reply = to_command(before, call, side, :enter(entry.event, ""))
  expect reply.lines() is [question, last]
    and question.starts_with("  ASK {asked}")
    and last.ends_with(entry.text())
}

test "DIARY and QUESTIONS are about the version that's open" {
  var call = call_with("ARRIVED 4th 06:00\nREADY all 4th 06:00\nCOMPLETED 5th 00:00")
  type_in(edit call, "REMOVE E1\nREADY 2 4th 07:00 # their letter", :theirs)
  expect to_query(call, :ours, :questions) == "OK 0 questions.\n"
  expect to_query(call, :ours, :diary).trim_end() == """
      E1 ARRIVED 2027-01-04 06:00
      E2 READY all 2027-01-04 06:00
      E3 COMPLETED 2027-01-05 00:00
    OK 3 entries.
    """

  expect to_query(call, :theirs, :diary).trim_end() == """
      E2 READY all 2027-01-04 06:00
      E3 COMPLETED 2027-01-05 00:00
      E4 READY 2 2027-01-04 07:00 # their letter
    OK In their version: 3 entries.
    """
  expect to_query(call, :theirs, :questions).lines() == [
    "  ASK Which is wrong, (E2 READY all 2027-01-04 06:00) or "
      + "(E4 READY 2 2027-01-04 07:00 # their letter)? REMOVE E2 or E4.",
    "  ASK When did the ship arrive? Enter ARRIVED date time.",
    "OK In their version: 2 questions.",
  ]
}
