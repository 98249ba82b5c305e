// A diary read under the terms: what may be excused, and what is deducted at any one minute.
import ./allowance { allowed_length }
import ./clock { Minute }
import ./definitions/allowances { has_allowance }
import ./definitions/counting { is_due, is_quiet, open_among, outlasts, when_late }
import ./definitions/reading { are_closings, gives, is_read_from }
import ./diary { Diary, Entry, EntryId, Spell }
import ./shares { shares_per_minute }
import ./terms { Cause, ExcusesTerm, Hatch, Percent, Terms }

// The term under which time is deducted.
pub type Term = readiness | notice | stoppage(Cause)

pub fn Term.text(self) -> Text {
  match self {
    :readiness => "readiness"
    :notice => "notice"
    :stoppage(cause) => cause.name
  }
}

// Whether this term still excuses once the allowance has run out.
pub fn Term.lasts(self, excuses_term: ExcusesTerm) -> Bool {
  claim result == outlasts(self, excuses_term)

  match excuses_term {
    :end => false
    :end_except_breakdown => self is :stoppage(:breakdown)
    :go_on => true
  }
}

pub data Deduction { entry: EntryId, term: Term, percent: Percent } where percent > 0

// Where an entry of work takes an excuse away.
pub type Lapse =
  | in_no_work
  | in_real_work  // Work is real unless a stoppage has been upheld against it.
  | in_any_work

pub data Excuse { deduction: Deduction, spell: Spell, lapses: Lapse }

pub data Stay {
  from: Minute,
  to: Minute,
  hatches: Hatch,
  closings: List<Minute?>,  // When each hatch closes, or none if it's open to the end.
  allowed_shares: Int,
  excuses_term: ExcusesTerm,
  excuses: List<Excuse>,
  work: List<Spell>,
  halts: List<Spell>,  // Stoppages that the agent has upheld against the work that they overlap.
} where from < to and closings.size == hatches and closings.has(none)

// Returns none unless the diary has an arrival, a completion after it, and any cargo that the
// allowance needs.
pub fn stay_of(agreed: Terms, diary: Diary) -> Stay? {
  // Rule 4: Each excuse comes from an entry, and is just what its term allows.
  claim if result is some(stay) {
    is_read_from(stay, agreed, diary) and stay.allowed_shares > 0
  }

  claim (result is not none)
    == (diary.arrival() is some(first)
      and diary.completion() is some(last)
      and first < last
      and has_allowance(agreed, diary))

  from = try diary.arrival()
  to = try diary.completion()
  if to <= from { return none }
  allowed = try allowed_length(agreed, diary)

  var excuses = List<Excuse>()
  for index, entry in diary.entries {
    invariant every excuse: Excuse {
      excuses.has(excuse)
        == any done in diary.entries[..index] { gives(agreed, diary, done, from, to, excuse) }
    }

    excuses.append(excuses_in(entry, agreed, diary, from, to))
  }

  Stay {
    from,
    to,
    hatches: agreed.hatches,
    closings: closings_of(diary, agreed.hatches, to),
    allowed_shares: allowed * shares_per_minute,
    excuses_term: agreed.excuses_term,
    excuses,
    work: diary.entries.filter_map(entry => if entry.event is :work(spell) { spell } else { none }),
    halts: diary.entries.filter_map(entry => upheld_halt(diary, entry)),
  }
}

fn closings_of(diary: Diary, hatches: Hatch, completion: Minute) -> List<Minute?> {
  claim result.size == hatches and are_closings(result, diary, completion)

  // One hatch is always open.
  claim result.has(none)

  finishes: List<Minute> =
    List.filled_by(hatches, index => diary.load(index + 1)?.at else completion)
  last = finishes.max() else panic("a ship has a hatch")
  finishes.map(finish => if finish < last { some(finish) } else { none })
}

fn upheld_halt(diary: Diary, entry: Entry) -> Spell? {
  if diary.answer_for(entry.id)?.verdict == :stopped { entry.event.halt() } else { none }
}

fn excuses_in(
  entry: Entry,
  agreed: Terms,
  diary: Diary,
  arrival: Minute,
  completion: Minute,
) -> List<Excuse> {
  claim every excuse: Excuse {
    result.has(excuse) == gives(agreed, diary, entry, arrival, completion, excuse)
  }

  var excuses = List<Excuse>()
  match entry.event {
    :ready(hatches, ready) => {
      notice_end = min(ready + agreed.notice, completion)
      if arrival < ready {
        excuses.push(Excuse {
          deduction: Deduction { entry: entry.id, term: :readiness, percent: 100 },
          spell: Spell { hatches, from: arrival, to: ready },
          lapses: lapse_by_term(agreed.early_work_counts),
        })
      }

      if ready < notice_end {
        excuses.push(Excuse {
          deduction: Deduction { entry: entry.id, term: :notice, percent: 100 },
          spell: Spell { hatches, from: ready, to: notice_end },
          lapses: lapse_by_term(agreed.early_work_counts),
        })
      }
    }
    :stoppage(cause, spell) => {
      percent = agreed.excused_percent(cause)
      lapses: Lapse = match cause {
        :holiday => lapse_by_term(agreed.holiday_work_counts)
        // Any other stoppage contradicts the work, and only the answer about it can uphold it.
        else => if upheld_halt(diary, entry) is none { :in_any_work } else { :in_no_work }
      }

      if percent > 0 {
        excuses.push(Excuse {
          deduction: Deduction { entry: entry.id, term: :stoppage(cause), percent },
          spell,
          lapses,
        })
      }
    }
    :arrived(_) | :work(_) | :loaded(_) | :completed(_) => {}
  }

  excuses
}

fn lapse_by_term(work_counts: Bool) -> Lapse {
  if work_counts { :in_real_work } else { :in_no_work }
}

// The stay as it's counted once the allowance has run out, with just the excuses that last.
pub fn Stay.once_late(self) -> Stay {
  claim result == when_late(self)

  Stay { ..self, excuses: @excuses.filter(excuse => excuse.deduction.term.lasts(@excuses_term)) }
}

// How many hatches share this minute.
pub fn Stay.open_at(self, minute: Int) -> Hatch {
  claim result == open_among(self, @hatches, minute)

  @closings.count(closing => not has_passed(closing, minute))
}

fn has_passed(closing: Minute?, minute: Int) -> Bool { closing is some(at) and at <= minute }

// Of the excuses that overlap at a hatch, only the largest is deducted. Of equals, it's the one
// that was entered first.
pub fn Stay.deduction_at(self, hatch: Int, minute: Int) -> Deduction? {
  require 1 <= hatch <= @hatches

  // Rule 2: Only one excuse is deducted. Rule 4: It's one that's in force there.
  claim is_due(self, result, hatch, minute)

  if has_passed(@closings[hatch - 1], minute) { return none }
  has_work = @work.any(spell => spell.covers(hatch, minute))
  is_worked = has_work and not @halts.any(spell => spell.covers(hatch, minute))
  var best: Deduction? = none
  for excuse in @excuses {
    if not excuse.spell.covers(hatch, minute) { continue }
    has_lapsed = match excuse.lapses {
      :in_no_work => false
      :in_real_work => is_worked
      :in_any_work => has_work
    }

    if not has_lapsed and excuse.deduction.outranks(best) { best = excuse.deduction }
  }

  best
}

fn Deduction.outranks(self, other: Deduction?) -> Bool {
  rival = other else return true
  @percent > rival.percent or (@percent == rival.percent and @entry < rival.entry)
}

pub fn percent_of(deduction: Deduction?) -> Percent { deduction?.percent else 0 }

// The first minute after this one at which anything begins or ends, or else the end of the stay.
pub fn Stay.next_edge(self, minute: Minute) -> Minute {
  require minute < @to
  claim minute < result <= @to and is_quiet(self, minute, result)

  var edge = @to
  for excuse in @excuses { edge = nearer_edge(excuse.spell, minute, edge) }
  for spell in @work { edge = nearer_edge(spell, minute, edge) }
  for spell in @halts { edge = nearer_edge(spell, minute, edge) }
  for closing in @closings {
    if closing is some(at) and minute < at { edge = min(at, edge) }
  }

  edge
}

fn nearer_edge(spell: Spell, minute: Minute, edge: Minute) -> Minute {
  if minute < spell.from { return min(spell.from, edge) }
  if minute < spell.to { min(spell.to, edge) } else { edge }
}
