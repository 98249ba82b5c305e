// What counting a stay means, one minute at a time. Only claims use this.
import ../clock { Minute }
import ../diary { Hatches, Spell }
import ../shares { shares_per_minute }
import ../stay { Deduction, Excuse, Stay, Term }
import ../stretches { Stretch }
import ../terms { ExcusesTerm }

pub spec fn names(hatches: Hatches, hatch: Int) -> Bool {
  match hatches {
    :all => true
    :listed(numbers) => any number in numbers { number == hatch }
  }
}

pub spec fn is_within(spell: Spell, hatch: Int, minute: Int) -> Bool {
  spell.from <= minute < spell.to and names(spell.hatches, hatch)
}

spec fn is_yet_to_close(closing: Minute?, minute: Int) -> Bool {
  if closing is some(at) { minute < at }
}

pub spec fn is_open(stay: Stay, hatch: Int, minute: Int) -> Bool {
  1 <= hatch <= stay.hatches and is_yet_to_close(stay.closings[hatch - 1], minute)
}

// How many of hatches 1 to `hatch` are open.
pub spec fn open_among(stay: Stay, hatch: Int, minute: Int) -> Int {
  require 0 <= hatch <= stay.hatches

  stay.closings[..hatch].count(closing => is_yet_to_close(closing, minute))
}

// The shares in one percent of a hatch's part of a minute, which that many hatches share equally.
pub spec fn one_percent(open_hatches: Int) -> Int {
  claim result >= 0
  claim if 1 <= open_hatches <= 16 {
    result > 0 and 100 * open_hatches * result == shares_per_minute
  }

  if open_hatches >= 1 { shares_per_minute / 100 / open_hatches } else { 0 }
}

spec fn has_work_at(stay: Stay, hatch: Int, minute: Int) -> Bool {
  any spell in stay.work { is_within(spell, hatch, minute) }
}

spec fn is_being_worked(stay: Stay, hatch: Int, minute: Int) -> Bool {
  has_work_at(stay, hatch, minute)
    and (every spell in stay.halts { not is_within(spell, hatch, minute) })
}

pub spec fn is_in_force(stay: Stay, excuse: Excuse, hatch: Int, minute: Int) -> Bool {
  is_within(excuse.spell, hatch, minute)
    and is_open(stay, hatch, minute)
    and not (excuse.lapses is :in_real_work and is_being_worked(stay, hatch, minute))
    and not (excuse.lapses is :in_any_work and has_work_at(stay, hatch, minute))
}

// A deduction is that of one excuse that's in force, and no larger one is, nor an equal one that
// was entered before it. There's none only if no excuse is in force.
pub spec fn is_due(stay: Stay, deduction: Deduction?, hatch: Int, minute: Int) -> Bool {
  match deduction {
    none => every excuse in stay.excuses { not is_in_force(stay, excuse, hatch, minute) }
    some(made) => is_backed(stay, made, hatch, minute) and every excuse in stay.excuses {
      if is_in_force(stay, excuse, hatch, minute) {
        excuse.deduction.percent <= made.percent
          and if excuse.deduction.percent == made.percent { made.entry <= excuse.deduction.entry }
      }
    }
  }
}

pub spec fn is_backed(stay: Stay, made: Deduction, hatch: Int, minute: Int) -> Bool {
  any excuse in stay.excuses {
    excuse.deduction == made and is_in_force(stay, excuse, hatch, minute)
  }
}

pub spec fn has_no_edge(spell: Spell, from: Int, to: Int) -> Bool {
  not from < spell.from < to and not from < spell.to < to
}

// Nothing begins or ends between these minutes.
pub spec fn is_quiet(stay: Stay, from: Int, to: Int) -> Bool {
  (every excuse in stay.excuses { has_no_edge(excuse.spell, from, to) })
    and (every spell in stay.work { has_no_edge(spell, from, to) })
    and (every spell in stay.halts { has_no_edge(spell, from, to) })
    and (every closing in stay.closings { not (closing is some(at) and from < at < to) })
}

// The number of open hatches matters only if something is deducted.
pub spec fn are_due(stay: Stay, deductions: [Deduction?], open_hatches: Int, minute: Int) -> Bool {
  deductions.size == stay.hatches
    and (open_hatches == open_among(stay, stay.hatches, minute) or are_none(deductions))
    and every index in 0..deductions.size { is_due(stay, deductions[index], index + 1, minute) }
}

pub spec fn are_none(deductions: [Deduction?]) -> Bool {
  every deduction in deductions { deduction is none }
}

// The largest percentage that any of these excuses takes off a hatch's minute.
pub spec fn largest(stay: Stay, excuses: [Excuse], hatch: Int, minute: Int) -> Int {
  claim 0 <= result <= 100
  claim every excuse in excuses {
    if is_in_force(stay, excuse, hatch, minute) { excuse.deduction.percent <= result }
  }

  claim result == 0 or any excuse in excuses {
    is_in_force(stay, excuse, hatch, minute) and excuse.deduction.percent == result
  }

  last = excuses.last() else return 0
  others = largest(stay, excuses[..excuses.size - 1], hatch, minute)
  if is_in_force(stay, last, hatch, minute) { max(others, last.deduction.percent) } else { others }
}

// The percentages that count at the open ones of hatches 1 to `hatch`, added up.
pub spec fn unexcused(stay: Stay, hatch: Int, minute: Int) -> Int {
  require 0 <= hatch <= stay.hatches
  claim 0 <= result <= 100 * open_among(stay, hatch, minute)

  if hatch <= 0 { return 0 }
  others = unexcused(stay, hatch - 1, minute)
  if not is_open(stay, hatch, minute) { return others }
  others + 100 - largest(stay, stay.excuses, hatch, minute)
}

// The shares of a minute that count, with all of this stay's excuses.
pub spec fn counted_at(stay: Stay, minute: Int) -> Int {
  claim 0 <= result <= shares_per_minute

  unexcused(stay, stay.hatches, minute) * one_percent(open_among(stay, stay.hatches, minute))
}

// Whether what's excused under this term outlasts the allowance.
pub spec fn outlasts(term: Term, excuses_term: ExcusesTerm) -> Bool {
  excuses_term is :go_on
    or (excuses_term is :end_except_breakdown and term == :stoppage(:breakdown))
}

// The stay without the excuses that end with the allowance.
pub spec fn when_late(stay: Stay) -> Stay {
  Stay {
    ..stay,
    excuses: stay.excuses.filter(excuse => outlasts(excuse.deduction.term, stay.excuses_term)),
  }
}

// The stay with the excuses that it has before the allowance runs out, or after.
pub spec fn as_it_stands(stay: Stay, is_late: Bool) -> Stay {
  if is_late { when_late(stay) } else { stay }
}

// The shares that count from the arrival up to this minute.
pub spec fn counted_before(stay: Stay, minute: Int) -> Int {
  claim result >= 0
  decreases max(minute - stay.from, 0)

  if minute <= stay.from { return 0 }
  earlier = counted_before(stay, minute - 1)
  earlier + counted_at(as_it_stands(stay, earlier >= stay.allowed_shares), minute - 1)
}

pub spec fn is_late_at(stay: Stay, minute: Int) -> Bool {
  counted_before(stay, minute) >= stay.allowed_shares
}

// What a stretch says is true of each of its minutes.
pub spec fn is_true(stay: Stay, stretch: Stretch) -> Bool {
  stretch.deductions.size == stay.hatches
    and (every minute in stretch.from..stretch.to { stretch.is_late == is_late_at(stay, minute) })
    and every minute in stretch.from..stretch.to {
      are_due(as_it_stands(stay, stretch.is_late), stretch.deductions, stretch.open_hatches, minute)
    }
}

pub spec fn are_in_order(stretches: [Stretch]) -> Bool {
  every later in 0..stretches.size {
    every earlier in 0..later { stretches[earlier].to <= stretches[later].from }
  }
}

pub spec fn percent_in(deductions: [Deduction?]) -> Int {
  deductions.sum(deduction => deduction?.percent else 0)
}

// The shares of a minute that are left after these deductions.
pub spec fn left_by(deductions: [Deduction?], open_hatches: Int) -> Int {
  shares_per_minute - percent_in(deductions) * one_percent(open_hatches)
}

pub spec fn counted_in(stretches: [Stretch]) -> Int {
  stretches.sum(
    stretch => (stretch.to - stretch.from) * left_by(stretch.deductions, stretch.open_hatches)
  )
}
