// Facts about counting any one stay, which other proofs build on.
import ../definitions/counting {
  are_due, as_it_stands, counted_at, counted_before, is_backed, is_late_at, is_true, left_by,
  one_percent, open_among, percent_in, unexcused, when_late,
}
import ../shares { shares_per_minute }
import ../stay { Deduction, Stay }
import ../stretches { Stretch }

proof fn due_leaves_unexcused(
  stay: Stay,
  deductions: [Deduction?],
  open_hatches: Int,
  minute: Int,
  hatch: Int,
) {
  require are_due(stay, deductions, open_hatches, minute), 0 <= hatch <= deductions.size
  claim percent_in(deductions[..hatch]) + unexcused(stay, hatch, minute)
    == 100 * open_among(stay, hatch, minute)

  if hatch > 0 {
    due_leaves_unexcused(stay, deductions, open_hatches, minute, hatch - 1)
  }
}

// However many hatches are open, what counts at them and what's deducted add up to one minute.
pub proof fn a_minute_adds_up(
  stay: Stay,
  deductions: [Deduction?],
  open_hatches: Int,
  minute: Int,
) {
  require are_due(stay, deductions, open_hatches, minute)
  claim counted_at(stay, minute) + percent_in(deductions) * one_percent(open_hatches)
    == shares_per_minute

  due_leaves_unexcused(stay, deductions, open_hatches, minute, deductions.size)
}

// Once the allowance has run out, it stays so, and if excuses end then every minute counts in full.
pub proof fn late_stays_late(stay: Stay, from: Int, to: Int) {
  require stay.from <= from <= to, is_late_at(stay, from)
  claim is_late_at(stay, to)
  claim if stay.excuses_term is :end {
    counted_before(stay, to) == counted_before(stay, from) + (to - from) * shares_per_minute
  }

  decreases to - from

  if from < to {
    late_stays_late(stay, from, to - 1)
    if stay.excuses_term is :end { unexcused_in_full(when_late(stay), stay.hatches, to - 1) }
  }
}

proof fn unexcused_in_full(stay: Stay, hatch: Int, minute: Int) {
  require stay.excuses.is_empty(), 0 <= hatch <= stay.hatches
  claim unexcused(stay, hatch, minute) == 100 * open_among(stay, hatch, minute)

  if hatch > 0 { unexcused_in_full(stay, hatch - 1, minute) }
}

// While the same deductions are due, time counts at one pace, until the allowance runs out. So it
// does afterwards, with the excuses that last.
pub proof fn steady_pace(
  stay: Stay,
  deductions: [Deduction?],
  open_hatches: Int,
  from: Int,
  to: Int,
) {
  spec standing = as_it_stands(stay, is_late_at(stay, from))

  require stay.from <= from <= to
  require every minute in from..to { are_due(standing, deductions, open_hatches, minute) }
  require is_late_at(stay, from)
    or counted_before(stay, from) + (to - 1 - from) * left_by(deductions, open_hatches)
      < stay.allowed_shares
    or to == from

  claim counted_before(stay, to)
    == counted_before(stay, from) + (to - from) * left_by(deductions, open_hatches)

  decreases to - from

  if from < to {
    a_minute_adds_up(standing, deductions, open_hatches, to - 1)
    steady_pace(stay, deductions, open_hatches, from, to - 1)
  }
}

// A ship that completes in time was in time throughout.
pub proof fn was_in_time(stay: Stay, minute: Int) {
  require minute < stay.to, not is_late_at(stay, stay.to - 1)
  claim not is_late_at(stay, minute)
}

// Each deduction is that of an excuse that's in force.
pub spec fn is_all_backed(stay: Stay, stretch: Stretch) -> Bool {
  every index, place in stretch.deductions {
    every minute in stretch.from..stretch.to {
      if place is some(made) { is_backed(stay, made, index + 1, minute) }
    }
  }
}

pub proof fn true_is_backed(stay: Stay, stretch: Stretch) {
  require is_true(stay, stretch)
  claim is_all_backed(stay, stretch)
}
