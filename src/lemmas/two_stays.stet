// Facts about how the counts of two stays compare, which other proofs build on.
import ../definitions/counting {
  as_it_stands, counted_before, is_in_force, is_late_at, is_true, is_within, outlasts, unexcused,
  when_late,
}
import ../diary { Spell }
import ../stay { Stay }
import ../stretches { Stretch }
import ./one_stay { late_stays_late, was_in_time }

// They have the same ends, hatches and allowance, and so differ only in what excuses them.
pub spec fn are_alike(one: Stay, other: Stay) -> Bool {
  one.from == other.from
    and one.to == other.to
    and one.hatches == other.hatches
    and one.closings == other.closings
    and one.allowed_shares == other.allowed_shares
}

// Whatever outlasts the allowance in `one` does so in `other` too.
pub spec fn lasts_no_less(one: Stay, other: Stay) -> Bool {
  every excuse in one.excuses {
    if outlasts(excuse.deduction.term, one.excuses_term) {
      outlasts(excuse.deduction.term, other.excuses_term)
    }
  }
}

// Each excuse of `one` that's in force from the arrival up to `end` is in force in `other` too.
pub spec fn keeps_excuses(one: Stay, other: Stay, end: Int) -> Bool {
  every excuse in one.excuses {
    every hatch: Int {
      every minute: Int {
        if one.from <= minute < end and is_in_force(one, excuse, hatch, minute) {
          other.excuses.has(excuse) and is_in_force(other, excuse, hatch, minute)
        }
      }
    }
  }
}

// Outside that spell, each excuse that's in force in `other` is in force in `one` too.
pub spec fn differ_only_within(one: Stay, other: Stay, spell: Spell) -> Bool {
  every excuse in other.excuses {
    every hatch: Int {
      every minute: Int {
        if is_in_force(other, excuse, hatch, minute) and not is_within(spell, hatch, minute) {
          one.excuses.has(excuse) and is_in_force(one, excuse, hatch, minute)
        }
      }
    }
  }
}

// A stay that keeps the excuses of another counts no more of any minute.
proof fn excuses_no_less(one: Stay, other: Stay, hatch: Int, minute: Int, end: Int) {
  require are_alike(one, other), keeps_excuses(one, other, end), one.from <= minute < end
  require 0 <= hatch <= one.hatches
  claim unexcused(other, hatch, minute) <= unexcused(one, hatch, minute)
  decreases max(hatch, 0)

  if hatch > 0 { excuses_no_less(one, other, hatch - 1, minute, end) }
}

// Nor does it count more in all, though its allowance may run out later.
pub proof fn counts_no_more(one: Stay, other: Stay, end: Int) {
  require are_alike(one, other), keeps_excuses(one, other, end), lasts_no_less(one, other)
  claim counted_before(other, end) <= counted_before(one, end)
  decreases max(end - one.from, 0)

  if end > one.from {
    counts_no_more(one, other, end - 1)
    spec fewer = as_it_stands(one, is_late_at(one, end - 1))
    spec more = as_it_stands(other, is_late_at(other, end - 1))
    prove keeps_excuses(fewer, more, end)
    excuses_no_less(fewer, more, one.hatches, end - 1, end)
  }
}

// With the same excuses, stays that complete in time count alike, however their excuses end.
pub proof fn early_counts_alike(one: Stay, other: Stay, end: Int) {
  require are_alike(one, other), end <= one.to, not is_late_at(one, one.to - 1)
  require keeps_excuses(one, other, one.to), keeps_excuses(other, one, one.to)
  claim counted_before(one, end) == counted_before(other, end)
  decreases max(end - one.from, 0)

  if end > one.from {
    early_counts_alike(one, other, end - 1)
    was_in_time(one, end - 1)

    // Each has all of the other's excuses, so neither counts more of this minute.
    excuses_no_less(one, other, one.hatches, end - 1, one.to)
    excuses_no_less(other, one, one.hatches, end - 1, one.to)
  }
}

// A stretch that's true of one such stay is true of the other.
pub proof fn early_stretch_is_shared(one: Stay, other: Stay, stretch: Stretch) {
  require are_alike(one, other), one.from <= stretch.from, stretch.to <= one.to
  require keeps_excuses(one, other, one.to), keeps_excuses(other, one, one.to)
  require every minute in stretch.from..stretch.to {
    not is_late_at(one, minute) and not is_late_at(other, minute)
  }

  require is_true(other, stretch)
  claim is_true(one, stretch)
}

// Stays that are level once the allowance has run out remain so, if the same excuses last in both.
pub proof fn late_counts_alike(one: Stay, other: Stay, from: Int, to: Int) {
  require are_alike(one, other), one.from <= from <= to, is_late_at(one, from)
  require counted_before(one, from) == counted_before(other, from)
  require keeps_excuses(when_late(one), when_late(other), to)
  require keeps_excuses(when_late(other), when_late(one), to)
  claim counted_before(one, to) == counted_before(other, to)
  decreases to - from

  if from < to {
    late_counts_alike(one, other, from, to - 1)
    late_stays_late(one, from, to - 1)
    excuses_no_less(when_late(one), when_late(other), one.hatches, to - 1, to)
    excuses_no_less(when_late(other), when_late(one), one.hatches, to - 1, to)
  }
}
