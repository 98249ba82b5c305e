// What a stoppage in the diary can and can't do to the sheet.
import ../definitions/additions { Addition, is_addition }
import ../definitions/counting {
  counted_before, is_in_force, is_late_at, is_open, is_true, is_within,
}
import ../definitions/reading { is_read_from }
import ../definitions/soundness { ends_with_allowance, has_doubt_at, is_coherent, is_sound }
import ../diary { Diary, Spell }
import ../lemmas/added_stoppage { keeps_the_stay, keeps_what_lasts }
import ../lemmas/one_stay { is_all_backed, late_stays_late, true_is_backed }
import ../lemmas/two_stays { counts_no_more, late_counts_alike }
import ../sheet { settle }
import ../stay { Deduction, Stay, stay_of }
import ../stretches { Stretch }
import ../terms { Terms }

// Rule 8: A stoppage that was worked through is never deducted where it overlaps work, whatever
// else is in the diary.
pub proof fn worked_through_is_never_deducted(agreed: Terms, diary: Diary) {
  claim if settle(agreed, diary) returns sheet {
    every stretch in sheet.stretches {
      every index, place in stretch.deductions {
        every minute in stretch.from..stretch.to {
          not (place is some(made) and was_worked_through(diary, made, index + 1, minute))
        }
      }
    }
  }

  if stay_of(agreed, diary) is some(stay) {
    worked_through_is_never_due(stay, agreed, diary)
    prove every stretch: Stretch {
      if is_true(stay, stretch) { is_all_backed(stay, stretch) }
    } by {
      true_is_backed(stay, stretch)
    }
  }
}

proof fn worked_through_is_never_due(stay: Stay, agreed: Terms, diary: Diary) {
  require is_read_from(stay, agreed, diary)
  claim every excuse in stay.excuses {
    every hatch: Int {
      every minute: Int {
        if is_in_force(stay, excuse, hatch, minute) {
          not was_worked_through(diary, excuse.deduction, hatch, minute)
        }
      }
    }
  }
}

// A holiday is left out because it's never asked about, and so has no answer.
spec fn was_worked_through(diary: Diary, made: Deduction, hatch: Int, minute: Int) -> Bool {
  made.term is :stoppage(cause)
    and cause != :holiday
    and diary.answer_for(made.entry)?.verdict == :worked
    and any entry in diary.entries {
      entry.event is :work(spell) and is_within(spell, hatch, minute)
    }
}

// Rule 3: If a stoppage's excuse ends with the allowance, and it begins after that, it changes
// nothing.
pub proof fn late_stoppage_changes_nothing(it: Addition, stopped: Spell) {
  require is_addition(it), it.added.event is :stoppage(_, spell) and spell == stopped
  require ends_with_allowance(it.added, it.agreed.excuses_term),
    is_late_at(it.original_stay, stopped.from)
  claim every minute: Int {
    counted_before(it.extended_stay, minute) == counted_before(it.original_stay, minute)
  }

  spec original = it.original_stay
  spec extended = it.extended_stay
  keeps_the_stay(it)
  prove every minute: Int {
    if minute <= stopped.from {
      counted_before(extended, minute) == counted_before(original, minute)
    }
  } by {
    if minute <= stopped.from {
      // Until the stoppage, each has all of the other's excuses, so neither counts more.
      counts_no_more(original, extended, minute)
      counts_no_more(extended, original, minute)
    }
  }

  prove every minute: Int {
    counted_before(extended, minute) == counted_before(original, minute)
  } by {
    if minute > max(original.from, stopped.from) {
      keeps_what_lasts(it, minute)
      late_counts_alike(original, extended, max(original.from, stopped.from), minute)
    }
  }
}

// Rule 3: Nor does it take the sheet away or change who pays what, even if it contradicts the work.
pub proof fn late_stoppage_keeps_the_sheet(it: Addition, stopped: Spell) {
  require is_addition(it), it.added.event is :stoppage(_, spell) and spell == stopped
  require every entry in it.original.entries {
    it.extended.answer_for(entry.id) == it.original.answer_for(entry.id)
  }

  require ends_with_allowance(it.added, it.agreed.excuses_term),
    is_late_at(it.original_stay, stopped.from)
  require stay_of(it.agreed, it.original) == it.original_stay,
    stay_of(it.agreed, it.extended) == it.extended_stay

  // `settle` claims to refuse no sound diary.
  claim if settle(it.agreed, it.original) returns _ { is_sound(it.extended, it.extended_stay) }
  claim if settle(it.agreed, it.original) returns original
      and settle(it.agreed, it.extended) returns extended {
    extended.counted == original.counted and extended.balance == original.balance
  }

  late_stoppage_changes_nothing(it, stopped)
  keeps_the_stay(it)
  if is_sound(it.original, it.original_stay) { late_stoppage_is_sound(it, stopped) }
}

proof fn late_stoppage_is_sound(it: Addition, stopped: Spell) {
  require is_addition(it), it.added.event is :stoppage(_, spell) and spell == stopped
  require every entry in it.original.entries {
    it.extended.answer_for(entry.id) == it.original.answer_for(entry.id)
  }

  require ends_with_allowance(it.added, it.agreed.excuses_term),
    is_late_at(it.original_stay, stopped.from),
    is_sound(it.original, it.original_stay)
  claim is_sound(it.extended, it.extended_stay)

  late_stoppage_changes_nothing(it, stopped)
  keeps_the_stay(it)
  prove is_coherent(it.extended, it.agreed.hatches)
  prove every minute: Int {
    if has_doubt_at(it.extended, minute) {
      has_doubt_at(it.original, minute) or stopped.from <= minute
    }
  }

  prove every minute: Int {
    if stopped.from <= minute { is_late_at(it.original_stay, minute) }
  } by {
    late_stays_late(it.original_stay, stopped.from, minute)
  }
}

// Rule 11: A stoppage that lies wholly at closed hatches changes neither the counted time nor the
// money.
pub proof fn closed_hatches_change_nothing(it: Addition, stopped: Spell) {
  require is_addition(it), it.added.event is :stoppage(_, spell) and spell == stopped
  require stay_of(it.agreed, it.original) == it.original_stay,
    stay_of(it.agreed, it.extended) == it.extended_stay
  require every hatch: Int {
    every minute in it.original_stay.from..it.original_stay.to {
      not (is_within(stopped, hatch, minute) and is_open(it.original_stay, hatch, minute))
    }
  }

  claim if settle(it.agreed, it.original) returns original
      and settle(it.agreed, it.extended) returns extended {
    extended.counted == original.counted and extended.balance == original.balance
  }

  keeps_the_stay(it)
  counts_no_more(it.original_stay, it.extended_stay, it.original_stay.to)
  counts_no_more(it.extended_stay, it.original_stay, it.original_stay.to)
}

// Rule 9: Recording a stoppage never adds to the time that's counted against the charterer.
pub proof fn a_stoppage_never_adds_time(it: Addition) {
  require is_addition(it)
  claim counted_before(it.extended_stay, it.extended_stay.to)
    <= counted_before(it.original_stay, it.original_stay.to)

  keeps_the_stay(it)
  counts_no_more(it.original_stay, it.extended_stay, it.original_stay.to)
}
