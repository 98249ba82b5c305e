// What a stoppage in the diary can and can't do to the sheet.
import ../definitions/counting {
  counted_before, is_in_force, is_late_at, is_open, is_true, is_within, outlasts, when_late,
}
import ../definitions/reading { is_read_from }
import ../definitions/soundness { ends_with_allowance, has_doubt_at, is_coherent, is_sound }
import ../diary { Diary, Entry, Spell }
import ../lemmas/one_stay { is_all_backed, late_stays_late, true_is_backed }
import ../lemmas/two_diaries { equal_cargoes_add_up_alike, equal_loads_close_alike }
import ../lemmas/two_stays {
  are_alike, counts_no_more, differ_only_within, keeps_excuses, late_counts_alike,
}
import ../sheet { settle }
import ../stay { Deduction, Stay, stay_of }
import ../stretches { Stretch }
import ../terms { Terms }

// A stoppage that was worked through is never deducted where it overlaps work, whatever else is in
// the diary.
pub proof fn worked_through_is_never_deducted(agreed: Terms, diary: Diary) {
  claim if settle(agreed, diary) returns sheet {
    every stretch in sheet.stretches {
      every index, place in stretch.deductions {
        every minute in stretch.from..stretch.to {
          not (place is some(made) and was_worked_through(diary, made, index + 1, minute))
        }
      }
    }
  }

  if stay_of(agreed, diary) is some(stay) {
    worked_through_is_never_due(stay, agreed, diary)
    prove every stretch: Stretch {
      if is_true(stay, stretch) { is_all_backed(stay, stretch) }
    } by {
      true_is_backed(stay, stretch)
    }
  }
}

proof fn worked_through_is_never_due(stay: Stay, agreed: Terms, diary: Diary) {
  require is_read_from(stay, agreed, diary)
  claim every excuse in stay.excuses {
    every hatch: Int {
      every minute: Int {
        if is_in_force(stay, excuse, hatch, minute) {
          not was_worked_through(diary, excuse.deduction, hatch, minute)
        }
      }
    }
  }
}

// A holiday is left out because it's never asked about, and so has no answer.
spec fn was_worked_through(diary: Diary, made: Deduction, hatch: Int, minute: Int) -> Bool {
  made.term is :stoppage(cause)
    and cause != :holiday
    and diary.answer_for(made.entry)?.verdict == :worked
    and any entry in diary.entries {
      entry.event is :work(spell) and is_within(spell, hatch, minute)
    }
}

// A diary with one more stoppage, which may have either answer or none, and both their stays.
pub spec data Addition {
  agreed: Terms,
  dry: Diary,
  wet: Diary,
  added: Entry,
  dry_stay: Stay,
  wet_stay: Stay,
}

pub spec fn is_addition(it: Addition) -> Bool {
  it.added.event is :stoppage(_, _)
    and it.wet.entries == it.dry.entries + [it.added]
    and (every entry in it.dry.entries {
      it.wet.answer_for(entry.id)?.verdict == it.dry.answer_for(entry.id)?.verdict
    })
    and is_read_from(it.dry_stay, it.agreed, it.dry)
    and is_read_from(it.wet_stay, it.agreed, it.wet)
}

// If a stoppage's excuse ends with the allowance, and it begins after that, it changes nothing.
pub proof fn later_rain_changes_nothing(it: Addition, rain: Spell) {
  require is_addition(it), it.added.event is :stoppage(_, spell) and spell == rain
  require ends_with_allowance(it.added, it.agreed.excuses), is_late_at(it.dry_stay, rain.from)
  claim every minute: Int {
    counted_before(it.wet_stay, minute) == counted_before(it.dry_stay, minute)
  }

  spec dry = it.dry_stay
  spec wet = it.wet_stay
  keeps_the_stay(it)
  prove every minute: Int {
    if minute <= rain.from { counted_before(wet, minute) == counted_before(dry, minute) }
  } by {
    if minute <= rain.from {
      // Until the rain, each has all of the other's excuses, so neither counts more.
      counts_no_more(dry, wet, minute)
      counts_no_more(wet, dry, minute)
    }
  }

  prove every minute: Int { counted_before(wet, minute) == counted_before(dry, minute) } by {
    if minute > max(dry.from, rain.from) {
      keeps_what_lasts(it, minute)
      late_counts_alike(dry, wet, max(dry.from, rain.from), minute)
    }
  }
}

// Nor does it take the sheet away or change who pays what, even if it contradicts the work.
pub proof fn later_rain_keeps_the_sheet(it: Addition, rain: Spell) {
  require is_addition(it), it.added.event is :stoppage(_, spell) and spell == rain
  require every entry in it.dry.entries {
    it.wet.answer_for(entry.id) == it.dry.answer_for(entry.id)
  }

  require ends_with_allowance(it.added, it.agreed.excuses), is_late_at(it.dry_stay, rain.from)
  require stay_of(it.agreed, it.dry) == it.dry_stay, stay_of(it.agreed, it.wet) == it.wet_stay

  // `settle` claims to refuse no sound diary.
  claim if settle(it.agreed, it.dry) returns _ { is_sound(it.wet, it.wet_stay) }
  claim if settle(it.agreed, it.dry) returns dry and settle(it.agreed, it.wet) returns wet {
    wet.counted == dry.counted and wet.balance == dry.balance
  }

  later_rain_changes_nothing(it, rain)
  keeps_the_stay(it)
  if is_sound(it.dry, it.dry_stay) { later_rain_is_sound(it, rain) }
}

proof fn later_rain_is_sound(it: Addition, rain: Spell) {
  require is_addition(it), it.added.event is :stoppage(_, spell) and spell == rain
  require every entry in it.dry.entries {
    it.wet.answer_for(entry.id) == it.dry.answer_for(entry.id)
  }

  require ends_with_allowance(it.added, it.agreed.excuses),
    is_late_at(it.dry_stay, rain.from),
    is_sound(it.dry, it.dry_stay)
  claim is_sound(it.wet, it.wet_stay)

  later_rain_changes_nothing(it, rain)
  keeps_the_stay(it)
  prove is_coherent(it.wet, it.agreed.hatches)
  prove every minute: Int {
    if has_doubt_at(it.wet, minute) { has_doubt_at(it.dry, minute) or rain.from <= minute }
  }

  prove every minute: Int {
    if rain.from <= minute { is_late_at(it.dry_stay, minute) }
  } by {
    late_stays_late(it.dry_stay, rain.from, minute)
  }
}

// A stoppage that lies wholly at closed hatches changes neither the counted time nor the money.
pub proof fn closed_hatches_change_nothing(it: Addition, stopped: Spell) {
  require is_addition(it), it.added.event is :stoppage(_, spell) and spell == stopped
  require stay_of(it.agreed, it.dry) == it.dry_stay, stay_of(it.agreed, it.wet) == it.wet_stay
  require every hatch: Int {
    every minute in it.dry_stay.from..it.dry_stay.to {
      not (is_within(stopped, hatch, minute) and is_open(it.dry_stay, hatch, minute))
    }
  }

  claim if settle(it.agreed, it.dry) returns dry and settle(it.agreed, it.wet) returns wet {
    wet.counted == dry.counted and wet.balance == dry.balance
  }

  keeps_the_stay(it)
  counts_no_more(it.dry_stay, it.wet_stay, it.dry_stay.to)
  counts_no_more(it.wet_stay, it.dry_stay, it.dry_stay.to)
}

// Recording a stoppage never adds to the time that's counted against the charterer.
pub proof fn a_stoppage_never_adds_time(it: Addition) {
  require is_addition(it)
  claim counted_before(it.wet_stay, it.wet_stay.to) <= counted_before(it.dry_stay, it.dry_stay.to)

  keeps_the_stay(it)
  counts_no_more(it.dry_stay, it.wet_stay, it.dry_stay.to)
}

proof fn keeps_the_loads(it: Addition) {
  require is_addition(it)
  claim are_alike(it.dry_stay, it.wet_stay)

  // The added entry is a stoppage, so each lookup of another kind finds what it did.
  prove every hatch: Int { it.wet.load(hatch) == it.dry.load(hatch) }
  prove it.wet.arrival() == it.dry.arrival()
  prove it.wet.completion() == it.dry.completion()

  equal_cargoes_add_up_alike(it.dry, it.wet, it.agreed.hatches)
  prove every index in 0..it.agreed.hatches {
    it.wet_stay.closings[index] == it.dry_stay.closings[index]
  } by {
    equal_loads_close_alike(it.dry, it.wet, it.agreed.hatches, index + 1, it.dry_stay.to)
  }
}

proof fn keeps_the_stay(it: Addition) {
  require is_addition(it)
  claim are_alike(it.dry_stay, it.wet_stay)
  claim keeps_excuses(it.dry_stay, it.wet_stay, it.dry_stay.to)
  claim if it.added.event is :stoppage(_, rain) {
    keeps_excuses(it.dry_stay, it.wet_stay, rain.from)
      and keeps_excuses(it.wet_stay, it.dry_stay, rain.from)
  }

  claim if it.added.event is :stoppage(_, rain) {
    differ_only_within(it.dry_stay, it.wet_stay, rain)
  }

  spec dry = it.dry_stay
  spec wet = it.wet_stay
  keeps_the_loads(it)
  prove every excuse in dry.excuses { wet.excuses.has(excuse) }
  prove every spell in dry.work { wet.work.has(spell) }
  prove every spell in wet.work { dry.work.has(spell) }
  prove every spell in dry.halts { wet.halts.has(spell) }
  prove every spell in wet.halts {
    dry.halts.has(spell) or it.added.event is :stoppage(_, rain) and spell == rain
  }

  prove every excuse in wet.excuses {
    dry.excuses.has(excuse) or it.added.event is :stoppage(_, rain) and excuse.spell == rain
  }
}

// The added stoppage doesn't last, and can't affect a breakdown, even if it's upheld against work.
proof fn keeps_what_lasts(it: Addition, end: Int) {
  require is_addition(it), ends_with_allowance(it.added, it.agreed.excuses)
  claim keeps_excuses(when_late(it.dry_stay), when_late(it.wet_stay), end)
  claim keeps_excuses(when_late(it.wet_stay), when_late(it.dry_stay), end)

  spec dry = it.dry_stay
  spec wet = it.wet_stay
  keeps_the_loads(it)
  prove every excuse in dry.excuses { wet.excuses.has(excuse) }
  prove every spell in dry.work { wet.work.has(spell) }
  prove every spell in wet.work { dry.work.has(spell) }
  prove every excuse in wet.excuses {
    if outlasts(excuse.deduction.term, it.agreed.excuses) {
      dry.excuses.has(excuse) and excuse.lapses is not :in_real_work
    }
  }
}
