// What the choice of a value for the term `excuses` can and can't do to the sheet.
import ../definitions/counting { counted_before, is_late_at, is_true }
import ../definitions/reading { is_read_from }
import ../definitions/soundness { has_doubt_at, is_coherent, is_sound }
import ../diary { Diary }
import ../lemmas/two_stays {
  are_alike, counts_no_more, early_counts_alike, early_stretch_is_shared, keeps_excuses,
}
import ../sheet { settle }
import ../stay { Stay, stay_of }
import ../stretches { Stretch }
import ../terms { ExcusesTerm, Terms }

spec fn under(agreed: Terms, excuses_term: ExcusesTerm) -> Terms {
  Terms { ..agreed, excuses_term }
}

// Rule 3: Once the allowance has run out, `end` deducts nothing, and its exception only a
// breakdown.
pub proof fn only_what_lasts_is_deducted(stay: Stay, stretch: Stretch) {
  require is_true(stay, stretch), stretch.is_late
  claim every place in stretch.deductions {
    if place is some(made) {
      stay.excuses_term is not :end
        and if stay.excuses_term is :end_except_breakdown { made.term == :stoppage(:breakdown) }
    }
  }
}

// Rule 3: `end except breakdown` never counts more time than `end` does, or less than `continue`
// does.
pub proof fn the_exception_lies_between(agreed: Terms, diary: Diary) {
  require agreed.excuses_term is :end_except_breakdown
  claim if settle(agreed, diary) returns sheet and settle(under(agreed, :end), diary) returns most {
    sheet.counted <= most.counted
  }

  claim if settle(agreed, diary) returns sheet
      and settle(under(agreed, :go_on), diary) returns least {
    sheet.counted >= least.counted
  }

  stay = stay_of(agreed, diary) else return
  if stay_of(under(agreed, :end), diary) is some(ended) {
    have_the_same_excuses(agreed, :end, diary, stay, ended)
    counts_no_more(ended, stay, stay.to)
  }

  if stay_of(under(agreed, :go_on), diary) is some(continued) {
    have_the_same_excuses(agreed, :go_on, diary, stay, continued)
    counts_no_more(stay, continued, stay.to)
  }
}

// Rule 3: If a ship completes before its allowance runs out, and has a sheet, then it has one under
// any other value too, which comes to the same time and money.
pub proof fn a_ship_in_time_is_unaffected(agreed: Terms, excuses_term: ExcusesTerm, diary: Diary) {
  spec other = under(agreed, excuses_term)

  require stay_of(agreed, diary) is some(stay) and not is_late_at(stay, stay.to - 1)

  // `settle` claims to refuse no sound diary.
  claim if settle(agreed, diary) returns _ {
    stay_of(other, diary) is some(other_stay) and is_sound(diary, other_stay)
  }

  claim if settle(agreed, diary) returns first and settle(other, diary) returns second {
    second.allowed == first.allowed
      and second.counted == first.counted
      and second.balance == first.balance
  }

  // Each stretch on the other sheet is just as true under these terms, deductions and all.
  claim if stay_of(agreed, diary) is some(stay) and stay_of(other, diary) is some(other_stay) {
    every stretch: Stretch {
      if stay.from <= stretch.from and stretch.to <= stay.to and is_true(other_stay, stretch) {
        is_true(stay, stretch)
      }
    }
  }

  one = stay_of(agreed, diary) else return
  two = stay_of(other, diary) else return
  have_the_same_excuses(agreed, excuses_term, diary, one, two)
  prove every minute: Int {
    if minute <= one.to { counted_before(one, minute) == counted_before(two, minute) }
  } by {
    early_counts_alike(one, two, minute)
  }

  prove every minute: Int {
    if minute < one.to { not is_late_at(one, minute) }
  }

  prove every stretch: Stretch {
    if one.from <= stretch.from and stretch.to <= one.to and is_true(two, stretch) {
      is_true(one, stretch)
    }
  } by {
    early_stretch_is_shared(one, two, stretch)
  }

  prove if is_coherent(diary, agreed.hatches) {
    every minute: Int {
      if has_doubt_at(diary, minute) { minute < one.to }
    }
  }
}

proof fn have_the_same_excuses(
  agreed: Terms,
  excuses_term: ExcusesTerm,
  diary: Diary,
  one: Stay,
  other: Stay,
) {
  require is_read_from(one, agreed, diary), is_read_from(other, under(agreed, excuses_term), diary)
  claim are_alike(one, other)
  claim keeps_excuses(one, other, one.to) and keeps_excuses(other, one, one.to)

  prove every excuse in one.excuses { other.excuses.has(excuse) }
  prove every excuse in other.excuses { one.excuses.has(excuse) }
  prove every spell in one.work { other.work.has(spell) }
  prove every spell in other.work { one.work.has(spell) }
  prove every spell in one.halts { other.halts.has(spell) }
  prove every spell in other.halts { one.halts.has(spell) }
}
