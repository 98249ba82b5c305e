// Why `settle` gives a sheet to just the sound diaries.
part of sheet

// The allowance has run out from this minute on, or if that's none, at no minute of the stay.
spec fn runs_out_at(stay: Stay, ran_out: Minute?) -> Bool {
  every minute in stay.from..stay.to {
    is_late_at(stay, minute) == (ran_out is some(end) and end <= minute)
  }
}

// The first late stretch begins just when the allowance runs out.
proof fn late_from_is_exact(stay: Stay, stretches: List<Stretch>, ran_out: Minute?) {
  require stay.allowed_shares > 0, stretches == divide(stay), ran_out == late_from(stretches)
  claim runs_out_at(stay, ran_out)

  prove every minute in stay.from..stay.to {
    is_late_at(stay, minute) == (ran_out is some(end) and end <= minute)
  } by {
    is_late_from_first_late(stay, stretches, minute)
  }
}

proof fn is_late_from_first_late(stay: Stay, stretches: List<Stretch>, minute: Int) {
  require are_in_order(stretches), every stretch in stretches { is_true(stay, stretch) }
  require stretches.count(it => it.from <= minute < it.to) == 1, stay.allowed_shares > 0
  claim is_late_at(stay, minute)
    == (stretches.first_where(stretch => stretch.is_late) is some(first) and first.from <= minute)

  if stretches.first_where(stretch => stretch.is_late) is some(first) and first.from <= minute {
    late_stays_late(stay, first.from, minute)
  }
}

// A diary is sound just if every question about it is moot.
proof fn sound_just_if_all_are_moot(
  agreed: Terms,
  diary: Diary,
  stay: Stay,
  questions: List<Question>,
  ran_out: Minute?,
) {
  require questions == questions_about(agreed, diary), stay_of(agreed, diary) == stay
  require runs_out_at(stay, ran_out)
  claim is_sound(diary, stay)
    == every question in questions { is_moot(question, agreed.excuses_term, ran_out) }

  prove if is_coherent(diary, agreed.hatches) {
    every minute: Int {
      if has_doubt_at(diary, minute) { stay.from <= minute < stay.to }
    }
  }

  // A sound diary is asked only about late overlaps, of stoppages whose excuses have ended.
  prove if is_sound(diary, stay) {
    every question in questions {
      question is :overlap(stoppage, _, from)
        and ends_with_allowance(stoppage, agreed.excuses_term)
        and stay.from <= from < stay.to
        and is_late_at(stay, from)
    }
  }
}
