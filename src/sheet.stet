// The finished time sheet for one version of events.
import ./clock { Minute }
import ./definitions/counting { are_in_order, counted_before, is_late_at, is_true }
import ./definitions/reading { is_settled }
import ./definitions/soundness {
  ends_with_allowance, has_doubt_at, is_coherent, is_sound, is_warranted,
}
import ./diary { Diary }
import ./lemmas/one_stay { late_stays_late }
import ./price
import ./questions { Question, open_questions }
import ./stay { Stay, Term, stay_of }
import ./stretches { Stretch, divide }
import ./terms { ExcusesTerm, Money, Terms }

pub type Sheet {
  pub readonly stretches: List<Stretch>,
  pub readonly allowed: Int,    // In shares.
  pub readonly counted: Int,    // In shares.
  pub readonly balance: Money,  // What the charterer owes the owner.
}

pub data Unsettled { questions: List<Question> }

pub fn settle(agreed: Terms, diary: Diary) -> Sheet fails Unsettled {
  // Every sound diary gets a sheet, and no other does.
  claim succeeds == (stay_of(agreed, diary) is some(read_stay) and is_sound(diary, read_stay))

  // A refusal always gives the agent something to settle, and nothing that's not amiss.
  claim if fails Unsettled { questions: asked } {
    not asked.is_empty() and every question in asked { is_warranted(diary, question) }
  }

  claim if succeeds {
    stay_of(agreed, diary) is some(read_stay)
      and result.stretches == divide(read_stay)
      and result.allowed == read_stay.allowed_shares
      and result.counted == counted_before(read_stay, read_stay.to)
      and result.balance == price.balance(agreed, result.allowed, result.counted)
  }

  // There's no figure while entries clash, or the arrival, a readiness or the completion is
  // missing.
  claim if succeeds { is_coherent(diary, agreed.hatches) }

  // There's no figure while a minute that could affect it is in doubt.
  claim if succeeds {
    every entry in diary.entries {
      is_settled(
        diary,
        entry,
        if ends_with_allowance(entry, agreed.excuses) { late_from(result.stretches) } else { none },
      )
    }
  }

  open = open_questions(agreed, diary)
  stay = stay_of(agreed, diary) else fail Unsettled { questions: open }
  stretches = divide(stay)
  prove every minute in stay.from..stay.to {
    is_late_at(stay, minute) == (late_from(stretches) is some(end) and end <= minute)
  } by {
    late_from_is_exact(stay, stretches, minute)
  }

  prove if is_coherent(diary, agreed.hatches) {
    every minute: Int {
      if has_doubt_at(diary, minute) { stay.from <= minute < stay.to }
    }
  }

  // A sound diary is asked only about late overlaps, of stoppages whose excuses have ended.
  prove if is_sound(diary, stay) {
    every question in open {
      question is :overlap(stoppage, _, from)
        and ends_with_allowance(stoppage, agreed.excuses)
        and stay.from <= from < stay.to
        and is_late_at(stay, from)
    }
  }

  ran_out = late_from(stretches)
  prove if is_sound(diary, stay) {
    every question in open { is_moot(question, agreed.excuses, ran_out) }
  }

  if not open.all(question => is_moot(question, agreed.excuses, ran_out)) {
    fail Unsettled { questions: open }
  }

  counted = stretches.sum(stretch => stretch.counted())
  allowed = stay.allowed_shares
  Sheet { stretches, allowed, counted, balance: price.balance(agreed, allowed, counted) }
}

// When the allowance ran out, if that was before loading was completed.
fn late_from(stretches: [Stretch]) -> Minute? {
  claim if result is some(from) {
    any stretch in stretches { stretch.is_late and stretch.from == from }
  }

  stretches.first_where(stretch => stretch.is_late)?.from
}

proof fn late_from_is_exact(stay: Stay, stretches: List<Stretch>, minute: Int) {
  require are_in_order(stretches), every stretch in stretches { is_true(stay, stretch) }
  require stretches.count(it => it.from <= minute < it.to) == 1, stay.allowed_shares > 0
  claim is_late_at(stay, minute)
    == (stretches.first_where(stretch => stretch.is_late) is some(first) and first.from <= minute)

  if stretches.first_where(stretch => stretch.is_late) is some(first) and first.from <= minute {
    late_stays_late(stay, first.from, minute)
  }
}

// Once its excuse has ended, a stoppage changes nothing. So it doesn't hold up the sheet either,
// even if it contradicts the work.
fn is_moot(question: Question, excuses: ExcusesTerm, ran_out: Minute?) -> Bool {
  question is :overlap(stoppage, _, from)
    and stoppage.event is :stoppage(cause, _)
    and not Term.stoppage(cause).lasts(excuses)
    and ran_out is some(end)
    and end <= from
}
