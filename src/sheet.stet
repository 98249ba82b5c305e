// The finished time sheet for one version of events.
import ./clock { Minute }
import ./definitions/counting { are_in_order, counted_before, counted_in, is_late_at, is_true }
import ./definitions/soundness {
  ends_with_allowance, has_doubt_at, is_coherent, is_settled_enough, is_sound, is_warranted,
}
import ./diary { Diary }
import ./lemmas/one_stay { late_stays_late }
import ./price
import ./questions { Question, questions_about }
import ./stay { Stay, Term, stay_of }
import ./stretches { Stretch, divide }
import ./terms { ExcusesTerm, Money, Terms }

part lemmas/settling

pub type Sheet {
  pub readonly stretches: List<Stretch>,
  pub readonly allowed: Int,    // In shares.
  pub readonly counted: Int,    // In shares.
  pub readonly balance: Money,  // What the charterer owes the owner.
}

pub data Unsettled { questions: List<Question> }

pub fn settle(agreed: Terms, diary: Diary) -> Sheet fails Unsettled {
  // Rule 5: Every sound diary gets a sheet, and no other does.
  claim succeeds == (stay_of(agreed, diary) is some(read_stay) and is_sound(diary, read_stay))

  // A refusal always gives the agent something to settle, and nothing that's not amiss.
  claim if fails Unsettled { questions: asked } {
    not asked.is_empty() and every question in asked { is_warranted(diary, question) }
  }

  // Its time is what counting minute by minute comes to, and its money is the price of that.
  claim if succeeds {
    stay_of(agreed, diary) is some(read_stay)
      and result.stretches == divide(read_stay)
      and result.allowed == read_stay.allowed_shares
      and result.counted == counted_before(read_stay, read_stay.to)
      and result.balance == price.balance(agreed, result.allowed, result.counted)
  }

  // Rule 5: There's no figure while entries clash, or the arrival, a readiness or the completion is
  // missing. `is_sound` says so too, but of the stay that the code has read. This goes by just the
  // diary and the terms, so it would outlast a slip in `stay_of`, or a looser `is_sound`.
  claim if succeeds { is_coherent(diary, agreed.hatches) }

  // Rule 5: There's no figure while a minute that could affect it is in doubt.
  claim if succeeds {
    is_settled_enough(diary, agreed.excuses_term, late_from(result.stretches))
  }

  questions = questions_about(agreed, diary)
  stay = stay_of(agreed, diary) else fail Unsettled { questions }
  stretches = divide(stay)
  ran_out = late_from(stretches)
  proof late_from_is_exact(stay, stretches, ran_out)
  proof sound_just_if_all_are_moot(agreed, diary, stay, questions, ran_out)
  if not questions.all(question => is_moot(question, agreed.excuses_term, ran_out)) {
    fail Unsettled { questions }
  }

  allowed = stay.allowed_shares
  counted = total_counted(stretches)
  Sheet { stretches, allowed, counted, balance: price.balance(agreed, allowed, counted) }
}

fn total_counted(stretches: [Stretch]) -> Int {
  claim result == counted_in(stretches)

  stretches.sum(stretch => stretch.counted())
}

// When the allowance ran out, if that was before loading was completed.
fn late_from(stretches: [Stretch]) -> Minute? {
  claim if result is some(from) {
    any stretch in stretches { stretch.is_late and stretch.from == from }
  }

  stretches.first_where(stretch => stretch.is_late)?.from
}

// Once its excuse has ended, a stoppage changes nothing. So it doesn't hold up the sheet either,
// even if it contradicts the work.
fn is_moot(question: Question, excuses_term: ExcusesTerm, ran_out: Minute?) -> Bool {
  question is :overlap(stoppage, _, from)
    and stoppage.event is :stoppage(cause, _)
    and not Term.stoppage(cause).lasts(excuses_term)
    and ran_out is some(end)
    and end <= from
}
