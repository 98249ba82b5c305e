// What a diary's entries allow under the terms. Only claims use this.
import ../clock { Minute }
import ../diary { Diary, Entry, Hatches, Spell }
import ../shares { shares_per_minute }
import ../stay { Excuse, Stay }
import ../terms { Cause, Terms }
import ./allowances { allowance_for }
import ./counting { is_within }

pub spec fn term_for(agreed: Terms, cause: Cause) -> Int {
  match cause {
    :rain => agreed.rain
    :holiday => agreed.holiday
    :breakdown => agreed.breakdown
    :strike => agreed.strike
    :other => 0
  }
}

// The excuse names this entry, and is just what the term that it names allows for it.
pub spec fn gives(
  agreed: Terms,
  diary: Diary,
  entry: Entry,
  arrival: Int,
  completion: Int,
  excuse: Excuse,
) -> Bool {
  made = excuse.deduction
  made.entry == entry.id and match (made.term, entry.event) {
    (:stoppage(term), :stoppage(cause, spell)) => term == cause
      and made.percent == term_for(agreed, cause)
      and excuse.spell == spell
      and match cause {
        :holiday => lapses_by_term(excuse, agreed.holiday_work_counts)
        else => excuse.lapses
          == if is_upheld(diary, entry, spell) { :in_no_work } else { :in_any_work }
      }
    (:readiness, :ready(hatches, at)) => is_wait(agreed, excuse, hatches, arrival, at)
    (:notice, :ready(hatches, at)) =>
      is_wait(agreed, excuse, hatches, at, min(at + agreed.notice, completion))
    else => false
  }
}

spec fn is_wait(agreed: Terms, excuse: Excuse, hatches: Hatches, from: Int, to: Int) -> Bool {
  excuse.deduction.percent == 100
    and excuse.spell.hatches == hatches
    and excuse.spell.from == from
    and excuse.spell.to == to
    and lapses_by_term(excuse, agreed.early_work_counts)
}

spec fn lapses_by_term(excuse: Excuse, work_counts: Bool) -> Bool {
  if work_counts { excuse.lapses is :in_real_work } else { excuse.lapses is :in_no_work }
}

pub spec fn is_work(entry: Entry, spell: Spell) -> Bool {
  entry.event is :work(worked) and worked == spell
}

pub spec fn is_upheld(diary: Diary, entry: Entry, spell: Spell) -> Bool {
  entry.event is :stoppage(cause, stopped)
    and cause != :holiday
    and stopped == spell
    and diary.answer_for(entry.id)?.verdict == :stopped
}

spec fn finish_of(diary: Diary, hatch: Int, completion: Minute) -> Minute {
  diary.load(hatch)?.at else completion
}

// A hatch closes when it finishes, unless no other finishes later.
pub spec fn are_closings(closings: [Minute?], diary: Diary, completion: Minute) -> Bool {
  every index, closing in closings {
    closing == closing_of(diary, closings.size, index + 1, completion)
  }
}

pub spec fn closing_of(diary: Diary, hatches: Int, hatch: Int, completion: Minute) -> Minute? {
  finish = finish_of(diary, hatch, completion)
  is_last = every other in 0..hatches { finish_of(diary, other + 1, completion) <= finish }
  if is_last { none } else { finish }
}

// The stay has all that the diary gives it, and nothing else.
pub spec fn is_read_from(stay: Stay, agreed: Terms, diary: Diary) -> Bool {
  diary.arrival() == stay.from
    and diary.completion() == stay.to
    and stay.hatches == agreed.hatches
    and are_closings(stay.closings, diary, stay.to)
    and stay.allowed_shares == allowance_for(agreed, diary) * shares_per_minute
    and stay.excuses_term == agreed.excuses_term
    and (every excuse: Excuse {
      stay.excuses.has(excuse)
        == any entry in diary.entries { gives(agreed, diary, entry, stay.from, stay.to, excuse) }
    })
    and (every spell: Spell {
      stay.work.has(spell) == any entry in diary.entries { is_work(entry, spell) }
    })
    and (every spell: Spell {
      stay.halts.has(spell) == any entry in diary.entries { is_upheld(diary, entry, spell) }
    })
}

// These entries say that a hatch was both stopped and worked in this minute.
pub spec fn conflict_at(stoppage: Entry, work: Entry, hatch: Int, minute: Int) -> Bool {
  stoppage.event is :stoppage(cause, stopped)
    and cause != :holiday
    and work.event is :work(worked)
    and is_within(stopped, hatch, minute)
    and is_within(worked, hatch, minute)
}

pub spec fn conflict(stoppage: Entry, work: Entry) -> Bool {
  any hatch: Int {
    any minute: Int { conflict_at(stoppage, work, hatch, minute) }
  }
}

// They conflict, and the diary has no answer that covers that work.
pub spec fn is_in_doubt(
  diary: Diary,
  stoppage: Entry,
  work: Entry,
  hatch: Int,
  minute: Int,
) -> Bool {
  conflict_at(stoppage, work, hatch, minute)
    and not (diary.answer_for(stoppage.id) is some(answer) and answer.work.has(work.id))
}

// No work is in doubt because of this stoppage before the minute `end`, or if that's none, ever.
pub spec fn is_settled(diary: Diary, stoppage: Entry, end: Minute?) -> Bool {
  every work in diary.entries {
    every hatch: Int {
      every minute: Int {
        if is_in_doubt(diary, stoppage, work, hatch, minute) {
          end is some(first) and first <= minute
        }
      }
    }
  }
}
