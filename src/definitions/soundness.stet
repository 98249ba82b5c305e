// Which diaries deserve a sheet, and what may be asked about the others. Only claims use this.
import ../clock { Minute }
import ../diary { Diary, Entry, EntryId, Event, Load }
import ../questions { Question }
import ../stay { Stay }
import ../terms { ExcusesTerm, Hatch, Terms }
import ./allowances { has_allowance }
import ./counting { is_late_at, names, outlasts }
import ./reading { conflict, is_in_doubt, is_settled }

// It's coherent, and any minute that's still in doubt comes after the allowance has run out, in a
// stoppage whose excuse has then ended.
pub spec fn is_sound(diary: Diary, stay: Stay) -> Bool {
  opaque
  is_coherent(diary, stay.hatches)
    and (every minute: Int {
      if has_doubt_at(diary, minute) { is_late_at(stay, minute) }
    })
    and every entry in diary.entries {
      ends_with_allowance(entry, stay.excuses_term) or is_settled(diary, entry, none)
    }
}

// No stoppage leaves any work in doubt, except from `ran_out` on, if its excuse has then ended.
pub spec fn is_settled_enough(diary: Diary, excuses_term: ExcusesTerm, ran_out: Minute?) -> Bool {
  every entry in diary.entries {
    is_settled(diary, entry, if ends_with_allowance(entry, excuses_term) { ran_out } else { none })
  }
}

// It's a stoppage that excuses nothing once the allowance has run out.
pub spec fn ends_with_allowance(entry: Entry, excuses_term: ExcusesTerm) -> Bool {
  entry.event is :stoppage(cause, _) and not outlasts(:stoppage(cause), excuses_term)
}

pub spec fn has_doubt_at(diary: Diary, minute: Int) -> Bool {
  any stoppage in diary.entries {
    any work in diary.entries {
      any hatch: Int { is_in_doubt(diary, stoppage, work, hatch, minute) }
    }
  }
}

// The diary tells one story: the ship arrived once and completed once, each hatch became ready
// once and finished at most once, and all that the ship did lies between the arrival and the
// completion. No hatch was worked after it finished.
pub spec fn is_coherent(diary: Diary, hatches: Int) -> Bool {
  diary.arrival() is some(from)
    and diary.completion() is some(to)
    and from < to
    and (every entry in diary.entries { fits_stay(entry.event, from, to) })
    and (every hatch in 1..=hatches { has_readiness(diary, hatch) })
    and every one in diary.entries {
      every other in diary.entries { not differ_on_a_hatch(one.event, other.event) }
    }
}

pub spec fn fits_stay(event: Event, from: Int, to: Int) -> Bool {
  match event {
    :arrived(at) => at == from
    :ready(_, at) => from <= at <= to
    :work(spell) => from <= spell.from and spell.to <= to
    :stoppage(_, _) => true
    :loaded(load) => from <= load.at <= to
    :completed(at) => at == to
  }
}

pub spec fn has_readiness(diary: Diary, hatch: Int) -> Bool {
  any entry in diary.entries { entry.event is :ready(hatches, _) and names(hatches, hatch) }
}

pub spec fn has_load(diary: Diary, hatch: Int) -> Bool {
  any entry in diary.entries { entry.event is :loaded(load) and load.hatch == hatch }
}

spec fn differ_on_a_hatch(one: Event, other: Event) -> Bool {
  differ_on_readiness(one, other) or (one is :loaded(load) and belies(other, load))
}

spec fn belies(event: Event, load: Load) -> Bool {
  match event {
    :loaded(again) => again.hatch == load.hatch and again != load
    :work(spell) => names(spell.hatches, load.hatch) and spell.to > load.at
    else => false
  }
}

spec fn differ_on_readiness(one: Event, other: Event) -> Bool {
  one is :ready(these, at)
    and other is :ready(those, again)
    and at != again
    and any hatch: Int { names(these, hatch) and names(those, hatch) }
}

// Any doubt about this entry is covered by one of the questions.
pub spec fn is_raised(diary: Diary, entry: Entry, questions: [Question]) -> Bool {
  is_settled(diary, entry, none) or any question in questions {
    question is :clash(_, _)
      or (question is :overlap(named, _, from)
        and named == entry
        and is_settled(diary, entry, from))
  }
}

// What the question names really is missing from the diary, or in it and contradicted.
pub spec fn is_warranted(diary: Diary, question: Question) -> Bool {
  match question {
    :no_arrival => diary.arrival() is none
    :no_readiness(hatches) => every hatch in hatches { not has_readiness(diary, hatch) }
    :no_cargo(hatches) => every hatch in hatches { not has_load(diary, hatch) }
    :no_completion => diary.completion() is none
    :clash(one, other) =>
      diary.entries.has(one) and diary.entries.has(other) and are_at_odds(one.event, other.event)
    :overlap(stoppage, work, _) => diary.entries.has(stoppage)
      and lists_overlapping_work(work, stoppage, diary.entries)
      and not is_settled(diary, stoppage, none)
  }
}

// If any hatch has no readiness, a question lists just those that have none.
pub spec fn asks_for_readiness(diary: Diary, hatches: Int, questions: [Question]) -> Bool {
  (every hatch in 1..=hatches { has_readiness(diary, hatch) }) or any question in questions {
    question is :no_readiness(listed) and lists_unready(listed, diary, hatches)
  }
}

pub spec fn lists_unready(listed: [Hatch], diary: Diary, hatches: Int) -> Bool {
  every hatch: Hatch {
    listed.has(hatch) == (hatch <= hatches and not has_readiness(diary, hatch))
  }
}

// If a loading rate lacks any hatch's cargo, a question lists just those that have no LOADED. With
// a length, cargo is never asked for.
pub spec fn asks_for_cargo(agreed: Terms, diary: Diary, questions: [Question]) -> Bool {
  if has_allowance(agreed, diary) {
    every question in questions { question is not :no_cargo(_) }
  } else {
    any question in questions {
      question is :no_cargo(listed) and lists_unloaded(listed, diary, agreed.hatches)
    }
  }
}

pub spec fn lists_unloaded(listed: [Hatch], diary: Diary, hatches: Int) -> Bool {
  every hatch: Hatch {
    listed.has(hatch) == (hatch <= hatches and not has_load(diary, hatch))
  }
}

// No coherent diary has both, so the agent is never told to remove an entry without need.
pub spec fn are_at_odds(one: Event, other: Event) -> Bool {
  differ_on_a_hatch(one, other) or every from: Int {
    every to: Int {
      not (from < to and fits_stay(one, from, to) and fits_stay(other, from, to))
    }
  }
}

// These are the entries that an answer about the stoppage would cover.
pub spec fn lists_overlapping_work(work: [EntryId], stoppage: Entry, entries: [Entry]) -> Bool {
  every id: EntryId {
    work.has(id) == any entry in entries { entry.id == id and conflict(stoppage, entry) }
  }
}
