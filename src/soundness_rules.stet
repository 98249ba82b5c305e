// Which diaries deserve a sheet. Only claims use this.
import ./counting_rules { is_late_at, names }
import ./diary { Diary, Event }
import ./reading_rules { is_in_doubt }
import ./stay { Stay }

// It's coherent, and any minute that's still in doubt comes after excuses have ended.
pub spec fn is_sound(diary: Diary, stay: Stay) -> Bool {
  opaque
  is_coherent(diary, stay.hatches) and every minute: Int {
    if has_doubt_at(diary, minute) { stay.excuses_end and is_late_at(stay, minute) }
  }
}

pub spec fn has_doubt_at(diary: Diary, minute: Int) -> Bool {
  any stoppage in diary.entries {
    any work in diary.entries {
      any hatch: Int { is_in_doubt(diary, stoppage, work, hatch, minute) }
    }
  }
}

// The diary tells one story: the ship arrived once and completed once, each hatch became ready
// once, and all that the ship did lies between the arrival and the completion.
pub spec fn is_coherent(diary: Diary, hatches: Int) -> Bool {
  diary.arrival() is some(from)
    and diary.completion() is some(to)
    and from < to
    and (every entry in diary.entries { fits_stay(entry.event, from, to) })
    and (every hatch in 1..=hatches { has_readiness(diary, hatch) })
    and every one in diary.entries {
      every other in diary.entries { not differ_on_readiness(one.event, other.event) }
    }
}

pub spec fn fits_stay(event: Event, from: Int, to: Int) -> Bool {
  match event {
    :arrived(at) => at == from
    :ready(_, at) => from <= at <= to
    :work(spell) => from <= spell.from and spell.to <= to
    :stoppage(_, _) => true
    :completed(at) => at == to
  }
}

pub spec fn has_readiness(diary: Diary, hatch: Int) -> Bool {
  any entry in diary.entries { entry.event is :ready(hatches, _) and names(hatches, hatch) }
}

spec fn differ_on_readiness(one: Event, other: Event) -> Bool {
  one is :ready(these, at)
    and other is :ready(those, again)
    and at != again
    and any hatch: Int { names(these, hatch) and names(those, hatch) }
}
