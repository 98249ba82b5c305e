// One version of what happened in port.
import ./clock { Minute, time_text }
import ./label { Label }
import ./terms { Cause, Hatch }

pub type Hatches = all | listed(List<Hatch>)

pub fn Hatches.has(self, hatch: Int) -> Bool {
  match self {
    :all => true
    :listed(numbers) => numbers.any(number => number == hatch)
  }
}

pub fn Hatches.text(self) -> Text {
  match self {
    :all => "all"
    :listed(numbers) => numbers.map(number => "{number}").join(",")
  }
}

// Some hatches, from the start of the minute `from` up to the start of the minute `to`.
pub data Spell { hatches: Hatches, from: Minute, to: Minute } where from < to

pub fn Spell.text(self) -> Text { "{@hatches.text()} {time_text(@from)} {time_text(@to)}" }

pub type Event =
  | arrived(Minute)
  | ready(Hatches, Minute)
  | work(Spell)
  | stoppage(Cause, Spell)
  | completed(Minute)

pub fn Event.hatches(self) -> Hatches {
  match self {
    :arrived(_) | :completed(_) => :all
    :ready(hatches, _) => hatches
    :work(spell) | :stoppage(_, spell) => spell.hatches
  }
}

// Entries are numbered from 1, and a number is never used again.
pub type EntryId = Int

pub data Entry { id: EntryId, event: Event, remark: Label = "" }

// The entry's number, and then the entry as it would be typed.
pub fn Entry.text(self) -> Text {
  event = match @event {
    :arrived(at) => "ARRIVED {time_text(at)}"
    :ready(hatches, at) => "READY {hatches.text()} {time_text(at)}"
    :work(spell) => "WORK {spell.text()}"
    :stoppage(cause, spell) => "STOP {cause.name} {spell.text()}"
    :completed(at) => "COMPLETED {time_text(at)}"
  }

  if @remark.is_empty() { "E{@id} {event}" } else { "E{@id} {event} # {@remark}" }
}

pub data Diary { entries: List<Entry> = [] }

pub fn Diary.has(self, id: EntryId) -> Bool { @entries.any(entry => entry.id == id) }

pub fn Diary.remove(edit self, id: EntryId) { @entries.retain(entry => entry.id != id) }
