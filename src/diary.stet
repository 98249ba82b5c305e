// One version of what happened in port.
import ./cargo { Cargo, tonnes_text }
import ./clock { Minute, time_text }
import ./definitions/counting { names }
import ./definitions/reading { conflict, conflict_at }
import ./definitions/soundness { has_load, has_readiness }
import ./label { Label }
import ./terms { Cause, Hatch }

pub type Hatches = all | listed(List<Hatch>)

pub fn Hatches.has(self, hatch: Int) -> Bool {
  match self {
    :all => true
    :listed(numbers) => numbers.any(number => number == hatch)
  }
}

pub fn Hatches.meets(self, others: Hatches) -> Bool {
  claim result == any hatch: Int { names(self, hatch) and names(others, hatch) }

  // If they have any hatch in common, they have this one.
  spec shared = match (self, others) {
    (:listed(numbers), _) => numbers.first_where(number => names(others, number)) else 1
    (:all, :listed([first, ..])) => first
    else => 1
  }

  prove names(self, shared) and names(others, shared)
    or every hatch: Int { not (names(self, hatch) and names(others, hatch)) }
  match self {
    :all => others is not :listed([])
    :listed(numbers) => numbers.any(number => others.has(number))
  }
}

pub fn Hatches.text(self) -> Text {
  match self {
    :all => "all"
    :listed(numbers) => hatches_text(numbers)
  }
}

// As they would be typed, as in 1,3,4.
pub fn hatches_text(numbers: [Int]) -> Text { numbers.map(number => "{number}").join(",") }

// Some hatches, from the start of the minute `from` up to the start of the minute `to`.
pub data Spell { hatches: Hatches, from: Minute, to: Minute } where from < to

pub fn Spell.covers(self, hatch: Int, minute: Int) -> Bool {
  @from <= minute < @to and @hatches.has(hatch)
}

pub fn Spell.meets(self, other: Spell) -> Bool {
  @from < other.to and other.from < @to and @hatches.meets(other.hatches)
}

pub fn Spell.text(self) -> Text { "{@hatches.text()} {time_text(@from)} {time_text(@to)}" }

// A hatch finished at that time, holding that cargo.
pub data Load { hatch: Hatch, cargo: Cargo, at: Minute }

pub type Event =
  | arrived(Minute)
  | ready(Hatches, Minute)
  | work(Spell)
  | stoppage(Cause, Spell)
  | completed(Minute)
  | loaded(Load)

pub fn Event.hatches(self) -> Hatches {
  match self {
    :arrived(_) | :completed(_) => :all
    :ready(hatches, _) => hatches
    :work(spell) | :stoppage(_, spell) => spell.hatches
    :loaded(load) => :listed([load.hatch])
  }
}

fn Event.arrival(self) -> Minute? {
  if self is :arrived(at) { at } else { none }
}

fn Event.load_of(self, hatch: Int) -> Load? {
  if self is :loaded(load) and load.hatch == hatch { load } else { none }
}

fn Event.completion(self) -> Minute? {
  if self is :completed(at) { at } else { none }
}

// Where and when this event says that there was no work. A holiday doesn't, as it may be worked.
pub fn Event.halt(self) -> Spell? {
  if self is :stoppage(cause, spell) and cause is not :holiday { spell } else { none }
}

// Entries are numbered from 1, and a number is never used again.
pub type EntryId = Int

// As in E3, E7.
pub fn entries_text(ids: [EntryId]) -> Text { ids.map(id => "E{id}").join(", ") }

pub data Entry { id: EntryId, event: Event, remark: Label = "" }

// Whether this is a stoppage that overlaps that work.
fn Entry.halts(self, work: Entry) -> Bool {
  claim result == conflict(self, work)

  halt = @event.halt() else return false
  :work(spell) = work.event else return false
  prove if spell.meets(halt) {
    any hatch: Int { conflict_at(self, work, hatch, max(spell.from, halt.from)) }
  }

  spell.meets(halt)
}

// The entry's number, and then the entry as it would be typed.
pub fn Entry.text(self) -> Text {
  event = match @event {
    :arrived(at) => "ARRIVED {time_text(at)}"
    :ready(hatches, at) => "READY {hatches.text()} {time_text(at)}"
    :work(spell) => "WORK {spell.text()}"
    :stoppage(cause, spell) => "STOP {cause.name} {spell.text()}"
    :loaded(load) => "LOADED {load.hatch} {tonnes_text(load.cargo)} {time_text(load.at)}"
    :completed(at) => "COMPLETED {time_text(at)}"
  }

  if @remark.is_empty() { "E{@id} {event}" } else { "E{@id} {event} # {@remark}" }
}

pub type Verdict = worked | stopped

// Which stands where a stoppage overlaps these entries of work.
pub data Answer { stoppage: EntryId, work: List<EntryId>, verdict: Verdict }

pub fn Answer.text(self) -> Text { "ANSWER E{@stoppage} {@verdict.name}" }

pub data Diary { entries: List<Entry> = [], answers: List<Answer> = [] }

pub fn Diary.has(self, id: EntryId) -> Bool { @entries.any(entry => entry.id == id) }

pub fn Diary.entry(self, id: EntryId) -> read Entry? {
  @entries.first_where(entry => entry.id == id)
}

pub fn Diary.remove(edit self, id: EntryId) {
  claim @entries == (old @entries).filter(entry => entry.id != id)
  claim every other: EntryId {
    @answer_for(other) == if other == id { none } else { (old self).answer_for(other) }
  }

  @entries.retain(entry => entry.id != id)
  @answers.retain(answer => answer.stoppage != id)
}

pub fn Diary.arrival(self) -> Minute? {
  claim if result is some(found) {
    any entry in @entries { entry.event == :arrived(found) }
  }

  claim if result is none {
    every entry in @entries { entry.event is not :arrived(_) }
  }

  @entries.filter_map(entry => entry.event.arrival()).first()
}

pub fn Diary.readiness(self, hatch: Int) -> (EntryId, Minute)? {
  claim (result is not none) == has_readiness(self, hatch)

  for entry in @entries {
    if entry.event is :ready(hatches, at) and hatches.has(hatch) { return (entry.id, at) }
  }

  none
}

pub fn Diary.load(self, hatch: Int) -> Load? {
  claim if result is some(found) {
    found.hatch == hatch and any entry in @entries { entry.event == :loaded(found) }
  }

  claim (result is not none) == has_load(self, hatch)

  @entries.filter_map(entry => entry.event.load_of(hatch)).first()
}

pub fn Diary.completion(self) -> Minute? {
  claim if result is some(found) {
    any entry in @entries { entry.event == :completed(found) }
  }

  claim if result is none {
    every entry in @entries { entry.event is not :completed(_) }
  }

  @entries.filter_map(entry => entry.event.completion()).first()
}

pub fn Diary.answer_for(self, stoppage: EntryId) -> read Answer? {
  @answers.first_where(answer => answer.stoppage == stoppage)
}

// Returns none unless that entry is a stoppage that overlaps some work.
pub fn Diary.new_answer(self, stoppage: EntryId, verdict: Verdict) -> Answer? {
  claim (result is not none)
    == (@entry(stoppage) is some(asked) and any other in @entries { conflict(asked, other) })

  // It covers all the work that now overlaps the stoppage, and no other entry.
  claim if result is some(answer) and @entry(stoppage) is some(asked) {
    answer.stoppage == stoppage and answer.verdict == verdict and every id: EntryId {
      answer.work.has(id) == any other in @entries { other.id == id and conflict(asked, other) }
    }
  }

  stopped = try @entry(stoppage)
  work = @entries.filter(entry => stopped.halts(entry))
  if work.is_empty() { return none }
  Answer { stoppage, work: work.map(entry => entry.id), verdict }
}

// This replaces any earlier answer about the same stoppage.
pub fn Diary.record(edit self, take answer: Answer) {
  claim @entries == old @entries
  claim @answer_for(answer.stoppage) == answer
  claim every other: EntryId {
    if other != answer.stoppage { @answer_for(other) == (old self).answer_for(other) }
  }

  @answers.retain(earlier => earlier.stoppage != answer.stoppage)
  @answers.push(answer)
}
