// Finds what a diary leaves out, and where it contradicts itself.
import ./clock { Minute }
import ./definitions/allowances { has_allowance }
import ./definitions/reading { conflict_at, is_in_doubt, is_settled }
import ./definitions/soundness {
  are_at_odds, asks_for_cargo, asks_for_readiness, has_doubt_at, has_load, has_readiness,
  is_coherent, is_raised, is_warranted, lists_overlapping_work, lists_unloaded, lists_unready,
}
import ./diary { Diary, Entry, EntryId, Event, entries_text, hatches_text }
import ./terms { Hatch, Terms }

pub type Question =
  | no_arrival
  | no_readiness(List<Hatch>)
  | no_cargo(List<Hatch>)
  | no_completion
  // These can't both be true, so one has to be removed.
  | clash(Entry, Entry)
  // A hatch was both stopped and worked, and from `from` the agent hasn't said which stands.
  | overlap(stoppage: Entry, work: List<EntryId>, from: Minute)

pub fn questions_about(agreed: Terms, diary: Diary) -> List<Question> {
  claim every entry in diary.entries { is_raised(diary, entry, result) }

  // It asks about a gap or a clash just if the diary has one.
  claim (is_coherent(diary, agreed.hatches) and has_allowance(agreed, diary))
    == every question in result { question is :overlap(_, _, _) }

  // It asks about an overlap only if there's one that has no answer.
  claim every question in result {
    if question is :overlap(_, _, from) { has_doubt_at(diary, from) }
  }

  claim every question in result { is_warranted(diary, question) }
  claim asks_for_readiness(diary, agreed.hatches, result)
  claim asks_for_cargo(agreed, diary, result)

  contradictions(diary) + omissions(agreed, diary)
}

fn omissions(agreed: Terms, diary: Diary) -> List<Question> {
  claim every question in result {
    question is not :overlap(_, _, _) and is_warranted(diary, question)
  }

  claim result.is_empty()
    == (diary.arrival() is not none
      and diary.completion() is not none
      and has_allowance(agreed, diary)
      and every hatch in 1..=agreed.hatches { has_readiness(diary, hatch) })

  claim asks_for_readiness(diary, agreed.hatches, result)
  claim asks_for_cargo(agreed, diary, result)

  var found = List<Question>(), unready = List<Hatch>(), unloaded = List<Hatch>()
  for hatch in 1..agreed.hatches + 1 {
    invariant unready.is_empty() == every done in 1..hatch { has_readiness(diary, done) }
    invariant lists_unready(unready, diary, hatch - 1)
    invariant unloaded.is_empty() == every done in 1..hatch { has_load(diary, done) }
    invariant lists_unloaded(unloaded, diary, hatch - 1)

    if diary.readiness(hatch) is none { unready.push(hatch) }
    if diary.load(hatch) is none { unloaded.push(hatch) }
  }

  if diary.arrival() is none { found.push(:no_arrival) }
  if not unready.is_empty() { found.push(:no_readiness(unready)) }
  if agreed.allowance is not :length(_) and not unloaded.is_empty() {
    found.push(:no_cargo(unloaded))
  }

  if diary.completion() is none { found.push(:no_completion) }
  found
}

// There's at most one for each entry, so that one mistyped arrival isn't asked about many times.
pub fn contradictions(diary: Diary) -> List<Question> {
  claim every entry in diary.entries { is_raised(diary, entry, result) }
  claim (every question in result { question is :overlap(_, _, _) }) == every one in diary.entries {
    every other in diary.entries { not rules_out(one.event, other.event) }
  }

  claim every question in result {
    if question is :overlap(_, _, from) { has_doubt_at(diary, from) }
  }

  claim every question in result { is_warranted(diary, question) }

  diary.entries.filter_map(entry => clash_with(diary, entry) else overlap_with(diary, entry))
}

fn clash_with(diary: Diary, entry: Entry) -> Question? {
  :clash(entry, try diary.entries.first_where(other => rules_out(entry.event, other.event)))
}

// Each pair that can't both be true is listed in just one of its two orders. Work before readiness
// isn't one, since loading often begins before notice is given.
fn rules_out(event: Event, other: Event) -> Bool {
  claim if result { are_at_odds(event, other) }

  match (event, other) {
    (:arrived(at), :arrived(again)) | (:completed(at), :completed(again)) => at < again
    (:ready(hatches, at), :ready(others, again)) => at < again and hatches.meets(others)
    (:arrived(at), :ready(_, ready)) => ready < at
    (:arrived(at), :work(spell)) => spell.from < at
    (:arrived(at), :completed(end)) => end <= at
    (:arrived(at), :loaded(load)) => load.at < at
    (:completed(at), :ready(_, ready)) => at < ready
    (:completed(at), :work(spell)) => at < spell.to
    (:completed(at), :loaded(load)) => at < load.at
    (:loaded(load), :work(spell)) => load.at < spell.to and spell.hatches.has(load.hatch)
    (:loaded(load), :loaded(again)) => load.hatch == again.hatch
      and (load.at < again.at or (load.at == again.at and load.cargo < again.cargo))
    else => false
  }
}

// An answer only settles the work that it was given for, so more work raises the question again.
// It then names the settled work too, since the new answer will replace the old.
fn overlap_with(diary: Diary, stoppage: Entry) -> Question? {
  claim is_settled(diary, stoppage, if result is some(:overlap(_, _, from)) { from } else { none })
  claim result is none | some(:overlap(_, _, _))
  claim if result is some(:overlap(_, _, from)) {
    any doubted in diary.entries {
      any hatch: Int { is_in_doubt(diary, stoppage, doubted, hatch, from) }
    }
  }

  claim if result is some(:overlap(named, listed, _)) {
    named == stoppage and lists_overlapping_work(listed, stoppage, diary.entries)
  }

  halt = try stoppage.event.halt()
  settled = diary.answer_for(stoppage.id)?.work else []
  var work = List<EntryId>(), earliest = halt.to
  for entry in diary.entries {
    // `earliest` only ever moves to a minute that really is in doubt.
    invariant earliest == halt.to or any doubted in diary.entries {
      any hatch: Int { is_in_doubt(diary, stoppage, doubted, hatch, earliest) }
    }

    if entry.event is :work(spell) and spell.meets(halt) {
      prove any hatch: Int {
        conflict_at(stoppage, entry, hatch, max(spell.from, halt.from))
      }

      work.push(entry.id)
      if not settled.has(entry.id) { earliest = min(earliest, max(spell.from, halt.from)) }
    }
  }

  if earliest == halt.to { none } else { :overlap(stoppage, work, earliest) }
}

pub fn Question.involves(self, id: EntryId) -> Bool {
  match self {
    :no_arrival | :no_readiness(_) | :no_cargo(_) | :no_completion => false
    :clash(first, second) => id == first.id or id == second.id
    :overlap(stoppage, work, _) => id == stoppage.id or work.has(id)
  }
}

pub fn Question.text(self) -> Text {
  match self {
    :no_arrival => "When did the ship arrive? Enter ARRIVED date time."
    :no_readiness(numbers) => {
      hatches = hatches_text(numbers)
      "When was the ship ready to load at hatch {hatches}? Enter READY {hatches} date time."
    }
    :no_cargo(numbers) => {
      hatches = hatches_text(numbers)
      "What was loaded at hatch {hatches}? Enter LOADED hatch tonnes date time for each."
    }
    :no_completion => "When was loading completed? Enter COMPLETED date time."
    :clash(first, second) =>
      "Which is wrong, ({first.text()}) or ({second.text()})? REMOVE E{first.id} or E{second.id}."
    :overlap(stoppage, work, _) => {
      entries = entries_text(work)
      choices = "ANSWER E{stoppage.id} worked or stopped."
      "Did the work in {entries} go on during ({stoppage.text()})? {choices}"
    }
  }
}
