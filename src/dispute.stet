// The other party's version of events. It's kept as its differences from ours, so a correction to
// an entry that both accept is made once.
import server/store
import ./definitions/versions { answers_each_once, is_their_entry, their_answer }
import ./diary { Answer, Diary, Entry, EntryId }

pub type Dispute {
  // Entries of ours that they don't accept.
  pub readonly left_out: List<EntryId> = [],

  // The entries that they've added, and every answer that they've given, even about a stoppage of
  // ours. Such an answer is kept, but hidden, while they leave its stoppage out.
  pub readonly own: Diary = Diary {},
}

pub Dispute is store.Row {
  left_out as "denied"
  own as "added"
}

// They agree with all that we say.
pub fn Dispute.new() -> Dispute { Dispute {} }

pub fn Dispute.applied_to(self, ours: Diary) -> Diary {
  claim every entry: Entry {
    result.entries.has(entry) == is_their_entry(self, ours, entry)
  }

  claim every i in 1..result.entries.size { result.entries[i - 1].id <= result.entries[i].id }
  claim if answers_each_once(@own) {
    every id: EntryId { result.answer_for(id) == their_answer(self, ours, id) }
  }

  var theirs = ours
  for done, id in @left_out {
    invariant every other: EntryId {
      theirs.answer_for(other)
        == if @left_out[..done].has(other) { none } else { ours.answer_for(other) }
    }

    theirs.remove(id)
  }

  spec accepted = theirs
  answers = @shown_answers()
  spec shown = answers
  for done, answer in take answers {
    invariant if answers_each_once(@own) {
      every given in shown[..done] { theirs.answer_for(given.stoppage) == given }
    }

    invariant every id: EntryId {
      theirs.answer_for(id) == accepted.answer_for(id)
        or any given in shown[..done] { given.stoppage == id }
    }

    theirs.record(answer)
  }

  theirs.entries.extend(@own.entries)
  theirs.entries.sort_by(entry => entry.id)
  theirs
}

// Their own answers, without those that are hidden.
pub fn Dispute.shown_answers(self) -> List<Answer> {
  @own.answers.filter(answer => not @left_out.has(answer.stoppage))
}

// Whether they've left out this entry of ours, or given their own answer about it.
pub fn Dispute.is_about(self, id: EntryId) -> Bool {
  @left_out.has(id) or @own.answer_for(id) is not none
}

pub fn Dispute.enter(edit self, take entry: Entry) { @own.entries.push(entry) }

pub fn Dispute.record(edit self, take answer: Answer) { @own.record(answer) }

// Takes out an entry that their version has. Their answer about one of ours is kept for RESTORE.
pub fn Dispute.remove(edit self, id: EntryId) {
  if @own.has(id) { @own.remove(id) } else { @left_out.push(id) }
}

// Puts back an entry of ours. Returns false if they hadn't left it out.
pub fn Dispute.restore(edit self, id: EntryId) -> Bool {
  at = @left_out.find(id) else return false
  _ = @left_out.remove(at)
  true
}

// Drops all mention of an entry that has been removed from our version.
pub fn Dispute.forget(edit self, id: EntryId) {
  @left_out.retain(other => other != id)
  @own.remove(id)
}
