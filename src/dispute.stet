// The other party's version of events. It's kept as its differences from ours, so a correction to
// an entry that both accept is made once.
import server/store
import ./definitions/versions { answers_each_once, is_their_entry, their_answer }
import ./diary { Diary, Entry, EntryId }

pub data Dispute {
  // Entries of ours that they don't accept.
  left_out: List<EntryId> = [],

  // The entries that they've added, and every answer that they've given, even about a stoppage of
  // ours. Such an answer is kept, but hidden, while they leave its stoppage out.
  own: Diary = Diary {},
}

pub Dispute is store.Row {
  left_out as "denied"
  own as "added"
}

pub fn Dispute.applied_to(self, ours: Diary) -> Diary {
  claim every entry: Entry {
    result.entries.has(entry) == is_their_entry(self, ours, entry)
  }

  claim every i in 1..result.entries.size { result.entries[i - 1].id <= result.entries[i].id }
  claim if answers_each_once(@own) {
    every id: EntryId { result.answer_for(id) == their_answer(self, ours, id) }
  }

  var theirs = ours
  for done, answer in @own.answers {
    invariant if answers_each_once(@own) {
      every given in @own.answers[..done] { theirs.answer_for(given.stoppage) == given }
    }

    invariant every id: EntryId {
      theirs.answer_for(id) == ours.answer_for(id)
        or any given in @own.answers[..done] { given.stoppage == id }
    }

    theirs.record(answer)
  }

  // An entry that they leave out takes its answer with it, whoever gave that.
  spec answered = theirs
  for done, id in @left_out {
    invariant every other: EntryId {
      theirs.answer_for(other)
        == if @left_out[..done].has(other) { none } else { answered.answer_for(other) }
    }

    theirs.remove(id)
  }

  theirs.entries.extend(@own.entries)
  theirs.entries.sort_by(entry => entry.id)
  theirs
}

// Whether they've left out this entry of ours, or given their own answer about it.
pub fn Dispute.is_about(self, id: EntryId) -> Bool {
  @left_out.has(id) or @own.answer_for(id) is not none
}

// Takes out an entry that their version has. Their answer about one of ours is kept for RESTORE.
pub fn Dispute.remove(edit self, id: EntryId) {
  if @own.has(id) { @own.remove(id) } else { @left_out.push(id) }
}

// Drops all mention of an entry that has been removed from our version.
pub fn Dispute.forget(edit self, id: EntryId) {
  @left_out.retain(other => other != id)
  @own.remove(id)
}
