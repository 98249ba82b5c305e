// The other party's version of events. It's kept as its differences from ours, so a correction to
// an entry that both accept is made once.
import ./definitions/versions { answers_each_once, is_their_entry, their_answer }
import ./diary { Diary, Entry, EntryId }

pub data Dispute {
  denied: List<EntryId> = [],  // Entries of ours that they don't accept.
  added: Diary = Diary {},     // Their own entries, and their answers, which replace ours.
}

pub fn Dispute.applied_to(self, ours: Diary) -> Diary {
  claim every entry: Entry {
    result.entries.has(entry) == is_their_entry(self, ours, entry)
  }

  claim every i in 1..result.entries.size { result.entries[i - 1].id <= result.entries[i].id }
  claim if answers_each_once(@added) {
    every id: EntryId { result.answer_for(id) == their_answer(self, ours, id) }
  }

  var theirs = ours
  for done, answer in @added.answers {
    invariant if answers_each_once(@added) {
      every given in @added.answers[..done] { theirs.answer_for(given.stoppage) == given }
    }

    invariant every id: EntryId {
      theirs.answer_for(id) == ours.answer_for(id)
        or any given in @added.answers[..done] { given.stoppage == id }
    }

    theirs.record(answer)
  }

  // An entry that they leave out takes its answer with it, whoever gave that.
  spec answered = theirs
  for done, id in @denied {
    invariant every other: EntryId {
      theirs.answer_for(other)
        == if @denied[..done].has(other) { none } else { answered.answer_for(other) }
    }

    theirs.remove(id)
  }

  theirs.entries.extend(@added.entries)
  theirs.entries.sort_by(entry => entry.id)
  theirs
}

// Whether they've left out this entry of ours, or given their own answer about it.
pub fn Dispute.is_about(self, id: EntryId) -> Bool {
  @denied.has(id) or @added.answer_for(id) is not none
}

// Takes out an entry that their version has. Their answer about one of ours is kept for RESTORE.
pub fn Dispute.remove(edit self, id: EntryId) {
  if @added.has(id) { @added.remove(id) } else { @denied.push(id) }
}

// Drops all mention of an entry that has been removed from our version.
pub fn Dispute.forget(edit self, id: EntryId) {
  @denied.retain(denied => denied != id)
  @added.remove(id)
}
