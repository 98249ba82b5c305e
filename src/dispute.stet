// The other party's version of events. It's kept as its differences from ours, so a correction to
// an entry that both accept is made once.
import ./diary { Diary, EntryId }

pub data Dispute {
  denied: List<EntryId> = [],  // Entries of ours that they don't accept.
  added: Diary = Diary {},     // Their own entries, and their answers, which replace ours.
}

pub fn Dispute.applied_to(self, ours: Diary) -> Diary {
  var theirs = ours
  for id in @denied { theirs.remove(id) }
  theirs.entries.extend(@added.entries)
  theirs.entries.sort_by(entry => entry.id)
  for answer in @added.answers { theirs.record(answer) }

  theirs
}

// Takes out an entry that their version has.
pub fn Dispute.remove(edit self, id: EntryId) {
  if not @added.has(id) { @denied.push(id) }
  @added.remove(id)
}

// Drops all mention of an entry that has been removed from our version.
pub fn Dispute.forget(edit self, id: EntryId) {
  @denied.retain(denied => denied != id)
  @added.remove(id)
}
