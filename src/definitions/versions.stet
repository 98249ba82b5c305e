// What the other party's version holds. Only claims use this.
import ../diary { Answer, Diary, Entry, EntryId }
import ../dispute { Dispute }

// It's one that they added, or one of ours that they haven't left out.
pub spec fn is_their_entry(dispute: Dispute, ours: Diary, entry: Entry) -> Bool {
  dispute.own.entries.has(entry) or (ours.entries.has(entry) and not dispute.left_out.has(entry.id))
}

// Their own answer about a stoppage, or else ours. There's none while they leave the stoppage out.
pub spec fn their_answer(dispute: Dispute, ours: Diary, stoppage: EntryId) -> Answer? {
  if dispute.left_out.has(stoppage) { return none }
  if dispute.own.answer_for(stoppage) is some(own) { own } else { ours.answer_for(stoppage) }
}

pub spec fn answers_each_once(diary: Diary) -> Bool {
  every one in diary.answers {
    every other in diary.answers {
      if one.stoppage == other.stoppage { one == other }
    }
  }
}
