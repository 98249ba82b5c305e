// What it means to add a stoppage to a diary. Only claims use this.
import ../diary { Diary, Entry }
import ../stay { Stay }
import ../terms { Terms }
import ./reading { is_read_from }

// A diary before and after one more stoppage is entered, and the stay that each gives. The stoppage
// may have any cause, and either answer or none.
pub spec data Addition {
  agreed: Terms,
  original: Diary,
  extended: Diary,
  added: Entry,
  original_stay: Stay,
  extended_stay: Stay,
}

pub spec fn is_addition(it: Addition) -> Bool {
  it.added.event is :stoppage(_, _)
    and it.extended.entries == it.original.entries + [it.added]
    and (every entry in it.original.entries {
      it.extended.answer_for(entry.id)?.verdict == it.original.answer_for(entry.id)?.verdict
    })
    and is_read_from(it.original_stay, it.agreed, it.original)
    and is_read_from(it.extended_stay, it.agreed, it.extended)
}
