// What the agent has to be told, since it may change the money. Only claims use this.
import ../clock { length_text }
import ../diary { Diary, Entry, EntryId }
import ../port_call { PortCall, Side }
import ../sheet { Sheet }
import ./commands { answer_in, has_entry }

pub spec fn is_deducted(sheet: Sheet, id: EntryId) -> Bool {
  any stretch in sheet.stretches {
    any place in stretch.deductions { place is some(made) and made.entry == id }
  }
}

// If it's a stoppage that goes past either end of the stay, a line says so, and by how much.
pub spec fn points_out_overrun(lines: [Text], diary: Diary, entry: Entry) -> Bool {
  if entry.event is :stoppage(_, spell) {
    (if diary.arrival() is some(arrival) and spell.from < arrival {
      lines.has(
        "Check E{entry.id}: it begins {length_text(arrival - spell.from)} before the arrival."
      )
    })
      and if diary.completion() is some(end) and end < spell.to {
        lines.has("Check E{entry.id}: it ends {length_text(spell.to - end)} after the completion.")
      }
  }
}

// Some stoppage had one answer in one of the versions, and now has the other there.
pub spec fn reverses_an_answer(before: PortCall, after: PortCall) -> Bool {
  any id: EntryId {
    is_reversed(before, after, :ours, id) or is_reversed(before, after, :theirs, id)
  }
}

spec fn is_reversed(before: PortCall, after: PortCall, side: Side, stoppage: EntryId) -> Bool {
  answer_in(before, side, stoppage) is some(earlier)
    and answer_in(after, side, stoppage) is some(later)
    and later.verdict != earlier.verdict
}

// An entry has gone from our version, that they had left out or had their own answer about.
pub spec fn drops_an_objection(before: PortCall, after: PortCall) -> Bool {
  any entry in before.ours.entries {
    not after.ours.entries.has(entry)
      and (not has_entry(before, :theirs, entry)
        or before.dispute.own.answer_for(entry.id) is not none)
  }
}
