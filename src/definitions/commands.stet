// What each command does to a port call, and when it's allowed. Only claims use this.
import ../diary { Answer, Entry, EntryId, Event, Hatches }
import ../port_call { Command, PortCall, Side }
import ../terms { Terms }
import ./reading { conflict }
import ./versions { answers_each_once, is_their_entry, their_answer }

// A command is accepted just if it's allowed, and then it's carried out.
pub spec fn is_obeyed(
  before: PortCall,
  after: PortCall,
  side: Side,
  command: Command,
  was_accepted: Bool,
) -> Bool {
  if is_well_kept(before) {
    is_well_kept(after)
      and was_accepted == is_allowed(before, side, command)
      and if was_accepted { is_carried_out(before, after, side, command) }
  }
}

// This is true of a new port call, and every command keeps it true.
pub spec fn is_well_kept(call: PortCall) -> Bool {
  own = call.dispute.own
  are_numbered(call.ours.entries, call.last_entry)
    and are_numbered(own.entries, call.last_entry)
    and (every one in call.ours.entries {
      every other in own.entries { one.id != other.id }
    })
    and (every id in call.dispute.left_out {
      call.dispute.left_out.count_of(id) == 1 and any entry in call.ours.entries { entry.id == id }
    })
    and (every id: EntryId {
      call.ours.answer_for(id) is none or any entry in call.ours.entries { entry.id == id }
    })
    and answers_each_once(own)
    and match call.terms {
      none => call.ours.entries.is_empty() and own.entries.is_empty()
      some(agreed) => has_named_hatches(call, agreed)
    }
}

spec fn are_numbered(entries: [Entry], last: EntryId) -> Bool {
  every one in entries {
    one.id <= last and every other in entries {
      if one.id == other.id { one == other }
    }
  }
}

// Under these terms, the ship has every hatch that either side has named.
spec fn has_named_hatches(call: PortCall, agreed: Terms) -> Bool {
  (every entry in call.ours.entries { fits_ship(entry.event, agreed) })
    and every entry in call.dispute.own.entries { fits_ship(entry.event, agreed) }
}

pub spec fn fits_ship(event: Event, agreed: Terms) -> Bool {
  match event {
    :arrived(_) | :completed(_) => true
    :ready(hatches, _) => are_among(hatches, agreed.hatches)
    :work(spell) | :stoppage(_, spell) => are_among(spell.hatches, agreed.hatches)
    :loaded(load) => load.hatch <= agreed.hatches
  }
}

spec fn are_among(hatches: Hatches, last: Int) -> Bool {
  if hatches is :listed(numbers) {
    every number in numbers { number <= last }
  }
}

pub spec fn has_entry(call: PortCall, side: Side, entry: Entry) -> Bool {
  match side {
    :ours => call.ours.entries.has(entry)
    :theirs => is_their_entry(call.dispute, call.ours, entry)
  }
}

pub spec fn answer_in(call: PortCall, side: Side, stoppage: EntryId) -> Answer? {
  match side {
    :ours => call.ours.answer_for(stoppage)
    :theirs => their_answer(call.dispute, call.ours, stoppage)
  }
}

pub spec fn is_allowed(call: PortCall, side: Side, command: Command) -> Bool {
  written = if side is :ours { call.ours } else { call.dispute.own }
  match command {
    :select(chosen) => side is :ours and has_named_hatches(call, chosen)
    :amend(amendment) => side is :ours
      and call.terms is some(agreed)
      and has_named_hatches(call, agreed.amended(amendment))
    :enter(event, _) =>
      call.terms is some(agreed) and fits_ship(event, agreed) and written.entries.size < 500
    :remove(id) => any entry: Entry { has_entry(call, side, entry) and entry.id == id }
    :restore(id) => side is :theirs and call.dispute.left_out.has(id)
    :answer(id, _) => any work: Entry { is_asked_about(call, side, id, work) }
  }
}

// That side's version has this work, and the stoppage with that number overlaps it.
pub spec fn is_asked_about(call: PortCall, side: Side, id: EntryId, work: Entry) -> Bool {
  has_entry(call, side, work) and any stoppage: Entry {
    has_entry(call, side, stoppage) and stoppage.id == id and conflict(stoppage, work)
  }
}

// The command has done what it says, and nothing else. Their version follows our entries.
pub spec fn is_carried_out(
  before: PortCall,
  after: PortCall,
  side: Side,
  command: Command,
) -> Bool {
  after.vessel == before.vessel
    and after.terms == terms_after(before, command)
    and after.last_entry == before.last_entry + (if command is :enter(_, _) { 1 } else { 0 })
    and (side is :ours or after.ours == before.ours)
    and changes_entries(before, after, side, command)
    and changes_entries(before, after, :theirs, command)
    and keeps_other_answers(before, after, side, command)
    and keeps_other_answers(before, after, :theirs, command)
    and keeps_their_own_answers(before, after, side, command)
    and sets_answer(before, after, side, command)
}

spec fn terms_after(call: PortCall, command: Command) -> Terms? {
  match (command, call.terms) {
    (:select(chosen), _) => chosen
    (:amend(amendment), some(agreed)) => agreed.amended(amendment)
    else => call.terms
  }
}

spec fn changes_entries(before: PortCall, after: PortCall, side: Side, command: Command) -> Bool {
  every entry: Entry {
    has_entry(after, side, entry) == match command {
      :enter(event, remark) => has_entry(before, side, entry)
        or (entry.id == after.last_entry and entry.event == event and entry.remark == remark)
      :remove(id) => has_entry(before, side, entry) and entry.id != id
      :restore(id) =>
        has_entry(before, side, entry) or (entry.id == id and has_entry(before, :ours, entry))
      :select(_) | :amend(_) | :answer(_, _) => has_entry(before, side, entry)
    }
  }
}

spec fn keeps_other_answers(
  before: PortCall,
  after: PortCall,
  side: Side,
  command: Command,
) -> Bool {
  every id: EntryId {
    answer_in(after, side, id) == answer_in(before, side, id)
      or (command is :remove(named) | :restore(named) | :answer(named, _) and named == id)
  }
}

// An answer of their own lasts until they give another, or its stoppage is gone from both versions.
spec fn keeps_their_own_answers(
  before: PortCall,
  after: PortCall,
  side: Side,
  command: Command,
) -> Bool {
  every id: EntryId {
    after.dispute.own.answer_for(id) == before.dispute.own.answer_for(id) or match command {
      :answer(named, _) => named == id and side is :theirs
      :remove(named) => named == id and every entry in after.ours.entries { entry.id != id }
      else => false
    }
  }
}

spec fn sets_answer(before: PortCall, after: PortCall, side: Side, command: Command) -> Bool {
  match command {
    :remove(id) => answer_in(after, side, id) is none and answer_in(after, :theirs, id) is none
    :restore(id) => answer_in(after, :theirs, id) == match before.dispute.own.answer_for(id) {
      some(own) => own
      none => answer_in(before, :ours, id)
    }
    :answer(id, verdict) => answer_in(after, side, id) is some(answer)
      and answer.verdict == verdict
      and covers_overlap(before, side, answer)
      and if side is :ours { after.dispute == before.dispute }
    :select(_) | :amend(_) | :enter(_, _) => true
  }
}

// It covers all the work that overlaps its stoppage in that side's version, and no other entry.
pub spec fn covers_overlap(call: PortCall, side: Side, answer: Answer) -> Bool {
  every id: EntryId {
    answer.work.has(id) == any work: Entry {
      work.id == id and is_asked_about(call, side, answer.stoppage, work)
    }
  }
}
