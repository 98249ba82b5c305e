// All that is saved about one ship's call at the port.
import ./definitions/commands {
  answer_in, covers_overlap, fits_ship, has_entry, is_asked_about, is_obeyed, is_well_kept,
}
import ./definitions/reading { conflict }
import ./diary { Answer, Diary, Entry, EntryId, Event, Verdict }
import ./dispute { Dispute }
import ./label { Label }
import ./refusal { refusal }
import ./terms { Amendment, Terms }

const max_entries = 500  // For each side.

pub data PortCall {
  vessel: Label,
  terms: Terms? = none,
  ours: Diary = Diary {},
  dispute: Dispute = Dispute(),
  last_entry: EntryId = 0,
}

// Whose version of events.
pub type Side = ours | theirs

pub fn Side.possessive(self) -> Str {
  if self is :ours { "our" } else { "their" }
}

pub type Command =
  | select(Terms)
  | amend(Amendment)
  | enter(event: Event, remark: Label)
  | remove(EntryId)
  | restore(EntryId)
  | answer(stoppage: EntryId, verdict: Verdict)

pub fn PortCall.agreed_terms(self) -> Terms {
  @terms else fail refusal(:order, "Select the terms first, as in TERMS working 4 72h 12000.")
}

pub fn PortCall.version(self, side: Side) -> Diary {
  claim every entry: Entry { result.entries.has(entry) == has_entry(self, side, entry) }
  claim if is_well_kept(self) {
    every id: EntryId { result.answer_for(id) == answer_in(self, side, id) }
  }

  match side {
    :ours => @ours
    :theirs => @dispute.applied_to(@ours)
  }
}

pub fn PortCall.apply(edit self, side: Side, command: Command) {
  // Rule 6: Entering the other party's version never changes ours, or the terms.
  claim if side is :theirs { @ours == old @ours and @terms == old @terms }

  claim if fails { self == old self }
  claim is_obeyed(old self, self, side, command, succeeds)

  match command {
    :select(chosen) => @set_terms(side, chosen)
    :amend(amendment) => @set_terms(side, @agreed_terms().amended(amendment))
    :enter(event, remark) => @enter(side, event, remark)
    :remove(id) => @remove(side, id)
    :restore(id) => @restore(side, id)
    :answer(stoppage, verdict) => @answer(side, stoppage, verdict)
  }
}

fn PortCall.set_terms(edit self, side: Side, chosen: Terms) {
  if side is :theirs {
    fail refusal(:order, "Both sides share the terms. Go back with OURS first.")
  }

  entries = @ours.entries + @dispute.own.entries
  if entries.first_where(entry => not is_aboard(entry.event, chosen)) is some(entry) {
    fail refusal(:hatch, "E{entry.id} names a hatch that the ship would no longer have.")
  }

  @terms = chosen
}

fn PortCall.enter(edit self, side: Side, event: Event, remark: Label) {
  claim is_obeyed(old self, self, side, :enter(event, remark), succeeds)

  agreed = @agreed_terms()
  if not is_aboard(event, agreed) {
    fail refusal(:hatch, "The ship's last hatch is number {agreed.hatches}.")
  }

  written = if side is :ours { @ours } else { @dispute.own }
  if written.entries.size >= max_entries {
    fail refusal(:full, "Each side has room for {max_entries} entries.")
  }

  @last_entry += 1
  entry = Entry { id: @last_entry, event, remark }
  match side {
    :ours => @ours.entries.push(entry)
    :theirs => @dispute.enter(entry)
  }
}

fn PortCall.remove(edit self, side: Side, id: EntryId) {
  claim is_obeyed(old self, self, side, :remove(id), succeeds)

  if not @version(side).has(id) { fail refusal(:entry, "This diary has no E{id}.") }
  match side {
    :ours => {
      @ours.remove(id)
      @dispute.forget(id)
    }
    :theirs => @dispute.remove(id)
  }
}

fn PortCall.restore(edit self, side: Side, id: EntryId) {
  claim is_obeyed(old self, self, side, :restore(id), succeeds)

  if side is :ours {
    fail refusal(:order, "RESTORE is for their version, after DISPUTE.")
  }

  if not @dispute.restore(id) {
    fail refusal(:entry, "They haven't left out an E{id} of ours.")
  }
}

fn PortCall.answer(edit self, side: Side, stoppage: EntryId, verdict: Verdict) {
  claim is_obeyed(old self, self, side, :answer(stoppage, verdict), succeeds)

  answer = @new_answer(side, stoppage, verdict)
    else fail refusal(:entry, "E{stoppage} isn't a stoppage that contradicts any work.")
  match side {
    :ours => @ours.record(answer)
    :theirs => @dispute.record(answer)
  }
}

fn PortCall.new_answer(self, side: Side, stoppage: EntryId, verdict: Verdict) -> Answer? {
  claim if is_well_kept(self) {
    (result is not none) == any work: Entry { is_asked_about(self, side, stoppage, work) }
  }

  claim if is_well_kept(self) and result is some(answer) {
    answer.stoppage == stoppage and answer.verdict == verdict and covers_overlap(self, side, answer)
  }

  diary = @version(side)

  // No other entry has the stoppage's number.
  prove if is_well_kept(self) and diary.entry(stoppage) is some(asked) {
    every work: Entry {
      is_asked_about(self, side, stoppage, work)
        == (diary.entries.has(work) and conflict(asked, work))
    }
  }

  diary.new_answer(stoppage, verdict)
}

fn is_aboard(event: Event, agreed: Terms) -> Bool {
  claim result == fits_ship(event, agreed)

  match event.hatches() {
    :all => true
    :listed(numbers) => numbers.all(number => number <= agreed.hatches)
  }
}
