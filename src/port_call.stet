// All that is saved about one ship's call at the port.
import ./diary { Diary, Entry, EntryId, Event, Verdict }
import ./label { Label }
import ./refusal { refusal }
import ./terms { Amendment, Terms }

const max_entries = 500

pub data PortCall {
  vessel: Label,
  terms: Terms? = none,
  ours: Diary = Diary {},
  last_entry: EntryId = 0,
}

pub type Command =
  | select(Terms)
  | amend(Amendment)
  | enter(event: Event, remark: Label)
  | remove(EntryId)
  | answer(stoppage: EntryId, verdict: Verdict)

pub fn PortCall.agreed_terms(self) -> Terms {
  @terms else fail refusal(:order, "Select the terms first, as in TERMS working 4 72h 12000.")
}

pub fn PortCall.apply(edit self, command: Command) {
  match command {
    :select(chosen) => @set_terms(chosen)
    :amend(amendment) => @set_terms(@agreed_terms().amended(amendment))
    :enter(event, remark) => @enter(event, remark)
    :remove(id) => @remove(id)
    :answer(stoppage, verdict) => @answer(stoppage, verdict)
  }
}

fn PortCall.set_terms(edit self, chosen: Terms) {
  if @ours.entries.first_where(entry => not is_aboard(entry.event, chosen)) is some(entry) {
    fail refusal(:hatch, "E{entry.id} names a hatch that the ship would no longer have.")
  }

  @terms = chosen
}

fn PortCall.enter(edit self, event: Event, remark: Label) {
  agreed = @agreed_terms()
  if not is_aboard(event, agreed) {
    fail refusal(:hatch, "The ship's last hatch is number {agreed.hatches}.")
  }

  if @ours.entries.size >= max_entries {
    fail refusal(:full, "A diary has room for {max_entries} entries.")
  }

  @last_entry += 1
  @ours.entries.push(Entry { id: @last_entry, event, remark })
}

fn PortCall.remove(edit self, id: EntryId) {
  if not @ours.has(id) { fail refusal(:entry, "This diary has no E{id}.") }
  @ours.remove(id)
}

fn PortCall.answer(edit self, stoppage: EntryId, verdict: Verdict) {
  answer = @ours.new_answer(stoppage, verdict)
    else fail refusal(:entry, "E{stoppage} isn't a stoppage that contradicts any work.")
  @ours.record(answer)
}

fn is_aboard(event: Event, agreed: Terms) -> Bool {
  match event.hatches() {
    :all => true
    :listed(numbers) => numbers.all(number => number <= agreed.hatches)
  }
}
