// The saved port calls. Each is found by the hash of its key, so the keys themselves aren't saved.
import codec
import sha256
import server/saved_state
import server/store
import ./definitions/commands { is_obeyed, is_well_kept }
import ./port_call { Command, PortCall, Side }
import ./refusal { Refusal, refusal }

part proved_runs/privacy

const max_calls = 100_000

pub type CallId = distinct Text

pub fn id_for_key(key: Str) -> CallId { CallId(codec.hex(sha256.sha256(key))) }

pub type State { calls: store.Table<CallId, PortCall> = store.Table(max_rows: max_calls) }

pub State is store.Tables

pub State is saved_state.Stored {
  fn rules(before: State, after: State, edit _tx: saved_state.Tx) {
    // These are proved of every change that the program makes, and never run.
    proved require if before.is_valid() { after.is_valid() }
    proved require changes_one_call_at_most(before, after)
  }
}

pub spec fn State.saved(self, id: CallId) -> PortCall? { @calls.row(id) }

spec fn State.is_valid(self) -> Bool {
  every id: CallId {
    if @saved(id) is some(call) { is_well_kept(call) }
  }
}

pub proof fn new_state_is_valid() { claim State {}.is_valid() }

spec fn changes_one_call_at_most(before: State, after: State) -> Bool {
  every id: CallId {
    after.saved(id) == before.saved(id) or keeps_others(before, after, id)
  }
}

spec fn keeps_others(before: State, after: State, id: CallId) -> Bool {
  every other: CallId { other == id or after.saved(other) == before.saved(other) }
}

pub const database = saved_state.Database<State>.new()

pub fn State.call(self, id: CallId) -> PortCall {
  claim if @saved(id) is some(call) { succeeds and result == call } else { fails }

  @calls.get(id) else fail refusal(:key, "No sheet has that key.")
}

pub fn State.add(edit self, id: CallId, take call: PortCall) {
  claim keeps_others(old self, self, id)
  claim if succeeds { (old self).saved(id) is none and @saved(id) == call }
  claim succeeds == ((old @calls).size() < 100_000)

  if @calls.size() >= max_calls {
    fail refusal(:full, "The server has no room for another sheet.")
  }

  @calls.insert(id, call)
}

// Returns the port call as the command left it.
pub fn State.apply(edit self, id: CallId, side: Side, command: Command) -> PortCall {
  claim keeps_others(old self, self, id)
  claim if succeeds { @saved(id) == result } else { @saved(id) == (old self).saved(id) }
  claim match (old self).saved(id) {
    none => fails
    some(before) => @saved(id) is some(after) and is_obeyed(before, after, side, command, succeeds)
  }

  var call = @call(id)
  call.apply(side, command)
  @calls.put(id, call)
  call
}

pub fn State.delete(edit self, id: CallId) {
  claim keeps_others(old self, self, id)
  claim @saved(id) is none and succeeds == ((old self).saved(id) is not none)

  _ = @call(id)
  @calls.remove(id)
}
