// The saved port calls. Each is found by the hash of its key, so the keys themselves aren't saved.
import codec
import sha256
import server/saved_state
import server/store
import ./port_call { Command, PortCall, Side }
import ./refusal { refusal }

const max_calls = 100_000

pub type CallId = distinct Text

pub fn id_for_key(key: Str) -> CallId { CallId(codec.hex(sha256.sha256(key))) }

pub type State { calls: store.Table<CallId, PortCall> = store.Table(max_rows: max_calls) }

pub State is store.Tables

pub State is saved_state.Stored {
  fn rules(_before: State, _after: State, edit _tx: saved_state.Tx) {}
}

pub const database = saved_state.Database<State>.new()

pub fn State.call(self, id: CallId) -> PortCall {
  @calls.get(id) else fail refusal(:key, "No sheet has that key.")
}

pub fn State.add(edit self, id: CallId, take call: PortCall) {
  if @calls.size() >= max_calls {
    fail refusal(:full, "The server has no room for another sheet.")
  }

  @calls.insert(id, call)
}

// Returns the port call as the command left it.
pub fn State.apply(edit self, id: CallId, side: Side, command: Command) -> PortCall {
  var call = @call(id)
  call.apply(side, command)
  @calls.put(id, call)
  call
}

pub fn State.delete(edit self, id: CallId) {
  _ = @call(id)
  @calls.remove(id)
}
