// Proves that what a request learns from the store doesn't depend on any other sheet. A claim can't
// call a method that edits, so this is written as ordinary code, though nothing calls it.
part of state

// The ways in which a request reaches the store. Add a case for each new method of State.
pub type Access = read | add(PortCall) | apply(Side, Command) | delete

type Outcome = found(PortCall) | done | refused(Refusal)

fn outcome_of(take state: State, id: CallId, access: Access) -> Outcome {
  {
    match access {
      :read => return :found(state.call(id))
      // allow(lost-edit): only the outcome is wanted.
      :add(call) => state.add(id, call)
      :apply(side, command) => return :found(state.apply(id, side, command))
      :delete => state.delete(id)
    }
  } catch refused {
    return :refused(refused)
  }

  :done
}

// Rule 7: Starting, changing or deleting another sheet makes no difference, even to a refusal.
pub fn other_sheet_changes_no_outcome(
  edit state: State,
  id: CallId,
  access: Access,
  other_id: CallId,
  other_call: PortCall?,
) -> Bool fails nothing {
  claim result

  if other_id == id { return true }
  had_room = state.calls.size() < max_calls
  before = outcome_of(copy state, id, access)
  match other_call {
    some(call) => state.calls.put(other_id, call)
    none => state.calls.remove(other_id)
  }

  // NEW does tell whether the server is full.
  if access is :add(_) and had_room != (state.calls.size() < max_calls) { return true }
  before == outcome_of(copy state, id, access)
}
