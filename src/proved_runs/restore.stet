// Proves that RESTORE undoes REMOVE. A claim can't call a method that edits, so this is written as
// ordinary code, though nothing calls it.
import ../definitions/commands { is_well_kept }
import ../diary { EntryId }
import ../port_call { PortCall }

// Rule 15: Removing and then restoring an entry leaves their version as it was, answers included.
pub fn restoring_undoes_removing(edit call: PortCall, id: EntryId) {
  spec is_shared = (old call).ours.has(id) and not (old call).dispute.left_out.has(id)
  claim if is_well_kept(old call) and is_shared { succeeds and call == old call }

  call.apply(:theirs, :remove(id))
  call.apply(:theirs, :restore(id))
}
