// Reads the ancestors that a Fallback picks from, and keeps the way to them open past a deleted
// save. fallback.stet says what falling back is.
part of access

// The numbers of the ancestors that come back. This may go through the whole history, so it's for a
// read.
pub fn Library.pick_ancestors(
  self,
  state: State,
  slot: Str,
  take fallback: Fallback,
) -> List<Size> {
  while fallback.next is some(number) {
    // A save that was deleted before there were traces left none.
    fallback.consider(@find_ancestor(state, slot, number) else break)
  }

  fallback.numbers
}

fn Library.find_ancestor(self, state: State, slot: Str, number: Size) -> Ancestor? {
  key = (@player(), slot, number)
  if state.traces.get(key) is some(stored) { return :gone(@open(stored)) }
  if @save_numbered(state, slot, number) is some(save) { return :in_history(save) }

  (_, stored) = try state.thinned.find(it => it.number, key)
  :gone(@open(stored).trace())
}

// This leaves out any that aren't in the history.
pub fn Library.saves_numbered(self, state: State, slot: Str, numbers: [Size]) -> List<Save> {
  claim every save in result { @has_save(state, slot, save) }

  numbers.filter_map(number => @save_numbered(state, slot, number))
}

fn Library.save_numbered(self, state: State, slot: Str, number: Size) -> Save? {
  claim if result is some(save) { @has_save(state, slot, save) }

  @find_save(state, slot, try @id_at(state, slot, number))?.save
}

// For a save that's about to be deleted, so that its descendants can still reach its ancestors.
fn Library.leave_trace(self, edit state: State, slot: Str, save: Save) {
  if @marks(state, slot, save).is_before_update {
    state.traces.put((@player(), slot, save.lineage.number), Private(@player(), save.trace()))
  }
}
