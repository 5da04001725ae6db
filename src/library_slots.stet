// A player's slots, and their deletions. A deleted slot's saves are *leftovers* until their rows
// have been cleared.
part of access

// A slot that has had no save, ever or since it was deleted, is empty.
pub fn Library.slot_or_empty(self, state: State, name: Str) -> Slot {
  claim identical(result, state.slot_or_empty(@reader.owner, name))

  @open(state.slots.get((@player(), name)) else return Slot(@deleted_through(state, name)))
}

pub fn Library.slot(self, state: State, name: Str) -> Slot {
  claim if succeeds {
    state.slot_at(@reader.owner, name) is some(stored) and identical(stored, result)
  }

  @open(error.found(state.slots.get((@player(), name))))
}

pub fn Library.put_slot(self, edit state: State, name: Str, take slot: Slot, now: Moment) {
  claim identical(state.slot_at(@reader.owner, name), some(old slot))
  claim state.slots.differs_only_at(old state.slots, (@reader.owner, name))

  state.slots.put((@player(), name), Private(@player(), slot))
  @thin_soon(edit state.retention, name, now)
}

pub fn Library.remove_slot(self, edit state: State, name: Str, slot: Slot, now: Moment) {
  state.slots.remove((@player(), name))
  @set_rule(edit state.retention, name, none, now)
  @put_deletion(edit state, name, DeletedSlot { saves_made: slot.saves_made, clear_at: now })
}

pub fn Library.find_deletion(self, state: State, name: Str) -> DeletedSlot? {
  claim (result?.saves_made else 0) == state.slot_deleted_at(@reader.owner, name)

  @open(try state.deleted_slots.get((@player(), name)))
}

pub fn Library.put_deletion(self, edit state: State, name: Str, deletion: DeletedSlot) {
  claim state.slot_deleted_at(@reader.owner, name) == deletion.saves_made
  claim state.deleted_slots.differs_only_at(old state.deleted_slots, (@reader.owner, name))

  state.deleted_slots.put((@player(), name), Private(@player(), deletion))
}

// The saves up to this number went with their slot, though they may still have rows.
fn Library.deleted_through(self, state: State, slot: Str) -> Size {
  claim result == state.slot_deleted_at(@reader.owner, slot)

  @find_deletion(state, slot)?.saves_made else 0
}

// Whether the slot was deleted, and has no save now. It may have a row even so, if a save was sent
// to it again and then deleted again. Any other slot has a leading save.
pub fn Library.is_emptied(self, state: State, slot: Str) -> Bool {
  @deleted_through(state, slot) > 0 and @history(state, slot).count() == 0
}

// The save that had this id, if it went with its slot and still has a row.
fn Library.find_leftover(self, state: State, slot: Str, id: Str) -> Save? {
  row = try @find_row(state, slot, id)
  if row.save.lineage.number > @deleted_through(state, slot) { return none }
  row.save
}

// Removes the row of a save that went with its slot, and leaves any other alone.
pub fn Library.clear_leftover(self, edit state: State, slot: Str, id: Str) {
  claim state.follows_clearing(old state, @reader.owner, slot)
  claim state.saves.differs_only_at(old state.saves, (@reader.owner, slot, id))

  if @find_leftover(state, slot, id) is some(save) { @remove_save(edit state, slot, save) }
}
