// A player's saves, and the ids that stay reserved for those that have gone.
part of access

type History = store.Iter<SaveKey, Private<SaveRow>, store.OnDisk, store.ByIndex<(Text, Text, Int)>>

fn Library.save_key(self, slot: Str, id: Str) -> SaveKey { (@player(), slot, id) }

fn Library.find_row(self, state: State, slot: Str, id: Str) -> SaveRow? {
  claim identical(result, state.any_row_at(@reader.owner, slot, id))
  claim if result is some(found) { found.save.id == id }

  row = @open(try state.saves.get(@save_key(slot, id)))
  if row.save.id != id { panic("a save is stored under its id") }
  row
}

pub fn Library.find_save(self, state: State, slot: Str, id: Str) -> SaveRow? {
  claim identical(result, state.row_at(@reader.owner, slot, id))
  claim if result is some(found) { found.save.id == id }

  row = try @find_row(state, slot, id)
  if row.save.lineage.number <= @deleted_through(state, slot) { return none }
  row
}

pub fn Library.save(self, state: State, slot: Str, id: Str) -> SaveRow {
  error.found(@find_save(state, slot, id))
}

pub spec fn Library.has_save(self, state: State, slot: Str, save: Save) -> Bool {
  state.row_at(@reader.owner, slot, save.id) is some(row) and identical(row.save, save)
}

// The saves in a slot's history, oldest first.
pub inline fn Library.history(self, state: State, slot: Str) -> History {
  saves = state.saves.all_by(it => it.number).under((@player(), slot))
  saves.after((@player(), slot, @deleted_through(state, slot)))
}

// The id of the save that has this number, which may have gone with its slot. A proof doesn't know
// which row an index on disk finds, so callers read it by its id.
fn Library.id_at(self, state: State, slot: Str, number: Int) -> Text? {
  keys = state.saves.all_with_key(it => it.number, (@player(), slot, number)).keys()
  (_, _, id) = try keys.first()
  id
}

// Whether no later save continues this one's branch, in the history or thinned.
pub fn Library.is_tip(self, state: State, slot: Str, save: Lineage) -> Bool {
  branch = (@player(), slot, save.branch)
  place = (@player(), slot, save.branch, save.number)
  state.saves.all_by(it => it.branch).under(branch).after(place).limit(1).keys().is_empty()
    and state.thinned.all_by(it => it.branch).under(branch).after(place).limit(1).keys().is_empty()
}

pub fn Library.insert_save(self, edit state: State, slot: Str, take row: SaveRow) {
  spec id = (old row).save.id
  claim identical(state.row_at(@reader.owner, slot, id), some(old row))
  claim (old state).any_row_at(@reader.owner, slot, id) is none
  claim state.saves.differs_only_at(old state.saves, (@reader.owner, slot, id))

  if row.save.lineage.number <= @deleted_through(state, slot) {
    panic("a slot's numbers go on from its deletion")
  }

  state.saves.insert(@save_key(slot, row.save.id), Private(@player(), row))
}

pub fn Library.delete_save(self, edit state: State, slot: Str, save: Save) {
  // Whether a trace is needed depends on the save's marks, which go with its row. So it comes
  // first.
  claim before Library.remove_save(_, _, _, _) { Library.leave_trace returned _ }

  @leave_trace(edit state, slot, save)
  @remove_save(edit state, slot, save)
}

// This leaves no trace. A thinned save has a row that serves as one, and nothing falls back on a
// save that went with its slot.
pub fn Library.remove_save(self, edit state: State, slot: Str, save: Save) {
  key = @save_key(slot, save.id)
  state.saves.remove(key)
  if not state.deleted.has(key) {
    state.deleted.insert(key, Private(@player(), save.fingerprint()))
  }

  @hand_on_marks(edit state.marks, slot, save.id, @earlier_version_id(state, slot, save))
}

fn Library.earlier_version_id(self, state: State, slot: Str, save: Save) -> Text? {
  @id_at(state, slot, try save.lineage.earlier_version)
}

// The fingerprint of the save that had this id, if that was deleted or thinned.
pub fn Library.find_deleted(self, state: State, slot: Str, id: Str) -> Fingerprint? {
  claim (result is not none) == state.was_deleted(@reader.owner, slot, id)

  if state.deleted.get(@save_key(slot, id)) is some(stored) { return @open(stored) }

  @find_leftover(state, slot, id)?.fingerprint()
}
