// Who may see what. Handlers look inside rows only through a Library, and don't test the caller
// themselves.
part access_retention, library_fallback

import error
import server/http
import server/members
import server/private_rows { Private, Reader }
import server/saved_state { Tx }
import server/store
import ./retention { Marks, Rule }
import ./save { Fingerprint, Lineage, Save, ThinnedSave }
import ./slot { Ancestor, Fallback, Slot }
import ./state {
  DeletedSlot, MarksTable, Retention, RetentionTable, gains_marks, is_rescheduled, marks_in,
  rule_in, SaveKey, SaveRow, State, admin_role, support_role,
}

type History = store.Iter<SaveKey, Private<SaveRow>, store.OnDisk, store.ByIndex<(Text, Text, Int)>>

// The right to read one player's saves.
pub check Library { reader: Reader }

pub fn own_library(caller: http.SignedIn<Text>) -> Library {
  claim result.reader.owner == caller.id

  Library { reader: private_rows.read_as(caller.id) }
}

// The library of the player that a change is for, which a handler can't set.
pub fn own_library_in(tx: Tx) -> Library {
  claim result.reader.owner == tx.user_id

  Library { reader: private_rows.read_as(tx.user_id) }
}

// The server confirms no email address, so a name that looks like one is a name like any other.
// Support gives its player nothing but their own saves.
pub fn find_player(everyone: members.Members, name: Str) -> members.Member? {
  everyone.any_by_name(name)
}

pub fn player_named(everyone: members.Members, name: Str) -> members.Member {
  error.found(find_player(everyone, name))
}

// Support staff may look at any player's saves.
pub fn library_for_support(_staff: http.Staff<Text>, player: members.Member) -> Library {
  claim result.reader.owner == player.id

  Library { reader: private_rows.read_as(player.id) }
}

// The same, in a change. `State.rules` goes by the change's role.
pub fn library_for_support_in(staff: http.Staff<Text>, tx: Tx, player_name: Str) -> Library {
  claim if succeeds { tx.role >= support_role }

  if tx.role < support_role { fail error.forbidden() }
  library_for_support(staff, player_named(tx.members, player_name))
}

pub fn require_admin(staff: http.Staff<Text>) {
  if staff.role < admin_role { fail error.forbidden() }
}

pub fn Library.player(self) -> Str { @reader.owner }

fn Library.save_key(self, slot: Str, id: Str) -> SaveKey { (@player(), slot, id) }

// Opens a row that was found under this player's key.
pub fn Library.open<T: Copy + Owned>(self, stored: Private<T>) -> T {
  claim stored.owner == @reader.owner

  stored.read(@reader) else panic("a row belongs to the player whose key it has")
}

// The saves up to this number went with their slot, though they may still have rows.
fn Library.deleted_through(self, state: State, slot: Str) -> Size {
  claim result == state.slot_deleted_at(@reader.owner, slot)

  @find_deletion(state, slot)?.saves_made else 0
}

fn Library.find_row(self, state: State, slot: Str, id: Str) -> SaveRow? {
  claim identical(result, state.any_row_at(@reader.owner, slot, id))
  claim if result is some(found) { found.save.id == id }

  row = @open(try state.saves.get(@save_key(slot, id)))
  if row.save.id != id { panic("a save is stored under its id") }
  row
}

pub fn Library.find_save(self, state: State, slot: Str, id: Str) -> SaveRow? {
  claim identical(result, state.row_at(@reader.owner, slot, id))
  claim if result is some(found) { found.save.id == id }

  row = try @find_row(state, slot, id)
  if row.save.lineage.number <= @deleted_through(state, slot) { return none }
  row
}

// The save that had this id, if it went with its slot and still has a row.
fn Library.find_leftover(self, state: State, slot: Str, id: Str) -> Save? {
  row = try @find_row(state, slot, id)
  if row.save.lineage.number > @deleted_through(state, slot) { return none }
  row.save
}

// The saves in a slot's history, oldest first.
pub inline fn Library.history(self, state: State, slot: Str) -> History {
  saves = state.saves.all_by(it => it.number).under((@player(), slot))
  saves.after((@player(), slot, @deleted_through(state, slot)))
}

// Whether the slot was deleted, and has no save now. It may have a row even so, if a save was sent
// to it again and then deleted again. Any other slot has a leading save.
pub fn Library.is_emptied(self, state: State, slot: Str) -> Bool {
  @deleted_through(state, slot) > 0 and @history(state, slot).count() == 0
}

pub fn Library.save(self, state: State, slot: Str, id: Str) -> SaveRow {
  error.found(@find_save(state, slot, id))
}

pub fn Library.insert_save(self, edit state: State, slot: Str, take row: SaveRow) {
  spec id = (old row).save.id
  claim identical(state.row_at(@reader.owner, slot, id), some(old row))
  claim (old state).any_row_at(@reader.owner, slot, id) is none
  claim state.saves.differs_only_at(old state.saves, (@reader.owner, slot, id))

  if row.save.lineage.number <= @deleted_through(state, slot) {
    panic("a slot's numbers go on from its deletion")
  }

  state.saves.insert(@save_key(slot, row.save.id), Private(@player(), row))
}

pub fn Library.remove_save(self, edit state: State, slot: Str, save: Save) {
  key = @save_key(slot, save.id)
  state.saves.remove(key)
  if not state.deleted.has(key) {
    state.deleted.insert(key, Private(@player(), save.fingerprint()))
  }

  @hand_on_marks(edit state.marks, slot, save.id, @earlier_version_id(state, slot, save))
}

fn Library.earlier_version_id(self, state: State, slot: Str, save: Save) -> Text? {
  @id_at(state, slot, try save.lineage.earlier_version)
}

// The id of the save that has this number, which may have gone with its slot. A proof doesn't know
// which row an index on disk finds, so callers read it by its id.
fn Library.id_at(self, state: State, slot: Str, number: Int) -> Text? {
  keys = state.saves.all_with_key(it => it.number, (@player(), slot, number)).keys()
  (_, _, id) = try keys.first()
  id
}

// Removes the row of a save that went with its slot, and leaves any other alone.
pub fn Library.clear_leftover(self, edit state: State, slot: Str, id: Str) {
  claim state.follows_clearing(old state, @reader.owner, slot)
  claim state.saves.differs_only_at(old state.saves, (@reader.owner, slot, id))

  if @find_leftover(state, slot, id) is some(save) { @remove_save(edit state, slot, save) }
}

// The fingerprint of the save that had this id, if that was deleted or thinned.
pub fn Library.find_deleted(self, state: State, slot: Str, id: Str) -> Fingerprint? {
  claim (result is not none) == state.was_deleted(@reader.owner, slot, id)

  if state.deleted.get(@save_key(slot, id)) is some(stored) { return @open(stored) }

  @find_leftover(state, slot, id)?.fingerprint()
}

// Whether no later save continues this one's branch, in the history or thinned.
pub fn Library.is_tip(self, state: State, slot: Str, save: Lineage) -> Bool {
  branch = (@player(), slot, save.branch)
  place = (@player(), slot, save.branch, save.number)
  state.saves.all_by(it => it.branch).under(branch).after(place).limit(1).keys().is_empty()
    and state.thinned.all_by(it => it.branch).under(branch).after(place).limit(1).keys().is_empty()
}

pub fn Library.thin_save(self, edit state: State, slot: Str, save: Save) {
  claim if @has_save(old state, slot, save)
      and (old state).may_thin((@reader.owner, slot, save.id)) {
    state.follows_thinning(old state, @reader.owner, slot)
  }

  if @find_thinned(state, slot, save.id) is not none {
    panic("a save in the history isn't thinned")
  }

  @remove_save(edit state, slot, save)
  state.thinned.put(@save_key(slot, save.id), Private(@player(), save.thinned()))
}

// A save that was thinned before its slot was deleted is only a deleted save.
pub fn Library.find_thinned(self, state: State, slot: Str, id: Str) -> ThinnedSave? {
  claim identical(result, state.thinned_at(@reader.owner, slot, id))

  thinned = @open(try state.thinned.get(@save_key(slot, id)))
  if thinned.lineage.number > @deleted_through(state, slot) { thinned } else { none }
}

pub spec fn Library.has_save(self, state: State, slot: Str, save: Save) -> Bool {
  state.row_at(@reader.owner, slot, save.id) is some(row) and identical(row.save, save)
}

// A slot that has had no save, ever or since it was deleted, is empty.
pub fn Library.slot_or_empty(self, state: State, name: Str) -> Slot {
  claim identical(result, state.slot_or_empty(@reader.owner, name))

  @open(state.slots.get((@player(), name)) else return Slot(@deleted_through(state, name)))
}

pub fn Library.slot(self, state: State, name: Str) -> Slot {
  claim if succeeds {
    state.slot_at(@reader.owner, name) is some(stored) and identical(stored, result)
  }

  @open(error.found(state.slots.get((@player(), name))))
}

pub fn Library.put_slot(self, edit state: State, name: Str, take slot: Slot, now: Moment) {
  claim identical(state.slot_at(@reader.owner, name), some(old slot))
  claim state.slots.differs_only_at(old state.slots, (@reader.owner, name))

  state.slots.put((@player(), name), Private(@player(), slot))
  @thin_soon(edit state.retention, name, now)
}

pub fn Library.remove_slot(self, edit state: State, name: Str, slot: Slot, now: Moment) {
  state.slots.remove((@player(), name))
  @set_rule(edit state.retention, name, none, now)
  @put_deletion(edit state, name, DeletedSlot { saves_made: slot.saves_made, clear_at: now })
}

pub fn Library.find_deletion(self, state: State, name: Str) -> DeletedSlot? {
  claim (result?.saves_made else 0) == state.slot_deleted_at(@reader.owner, name)

  @open(try state.deleted_slots.get((@player(), name)))
}

pub fn Library.put_deletion(self, edit state: State, name: Str, deletion: DeletedSlot) {
  claim state.slot_deleted_at(@reader.owner, name) == deletion.saves_made
  claim state.deleted_slots.differs_only_at(old state.deleted_slots, (@reader.owner, name))

  state.deleted_slots.put((@player(), name), Private(@player(), deletion))
}
