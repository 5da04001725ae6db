// Who may see what. Handlers look inside rows only through a Library, and don't test the caller
// themselves.
import error
import server/http
import server/members
import server/private_rows { Private, Reader }
import server/saved_state { Tx }
import server/store
import ./retention { Marks, Rule }
import ./save { Fingerprint, Lineage, Save, ThinnedSave }
import ./slot { Slot, max_live_saves }
import ./state { DeletedSlot, Retention, SaveKey, SaveRow, State, admin_role, support_role }

type History = store.Iter<SaveKey, Private<SaveRow>, store.OnDisk, store.ByIndex<(Text, Text, Int)>>

// The right to read one player's saves.
pub check Library { reader: Reader }

pub fn own_library(caller: http.SignedIn<Text>) -> Library {
  claim result.reader.owner == caller.id

  Library { reader: private_rows.read_as(caller.id) }
}

// The library of the player that a change is for, which a handler can't set.
pub fn own_library_in(tx: Tx) -> Library {
  claim result.reader.owner == tx.user_id

  Library { reader: private_rows.read_as(tx.user_id) }
}

// The server confirms no email address, so a name that looks like one is a name like any other.
// Support gives its player nothing but their own saves.
pub fn player_named(everyone: members.Members, name: Str) -> members.Member {
  error.found(everyone.any_by_name(name))
}

// Support staff may look at any player's saves.
pub fn library_for_support(_staff: http.Staff<Text>, player: members.Member) -> Library {
  claim result.reader.owner == player.id

  Library { reader: private_rows.read_as(player.id) }
}

// The same, in a change. `State.rules` goes by the change's role.
pub fn library_for_support_in(staff: http.Staff<Text>, tx: Tx, player_name: Str) -> Library {
  claim if succeeds { tx.role >= support_role }

  if tx.role < support_role { fail error.forbidden() }
  library_for_support(staff, player_named(tx.members, player_name))
}

pub fn require_admin(staff: http.Staff<Text>) {
  if staff.role < admin_role { fail error.forbidden() }
}

pub fn Library.player(self) -> Str { @reader.owner }

fn Library.save_key(self, slot: Str, id: Str) -> SaveKey { (@player(), slot, id) }

// Opens a row that was found under this player's key.
pub fn Library.open<T: Copy + Owned>(self, stored: Private<T>) -> T {
  claim stored.owner == @reader.owner

  stored.read(@reader) else panic("a row belongs to the player whose key it has")
}

// The saves up to this number went with their slot, though they may still have rows.
fn Library.deleted_through(self, state: State, slot: Str) -> Size {
  claim result == state.slot_deleted_at(@reader.owner, slot)

  @find_deletion(state, slot)?.saves_made else 0
}

fn Library.find_row(self, state: State, slot: Str, id: Str) -> SaveRow? {
  claim identical(result, state.any_row_at(@reader.owner, slot, id))
  claim if result is some(found) { found.save.id == id }

  row = @open(try state.saves.get(@save_key(slot, id)))
  if row.save.id != id { panic("a save is stored under its id") }
  row
}

pub fn Library.find_save(self, state: State, slot: Str, id: Str) -> SaveRow? {
  claim identical(result, state.row_at(@reader.owner, slot, id))
  claim if result is some(found) { found.save.id == id }

  row = try @find_row(state, slot, id)
  if row.save.lineage.number <= @deleted_through(state, slot) { return none }
  row
}

// The save that had this id, if it went with its slot and still has a row.
fn Library.find_leftover(self, state: State, slot: Str, id: Str) -> Save? {
  row = try @find_row(state, slot, id)
  if row.save.lineage.number > @deleted_through(state, slot) { return none }
  row.save
}

// The saves in a slot's history, oldest first.
pub inline fn Library.history(self, state: State, slot: Str) -> History {
  saves = state.saves.all_by(it => it.number).under((@player(), slot))
  saves.after((@player(), slot, @deleted_through(state, slot)))
}

// Whether the slot was deleted, and has no save now. It may have a row even so, if a save was sent
// to it again and then deleted again. Any other slot has a leading save.
pub fn Library.is_emptied(self, state: State, slot: Str) -> Bool {
  @deleted_through(state, slot) > 0 and @history(state, slot).count() == 0
}

pub fn Library.save(self, state: State, slot: Str, id: Str) -> SaveRow {
  error.found(@find_save(state, slot, id))
}

pub fn Library.insert_save(self, edit state: State, slot: Str, take row: SaveRow) {
  if row.save.lineage.number <= @deleted_through(state, slot) {
    panic("a slot's numbers go on from its deletion")
  }

  state.saves.insert(@save_key(slot, row.save.id), Private(@player(), row))
}

pub fn Library.remove_save(self, edit state: State, slot: Str, save: Save) {
  key = @save_key(slot, save.id)
  state.saves.remove(key)
  if not state.deleted.has(key) {
    state.deleted.insert(key, Private(@player(), save.fingerprint()))
  }

  state.marks.remove(key)

  // This may have been the last save to show that its ancestor came before an update.
  if save.lineage.earlier_version is some(number) and @id_at(state, slot, number) is some(id) {
    @mark_before_update(edit state, slot, id)
  }
}

// The id of the save that has this number, which may have gone with its slot. A proof doesn't know
// which row an index on disk finds, so callers read it by its id.
pub fn Library.id_at(self, state: State, slot: Str, number: Int) -> Text? {
  keys = state.saves.all_with_key(it => it.number, (@player(), slot, number)).keys()
  (_, _, id) = try keys.first()
  id
}

fn Library.stored_marks(self, state: State, slot: Str, id: Str) -> Marks {
  @open(state.marks.get(@save_key(slot, id)) else return Marks {})
}

// A save with no mark has no row of them.
fn Library.put_marks(self, edit state: State, slot: Str, id: Str, marks: Marks) {
  key = @save_key(slot, id)
  if marks == Marks {} {
    state.marks.remove(key)
  } else {
    state.marks.put(key, Private(@player(), marks))
  }
}

// The lineage of a save's descendants shows that it came before an update, even in data from before
// there were marks. So that mark needn't be stored until one of those is removed.
pub fn Library.marks(self, state: State, slot: Str, save: Save) -> Marks {
  var marks = @stored_marks(state, slot, save.id)
  descendants =
    state.saves.count_by(it => it.earlier_version, (@player(), slot, save.lineage.number))
  if descendants > 0 { marks.is_before_update = true }
  marks
}

pub fn Library.marked_ids(self, state: State, slot: Str) -> List<Text> {
  state.marks.all().under((@player(), slot)).keys().map<Text>(((_, _, id)) => id)
}

pub fn Library.mark_before_update(self, edit state: State, slot: Str, id: Str) {
  @put_marks(edit state, slot, id, Marks {
    ..@stored_marks(state, slot, id),
    is_before_update: true,
  })
}

// Fails unless the save is in the history.
pub fn Library.set_pinned(
  self,
  edit state: State,
  slot: Str,
  id: Str,
  is_pinned: Bool,
  now: Moment,
) {
  _ = @save(state, slot, id)
  @put_marks(edit state, slot, id, Marks { ..@stored_marks(state, slot, id), is_pinned })
  if not is_pinned { @thin_soon(edit state, slot, now) }
}

// Marks each save that a choice or a restore has taken out of the live ones.
pub fn Library.mark_set_aside(self, edit state: State, name: Str, was_live: [Text], now: Slot) {
  for id in was_live {
    if now.live.any(save => save.id == id) { continue }
    @put_marks(edit state, name, id, Marks {
      ..@stored_marks(state, name, id),
      was_set_aside: true,
    })
  }
}

// Removes the row of a save that went with its slot, and leaves any other alone.
pub fn Library.clear_leftover(self, edit state: State, slot: Str, id: Str) {
  claim state.follows_clearing(old state, @reader.owner, slot)

  if @find_leftover(state, slot, id) is some(save) { @remove_save(edit state, slot, save) }
}

// The fingerprint of the save that had this id, if that was deleted or thinned.
pub fn Library.find_deleted(self, state: State, slot: Str, id: Str) -> Fingerprint? {
  claim (result is not none) == state.was_deleted(@reader.owner, slot, id)

  if state.deleted.get(@save_key(slot, id)) is some(stored) { return @open(stored) }

  @find_leftover(state, slot, id)?.fingerprint()
}

// Whether no later save continues this one's branch, in the history or thinned.
pub fn Library.is_tip(self, state: State, slot: Str, save: Lineage) -> Bool {
  branch = (@player(), slot, save.branch)
  place = (@player(), slot, save.branch, save.number)
  state.saves.all_by(it => it.branch).under(branch).after(place).limit(1).keys().is_empty()
    and state.thinned.all_by(it => it.branch).under(branch).after(place).limit(1).keys().is_empty()
}

pub fn Library.thin_save(self, edit state: State, slot: Str, save: Save) {
  if @find_thinned(state, slot, save.id) is not none {
    panic("a save in the history isn't thinned")
  }

  @remove_save(edit state, slot, save)
  state.thinned.put(@save_key(slot, save.id), Private(@player(), save.thinned()))
}

// A save that was thinned before its slot was deleted is only a deleted save.
pub fn Library.find_thinned(self, state: State, slot: Str, id: Str) -> ThinnedSave? {
  thinned = @open(try state.thinned.get(@save_key(slot, id)))
  if thinned.lineage.number > @deleted_through(state, slot) { thinned } else { none }
}

pub spec fn Library.has_save(self, state: State, slot: Str, save: Save) -> Bool {
  state.row_at(@reader.owner, slot, save.id) is some(row) and identical(row.save, save)
}

// The last save from each version that this one's ancestors passed through, newest first. The list
// ends early at one that's been deleted or thinned.
pub fn Library.earlier_versions(self, state: State, slot: Str, save: Save) -> List<Save> {
  claim every ancestor in result { @has_save(state, slot, ancestor) }

  var found = List<Save>(), next = save.lineage.earlier_version
  while next is some(number) and found.size < max_live_saves {
    id = @id_at(state, slot, number) else break
    ancestor = @find_save(state, slot, id)?.save else panic("the index has only stored saves")
    next = ancestor.lineage.earlier_version
    found.push(ancestor)
  }

  found
}

// A slot that has had no save, ever or since it was deleted, is empty.
pub fn Library.slot_or_empty(self, state: State, name: Str) -> Slot {
  claim identical(result, state.slot_or_empty(@reader.owner, name))

  @open(state.slots.get((@player(), name)) else return Slot(@deleted_through(state, name)))
}

pub fn Library.slot(self, state: State, name: Str) -> Slot {
  claim if succeeds {
    state.slot_at(@reader.owner, name) is some(stored) and identical(stored, result)
  }

  @open(error.found(state.slots.get((@player(), name))))
}

pub fn Library.put_slot(self, edit state: State, name: Str, take slot: Slot, now: Moment) {
  state.slots.put((@player(), name), Private(@player(), slot))
  @thin_soon(edit state, name, now)
}

pub fn Library.remove_slot(self, edit state: State, name: Str, slot: Slot, now: Moment) {
  state.slots.remove((@player(), name))
  @set_rule(edit state, name, none, now)
  @put_deletion(edit state, name, DeletedSlot { saves_made: slot.saves_made, clear_at: now })
}

pub fn Library.find_deletion(self, state: State, name: Str) -> DeletedSlot? {
  claim (result?.saves_made else 0) == state.slot_deleted_at(@reader.owner, name)

  @open(try state.deleted_slots.get((@player(), name)))
}

pub fn Library.put_deletion(self, edit state: State, name: Str, deletion: DeletedSlot) {
  state.deleted_slots.put((@player(), name), Private(@player(), deletion))
}

fn Library.find_retention(self, state: State, name: Str) -> Retention? {
  @open(try state.retention.get((@player(), name)))
}

pub fn Library.rule(self, state: State, name: Str) -> Rule? { @find_retention(state, name)?.rule }

pub fn Library.set_rule(self, edit state: State, name: Str, wanted: Rule?, now: Moment) {
  key = (@player(), name)
  rule = wanted else return state.retention.remove(key)
  thin_at = @find_retention(state, name)?.thin_at
  state.retention.put(key, Private(@player(), Retention { rule, thin_at }))
  @thin_soon(edit state, name, now)
}

// A slot is thinned in batches that are this far apart, which leaves the job's core time for
// requests. At this pace, 10,000 of the largest rows are thinned in 20 s.
pub const thinning_pace = 50ms

// For a change that may leave a save with no reason to be kept. It never puts thinning off, so a
// stream of uploads can't stop it.
fn Library.thin_soon(self, edit state: State, name: Str, now: Moment) {
  retention = @find_retention(state, name) else return
  soon = now + thinning_pace
  if retention.thin_at is some(due) and due <= soon { return }

  @set_thin_at(edit state, name, soon)
}

pub fn Library.set_thin_at(self, edit state: State, name: Str, thin_at: Moment?) {
  rule = @rule(state, name) else panic("only a slot with a rule is thinned")
  state.retention.put((@player(), name), Private(@player(), Retention { rule, thin_at }))
}
