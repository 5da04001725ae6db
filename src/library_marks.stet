// The marks on a player's saves. Most of what changes these is given just their table.
part of access

fn Library.stored_marks(self, table: MarksTable, slot: Str, id: Str) -> Marks {
  claim result == marks_in(table, (@reader.owner, slot, id))

  @open(table.get(@save_key(slot, id)) else return Marks {})
}

// The lineage of a save's descendants shows that it came before an update, even in data from before
// there were marks. So that mark needn't be stored until one of those is removed.
pub fn Library.marks(self, state: State, slot: Str, save: Save) -> Marks {
  spec stored = state.marks_at(@reader.owner, slot, save.id)
  claim result == stored or result == Marks { ..stored, is_before_update: true }

  var marks = @stored_marks(state.marks, slot, save.id)
  descendants =
    state.saves.count_by(it => it.earlier_version, (@player(), slot, save.lineage.number))
  if descendants > 0 { marks.is_before_update = true }
  marks
}

pub fn Library.marked_ids(self, state: State, slot: Str) -> List<Text> {
  state.marks.all().under((@player(), slot)).keys().map<Text>(((_, _, id)) => id)
}

pub fn Library.mark_before_update(self, edit table: MarksTable, slot: Str, id: Str) {
  claim every key: SaveKey { gains_marks(table, old table, @reader.owner, key) }

  marks = Marks { ..@stored_marks(table, slot, id), is_before_update: true }
  table.put(@save_key(slot, id), Private(@player(), marks))
}

// Drops the marks of a save that's being removed. It may have been the last to show that its
// earlier version came before an update, so that one is marked.
fn Library.hand_on_marks(self, edit table: MarksTable, slot: Str, id: Str, earlier_version: Text?) {
  claim table.row((@reader.owner, slot, id)) is none
  claim every key: SaveKey {
    key == (@reader.owner, slot, id) or gains_marks(table, old table, @reader.owner, key)
  }

  if earlier_version is some(ancestor) { @mark_before_update(edit table, slot, ancestor) }
  table.remove(@save_key(slot, id))
}

// Marks each save that a choice or a restore has taken out of the live ones.
pub fn Library.mark_set_aside(
  self,
  edit table: MarksTable,
  name: Str,
  was_live: [Text],
  now: Slot,
) {
  claim every key: SaveKey { gains_marks(table, old table, @reader.owner, key) }
  claim every id in was_live {
    now.has_live(id) or marks_in(table, (@reader.owner, name, id)).was_set_aside
  }

  for done, id in was_live {
    invariant every key: SaveKey { gains_marks(table, old table, @reader.owner, key) }
    invariant every earlier in was_live[..done] {
      now.has_live(earlier) or marks_in(table, (@reader.owner, name, earlier)).was_set_aside
    }

    if now.has_live(id) { continue }
    marks = Marks { ..@stored_marks(table, name, id), was_set_aside: true }
    table.put(@save_key(name, id), Private(@player(), marks))
  }
}

// Fails unless the save is in the history.
pub fn Library.set_pinned(
  self,
  edit state: State,
  slot: Str,
  id: Str,
  is_pinned: Bool,
  now: Moment,
) {
  claim succeeds == ((old state).row_at(@reader.owner, slot, id) is not none)
  claim if succeeds {
    state.marks_at(@reader.owner, slot, id).is_pinned == is_pinned
  }

  claim state.marks.differs_only_at(old state.marks, (@reader.owner, slot, id))

  _ = @save(state, slot, id)
  marks = Marks { ..@stored_marks(state.marks, slot, id), is_pinned }

  // Thinning passes over any save that has a row of marks.
  if marks == Marks {} {
    state.marks.remove(@save_key(slot, id))
    @thin_soon(edit state.retention, slot, now)
  } else {
    state.marks.put(@save_key(slot, id), Private(@player(), marks))
  }
}
