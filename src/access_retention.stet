// A player's marks and retention rules. What changes these is given just its own table.
part of access

fn Library.stored_marks(self, table: MarksTable, slot: Str, id: Str) -> Marks {
  claim result == marks_in(table, (@reader.owner, slot, id))

  @open(table.get(@save_key(slot, id)) else return Marks {})
}

// The lineage of a save's descendants shows that it came before an update, even in data from before
// there were marks. So that mark needn't be stored until one of those is removed.
pub fn Library.marks(self, state: State, slot: Str, save: Save) -> Marks {
  spec stored = state.marks_at(@reader.owner, slot, save.id)
  claim result == stored or result == Marks { ..stored, is_before_update: true }

  var marks = @stored_marks(state.marks, slot, save.id)
  descendants =
    state.saves.count_by(it => it.earlier_version, (@player(), slot, save.lineage.number))
  if descendants > 0 { marks.is_before_update = true }
  marks
}

pub fn Library.marked_ids(self, state: State, slot: Str) -> List<Text> {
  state.marks.all().under((@player(), slot)).keys().map<Text>(((_, _, id)) => id)
}

// The ids in the history up to this counted number, oldest first.
pub fn Library.ids_counted_through(self, state: State, slot: Str, number: Int) -> List<Text> {
  saves = state.saves.all_by(it => it.counted).under((@player(), slot))
  history = saves.after((@player(), slot, @deleted_through(state, slot), 0))
  history.through((@player(), slot, number)).keys().map<Text>(((_, _, id)) => id)
}

// The id of the save that has this counted number and isn't a retry. It may have gone with its
// slot.
pub fn Library.id_counted_as(self, state: State, slot: Str, number: Int) -> Text? {
  keys = state.saves.all_with_key(it => it.counted, (@player(), slot, number, 0)).keys()
  (_, _, id) = try keys.first()
  id
}

pub fn Library.mark_before_update(self, edit table: MarksTable, slot: Str, id: Str) {
  claim every key: SaveKey { gains_marks(table, old table, @reader.owner, key) }

  marks = Marks { ..@stored_marks(table, slot, id), is_before_update: true }
  table.put(@save_key(slot, id), Private(@player(), marks))
}

// Drops the marks of a save that's being removed. It may have been the last to show that its
// earlier version came before an update, so that one is marked.
fn Library.hand_on_marks(self, edit table: MarksTable, slot: Str, id: Str, earlier_version: Text?) {
  claim table.row((@reader.owner, slot, id)) is none
  claim every key: SaveKey {
    key == (@reader.owner, slot, id) or gains_marks(table, old table, @reader.owner, key)
  }

  if earlier_version is some(ancestor) { @mark_before_update(edit table, slot, ancestor) }
  table.remove(@save_key(slot, id))
}

// Marks each save that a choice or a restore has taken out of the live ones.
pub fn Library.mark_set_aside(
  self,
  edit table: MarksTable,
  name: Str,
  was_live: [Text],
  now: Slot,
) {
  claim every key: SaveKey { gains_marks(table, old table, @reader.owner, key) }
  claim every id in was_live {
    now.has_live(id) or marks_in(table, (@reader.owner, name, id)).was_set_aside
  }

  for done, id in was_live {
    invariant every key: SaveKey { gains_marks(table, old table, @reader.owner, key) }
    invariant every earlier in was_live[..done] {
      now.has_live(earlier) or marks_in(table, (@reader.owner, name, earlier)).was_set_aside
    }

    if now.has_live(id) { continue }
    marks = Marks { ..@stored_marks(table, name, id), was_set_aside: true }
    table.put(@save_key(name, id), Private(@player(), marks))
  }
}

// Fails unless the save is in the history.
pub fn Library.set_pinned(
  self,
  edit state: State,
  slot: Str,
  id: Str,
  is_pinned: Bool,
  now: Moment,
) {
  claim succeeds == ((old state).row_at(@reader.owner, slot, id) is not none)
  claim if succeeds {
    state.marks_at(@reader.owner, slot, id).is_pinned == is_pinned
  }

  claim state.marks.differs_only_at(old state.marks, (@reader.owner, slot, id))

  _ = @save(state, slot, id)
  marks = Marks { ..@stored_marks(state.marks, slot, id), is_pinned }

  // Thinning passes over any save that has a row of marks.
  if marks == Marks {} {
    state.marks.remove(@save_key(slot, id))
    @thin_soon(edit state.retention, slot, now)
  } else {
    state.marks.put(@save_key(slot, id), Private(@player(), marks))
  }
}

fn Library.find_retention(self, table: RetentionTable, name: Str) -> Retention? {
  claim result?.rule == rule_in(table, (@reader.owner, name))

  @open(try table.get((@player(), name)))
}

pub fn Library.rule(self, state: State, name: Str) -> Rule? {
  claim result == state.rule_at(@reader.owner, name)

  @find_retention(state.retention, name)?.rule
}

pub fn Library.set_rule(self, edit table: RetentionTable, name: Str, wanted: Rule?, now: Moment) {
  claim rule_in(table, (@reader.owner, name)) == wanted
  claim table.differs_only_at(old table, (@reader.owner, name))

  rule = wanted else return table.remove((@player(), name))
  thin_at = no_later_than_soon(@find_retention(table, name)?.thin_at, now)
  table.put((@player(), name), Private(@player(), Retention { rule, thin_at }))
}

// A slot is thinned in batches that are this far apart, which leaves the job's core time for
// requests. At this pace, 10,000 of the largest rows are thinned in 20 s.
pub const thinning_pace = 50ms

// Thinning is never put off, so a stream of uploads can't stop it.
fn no_later_than_soon(due: Moment?, now: Moment) -> Moment {
  soon = now + thinning_pace
  min(due else soon, soon)
}

// For a change that may leave a save with no reason to be kept.
fn Library.thin_soon(self, edit table: RetentionTable, name: Str, now: Moment) {
  claim is_rescheduled(table, old table, @reader.owner)

  retention = @find_retention(table, name) else return
  @set_thin_at(edit table, name, no_later_than_soon(retention.thin_at, now))
}

pub fn Library.set_thin_at(self, edit table: RetentionTable, name: Str, thin_at: Moment?) {
  claim is_rescheduled(table, old table, @reader.owner)

  rule = @find_retention(table, name)?.rule else panic("only a slot with a rule is thinned")
  table.put((@player(), name), Private(@player(), Retention { rule, thin_at }))
}
