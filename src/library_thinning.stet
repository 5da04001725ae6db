// A slot's retention rule, when it's next thinned, and what's left of a thinned save. What changes
// the rule or the time is given just their table.
part of access

fn Library.find_retention(self, table: RetentionTable, name: Str) -> Retention? {
  claim result?.rule == rule_in(table, (@reader.owner, name))

  @open(try table.get((@player(), name)))
}

pub fn Library.rule(self, state: State, name: Str) -> Rule? {
  claim result == state.rule_at(@reader.owner, name)

  @find_retention(state.retention, name)?.rule
}

pub fn Library.set_rule(self, edit table: RetentionTable, name: Str, wanted: Rule?, now: Moment) {
  claim rule_in(table, (@reader.owner, name)) == wanted
  claim table.differs_only_at(old table, (@reader.owner, name))

  rule = wanted else return table.remove((@player(), name))
  thin_at = no_later_than_soon(@find_retention(table, name)?.thin_at, now)
  table.put((@player(), name), Private(@player(), Retention { rule, thin_at }))
}

// A slot is thinned in batches that are this far apart, which leaves the job's core time for
// requests. At this pace, 10,000 of the largest rows are thinned in 20 s.
pub const thinning_pace = 50ms

// Thinning is never put off, so a stream of uploads can't stop it.
fn no_later_than_soon(due: Moment?, now: Moment) -> Moment {
  soon = now + thinning_pace
  min(due else soon, soon)
}

// For a change that may leave a save with no reason to be kept.
fn Library.thin_soon(self, edit table: RetentionTable, name: Str, now: Moment) {
  claim is_rescheduled(table, old table, @reader.owner)

  retention = @find_retention(table, name) else return
  @set_thin_at(edit table, name, no_later_than_soon(retention.thin_at, now))
}

pub fn Library.set_thin_at(self, edit table: RetentionTable, name: Str, thin_at: Moment?) {
  claim is_rescheduled(table, old table, @reader.owner)

  rule = @find_retention(table, name)?.rule else panic("only a slot with a rule is thinned")
  table.put((@player(), name), Private(@player(), Retention { rule, thin_at }))
}

// The ids in the history up to this counted number, oldest first.
pub fn Library.ids_counted_through(self, state: State, slot: Str, number: Int) -> List<Text> {
  saves = state.saves.all_by(it => it.counted).under((@player(), slot))
  history = saves.after((@player(), slot, @deleted_through(state, slot), 0))
  history.through((@player(), slot, number)).keys().map<Text>(((_, _, id)) => id)
}

// The id of the save that has this counted number and isn't a retry. It may have gone with its
// slot.
pub fn Library.id_counted_as(self, state: State, slot: Str, number: Int) -> Text? {
  keys = state.saves.all_with_key(it => it.counted, (@player(), slot, number, 0)).keys()
  (_, _, id) = try keys.first()
  id
}

pub fn Library.thin_save(self, edit state: State, slot: Str, save: Save) {
  claim if @has_save(old state, slot, save)
      and (old state).may_thin((@reader.owner, slot, save.id)) {
    state.follows_thinning(old state, @reader.owner, slot)
  }

  if @find_thinned(state, slot, save.id) is not none {
    panic("a save in the history isn't thinned")
  }

  @remove_save(edit state, slot, save)
  state.thinned.put(@save_key(slot, save.id), Private(@player(), save.thinned()))
}

// A save that was thinned before its slot was deleted is only a deleted save.
pub fn Library.find_thinned(self, state: State, slot: Str, id: Str) -> ThinnedSave? {
  claim identical(result, state.thinned_at(@reader.owner, slot, id))

  thinned = @open(try state.thinned.get(@save_key(slot, id)))
  if thinned.lineage.number > @deleted_through(state, slot) { thinned } else { none }
}
