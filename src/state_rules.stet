// The rules that every change to the stored data follows. `State.rules` lists them, and each has a
// function below, in the same order. state.tests breaks each of them on purpose.
part of state

pub State is saved_state.Stored {
  keeps_members = true
  keeps_files = true

  // Each `keeps_rule` is both checked on every change, and proved of every route and job.
  fn rules(before: State, after: State, edit tx: Tx) {
    kept_own_rows =
      tx.keeps_rule("a player can change only their own saves", changes_own_rows(before, after, tx))
    proved require kept_own_rows

    kept_owners = tx.keeps_rule(
      "a row belongs to the player whose key it has",
      owners_match_keys(before, after),
    )
    proved require kept_owners

    kept_saves = tx.keeps_rule("a save is never overwritten", overwrites_no_save(before, after))
    proved require kept_saves

    kept_authors = tx.keeps_rule(
      "only staff restore, and only a player uploads",
      saves_have_right_authors(before, after, tx),
    )
    proved require kept_authors

    kept_copies =
      tx.keeps_rule("a restore is a copy of an earlier save", restores_are_copies(before, after))
    proved require kept_copies

    kept_last_restores = tx.keeps_rule(
      "just a restore and its descendants have its mark",
      last_restore_is_inherited(before, after),
    )
    proved require kept_last_restores

    kept_reserving = tx.keeps_rule("a deleted id is reserved", reserves_deleted_ids(before, after))
    proved require kept_reserving

    kept_reserved_ids =
      tx.keeps_rule("no other save takes a reserved id", respects_reserved_ids(before, after))
    proved require kept_reserved_ids

    kept_deletions = tx.keeps_rule("a slot is deleted whole", deletes_slots_whole(before, after))
    proved require kept_deletions

    kept_marks = tx.keeps_rule("a save loses no mark but its pin", marks_last(before, after))
    proved require kept_marks

    kept_pins =
      tx.keeps_rule("only its player pins or unpins a save", only_player_pins(before, after, tx))
    proved require kept_pins

    kept_retention = tx.keeps_rule(
      "only its player sets or removes a slot's rule",
      only_player_sets_retention(before, after, tx),
    )
    proved require kept_retention

    kept_thinned = tx.keeps_rule(
      "a thinned save stays so until its slot is deleted",
      thinned_saves_stay_so(before, after),
    )
    proved require kept_thinned

    // These two are only checked, since a proof can't see an index on disk, or who is a member.
    tx.guard_rule("a save from before an update isn't thinned", thins_no_fallback(before, after))
    tx.guard_rule(
      "a slot, or its deletion, lasts as long as its account",
      slots_are_remembered(before, after, tx),
    )

    // These are only proved. promises.stet defines them.
    if not tx.skips_proof {
      proved require if before.has_live_saves_in_history() { after.has_live_saves_in_history() }
      proved require if before.has_sound_numbers() { after.has_sound_numbers() }
      proved require if before.has_numbers_that_go_on() { after.has_numbers_that_go_on() }
      proved require arrivals_reach_their_slots(before, after)
      proved require slots_change_as_decided(before, after, tx.user_id)
      proved require saves_set_aside_are_marked(before, after)
      proved require saves_are_thinned_as_decided(before, after)
    }
  }
}

// A player can change only their own saves. Staff can also restore one, which removes nothing.
fn changes_own_rows(before: State, after: State, tx: Tx) -> Bool {
  after.all_changed_rows(before, (writers, player, new_owner) => {
    is_removal = new_owner is none
    player == tx.user_id or (writers is :staff_too and tx.role >= support_role and not is_removal)
  })
}

// A row belongs to the player whose key it has. That matters because its owner decides who can read
// it.
fn owners_match_keys(before: State, after: State) -> Bool {
  after.all_changed_rows(before, (_, player, new_owner) => new_owner is none or new_owner == player)
}

// A save is never overwritten. But one that went with its slot may still have a row when it's sent
// again.
fn overwrites_no_save(before: State, after: State) -> Bool {
  after.saves.all_changes(before.saves, (key, was, now) => {
    was is none or now is none or (opened(was) is some(row) and not before.is_in_history(key, row))
  })
}

// Only staff restore, and only a player uploads.
fn saves_have_right_authors(before: State, after: State, tx: Tx) -> Bool {
  after.all_new_saves(before, (key, row, _) => match row.save.restore {
    some(restore) => tx.role >= support_role and restore.by == tx.user_id
    none => key.0 == tx.user_id
  })
}

// A restore is a copy of an earlier save.
fn restores_are_copies(before: State, after: State) -> Bool {
  after.all_new_saves(before, (_, row, parent) => {
    row.save.restore is none or (parent is some(original) and row.is_copy_of(original))
  })
}

// Just a restore and its descendants have its mark, which is their `last_restore`.
fn last_restore_is_inherited(before: State, after: State) -> Bool {
  after.all_new_saves(before, (key, row, parent) => {
    lineage = row.save.lineage
    inherited = parent?.save.lineage.last_restore else before.mark_of_thinned_parent(key, row.save)
    lineage.last_restore == if row.save.restore is none { inherited } else { lineage.number }
  })
}

// A deleted id is reserved, until its account is removed.
fn reserves_deleted_ids(before: State, after: State) -> Bool {
  gets_reserved = after.saves.all_changes(before.saves, (key, was, _) => {
    gone = opened(was) else return true
    if before.deleted.has(key) or not after.remembers_slot(key) { return true }
    opened(after.deleted.get(key)) is some(reserved_for) and reserved_for == gone.save.fingerprint()
  })

  stays_reserved = after.deleted.all_changes(before.deleted, (key, was, _) => {
    was is none or not after.remembers_slot(key)
  })

  gets_reserved and stays_reserved
}

// No other save takes a reserved id, or the row of a save that went with its slot.
fn respects_reserved_ids(before: State, after: State) -> Bool {
  after.all_new_saves(before, (key, row, _) => {
    if opened(before.deleted.get(key)) is some(reserved_for) {
      return reserved_for == row.save.fingerprint()
    }

    gone = opened(before.saves.get(key)) else return true
    gone.save.fingerprint() == row.save.fingerprint()
  })
}

// A slot is deleted whole.
fn deletes_slots_whole(before: State, after: State) -> Bool {
  after.deleted_slots.all_changes(before.deleted_slots, (key, was, now) => {
    through = opened(now)?.saves_made else return true
    if opened(was)?.saves_made == through { return true }
    opened(before.slots.get(key))?.saves_made == through and not after.slots.has(key)
  })
}

// A save loses no mark but its pin.
fn marks_last(before: State, after: State) -> Bool {
  after.marks.all_changes(before.marks, (key, was, now) => {
    had = opened(was) else return true
    has = opened(now) else Marks {}
    has.has_lasting_marks_of(had) or not after.has_same_row(before, key)
  })
}

// Only its player pins or unpins a save, though a restore writes its other marks.
fn only_player_pins(before: State, after: State, tx: Tx) -> Bool {
  after.marks.all_changes(before.marks, (key, was, now) => {
    key.0 == tx.user_id
      or (opened(was)?.is_pinned else false) == (opened(now)?.is_pinned else false)
  })
}

// Only its player sets or removes a slot's rule, though a restore writes when it's next thinned.
fn only_player_sets_retention(before: State, after: State, tx: Tx) -> Bool {
  after.retention.all_changes(before.retention, (key, was, now) => {
    key.0 == tx.user_id or opened(was)?.rule == opened(now)?.rule
  })
}

// A thinned save stays so until its slot is deleted.
fn thinned_saves_stay_so(before: State, after: State) -> Bool {
  is_remembered = after.thinned.all_changes(before.thinned, (key, _, _) => {
    before.thinned_lineage(key) is none or not after.remembers_slot(key)
  })

  stays_out = after.all_new_saves(before, (key, _, _) => before.thinned_lineage(key) is none)
  is_remembered and stays_out
}

// A save from before an update isn't thinned. `saves_are_thinned_as_decided` covers the other
// reasons to keep one.
fn thins_no_fallback(before: State, after: State) -> Bool {
  after.thinned.all_changes(before.thinned, (key, _, now) => {
    number = opened(now)?.lineage.number else return true
    before.saves.count_by(it => it.earlier_version, (key.0, key.1, number)) == 0
  })
}

// A slot, or its deletion, lasts as long as its account. Other rules let a slot's saves go once
// it's forgotten.
fn slots_are_remembered(before: State, after: State, tx: Tx) -> Bool {
  slots_last = after.slots.all_changes(before.slots, (key, was, now) => {
    now is not none
      or tx.members.get(key.0) is none
      or opened(was)?.saves_made == opened(after.deleted_slots.get(key))?.saves_made
  })

  deletions_last = after.deleted_slots.all_changes(before.deleted_slots, (key, _, now) => {
    now is not none or tx.members.get(key.0) is none
  })

  slots_last and deletions_last
}

// Who may write a table's rows. Staff write to the tables that a restore changes.
type Writers = player_only | staff_too

// Tests each row of any table that has changed since `before`. The test is given who writes that
// table, the player in the row's key, and the row's owner, which is none if it was removed.
inline fn State.all_changed_rows(
  self,
  before: State,
  test: fn(Writers, Str, Str?) -> Bool,
) -> Bool {
  // A new table won't compile until it's listed here.
  State { slots, saves, deleted, deleted_slots, marks, retention, thinned, traces } = self

  slots.all_changes(before.slots, (key, _, now) => test(:staff_too, key.0, now?.owner))
    and saves.all_changes(before.saves, (key, _, now) => test(:staff_too, key.0, now?.owner))
    and marks.all_changes(before.marks, (key, _, now) => test(:staff_too, key.0, now?.owner))
    and retention.all_changes(
      before.retention,
      (key, _, now) => test(:staff_too, key.0, now?.owner),
    )
    and deleted.all_changes(before.deleted, (key, _, now) => test(:player_only, key.0, now?.owner))
    and deleted_slots.all_changes(
      before.deleted_slots,
      (key, _, now) => test(:player_only, key.0, now?.owner),
    )
    and thinned.all_changes(before.thinned, (key, _, now) => test(:player_only, key.0, now?.owner))
    and traces.all_changes(before.traces, (key, _, now) => test(:player_only, key.0, now?.owner))
}

// Tests each save that's new since `before`, along with its parent.
inline fn State.all_new_saves(
  self,
  before: State,
  rule: fn(SaveKey, SaveRow, SaveRow?) -> Bool,
) -> Bool {
  @saves.all_changes(before.saves, (key, _, now) => {
    row = opened(now) else return true
    parent_id = row.save.parent else return rule(key, row, none)
    parent = opened(before.saves.get((key.0, key.1, parent_id))) else return rule(key, row, none)
    if before.is_in_history(key, parent) { rule(key, row, parent) } else { rule(key, row, none) }
  })
}

// The rules look inside every player's rows. main.stet lets nothing else call this.
fn opened<T: Copy + Owned>(stored: Private<T>?) -> T? {
  row = try stored
  try row.read(private_rows.read_as(row.owner))
}

// The saves up to this number went with their slot.
fn State.deleted_through(self, player: Str, slot: Str) -> Size {
  claim result == @slot_deleted_at(player, slot)

  opened(@deleted_slots.get((player, slot)))?.saves_made else 0
}

fn State.is_in_history(self, key: SaveKey, row: SaveRow) -> Bool {
  row.save.lineage.number > @deleted_through(key.0, key.1)
}

fn State.thinned_lineage(self, key: SaveKey) -> Lineage? {
  claim result == @thinned_at(key.0, key.1, key.2)?.lineage

  lineage = try opened(@thinned.get(key))?.lineage
  if lineage.number > @deleted_through(key.0, key.1) { lineage } else { none }
}

// This is 0 unless the save's parent was thinned.
fn State.mark_of_thinned_parent(self, key: SaveKey, save: Save) -> Size {
  id = save.parent else return 0
  @thinned_lineage((key.0, key.1, id))?.last_restore else 0
}

// Once a slot has been made, this is true until its account is removed.
fn State.remembers_slot(self, key: SaveKey) -> Bool {
  @slots.has((key.0, key.1)) or @deleted_slots.has((key.0, key.1))
}

// A save that's removed and sent again gets a new number.
fn State.has_same_row(self, before: State, key: SaveKey) -> Bool {
  row = opened(@saves.get(key)) else return false
  opened(before.saves.get(key))?.save.lineage.number == row.save.lineage.number
}

fn SaveRow.is_copy_of(self, original: SaveRow) -> Bool {
  @contents.sha256 == original.contents.sha256
    and @save.needs == original.save.needs
    and @save.progress == original.save.progress
}
