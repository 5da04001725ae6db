// The stored data, and the rules that every change to it follows.
part promises

import server/attachments
import server/private_rows { Private }
import server/saved_state { Tx }
import server/store
import ./retention { Marks, Rule, has_no_reason }
import ./save { Fingerprint, Lineage, Save, ThinnedSave, Trace }
import ./slot { Slot }

pub data SaveRow { save: Save, contents: attachments.File }

// A player's id, a slot's name and a save's id.
pub type SaveKey = (Text, Text, Text)

pub data SaveIndexes {
  number: store.Index<(Text, Text, Int)>,           // by player, slot and number
  branch: store.Index<(Text, Text, Int, Int)>,      // by player, slot, branch and number
  earlier_version: store.Index<(Text, Text, Int)>,  // by player, slot and that ancestor's number

  // By player, slot, counted number, and then a retry's number or 0. That's the same order as by
  // number.
  counted: store.Index<(Text, Text, Int, Int)>,
}

pub SaveIndexes is store.Indexes<SaveKey, Private<SaveRow>> {
  fn add_keys(edit self, key: SaveKey, stored: Private<SaveRow>) {
    (player, slot, _) = key
    save = stored.read_for_index(@number).save
    lineage = save.lineage
    @number.add_unique((player, slot, lineage.number))
    @branch.add((player, slot, lineage.branch, lineage.number))
    if lineage.earlier_version is some(number) { @earlier_version.add((player, slot, number)) }
    @counted.add(
      (player, slot, save.counted_number(), if save.is_retry { lineage.number } else { 0 })
    )
  }
}

// A slot may have more saves than one change should remove. So deleting it only records how far its
// numbers had got, and no save up to there counts as being in the history.
pub data DeletedSlot {
  saves_made: Size,
  clear_at: Moment?,  // when leftovers.stet next removes some of their rows, until none is left
}

pub data DeletedSlotIndexes { clear_at: store.Due }

pub DeletedSlotIndexes is store.Indexes<(Text, Text), Private<DeletedSlot>> {
  fn add_keys(edit self, _key: (Text, Text), stored: Private<DeletedSlot>) {
    @clear_at.add(stored.read_for_index(@clear_at).clear_at)
  }
}

pub data Retention {
  rule: Rule,
  thin_at: Moment?,  // when thinning.stet next looks at the slot, until it finds nothing more to do
}

pub data RetentionIndexes { thin_at: store.Due }

pub RetentionIndexes is store.Indexes<(Text, Text), Private<Retention>> {
  fn add_keys(edit self, _key: (Text, Text), stored: Private<Retention>) {
    @thin_at.add(stored.read_for_index(@thin_at).thin_at)
  }
}

pub data ThinnedIndexes {
  number: store.Index<(Text, Text, Int)>,       // by player, slot and number
  branch: store.Index<(Text, Text, Int, Int)>,  // by player, slot, branch and number
}

pub ThinnedIndexes is store.Indexes<SaveKey, Private<ThinnedSave>> {
  fn add_keys(edit self, key: SaveKey, stored: Private<ThinnedSave>) {
    lineage = stored.read_for_index(@branch).lineage
    @number.add_unique((key.0, key.1, lineage.number))
    @branch.add((key.0, key.1, lineage.branch, lineage.number))
  }
}

pub type MarksTable = store.Table<SaveKey, Private<Marks>, store.OnDisk>

pub type RetentionTable =
  store.Table<(Text, Text), Private<Retention>, store.OnDisk, RetentionIndexes>

// A player's history keeps growing, so it's on disk. Routes look inside a row through access.stet.
pub type State {
  pub slots: store.Table<(Text, Text), Private<Slot>, store.OnDisk> = store.Table(),
  pub saves: store.Table<SaveKey, Private<SaveRow>, store.OnDisk, SaveIndexes> = store.Table(),

  // A choice and a parent name a save by its id, and may arrive after it has been deleted. So the
  // id stays reserved for that save.
  pub deleted: store.Table<SaveKey, Private<Fingerprint>, store.OnDisk> = store.Table(),

  // The latest deletion of each slot. It stays when the player starts again under that name.
  pub deleted_slots: store.Table<(
    Text,
    Text,
  ), Private<DeletedSlot>, store.OnDisk, DeletedSlotIndexes> = store.Table(),

  // A save's row never changes, so its marks are apart from it. They go when that row does.
  pub marks: MarksTable = store.Table(),

  // Only a slot that has a rule has a row here.
  pub retention: RetentionTable = store.Table(),

  // A thinned save's id is in `deleted` too. Once its slot is deleted, its row here means nothing.
  pub thinned: store.Table<SaveKey, Private<ThinnedSave>, store.OnDisk, ThinnedIndexes> =
    store.Table(),

  // The deleted saves that came before an update, by player, slot and number.
  pub traces: store.Table<(Text, Text, Int), Private<Trace>, store.OnDisk> = store.Table(),
}

pub State is store.Tables

pub const database = saved_state.Database<State>.new()

// A player's role is 0. The admin can do all that support staff can, and appoints them.
pub const support_role = 1
pub const admin_role = 2

const removal_batch = 100

// Deletes a batch of a removed player's rows, and returns whether there may be more. The library
// calls it as that player.
pub fn State.remove_player(edit self, edit tx: Tx, _player_id: Str) -> Bool {
  // A new table has to be listed here.
  State {
    slots: _,
    saves: _,
    deleted: _,
    deleted_slots: _,
    marks: _,
    retention: _,
    thinned: _,
    traces: _,
  } = self

  not @retention.remove_range(:under(tx.user_id), removal_batch).is_empty()
    or not @deleted_slots.remove_range(:under(tx.user_id), removal_batch).is_empty()
    or not @slots.remove_range(:under(tx.user_id), 1).is_empty()
    or not @saves.remove_range(:under(tx.user_id), removal_batch).is_empty()
    or not @marks.remove_range(:under(tx.user_id), removal_batch).is_empty()
    or not @thinned.remove_range(:under(tx.user_id), removal_batch).is_empty()
    or not @traces.remove_range(:under(tx.user_id), removal_batch).is_empty()
    or not @deleted.remove_range(:under(tx.user_id), removal_batch).is_empty()
}

// A restore adds a save to another player's slot, and removes nothing.
fn may_change(tx: Tx, player: Str, is_removal: Bool) -> Bool {
  player == tx.user_id or (tx.role >= support_role and not is_removal)
}

// The rules look inside every player's rows. main.stet lets nothing else call this.
fn opened<T: Copy + Owned>(stored: Private<T>?) -> T? {
  row = try stored
  try row.read(private_rows.read_as(row.owner))
}

// The saves up to this number went with their slot.
fn State.deleted_through(self, player: Str, slot: Str) -> Size {
  claim result == @slot_deleted_at(player, slot)

  opened(@deleted_slots.get((player, slot)))?.saves_made else 0
}

fn State.is_in_history(self, key: SaveKey, row: SaveRow) -> Bool {
  row.save.lineage.number > @deleted_through(key.0, key.1)
}

fn State.thinned_lineage(self, key: SaveKey) -> Lineage? {
  claim result == @thinned_at(key.0, key.1, key.2)?.lineage

  lineage = try opened(@thinned.get(key))?.lineage
  if lineage.number > @deleted_through(key.0, key.1) { lineage } else { none }
}

// This is 0 unless the save's parent was thinned.
fn State.mark_of_thinned_parent(self, key: SaveKey, save: Save) -> Size {
  id = save.parent else return 0
  @thinned_lineage((key.0, key.1, id))?.last_restore else 0
}

// Once a slot has been made, this is true until its account is removed.
fn State.remembers_slot(self, key: SaveKey) -> Bool {
  @slots.has((key.0, key.1)) or @deleted_slots.has((key.0, key.1))
}

// A save that's removed and sent again gets a new number.
fn State.has_same_row(self, before: State, key: SaveKey) -> Bool {
  row = opened(@saves.get(key)) else return false
  opened(before.saves.get(key))?.save.lineage.number == row.save.lineage.number
}

// Tests each save that's new since `before`, along with its parent.
inline fn State.all_new_saves(
  self,
  before: State,
  rule: fn(SaveKey, SaveRow, SaveRow?) -> Bool,
) -> Bool {
  @saves.all_changes(before.saves, (key, _, now) => {
    row = opened(now) else return true
    parent_id = row.save.parent else return rule(key, row, none)
    parent = opened(before.saves.get((key.0, key.1, parent_id))) else return rule(key, row, none)
    if before.is_in_history(key, parent) { rule(key, row, parent) } else { rule(key, row, none) }
  })
}

fn SaveRow.is_copy_of(self, original: SaveRow) -> Bool {
  @contents.sha256 == original.contents.sha256
    and @save.needs == original.save.needs
    and @save.progress == original.save.progress
}

pub State is saved_state.Stored {
  keeps_members = true
  keeps_files = true

  fn rules(before: State, after: State, edit tx: Tx) {
    // A new table won't compile until it's listed here.
    State { slots, saves, deleted, deleted_slots, marks, retention, thinned, traces } = after

    own_slots = slots.all_changes(before.slots, (key, _, now) => may_change(tx, key.0, now is none))
    own_saves = saves.all_changes(before.saves, (key, _, now) => may_change(tx, key.0, now is none))
    own_ids = deleted.all_changes(before.deleted, (key, _, _) => key.0 == tx.user_id)
    own_deletions =
      deleted_slots.all_changes(before.deleted_slots, (key, _, _) => key.0 == tx.user_id)
    own_marks = marks.all_changes(before.marks, (key, _, now) => may_change(tx, key.0, now is none))
    own_thinned = thinned.all_changes(before.thinned, (key, _, _) => key.0 == tx.user_id)
    own_traces = traces.all_changes(before.traces, (key, _, _) => key.0 == tx.user_id)
    own_retention =
      retention.all_changes(before.retention, (key, _, now) => may_change(tx, key.0, now is none))
    own_rows = own_slots
      and own_saves
      and own_ids
      and own_deletions
      and own_marks
      and own_retention
      and own_thinned
      and own_traces
    kept_own_rows = tx.keeps_rule("a player can change only their own saves", own_rows)
    proved require kept_own_rows

    // A row's owner decides who can read it.
    slot_owners =
      slots.all_changes(before.slots, (key, _, now) => now is none or now?.owner == key.0)
    save_owners =
      saves.all_changes(before.saves, (key, _, now) => now is none or now?.owner == key.0)
    id_owners =
      deleted.all_changes(before.deleted, (key, _, now) => now is none or now?.owner == key.0)
    deletion_owners = deleted_slots.all_changes(
      before.deleted_slots,
      (key, _, now) => now is none or now?.owner == key.0,
    )
    mark_owners =
      marks.all_changes(before.marks, (key, _, now) => now is none or now?.owner == key.0)
    rule_owners =
      retention.all_changes(before.retention, (key, _, now) => now is none or now?.owner == key.0)
    thinned_owners =
      thinned.all_changes(before.thinned, (key, _, now) => now is none or now?.owner == key.0)
    trace_owners =
      traces.all_changes(before.traces, (key, _, now) => now is none or now?.owner == key.0)
    owners_match = slot_owners
      and save_owners
      and id_owners
      and deletion_owners
      and mark_owners
      and rule_owners
      and thinned_owners
      and trace_owners
    kept_owners_match = tx.keeps_rule("a row belongs to the player whose key it has", owners_match)
    proved require kept_owners_match

    // A save that went with its slot may still have a row when it's sent again.
    never_edited = saves.all_changes(before.saves, (key, was, now) => {
      was is none
        or now is none
        or (opened(was) is some(row) and not before.is_in_history(key, row))
    })

    kept_never_edited = tx.keeps_rule("a save is never overwritten", never_edited)
    proved require kept_never_edited

    right_author = after.all_new_saves(before, (key, row, _) => match row.save.restore {
      some(restore) => tx.role >= support_role and restore.by == tx.user_id
      none => key.0 == tx.user_id
    })

    kept_right_author = tx.keeps_rule("only staff restore, and only a player uploads", right_author)
    proved require kept_right_author

    true_copies = after.all_new_saves(before, (_, row, parent) => {
      row.save.restore is none or (parent is some(original) and row.is_copy_of(original))
    })

    kept_true_copies = tx.keeps_rule("a restore is a copy of an earlier save", true_copies)
    proved require kept_true_copies

    marked = after.all_new_saves(before, (key, row, parent) => {
      lineage = row.save.lineage
      inherited =
        parent?.save.lineage.last_restore else before.mark_of_thinned_parent(key, row.save)
      lineage.last_restore == if row.save.restore is none { inherited } else { lineage.number }
    })

    kept_marked = tx.keeps_rule("just a restore and its descendants have its mark", marked)
    proved require kept_marked

    gets_reserved = saves.all_changes(before.saves, (key, was, _) => {
      gone = opened(was) else return true
      if before.deleted.has(key) or not after.remembers_slot(key) { return true }
      opened(deleted.get(key)) is some(reserved_for) and reserved_for == gone.save.fingerprint()
    })

    stays_reserved = deleted.all_changes(before.deleted, (key, was, _) => {
      was is none or not after.remembers_slot(key)
    })

    kept_reserved = tx.keeps_rule("a deleted id is reserved", gets_reserved and stays_reserved)
    proved require kept_reserved

    same_save = after.all_new_saves(before, (key, row, _) => {
      if opened(before.deleted.get(key)) is some(reserved_for) {
        return reserved_for == row.save.fingerprint()
      }

      gone = opened(before.saves.get(key)) else return true
      gone.save.fingerprint() == row.save.fingerprint()
    })

    kept_same_save = tx.keeps_rule("no other save takes a reserved id", same_save)
    proved require kept_same_save

    deleted_whole = deleted_slots.all_changes(before.deleted_slots, (key, was, now) => {
      through = opened(now)?.saves_made else return true
      if opened(was)?.saves_made == through { return true }
      opened(before.slots.get(key))?.saves_made == through and not slots.has(key)
    })

    kept_deleted_whole = tx.keeps_rule("a slot is deleted whole", deleted_whole)
    proved require kept_deleted_whole

    marks_last = marks.all_changes(before.marks, (key, was, now) => {
      had = opened(was) else return true
      has = opened(now) else Marks {}
      has.has_lasting_marks_of(had) or not after.has_same_row(before, key)
    })

    kept_marks_last = tx.keeps_rule("a save loses no mark but its pin", marks_last)
    proved require kept_marks_last

    own_pins = marks.all_changes(before.marks, (key, was, now) => {
      key.0 == tx.user_id
        or (opened(was)?.is_pinned else false) == (opened(now)?.is_pinned else false)
    })

    kept_own_pins = tx.keeps_rule("only its player pins or unpins a save", own_pins)
    proved require kept_own_pins

    own_rules = retention.all_changes(before.retention, (key, was, now) => {
      key.0 == tx.user_id or opened(was)?.rule == opened(now)?.rule
    })

    kept_own_rules = tx.keeps_rule("only its player sets or removes a slot's rule", own_rules)
    proved require kept_own_rules

    remembered = thinned.all_changes(before.thinned, (key, _, _) => {
      before.thinned_lineage(key) is none or not after.remembers_slot(key)
    })

    stays_out = after.all_new_saves(before, (key, _, _) => before.thinned_lineage(key) is none)
    kept_thinned =
      tx.keeps_rule("a thinned save stays so until its slot is deleted", remembered and stays_out)
    proved require kept_thinned

    // A proof can't see an index on disk. It covers the other reasons to keep a save.
    no_fallback_lost = thinned.all_changes(before.thinned, (key, _, now) => {
      number = opened(now)?.lineage.number else return true
      before.saves.count_by(it => it.earlier_version, (key.0, key.1, number)) == 0
    })

    tx.guard_rule("a save from before an update isn't thinned", no_fallback_lost)

    // Other rules let a slot's saves go once it's forgotten. A proof can't see who is a member.
    slots_last = slots.all_changes(before.slots, (key, was, now) => {
      now is not none
        or tx.members.get(key.0) is none
        or opened(was)?.saves_made == opened(deleted_slots.get(key))?.saves_made
    })

    deletions_last = deleted_slots.all_changes(
      before.deleted_slots,
      (key, _, now) => now is not none or tx.members.get(key.0) is none,
    )
    tx.guard_rule(
      "a slot, or its deletion, lasts as long as its account",
      slots_last and deletions_last,
    )

    // These are only proved. promises.stet defines them.
    if not tx.skips_proof {
      proved require if before.has_live_saves_in_history() { after.has_live_saves_in_history() }
      proved require if before.has_sound_numbers() { after.has_sound_numbers() }
      proved require if before.has_numbers_that_go_on() { after.has_numbers_that_go_on() }
      proved require arrivals_reach_their_slots(before, after)
      proved require slots_change_as_decided(before, after, tx.user_id)
      proved require saves_set_aside_are_marked(before, after)
      proved require saves_are_thinned_as_decided(before, after)
    }
  }
}
