// The stored data. state_rules.stet has the rules that every change to it follows.
part promises, state_rules

import server/attachments
import server/private_rows { Private }
import server/saved_state { Tx }
import server/store
import ./reasons_to_keep { Marks, Rule, has_no_reason }
import ./save { Fingerprint, Lineage, Save, ThinnedSave, Trace }
import ./slot { Slot }

pub data SaveRow { save: Save, contents: attachments.File }

// A player's id, a slot's name and a save's id.
pub type SaveKey = (Text, Text, Text)

pub data SaveIndexes {
  number: store.Index<(Text, Text, Int)>,           // by player, slot and number
  branch: store.Index<(Text, Text, Int, Int)>,      // by player, slot, branch and number
  earlier_version: store.Index<(Text, Text, Int)>,  // by player, slot and that ancestor's number

  // By player, slot, counted number, and then a retry's number or 0. That's the same order as by
  // number.
  counted: store.Index<(Text, Text, Int, Int)>,
}

pub SaveIndexes is store.Indexes<SaveKey, Private<SaveRow>> {
  fn add_keys(edit self, key: SaveKey, stored: Private<SaveRow>) {
    (player, slot, _) = key
    save = stored.read_for_index(@number).save
    lineage = save.lineage
    @number.add_unique((player, slot, lineage.number))
    @branch.add((player, slot, lineage.branch, lineage.number))
    if lineage.earlier_version is some(number) { @earlier_version.add((player, slot, number)) }
    @counted.add(
      (player, slot, save.counted_number(), if save.is_retry { lineage.number } else { 0 })
    )
  }
}

// A slot may have more saves than one change should remove. So deleting it only records how far its
// numbers had got, and no save up to there counts as being in the history.
pub data DeletedSlot {
  saves_made: Size,
  clear_at: Moment?,  // when leftovers_job.stet next removes some of their rows, if any is left
}

pub data DeletedSlotIndexes { clear_at: store.Due }

pub DeletedSlotIndexes is store.Indexes<(Text, Text), Private<DeletedSlot>> {
  fn add_keys(edit self, _key: (Text, Text), stored: Private<DeletedSlot>) {
    @clear_at.add(stored.read_for_index(@clear_at).clear_at)
  }
}

pub data Retention {
  rule: Rule,
  thin_at: Moment?,  // when thinning_job.stet next looks at the slot, if it may have work to do
}

pub data RetentionIndexes { thin_at: store.Due }

pub RetentionIndexes is store.Indexes<(Text, Text), Private<Retention>> {
  fn add_keys(edit self, _key: (Text, Text), stored: Private<Retention>) {
    @thin_at.add(stored.read_for_index(@thin_at).thin_at)
  }
}

pub data ThinnedIndexes {
  number: store.Index<(Text, Text, Int)>,       // by player, slot and number
  branch: store.Index<(Text, Text, Int, Int)>,  // by player, slot, branch and number
}

pub ThinnedIndexes is store.Indexes<SaveKey, Private<ThinnedSave>> {
  fn add_keys(edit self, key: SaveKey, stored: Private<ThinnedSave>) {
    lineage = stored.read_for_index(@branch).lineage
    @number.add_unique((key.0, key.1, lineage.number))
    @branch.add((key.0, key.1, lineage.branch, lineage.number))
  }
}

pub type MarksTable = store.Table<SaveKey, Private<Marks>, store.OnDisk>

pub type RetentionTable =
  store.Table<(Text, Text), Private<Retention>, store.OnDisk, RetentionIndexes>

// A player's history keeps growing, so it's on disk. Routes look inside a row through access.stet.
pub type State {
  pub slots: store.Table<(Text, Text), Private<Slot>, store.OnDisk> = store.Table(),
  pub saves: store.Table<SaveKey, Private<SaveRow>, store.OnDisk, SaveIndexes> = store.Table(),

  // A choice and a parent name a save by its id, and may arrive after it has been deleted. So the
  // id stays reserved for that save.
  pub deleted: store.Table<SaveKey, Private<Fingerprint>, store.OnDisk> = store.Table(),

  // The latest deletion of each slot. It stays when the player starts again under that name.
  pub deleted_slots: store.Table<(
    Text,
    Text,
  ), Private<DeletedSlot>, store.OnDisk, DeletedSlotIndexes> = store.Table(),

  // A save's row never changes, so its marks are apart from it. They go when that row does.
  pub marks: MarksTable = store.Table(),

  // Only a slot that has a rule has a row here.
  pub retention: RetentionTable = store.Table(),

  // A thinned save's id is in `deleted` too. Once its slot is deleted, its row here means nothing.
  pub thinned: store.Table<SaveKey, Private<ThinnedSave>, store.OnDisk, ThinnedIndexes> =
    store.Table(),

  // The deleted saves that came before an update, by player, slot and number.
  pub traces: store.Table<(Text, Text, Int), Private<Trace>, store.OnDisk> = store.Table(),
}

pub State is store.Tables

pub const database = saved_state.Database<State>.new()

// A player's role is 0. The admin can do all that support staff can, and appoints them.
pub const support_role = 1
pub const admin_role = 2

const removal_batch = 100

// Deletes a batch of a removed player's rows, and returns whether there may be more. The library
// calls it as that player.
pub fn State.remove_player(edit self, edit tx: Tx, _player_id: Str) -> Bool {
  // A new table has to be listed here.
  State {
    slots: _,
    saves: _,
    deleted: _,
    deleted_slots: _,
    marks: _,
    retention: _,
    thinned: _,
    traces: _,
  } = self

  not @retention.remove_range(:under(tx.user_id), removal_batch).is_empty()
    or not @deleted_slots.remove_range(:under(tx.user_id), removal_batch).is_empty()
    or not @slots.remove_range(:under(tx.user_id), 1).is_empty()
    or not @saves.remove_range(:under(tx.user_id), removal_batch).is_empty()
    or not @marks.remove_range(:under(tx.user_id), removal_batch).is_empty()
    or not @thinned.remove_range(:under(tx.user_id), removal_batch).is_empty()
    or not @traces.remove_range(:under(tx.user_id), removal_batch).is_empty()
    or not @deleted.remove_range(:under(tx.user_id), removal_batch).is_empty()
}
