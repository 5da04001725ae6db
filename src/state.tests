// These tests break each rule in `State.rules` on purpose. The routes never do, so nothing else
// would notice if a rule were weakened or removed.
import server/members
import ./reasons_to_keep { Recent }
import ./samples { sample }
import ./save { Restore, Tally }

// Returns the rule that stops `user_id` from making this edit, in a State where Ann has save "a",
// and a restore of it that's called "earlier". She has deleted "gone", and her slot "old", whose
// save "a" still has its row. Her first save "a" has every mark, and its slot has a rule.
// "thin" was thinned, and has the restore's mark.
fn broken_rule(user_id: Str, make_edit: fn(edit State), role: Int = 0) -> Text? {
  var before = State {}
  put_slot(edit before, "ann")
  put_save(edit before, "ann", "a")
  put_marks(edit before, "ann", "a", every_mark)
  put_rule(edit before, "ann")
  put_thinned(edit before, "ann", "thin")
  put_deleted(edit before, "ann", "gone")
  add_for_ann(edit before, restored_by("sam", "earlier", 2))
  put_deletion(edit before, "ann", "old", 1)
  before.saves.put(("ann", "old", "a"), Private("ann", row()))
  var after = copy before, tx = saved_state.fake_tx(user_id, Moment.epoch(), role)
  make_edit(edit after)
  saved_state.run_rules(before, after, edit tx)
  tx.broken_rule.map(rule => "{rule.text()}")
}

fn row(contents: Str = "bytes") -> SaveRow {
  file = attachments.fake_file(contents)
  SaveRow { save: Save { ..sample(1, []), sha256: file.sha256 }, contents: file }
}

fn put_save(edit state: State, player: Str, id: Str, contents: Str = "bytes") {
  state.saves.put((player, "main", id), Private(player, row(contents)))
}

fn add_for_ann(edit state: State, save: Save, contents: Str = "bytes") {
  state.saves.put(("ann", "main", save.id), Private("ann", SaveRow { ..row(contents), save }))
}

fn restored_by(by: Str, id: Str = "restored", number: Size = 3) -> Save {
  original = Save { ..sample(1, []), id: "a" }
  original.restored(id, number, Tally {}, Restore { by, reason: "asked" }, Moment.epoch())
}

fn put_slot(edit state: State, player: Str, name: Str = "main") {
  state.slots.put((player, name), Private(player, Slot(2)))
}

fn put_deletion(edit state: State, player: Str, slot: Str, saves_made: Size) {
  state.deleted_slots.put((player, slot), Private(player, DeletedSlot {
    saves_made,
    clear_at: none,
  }))
}

fn put_deleted(edit state: State, player: Str, id: Str) {
  state.deleted.put((player, "main", id), Private(player, row().save.fingerprint()))
}

fn put_rule(edit state: State, player: Str, name: Str = "main", recent: Recent = 1) {
  rule = Rule { recent, interval: 1, checkpoints: 0 }
  state.retention.put((player, name), Private(player, Retention { rule, thin_at: none }))
}

fn put_thinned(edit state: State, player: Str, id: Str) {
  state.thinned.put((player, "main", id), Private(player, restored_by("sam", id, 2).thinned()))
}

fn put_trace(edit state: State, player: Str) {
  state.traces.put((player, "main", 1), Private(player, row().save.trace()))
}

const every_mark = Marks { is_before_update: true, was_set_aside: true, is_pinned: true }

fn put_marks(
  edit state: State,
  player: Str,
  id: Str,
  marks: Marks = Marks { was_set_aside: true },
) {
  state.marks.put((player, "main", id), Private(player, marks))
}

test "a player can change only their own saves" {
  rule = "a player can change only their own saves"
  expect broken_rule("ann", state => put_save(edit state, "ann", "b")) is none
  expect broken_rule("bo", state => put_save(edit state, "ann", "b")) == rule
  expect broken_rule("bo", state => put_slot(edit state, "ann", "other")) == rule
  expect broken_rule("bo", state => put_deleted(edit state, "ann", "b")) == rule
  expect broken_rule("bo", state => put_marks(edit state, "ann", "earlier")) == rule
  expect broken_rule("sam", state => put_thinned(edit state, "ann", "b"), admin_role) == rule
  expect broken_rule("sam", state => put_trace(edit state, "ann"), admin_role) == rule
  expect broken_rule("bo", state => state.saves.remove(("ann", "main", "a"))) == rule
  expect broken_rule("sam", state => put_deletion(edit state, "ann", "main", 2), admin_role) == rule
}

fn broken_by_adding(user_id: Str, save: Save, role: Int = 0, contents: Str = "bytes") -> Text? {
  broken_rule(user_id, state => add_for_ann(edit state, save, contents), role)
}

test "support staff can add a restore to a player's saves, and can't remove any" {
  expect broken_by_adding("sam", restored_by("sam"), support_role) is none
  expect broken_rule("sam", state => state.saves.remove(("ann", "main", "a")), admin_role)
    is not none
  expect broken_rule("sam", state => state.slots.remove(("ann", "main")), admin_role) is not none
}

test "a row belongs to the player whose key it has" {
  rule = "a row belongs to the player whose key it has"
  (save, slot) = (Private("ann", row()), Private("ann", Slot()))
  expect broken_rule("bo", state => state.saves.put(("bo", "main", "b"), save)) == rule
  expect broken_rule("bo", state => state.slots.put(("bo", "main"), slot)) == rule
  deletion = Private("ann", DeletedSlot { saves_made: 1, clear_at: none })
  expect broken_rule("bo", state => state.deleted_slots.put(("bo", "main"), deletion)) == rule
  marks = Private("ann", every_mark)
  expect broken_rule("bo", state => state.marks.put(("bo", "main", "a"), marks)) == rule
  kept = Private("ann", Retention {
    rule: Rule { recent: 1, interval: 1, checkpoints: 0 },
    thin_at: none,
  })

  expect broken_rule("bo", state => state.retention.put(("bo", "main"), kept)) == rule
  thinned = Private("ann", row().save.thinned())
  expect broken_rule("bo", state => state.thinned.put(("bo", "main", "a"), thinned)) == rule
  left = Private("ann", row().save.trace())
  expect broken_rule("bo", state => state.traces.put(("bo", "main", 1), left)) == rule
}

test "a save is never overwritten" {
  expect broken_rule("ann", state => put_save(edit state, "ann", "a", "other bytes"))
    == "a save is never overwritten"
}

test "only staff restore, and only a player uploads" {
  rule = "only staff restore, and only a player uploads"
  expect broken_by_adding("ann", restored_by("ann")) == rule
  expect broken_by_adding("sam", restored_by("someone else"), support_role) == rule
  expect broken_by_adding("sam", sample(3, []), admin_role) == rule
}

test "a restore is a copy of an earlier save" {
  (rule, good) = ("a restore is a copy of an earlier save", restored_by("sam"))
  other = sample(3, [("level", 9)], format: 2)
  expect broken_by_adding("sam", good, support_role, "other bytes") == rule
  for bad in [
    Save { ..good, parent: "missing" },
    Save { ..good, needs: other.needs },
    Save { ..good, progress: other.progress },
  ] {
    expect broken_by_adding("sam", bad, support_role) == rule
  }
}

test "a save that went with its slot can't be restored" {
  restored = Private("ann", SaveRow { ..row(), save: restored_by("sam") })
  expect broken_rule("sam", state => state.saves.put(("ann", "old", "b"), restored), support_role)
    == "a restore is a copy of an earlier save"
}

test "just a restore and its descendants have its mark" {
  rule = "just a restore and its descendants have its mark"
  var unmarked = restored_by("sam"), child = Save { ..sample(3, []), parent: "earlier" }
  unmarked.lineage.last_restore = 0
  expect broken_by_adding("sam", unmarked, support_role) == rule
  expect broken_by_adding("ann", child) == rule
  expect broken_by_adding("ann", Save { ..child, parent: "thin" }) == rule

  child.lineage.last_restore = 2
  expect broken_by_adding("ann", child) is none
  expect broken_by_adding("ann", Save { ..child, parent: "thin" }) is none
  expect broken_by_adding("ann", Save { ..child, parent: "a" }) == rule
}

test "a deleted id is reserved" {
  rule = "a deleted id is reserved"
  expect broken_rule("ann", state => state.saves.remove(("ann", "main", "a"))) == rule
  expect broken_rule("ann", state => state.saves.remove(("ann", "old", "a"))) == rule
  expect broken_rule("ann", state => state.deleted.remove(("ann", "main", "gone"))) == rule
}

test "no other save takes a reserved id" {
  expect broken_rule("ann", state => put_save(edit state, "ann", "gone")) is none
  expect broken_rule("ann", state => put_save(edit state, "ann", "gone", "other bytes"))
    == "no other save takes a reserved id"
}

fn broken_by_sending_again(contents: Str) -> Text? {
  var again = row(contents)
  again.save.lineage.number = 2
  broken_rule("ann", state => {
    state.deleted.put(("ann", "old", "a"), Private("ann", row().save.fingerprint()))
    state.saves.put(("ann", "old", "a"), Private("ann", again))
  })
}

test "only the same save takes the row of one that went with its slot" {
  expect broken_by_sending_again("bytes") is none
  expect broken_by_sending_again("other bytes") == "no other save takes a reserved id"
}

fn delete_main(edit state: State, player: Str, saves_made: Size) {
  state.slots.remove((player, "main"))
  put_deletion(edit state, player, "main", saves_made)
}

test "a slot is deleted whole" {
  rule = "a slot is deleted whole"
  expect broken_rule("ann", state => delete_main(edit state, "ann", 2)) is none
  expect broken_rule("ann", state => delete_main(edit state, "ann", each(1, 3))) == rule
  expect broken_rule("ann", state => put_deletion(edit state, "ann", "main", 2)) == rule
  expect broken_rule("ann", state => put_deletion(edit state, "ann", "old", 0)) == rule
}

test "a save loses no mark but its pin" {
  rule = "a save loses no mark but its pin"
  unpinned = Marks { ..every_mark, is_pinned: false }
  expect broken_rule("ann", state => put_marks(edit state, "ann", "a", unpinned)) is none
  expect broken_rule("ann", state => state.marks.remove(("ann", "main", "a"))) == rule
  for fewer in [
    Marks { ..every_mark, is_before_update: false },
    Marks { ..every_mark, was_set_aside: false },
  ] {
    expect broken_rule("ann", state => put_marks(edit state, "ann", "a", fewer)) == rule
  }
}

test "only its player pins or unpins a save" {
  rule = "only its player pins or unpins a save"
  unpinned = Marks { ..every_mark, is_pinned: false }
  expect broken_rule("sam", state => put_marks(edit state, "ann", "earlier"), support_role) is none
  expect broken_rule(
    "sam",
    state => put_marks(edit state, "ann", "earlier", every_mark),
    admin_role,
  ) == rule
  expect broken_rule("sam", state => put_marks(edit state, "ann", "a", unpinned), admin_role)
    == rule
}

test "only its player sets or removes a slot's rule" {
  rule = "only its player sets or removes a slot's rule"
  expect broken_rule("ann", state => put_rule(edit state, "ann", recent: 2)) is none
  expect broken_rule("sam", state => put_rule(edit state, "ann", recent: 2), admin_role) == rule
  expect broken_rule("sam", state => put_rule(edit state, "ann", "other"), admin_role) == rule
  expect broken_rule("sam", state => state.retention.remove(("ann", "main")), admin_role)
    == "a player can change only their own saves"
}

test "a thinned save stays so until its slot is deleted" {
  rule = "a thinned save stays so until its slot is deleted"
  key: SaveKey = ("ann", "main", "thin")
  expect broken_rule("ann", state => state.thinned.remove(key)) == rule
  expect broken_rule("ann", state => state.thinned.put(key, Private("ann", row().save.thinned())))
    == rule
  expect broken_rule("ann", state => put_save(edit state, "ann", "thin")) == rule
}

test "a save from before an update isn't thinned" {
  var before = State {}, tx = saved_state.fake_tx("ann", Moment.epoch()), child = sample(2, [])
  child.lineage.earlier_version = 1
  put_save(edit before, "ann", "a")
  add_for_ann(edit before, child)
  var after = copy before
  after.thinned.put(("ann", "main", "a"), Private("ann", row().save.thinned()))
  saved_state.run_rules(before, after, edit tx)
  expect tx.broken_rule.map(rule => "{rule.text()}") == "a save from before an update isn't thinned"
}

// Like `broken_rule`, for a player who has an account, and whose id is passed to `make_edit`.
fn broken_by_member(make_edit: fn(edit State, Str)) -> Text? {
  var signing_up = saved_state.fake_tx("", Moment.epoch())
  ann = members.add_account(edit signing_up, "ann", members.no_password(), database).id
  var before = State {}, tx = saved_state.fake_tx(ann, Moment.epoch())
  tx.members = signing_up.members
  put_slot(edit before, ann)
  put_deletion(edit before, ann, "main", 1)
  var after = copy before
  make_edit(edit after, ann)
  saved_state.run_rules(before, after, edit tx)
  tx.broken_rule.map(rule => "{rule.text()}")
}

test "a slot, or its deletion, lasts as long as its account" {
  rule = "a slot, or its deletion, lasts as long as its account"
  expect broken_by_member((state, ann) => delete_main(edit state, ann, 2)) is none
  expect broken_by_member((state, ann) => state.slots.remove((ann, "main"))) == rule
  expect broken_by_member((state, ann) => state.deleted_slots.remove((ann, "main"))) == rule
}

test "a removed player's rows are deleted, and nobody else's are" {
  var state = State {}, tx = saved_state.fake_tx("ann", Moment.epoch())
  for player in ["ann", "bo"] {
    put_slot(edit state, player)
    put_marks(edit state, player, "a")
    put_rule(edit state, player)
    put_thinned(edit state, player, "thin")
    put_trace(edit state, player)
    put_deleted(edit state, player, "gone")
    put_deletion(edit state, player, "old", 1)
  }

  put_save(edit state, "bo", "a")
  for i in 0..=removal_batch { put_save(edit state, "ann", "save-{i}") }
  while state.remove_player(edit tx, "ann") {}
  expect state.slots.all().keys() == [("bo", "main")]
  expect state.saves.all().keys() == [("bo", "main", "a")]
  expect state.marks.all().keys() == [("bo", "main", "a")]
  expect state.retention.all().keys() == [("bo", "main")]
  expect state.thinned.all().keys() == [("bo", "main", "thin")]
  expect state.traces.all().keys() == [("bo", "main", 1)]
  expect state.deleted.all().keys() == [("bo", "main", "gone")]
  expect state.deleted_slots.all().keys() == [("bo", "old")]
}
