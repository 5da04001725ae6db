// These tests break each rule in `State.rules` on purpose. The routes never do, so nothing else
// would notice if a rule were weakened or removed.
import ./samples { sample }

// Returns the rule that stops `user_id` from making this edit, in a State where Ann has save "a".
fn broken_rule(user_id: Str, make_edit: fn(edit State), role: Int = 0) -> Text? {
  var before = State {}
  put_slot(edit before, "ann")
  put_save(edit before, "ann", "a")
  var after = copy before, tx = saved_state.fake_tx(user_id, Moment.epoch(), role)
  make_edit(edit after)
  saved_state.run_rules(before, after, edit tx)
  tx.broken_rule.map(rule => "{rule.text()}")
}

fn row(contents: Str = "bytes") -> SaveRow {
  SaveRow { save: sample(1, []), contents: attachments.fake_file(contents) }
}

fn put_save(edit state: State, player: Str, id: Str, contents: Str = "bytes") {
  state.saves.put((player, "main", id), Private(player, row(contents)))
}

fn put_slot(edit state: State, player: Str, name: Str = "main") {
  state.slots.put((player, name), Private(player, Slot()))
}

fn put_deleted(edit state: State, player: Str, id: Str) {
  state.deleted.put((player, "main", id), Private(player, row().save.fingerprint()))
}

test "a player can change only their own saves" {
  rule = "a player can change only their own saves"
  expect broken_rule("ann", state => put_save(edit state, "ann", "b")) is none
  expect broken_rule("bo", state => put_save(edit state, "ann", "b")) == rule
  expect broken_rule("bo", state => put_slot(edit state, "ann", "other")) == rule
  expect broken_rule("bo", state => put_deleted(edit state, "ann", "b")) == rule
  expect broken_rule("bo", state => state.saves.remove(("ann", "main", "a"))) == rule
}

test "support staff can add to a player's saves, and can't remove any" {
  expect broken_rule("sam", state => put_save(edit state, "ann", "b"), support_role) is none
  expect broken_rule("sam", state => state.saves.remove(("ann", "main", "a")), admin_role)
    is not none
  expect broken_rule("sam", state => state.slots.remove(("ann", "main")), admin_role) is not none
}

test "a row belongs to the player whose key it has" {
  rule = "a row belongs to the player whose key it has"
  (save, slot) = (Private("ann", row()), Private("ann", Slot()))
  expect broken_rule("bo", state => state.saves.put(("bo", "main", "b"), save)) == rule
  expect broken_rule("bo", state => state.slots.put(("bo", "main"), slot)) == rule
}

test "a save is never overwritten" {
  expect broken_rule("ann", state => put_save(edit state, "ann", "a", "other bytes"))
    == "a save is never overwritten"
}

test "a removed player's rows are deleted, and nobody else's are" {
  var state = State {}, tx = saved_state.fake_tx("ann", Moment.epoch())
  for player in ["ann", "bo"] {
    put_slot(edit state, player)
    put_deleted(edit state, player, "gone")
  }

  put_save(edit state, "bo", "a")
  for i in 0..=removal_batch { put_save(edit state, "ann", "save-{i}") }
  while state.remove_player(edit tx, "ann") {}
  expect state.slots.all().keys() == [("bo", "main")]
  expect state.saves.all().keys() == [("bo", "main", "a")]
  expect state.deleted.all().keys() == [("bo", "main", "gone")]
}
