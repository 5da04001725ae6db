import server/private_rows { Private }
import server/saved_state
import ./history { ListedSave, Paging }
import ./samples { sample }

const any_upload = Upload {
  parent: none,
  device: "pc",
  format: 1,
  packs: Set(),
  progress: Map(),
  data: ['x'],
}

test "a player has at most 10,000 saves, across all of their slots" {
  var state = State {}
  (tx, contents) = (saved_state.fake_tx("ann", Moment.epoch()), attachments.fake_file("x"))
  for number in 1..10_000 {
    row = SaveRow { save: sample(number, []), contents }
    state.saves.insert(("ann", "other", row.save.id), Private("ann", row))
  }

  _ = add_save(edit state, tx, "main", "last", any_upload, contents)
  expect add_save(edit state, tx, "main", "extra", any_upload, contents) fails error.Error {
    status: 409,
    ..,
  }
}

test "a player can't reserve ids without limit by deleting saves" {
  var state = State {}
  (tx, contents) = (saved_state.fake_tx("ann", Moment.epoch()), attachments.fake_file("x"))
  for slot in ["first", "second"] {
    save = add_save(edit state, tx, slot, "a", any_upload, contents, max_deleted: 2)
    access.own_library_in(tx).remove_save(edit state, slot, save)
  }

  expect add_save(
    edit state,
    tx,
    "third",
    "a",
    any_upload,
    contents,
    max_deleted: 2,
  ) fails error.Error { status: 409, .. }
}

fn id_of(listed: ListedSave) -> Text { listed.save.value.id }

// In a scene, the job usually clears the row before the next request comes.
test "a save that went with its slot is a deleted save, whether or not its row has been cleared" {
  var state = State {}, tx = saved_state.fake_tx("ann", Moment.epoch())
  (library, contents) = (access.own_library_in(tx), attachments.fake_file("x"))
  first = Upload { ..any_upload, progress: Map.of_pairs([("level", 30)]) }
  _ = add_save(edit state, tx, "main", "a", first, contents)
  library.remove_slot(edit state, "main", library.slot(state, "main"), tx.now)
  if each(false, true) { library.clear_leftover(edit state, "main", "a") }
  expect library.find_save(state, "main", "a") is none and library.is_emptied(state, "main")

  expect add_save(edit state, tx, "main", "n", any_upload, contents).lineage.number == 2
  expect history.saves_page(state, library, "main", Paging {}).saves.map(id_of) == ["n"]
  expect add_save(edit state, tx, "main", "a", any_upload, contents) fails error.Error {
    code: "id_taken",
    ..,
  }

  expect add_save(
    edit state,
    tx,
    "main",
    "b",
    Upload { ..first, parent: "a" },
    contents,
  ) fails error.Error { code: "unknown_parent", .. }

  before = copy state
  expect add_save(edit state, tx, "main", "a", first, contents).lineage.number == 3
  saved_state.run_rules(before, state, edit tx)
  expect tx.broken_rule is none

  library.clear_leftover(edit state, "main", "a")
  page = history.saves_page(state, library, "main", Paging {})
  expect page.saves.map(id_of) == ["a", "n"] and page.live == ["n"]
}
