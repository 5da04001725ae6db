import server/private_rows { Private }
import server/saved_state
import ./samples { sample }

const any_upload = Upload {
  parent: none,
  device: "pc",
  format: 1,
  packs: Set(),
  progress: Map(),
  data: ['x'],
}

test "a player has at most 10,000 saves, across all of their slots" {
  var state = State {}
  (tx, contents) = (saved_state.fake_tx("ann", Moment.epoch()), attachments.fake_file("x"))
  for number in 1..10_000 {
    row = SaveRow { save: sample(number, []), contents }
    state.saves.insert(("ann", "other", row.save.id), Private("ann", row))
  }

  _ = add_save(edit state, tx, "main", "last", any_upload, contents)
  expect add_save(edit state, tx, "main", "extra", any_upload, contents) fails error.Error {
    status: 409,
    ..,
  }
}

test "a player can't reserve ids without limit by deleting saves" {
  var state = State {}
  (tx, contents) = (saved_state.fake_tx("ann", Moment.epoch()), attachments.fake_file("x"))
  for slot in ["first", "second"] {
    save = add_save(edit state, tx, slot, "a", any_upload, contents, max_deleted: 2)
    access.own_library_in(tx).remove_save(edit state, slot, save)
  }

  expect add_save(
    edit state,
    tx,
    "third",
    "a",
    any_upload,
    contents,
    max_deleted: 2,
  ) fails error.Error { status: 409, .. }
}
