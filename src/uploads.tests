import server/private_rows { Private }
import server/saved_state
import ./samples { sample }

test "a player has at most 10,000 saves, across all of their slots" {
  var state = State {}
  (tx, contents) = (saved_state.fake_tx("ann", Moment.epoch()), attachments.fake_file("x"))
  for number in 1..10_000 {
    row = SaveRow { save: sample(number, []), contents }
    state.saves.insert(("ann", "other", row.save.id), Private("ann", row))
  }

  sent = Upload {
    parent: none,
    device: "pc",
    format: 1,
    packs: Set(),
    progress: Map(),
    data: ['x'],
  }

  _ = add_save(edit state, tx, "main", "last", sent, contents)
  expect add_save(edit state, tx, "main", "extra", sent, contents) fails error.Error {
    status: 409,
    ..,
  }
}
