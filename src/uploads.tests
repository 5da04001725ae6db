import server/private_rows { Private }
import server/saved_state
import ./history { ListedSave, Paging }
import ./progress { max_counters }
import ./samples { sample }
import ./versions { max_packs }

const any_upload = Upload {
  parent: none,
  device: "pc",
  format: 1,
  packs: Set(),
  progress: Map(),
  data: ['x'],
}

// JSON takes six bytes for each of these control characters.
fn longest_label(number: Int) -> Label {
  digits = number.zero_pad(64).bytes.map(digit => digit - '0' + 16)
  Label.of(digits.utf8_lossy()) else panic("it has 64 bytes")
}

test "a request has room for the longest way to write a save that's within every limit" {
  longest = Upload {
    parent: Name.of("x".repeat(64)),
    device: longest_label(0),
    format: Int.max_value(),
    packs: Set.of(List.filled_by(max_packs, i => longest_label(i))),
    progress: Map.of_pairs(List.filled_by(max_counters, i => (longest_label(i), Int.max_value()))),
    data: List.filled(max_save_bytes, u8(0xFF)),
  }

  body = json.encode(longest)
  expect body.size + body.count("/") <= max_request_bytes
}

test "a player has at most 10,000 saves, across all of their slots" {
  var state = State {}
  (tx, contents) = (saved_state.fake_tx("ann", Moment.epoch()), attachments.fake_file("x"))
  for number in 1..10_000 {
    row = SaveRow { save: sample(number, []), contents }
    state.saves.insert(("ann", "other", row.save.id), Private("ann", row))
  }

  _ = add_save(edit state, tx, "main", "last", any_upload, contents)
  expect add_save(edit state, tx, "main", "extra", any_upload, contents) fails error.Error {
    status: 409,
    ..,
  }
}

test "a player can't reserve ids without limit by deleting saves" {
  var state = State {}
  (tx, contents) = (saved_state.fake_tx("ann", Moment.epoch()), attachments.fake_file("x"))
  for slot in ["first", "second"] {
    save = add_save(edit state, tx, slot, "a", any_upload, contents, max_deleted: 2)
    access.own_library_in(tx).remove_save(edit state, slot, save)
  }

  expect add_save(
    edit state,
    tx,
    "third",
    "a",
    any_upload,
    contents,
    max_deleted: 2,
  ) fails error.Error { status: 409, .. }
}

fn id_of(listed: ListedSave) -> Text { listed.save.value.id }

// In a scene, the job usually clears the row before the next request comes.
test "a save that went with its slot is a deleted save, whether or not its row has been cleared" {
  var state = State {}, tx = saved_state.fake_tx("ann", Moment.epoch())
  (library, contents) = (access.own_library_in(tx), attachments.fake_file("x"))
  first = Upload { ..any_upload, progress: Map.of_pairs([("level", 30)]) }
  _ = add_save(edit state, tx, "main", "a", first, contents)
  library.remove_slot(edit state, "main", library.slot(state, "main"), tx.now)
  if each(false, true) { library.clear_leftover(edit state, "main", "a") }
  expect library.find_save(state, "main", "a") is none and library.is_emptied(state, "main")

  expect add_save(edit state, tx, "main", "n", any_upload, contents).lineage.number == 2
  expect history.saves_page(state, library, "main", Paging {}).saves.map(id_of) == ["n"]
  expect add_save(edit state, tx, "main", "a", any_upload, contents) fails error.Error {
    code: "id_taken",
    ..,
  }

  expect add_save(
    edit state,
    tx,
    "main",
    "b",
    Upload { ..first, parent: "a" },
    contents,
  ) fails error.Error { code: "unknown_parent", .. }

  before = copy state
  expect add_save(edit state, tx, "main", "a", first, contents).lineage.number == 3
  saved_state.run_rules(before, state, edit tx)
  expect tx.broken_rule is none

  library.clear_leftover(edit state, "main", "a")
  page = history.saves_page(state, library, "main", Paging {})
  expect page.saves.map(id_of) == ["a", "n"] and page.live == ["n"]
}

type Pick = Int where 0 <= it <= 7
type Version = Int where 0 <= it <= 3

// Uploads a child of an earlier save, or a new game, and then may thin one.
data Move { parent: Pick, version: Version, thins: Pick }
type Moves = List<Move> where it.size <= 10

test "a save gets the lineage that it would have got with nothing thinned" (moves: Moves) {
  var whole = State {}, thin = State {}
  (tx, contents) = (saved_state.fake_tx("ann", Moment.epoch()), attachments.fake_file("x"))
  library = access.own_library_in(tx)
  for at, move in moves {
    var sent = Upload { ..any_upload, format: move.version / 2 }
    if move.parent < at { sent.parent = "s{move.parent}" }
    if move.version % 2 == 1 { sent.packs = Set.of(["winter"]) }
    expect add_save(edit thin, tx, "main", "s{at}", sent, contents)
      == add_save(edit whole, tx, "main", "s{at}", sent, contents)

    if library.find_save(thin, "main", "s{move.thins}") is some(row) {
      library.thin_save(edit thin, "main", row.save)
    }
  }
}

test "a thinned save is known when it's sent again, and counts among the ids that were used" {
  var state = State {}
  (tx, contents) = (saved_state.fake_tx("ann", Moment.epoch()), attachments.fake_file("x"))
  library = access.own_library_in(tx)
  sent = Upload { ..any_upload, packs: Set.of(["autumn", "winter"]) }
  save = add_save(edit state, tx, "main", "a", sent, contents)
  library.thin_save(edit state, "main", save)

  reordered = Upload { ..sent, packs: Set.of(["winter", "autumn"]) }
  expect find_repeated(state, library, "main", "a", reordered, contents) == save
  expect find_repeated(state, library, "main", "a", any_upload, contents) fails error.Error {
    code: "id_taken",
    ..,
  }

  child = Upload { ..reordered, parent: "a" }
  expect add_save(edit state, tx, "main", "b", child, contents, max_deleted: 1) fails error.Error {
    code: "too_many_ids",
    ..,
  }

  expect add_save(edit state, tx, "main", "b", child, contents).lineage
    == Lineage { number: 2, branch: 1 }
}
