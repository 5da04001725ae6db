// The route by which a device sends a save.
import error
import json { Json }
import streams
import server/attachments
import server/http { Created, Reply, Response, SignedIn }
import server/rules
import server/saved_state { Tx }
import server/verbs { Verbs }
import ./access { Library }
import ./progress { Progress }
import ./save { Lineage, Name, Save, Tally }
import ./state { database, SaveRow, State, storing_keeps_numbers_sound }
import ./versions { Format, Label, Needs, Packs }
import ./views { SaveView }
import ./slot { Slot, only_an_arrival_becomes_live }

const max_save_bytes = 16 << 20
const max_saves_per_player = 10_000
const max_deleted_per_player = 1_000_000

// The body has the save's packs and counters, and its bytes in base64. That may be all slashes,
// which some encoders write as `\/`.
const max_request_bytes = 48 << 20

pub fn add_routes(edit router: http.Router<Text>) {
  router.with(http.Options { max_body: max_request_bytes, cpu: 4s }, group => {
    group.write("PUT /slots/:slot/saves/:id", upload)
  })
}

type Contents = List<u8> where 1 <= it.size <= max_save_bytes, "must be 1 byte to 16 MiB"

// `packs` has no default, or a device that forgot it would get the save offered where it can't
// open.
data Upload is Json {
  parent: Name?,
  device: Label,
  format: Format,
  packs: Packs,
  progress: Progress,
  data: Contents,
}

// The device chooses the id, so it can save offline, and send a save again if it gets no reply.
fn upload(caller: SignedIn<Text>, slot: Name, id: Name, sent: Upload) -> Response {
  claim before add_save(_, _, slot_name, save_id, stored, _, _) {
    slot_name == slot and save_id == id and identical(stored, sent)
  }

  var bytes_read: Size = 0
  attachments.create(
    rules.caller(caller),
    caller.id,
    database.upload_folder(),
    max_save_bytes,
    () => streams.next_from(sent.data, edit bytes_read),
    database,
    (state, tx, contents) => {
      library = access.own_library_in(tx)
      if find_repeated(state, library, slot, id, sent, contents) is some(earlier) {
        return http.json_of(200, SaveView(earlier))
      }

      Created(SaveView(add_save(edit state, tx, slot, id, sent, contents))).respond()
    },
  )
}

// The save that this upload repeats, if that's in the history or was thinned. Fails if a different
// one of those has the id.
fn find_repeated(
  state: State,
  library: Library,
  slot: Str,
  id: Name,
  sent: Upload,
  contents: attachments.File,
) -> Save? {
  if library.find_save(state, slot, id) is some(earlier) {
    if not sent.is_repeat_of(earlier.save, contents) { fail id_taken() }

    return earlier.save
  }

  thinned = try library.find_thinned(state, slot, id)

  // The tally isn't in a fingerprint or a reply, so any will do.
  save = sent.to_save(id, thinned.lineage, Tally {}, contents, thinned.saved_at)
  if library.find_deleted(state, slot, id) != save.fingerprint() { fail id_taken() }

  save
}

fn id_taken() -> error.Error {
  error.conflict("A different save has that id, or had it.", code: "id_taken")
}

fn Upload.needs(self) -> Needs { Needs { format: @format, packs: @packs } }

fn Upload.to_save(
  self,
  id: Name,
  lineage: Lineage,
  tally: Tally,
  contents: attachments.File,
  saved_at: Moment,
) -> Save {
  Save {
    id,
    parent: @parent,
    lineage,
    device: @device,
    needs: @needs(),
    progress: @progress,
    size: contents.blob.size,
    sha256: contents.sha256,
    saved_at,
    is_retry: tally.is_retry,
    retries: tally.retries,
  }
}

fn Upload.is_repeat_of(self, save: Save, contents: attachments.File) -> Bool {
  claim if result {
    save.needs.format == @format
      and save.needs.packs == @packs
      and save.progress == @progress
      and save.parent == @parent
      and save.sha256 == contents.sha256
  }

  contents.sha256 == save.sha256
    and @parent == save.parent
    and @device == save.device
    and @needs() == save.needs
    and @progress == save.progress
}

// Only tests pass `max_deleted`, since they'd take too long to delete a million saves.
fn add_save(
  edit state: State,
  tx: Tx,
  slot_name: Str,
  id: Name,
  sent: Upload,
  contents: attachments.File,
  max_deleted: Int = max_deleted_per_player,
) -> Save {
  spec was = (old state).slot_or_empty(tx.user_id, slot_name)
  spec was_deleted = (old state).was_deleted(tx.user_id, slot_name, id)
  claim if succeeds {
    state.slot_at(tx.user_id, slot_name) is some(now)
      and now.follows_arrival(was, result, was_deleted)
  }

  // The history has the save as it was sent.
  claim if succeeds {
    result.id == id and result.restore is none and sent.is_repeat_of(result, contents)
  }

  claim if succeeds {
    state.row_at(tx.user_id, slot_name, id) is some(row)
      and identical(row.save, result)
      and identical(row.contents, contents)
  }

  claim if succeeds and (old state).has_sound_numbers() { state.has_sound_numbers() }
  claim if succeeds and (old state).has_numbers_that_go_on() { state.has_numbers_that_go_on() }
  claim if succeeds and (old state).has_live_saves_in_history() {
    state.has_live_saves_in_history()
  }

  library = access.own_library_in(tx)
  if state.saves.count_under(library.player()) >= max_saves_per_player {
    fail error.conflict("You have too many saves. Delete some.", code: "too_many_saves")
  }

  if state.deleted.count_under(library.player()) >= max_deleted {
    fail error.conflict("This account has used all of its ids.", code: "too_many_ids")
  }

  var slot = slot_to_add_to(state, library, slot_name)
  lineage = lineage_for(state, library, slot_name, sent, slot.next_number())
  reserved_for = library.find_deleted(state, slot_name, id)
  tally = slot.next_tally(is_retry: reserved_for is not none)
  save = sent.to_save(id, lineage, tally, contents, tx.now)
  if reserved_for is some(fingerprint) and fingerprint != save.fingerprint() { fail id_taken() }

  slot.add(save) catch _ {
    fail error.conflict(
      "Settle this slot's conflicts, or delete its saves for older versions.",
      code: "too_many_branches",
    )
  }

  // If it went with its slot, its old row may still be there.
  if save.is_retry { library.clear_leftover(edit state, slot_name, id) }

  prove slot.follows_arrival(was, save, was_deleted) and slot.saves_made == lineage.number
  proof only_an_arrival_becomes_live(was, slot, save, was_deleted)
  library.put_slot(edit state, slot_name, slot, tx.now)
  library.insert_save(edit state, slot_name, SaveRow { save, contents })
  prove state.has_stored(old state, tx.user_id, slot_name, save)
  save
}

fn slot_to_add_to(state: State, library: Library, name: Str) -> Slot {
  claim identical(result, state.slot_or_empty(library.player(), name))
  claim state.has_had_slot(library.player(), name) or state.has_no_rows_for(library.player(), name)

  slot = library.slot_or_empty(state, name)
  key = (library.player(), name)
  if slot.saves_made == 0 and state.saves.count_under(key) + state.thinned.count_under(key) > 0 {
    panic("a new slot has no history")
  }

  slot
}

// A thinned save serves as a parent just as it did in the history.
fn lineage_for(state: State, library: Library, slot: Str, sent: Upload, number: Size) -> Lineage {
  claim if succeeds { result.number == number }
  claim if succeeds {
    result.last_restore == match sent.parent {
      some(id) => (state.row_at(library.player(), slot, id)?.save.lineage
          else state.thinned_at(library.player(), slot, id)?.lineage)?.last_restore
        else 0
      none => 0
    }
  }

  id = sent.parent else return Lineage.root(number)
  (parent, has_same_needs) = if library.find_save(state, slot, id) is some(row) {
    (row.save.lineage, row.save.needs == sent.needs())
  } else if library.find_thinned(state, slot, id) is some(thinned) {
    (thinned.lineage, thinned.had_needs(sent.needs()))
  } else {
    fail error.conflict("This slot has no save with the parent's id.", code: "unknown_parent")
  }

  Lineage.child(number, parent, has_same_needs, library.is_tip(state, slot, parent))
}
