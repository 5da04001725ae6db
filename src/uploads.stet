// The route by which a device sends a save.
import error
import json { Json }
import streams
import server/attachments
import server/http { Created, Reply, Response, SignedIn }
import server/rules
import server/saved_state { Tx }
import server/verbs { Verbs }
import ./access
import ./progress { Progress }
import ./save { Name, Save }
import ./state { database, SaveRow, State }
import ./versions { Format, Label, Needs, Packs }
import ./views { SaveView }

const max_save_bytes = 16 << 20
const max_saves_per_player = 10_000

pub fn add_routes(edit router: http.Router<Text>) {
  // The body has the save's bytes in base64, and its packs and counters.
  router.with(http.Options { max_body: 24 << 20, cpu: 2s }, group => {
    group.write("PUT /slots/:slot/saves/:id", upload)
  })
}

type Contents = List<u8> where 1 <= it.size <= max_save_bytes, "must be 1 byte to 16 MiB"

// `packs` has no default, or a device that forgot it would get the save offered where it can't
// open.
data Upload is Json {
  parent: Name?,
  device: Label,
  format: Format,
  packs: Packs,
  progress: Progress,
  data: Contents,
}

// The device chooses the id, so it can save offline, and send a save again if it gets no reply.
fn upload(caller: SignedIn<Text>, slot: Name, id: Name, sent: Upload) -> Response {
  var bytes_read: Size = 0
  attachments.create(
    rules.caller(caller),
    caller.id,
    database.upload_folder(),
    max_save_bytes,
    () => streams.next_from(sent.data, edit bytes_read),
    database,
    (state, tx, contents) => {
      save = Save {
        id,
        parent: sent.parent,
        device: sent.device,
        needs: Needs { format: sent.format, packs: sent.packs },
        progress: sent.progress,
        size: contents.blob.size,
        sha256: contents.sha256,
        saved_at: tx.now,
      }

      store_save(edit state, tx, slot, SaveRow { save, contents })
    },
  )
}

fn store_save(edit state: State, tx: Tx, slot: Str, take row: SaveRow) -> Response {
  library = access.own_library_in(tx)
  if library.find_save(state, slot, row.save.id) is some(earlier) {
    if Save { ..row.save, saved_at: earlier.save.saved_at } != earlier.save {
      fail error.conflict("A different save has that id.", code: "id_taken")
    }

    return http.json_of(200, SaveView(earlier.save))
  }

  if row.save.parent is some(parent) and library.find_save(state, slot, parent) is none {
    fail error.conflict("This slot has no save with the parent's id.", code: "unknown_parent")
  }

  if state.saves.count_under(library.player()) >= max_saves_per_player {
    fail error.conflict("You have too many saves. Delete some.", code: "too_many_saves")
  }

  view = SaveView(row.save)
  library.insert_save(edit state, slot, row)
  Created(view).respond()
}
