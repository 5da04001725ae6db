// The route by which a device gets a save's bytes.
import error
import server/attachments
import server/http { Request, SignedIn }
import server/verbs { Verbs }
import ./access { Library }
import ./devices { DeviceQuery }
import ./save { Name }
import ./state { database, State }

pub fn add_routes(edit router: http.Router<Text>) {
  router.stream("GET /slots/:slot/saves/:id/data", download)
}

// A device can name any save in its player's history, so this checks again that it can open it.
fn download(
  caller: SignedIn<Text>,
  edit out: http.Stream,
  request: Request,
  slot: Name,
  id: Name,
  device: DeviceQuery,
) {
  claim before attachments.send(_, _, sent, _, _, _) {
    any file_for(_, library, slot_name, save_id, asking) returned file {
      identical(file, sent)
        and library.player() == caller.id
        and slot_name == slot
        and save_id == id
        and identical(asking, device)
    }
  }

  contents =
    database.read(request, state => file_for(state, access.own_library(caller), slot, id, device))
  media_type = "application/octet-stream"
  attachments.send(request, database.upload_folder(), contents, media_type, id, edit out)
}

pub fn file_for(
  state: State,
  library: Library,
  slot: Str,
  id: Str,
  device: DeviceQuery,
) -> attachments.File {
  claim if state.row_at(library.player(), slot, id) is some(stored)
      and device.has_all(stored.save.needs) {
    succeeds and identical(result, stored.contents)
  } else {
    fails
  }

  installed = device.installed()
  row = library.save(state, slot, id)
  if not installed.can_open(row.save.needs) {
    fail error.conflict("This device lacks the save's format or a pack.", code: "cannot_open")
  }

  row.contents
}
