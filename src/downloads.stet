// The route by which a device gets a save's bytes.
import error
import server/attachments
import server/http { Request, SignedIn }
import server/verbs { Verbs }
import ./access
import ./devices { DeviceQuery }
import ./save { Name }
import ./state { database }

pub fn add_routes(edit router: http.Router<Text>) {
  router.stream("GET /slots/:slot/saves/:id/data", download)
}

// A device can name any save in its player's history, so this checks again that it can open it.
fn download(
  caller: SignedIn<Text>,
  edit out: http.Stream,
  request: Request,
  slot: Name,
  id: Name,
  device: DeviceQuery,
) {
  installed = device.installed()
  row = database.read(request, state => access.own_library(caller).save(state, slot, id))
  if not installed.can_open(row.save.needs) {
    fail error.conflict("This device lacks the save's format or a pack.", code: "cannot_open")
  }

  media_type = "application/octet-stream"
  attachments.send(request, database.upload_folder(), row.contents, media_type, id, edit out)
}
