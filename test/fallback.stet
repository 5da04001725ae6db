// Has an older version fall back across a full quota of saves on the built server, each of which
// changes the version.
import json
import web
import ./harness {
  Upload, check, filler, kill, log_in, put_save, sign_up, start, stop, with_parent,
}

// With the first save and its rival, that makes 10,000.
const changes = 9_998

fn upload(api: web.Client, id: Str, parent: Text?, body: Str) {
  check(put_save(api, "main", id, with_parent(body, parent)) == 201, "a save is accepted")
}

fn console_plays_first_save(api: web.Client) -> Bool {
  json.parse(api.get("/slots/main/offer?format=1").body).at("save").at("id").as_text() == "s0"
}

fn main() {
  var server = start(has_admin: true)
  (ann, admin) = (sign_up("ann"), log_in("admin"))

  upload(ann, "s0", none, json.encode(Upload { format: 1 }))
  bodies = [3, 2].map(format => json.encode(filler(format)))
  for n in 1..=changes { upload(ann, "s{n}", "s{n - 1}", bodies[n % 2]) }
  upload(ann, "rival", "s0", json.encode(Upload { format: 1, progress: Map.of_pairs([("a", 1)]) }))

  var path: Url = "/slots/main/choice?format=3"
  for pack in filler(3).packs { path = path.add_query_param("pack", pack) }
  choice = json.object().put("keep", "s{changes}").put("give_up", ["rival"]).finish()
  _ = ann.post(path, :bytes("application/json", choice.bytes))
  check(console_plays_first_save(ann), "a choice brings back the first save")

  for n in 1..=100 {
    _ = ann.request("/slots/main/saves/s{n}", web.Request { method: "DELETE" })
  }

  kill(server)
  server = start(has_admin: true)
  restore = json.object().put("save", "s{changes}").put("saves_made", 10_000).put("reason", "asked")
  _ = admin.post(
    "/support/players/ann/slots/main/restore",
    :bytes("application/json", restore.finish().bytes),
  )
  check(console_plays_first_save(ann), "a restore brings it back, past saves that were deleted")

  stop(server)
}
