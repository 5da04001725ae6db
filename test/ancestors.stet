// Has an older version fall back across a full quota of saves on the built server, each of which
// changes the version. It starts in an empty folder, with the program's path in PROGRAM and its
// address in URL. slow/quota.sh sets LARGEST_ROWS.
import exec
import json { Json }
import settings
import web

data Joined is Json { token: Text }

data Upload is Json {
  device: Text = "pc",
  format: Int,
  packs: List<Text> = [],
  progress: Map<Text, Int> = Map(),
  data: List<u8> = [1],
}

// With the first save and its rival, that makes 10,000.
const changes = 9_998

fn check(holds: Bool, what: Str) {
  if not holds { panic("expected that {what}") }
}

// Starts the server, and waits until it says that it's ready.
fn start() -> exec.Child {
  program = settings.program("PROGRAM") else panic("PROGRAM isn't set")
  options = exec.Start {
    output: :pipe,
    error: :inherit,
    env: [
      exec.Variable { name: "ADMIN_NAME", value: "admin" },
      exec.Variable { name: "ADMIN_PASSWORD", value: "a long password" },
    ],
    overrides: exec.any_environment(),
  }

  :started(server) = exec.start(program, options) else panic("the server didn't start")
  check(Exec.stream(server, :output)?.next() is not none, "the server starts")
  server
}

fn enter(url: Url, path: Url, name: Str) -> web.Client {
  var api = web.Client { site: web.site(url) }
  login = json.object().put("name", name).put("password", "a long password").finish()
  api.auth = web.bearer_from_secret(copy api.post_json<Joined>(path, login).token, url)
  api
}

// `body` is an Upload, which is encoded only once.
fn upload(api: web.Client, id: Str, parent: Text?, body: Str) {
  sent = `{"parent":` + json.encode(parent) + "," + body[1..]
  request = web.Request { method: "PUT", body: :bytes("application/json", sent.bytes) }
  _ = api.request("/slots/main/saves/{id}", request)
}

// A save with the most packs and counters has the largest row, which takes longest to read.
fn in_format(format: Int) -> Upload {
  if not settings.has("LARGEST_ROWS") { return Upload { format } }

  packs = List.filled_by(256, i => i.zero_pad(64))
  progress = Map.of_pairs(List.filled_by(1_000, i => (i.zero_pad(64), Int.max_value())))
  Upload { format, packs, progress }
}

fn console_plays_first_save(api: web.Client) -> Bool {
  json.parse(api.get("/slots/main/offer?format=1").body).at("save").at("id").as_text() == "s0"
}

fn main() {
  url = settings.url("URL") else panic("URL isn't set")
  var server = start()
  (ann, admin) = (enter(url, "/join", "ann"), enter(url, "/login", "admin"))

  upload(ann, "s0", none, json.encode(Upload { format: 1 }))
  bodies = [3, 2].map(format => json.encode(in_format(format)))
  for n in 1..=changes { upload(ann, "s{n}", "s{n - 1}", bodies[n % 2]) }
  upload(ann, "rival", "s0", json.encode(Upload { format: 1, progress: Map.of_pairs([("a", 1)]) }))

  var path: Url = "/slots/main/choice?format=3"
  for pack in in_format(3).packs { path = path.add_query_param("pack", pack) }
  choice = json.object().put("keep", "s{changes}").put("give_up", ["rival"]).finish()
  _ = ann.post(path, :bytes("application/json", choice.bytes))
  check(console_plays_first_save(ann), "a choice brings back the first save")

  for n in 1..=100 {
    _ = ann.request("/slots/main/saves/s{n}", web.Request { method: "DELETE" })
  }

  _ = exec.stop(server, :kill, 0s)
  server = start()
  restore = json.object().put("save", "s{changes}").put("saves_made", 10_000).put("reason", "asked")
  _ = admin.post(
    "/support/players/ann/slots/main/restore",
    :bytes("application/json", restore.finish().bytes),
  )
  check(console_plays_first_save(ann), "a restore brings it back, past saves that were deleted")

  check(exec.stop(server, :term, 10s) is :exited(0), "the server stops cleanly")
}
