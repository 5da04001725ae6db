// What the scripts in this folder share. Each starts in an empty folder, with the built server's
// path in PROGRAM and its address in URL.
import exec
import json { Json }
import settings
import web

pub const most_saves = 10_000
pub const largest_save = 16 << 20

const password = "a long password"

pub fn check(holds: Bool, what: Str) {
  if not holds { panic("expected that {what}") }
}

// Starts the server, and waits until it says that it's ready.
pub fn start(has_admin: Bool = false) -> exec.Child {
  program = settings.program("PROGRAM") else panic("PROGRAM isn't set")
  var options = exec.Start { output: :pipe, error: :inherit, overrides: exec.any_environment() }
  if has_admin {
    options.env = [
      exec.Variable { name: "ADMIN_NAME", value: "admin" },
      exec.Variable { name: "ADMIN_PASSWORD", value: password },
    ]
  }

  :started(server) = exec.start(program, options) else panic("the server didn't start")
  check(Exec.stream(server, :output)?.next() is not none, "the server starts")
  server
}

pub fn kill(take server: exec.Child) { _ = exec.stop(server, :kill, 0s) }

pub fn stop(take server: exec.Child) {
  check(exec.stop(server, :term, 10s) is :exited(0), "the server stops cleanly")
}

pub fn sign_up(name: Str) -> web.Client { enter("/join", name) }

pub fn log_in(name: Str) -> web.Client { enter("/login", name) }

data Session is Json { token: Text }

fn enter(path: Url, name: Str) -> web.Client {
  url = settings.url("URL") else panic("URL isn't set")
  var api = web.Client { site: web.site(url) }
  login = json.object().put("name", name).put("password", password).finish()
  api.auth = web.bearer_from_secret(copy api.post_json<Session>(path, login).token, url)
  api
}

pub data Upload is Json {
  device: Text = "pc",
  format: Int = 1,
  packs: List<Text> = [],
  progress: Map<Text, Int> = Map(),
  data: List<u8> = [1],
}

// Returns the reply's status, or none if there was no reply.
pub fn put(api: web.Client, path: Url, body: Str) -> u16? {
  api.send(path, web.Request { method: "PUT", body: :bytes("application/json", body.bytes) })
    .status()
}

// `body` is an encoded Upload, so that a script which sends thousands encodes it only once.
pub fn put_save(api: web.Client, slot: Str, id: Str, body: Str) -> u16? {
  put(api, "/slots/{slot}/saves/{id}", body)
}

pub fn with_parent(body: Str, parent: Text?) -> Text {
  `{"parent":` + json.encode(parent) + "," + body[1..]
}

pub fn longest_label(number: Int) -> Text { number.zero_pad(64) }

pub fn most_packs() -> List<Text> { List.filled_by(256, i => longest_label(i)) }

// A one-byte save to fill a quota with. slow/quota.sh sets LARGEST_ROWS, which gives it the most
// packs and counters. Such a row takes longest to read, clear or thin.
pub fn filler(format: Int = 1) -> Upload {
  if not settings.has("LARGEST_ROWS") { return Upload { format } }

  progress = Map.of_pairs(List.filled_by(1_000, i => (longest_label(i), Int.max_value())))
  Upload { format, packs: most_packs(), progress }
}
