// Has thinning keep a long game under its quota on the built server, and free a slot that's already
// full. It starts in an empty folder, with the program's path in PROGRAM and its address in URL.
// slow/quota.sh sets LARGEST_ROWS.
import exec
import json { Json }
import settings
import tasks
import web

data Joined is Json { token: Text }

data Upload is Json {
  device: Text = "pc",
  format: Int = 1,
  packs: List<Text> = [],
  progress: Map<Text, Int> = Map(),
  data: List<u8>,
}

const most_saves = 10_000
const rule = `{"recent":20,"every":50,"checkpoints":40}`

fn check(holds: Bool, what: Str) {
  if not holds { panic("expected that {what}") }
}

// Starts the server, and waits until it says that it's ready.
fn start() -> exec.Child {
  program = settings.program("PROGRAM") else panic("PROGRAM isn't set")
  options = exec.Start { output: :pipe, error: :inherit, overrides: exec.any_environment() }
  :started(server) = exec.start(program, options) else panic("the server didn't start")
  check(Exec.stream(server, :output)?.next() is not none, "the server starts")
  server
}

fn join(url: Url, name: Str) -> web.Client {
  var api = web.Client { site: web.site(url) }
  login = json.object().put("name", name).put("password", "a long password").finish()
  api.auth = web.bearer_from_secret(copy api.post_json<Joined>("/join", login).token, url)
  api
}

fn put(api: web.Client, path: Url, body: Str) -> u16? {
  api.send(path, web.Request { method: "PUT", body: :bytes("application/json", body.bytes) })
    .status()
}

// Uploads a child of the save before. `body` is an Upload, which is encoded only once.
fn play(api: web.Client, number: Int, body: Str) -> u16? {
  parent = if number == 1 { "null" } else { json.quote("s{number - 1}") }
  put(api, "/slots/main/saves/s{number}", `{"parent":` + parent + "," + body[1..])
}

// Stops reading once the history has more than `most` saves.
fn numbers_kept(api: web.Client, most: Int) -> List<Int> {
  var numbers = List<Int>(), from = ""
  while numbers.size <= most {
    page = json.parse(api.get("/slots/main/saves?from={from}").body)
    for save in page.at("saves").items() { numbers.push(save.at("number").int()) }
    from = page.at("next").opt_text() else break
  }

  numbers
}

// Waits until the rule's checkpoints and recent saves are all that's left, while `other` uploads.
fn await_thinning(
  api: web.Client,
  saves_made: Int,
  deadline: MonotonicTime,
  other: web.Client,
) -> Int {
  expected = List.filled_by(saves_made, i => saves_made - i).filter(number => {
    number > saves_made - 20 or (number % 50 == 0 and number > saves_made - 2_000)
  })

  small = json.encode(Upload { data: [1] })
  var uploads = 0
  while numbers_kept(api, expected.size) != expected {
    asked_at = Clock.monotonic()
    check(asked_at < deadline, "a slot is thinned within a minute")
    uploads += 1
    check(put(other, "/slots/at-{saves_made}/saves/s{uploads}", small) == 201, "others can upload")
    check(Clock.monotonic() - asked_at < 5s, "thinning doesn't hold up another player")
    _ = tasks.sleep(500ms)
  }

  expected.size
}

// A save with the most packs and counters has the largest row, which takes longest to thin.
fn one_byte_save() -> Text {
  if not settings.has("LARGEST_ROWS") { return json.encode(Upload { data: [1] }) }

  packs = List.filled_by(256, i => i.zero_pad(64))
  progress = Map.of_pairs(List.filled_by(1_000, i => (i.zero_pad(64), Int.max_value())))
  json.encode(Upload { packs, progress, data: [1] })
}

fn main() {
  url = settings.url("URL") else panic("URL isn't set")
  var server = start()
  (ann, bo, cy) = (join(url, "ann"), join(url, "bo"), join(url, "cy"))

  autosave = json.encode(Upload { data: List.filled_by(2 << 20, i => u8(i % 251)) })
  for number in 1..=600 {
    check(play(ann, number, autosave) == 201, "no autosave is refused")
    if number == 1 {
      check(put(ann, "/slots/main/retention", rule) == 204, "the rule is set")
    }
  }

  check(await_thinning(ann, 600, Clock.monotonic() + 1m, cy) == 31, "31 autosaves are kept")

  small = one_byte_save()
  for number in 1..=most_saves { check(play(bo, number, small) == 201, "a save is accepted") }
  check(play(bo, most_saves + 1, small) == 409, "a player has at most 10,000 saves")
  check(put(bo, "/slots/main/retention", rule) == 204, "the rule is set")
  deadline = Clock.monotonic() + 1m
  _ = exec.stop(server, :kill, 0s)
  server = start()
  check(await_thinning(bo, most_saves, deadline, cy) == 59, "59 saves are kept")
  check(play(bo, most_saves + 1, small) == 201, "thinned saves stop counting")
  check(play(bo, 2, small) == 200, "a thinned save is known when it's sent again")

  check(exec.stop(server, :term, 10s) is :exited(0), "the server stops cleanly")
}
