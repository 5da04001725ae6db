// Fills a player's quota on the built server, first by saves and then by bytes, and frees it by
// deleting a slot. It starts in an empty folder, with the program's path in PROGRAM and its address
// in URL. slow/quota.sh sets LARGEST_ROWS.
import exec
import json { Json }
import settings
import tasks
import web

data Joined is Json { token: Text }

data Upload is Json {
  device: Text = "pc",
  format: Int = 1,
  packs: List<Text> = [],
  progress: Map<Text, Int> = Map(),
  data: List<u8>,
}

const most_saves = 10_000
const largest_save = 16 << 20
const slots_to_fill = 64

fn check(holds: Bool, what: Str) {
  if not holds { panic("expected that {what}") }
}

// Starts the server, and waits until it says that it's ready.
fn start() -> exec.Child {
  program = settings.program("PROGRAM") else panic("PROGRAM isn't set")
  options = exec.Start { output: :pipe, error: :inherit, overrides: exec.any_environment() }
  :started(server) = exec.start(program, options) else panic("the server didn't start")
  check(Exec.stream(server, :output)?.next() is not none, "the server starts")
  server
}

fn upload(api: web.Client, slot: Str, id: Str, body: Str) -> u16? {
  request = web.Request { method: "PUT", body: :bytes("application/json", body.bytes) }
  api.send("/slots/{slot}/saves/{id}", request).status()
}

// Returns when the slot's saves have to have stopped counting.
fn delete_slot(api: web.Client, slot: Str, saves_made: Int) -> MonotonicTime {
  _ = api.request("/slots/{slot}?format=2&saves_made={saves_made}", web.Request {
    method: "DELETE",
  })

  Clock.monotonic() + 1m
}

fn upload_by(deadline: MonotonicTime, api: web.Client, slot: Str, body: Str) {
  loop {
    sent_at = Clock.monotonic()
    status = upload(api, slot, "a", body)
    check(status is not none, "clearing a slot leaves time for an upload")
    if status == 201 { return }

    check(status is some(403 | 409) and sent_at < deadline, "the quota is freed within a minute")
    _ = tasks.sleep(500ms)
  }
}

// A save with the most packs and counters has the largest row, which takes longest to clear.
fn one_byte_save() -> Text {
  if not settings.has("LARGEST_ROWS") { return json.encode(Upload { data: [1] }) }

  packs = List.filled_by(256, i => i.zero_pad(64))
  progress = Map.of_pairs(List.filled_by(1_000, i => (i.zero_pad(64), Int.max_value())))
  json.encode(Upload { packs, progress, data: [1] })
}

fn main() {
  url = settings.url("URL") else panic("URL isn't set")
  var api = web.Client { site: web.site(url) }, server = start()
  token = api.post_json<Joined>("/join", `{"name":"ann","password":"a long password"}`).token
  api.auth = web.bearer_from_secret(copy token, url)

  small = one_byte_save()
  for i in 0..most_saves {
    check(upload(api, "long", "s{i}", small) == 201, "a save is accepted")
  }

  check(upload(api, "other", "a", small) == 409, "a player has at most 10,000 saves")
  deadline = delete_slot(api, "long", most_saves)
  _ = exec.stop(server, :kill, 0s)
  server = start()
  check(
    json.parse(api.get("/slots").body).at("slots").items().count() == 0,
    "the slot stays deleted",
  )

  // These take exactly 1 GiB, so the last one fits only once every save of that slot is cleared.
  contents = List.filled_by(largest_save, i => u8(i % 251))
  largest = json.encode(Upload { data: contents })
  for i in 0..slots_to_fill { upload_by(deadline, api, "slot-{i}", largest) }

  check(upload(api, "extra", "a", largest) == 403, "a player has at most 1 GiB")
  upload_by(delete_slot(api, "slot-0", 1), api, "extra", largest)
  for i in 1..slots_to_fill {
    download = api.get("/slots/slot-{i}/saves/a/data?format=1")
    check(download.body == contents, "the other slots are as they were")
  }

  check(exec.stop(server, :term, 10s) is :exited(0), "the server stops cleanly")
}
