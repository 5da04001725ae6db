// Runs the built server on real sockets and files, with the largest save and the largest conflict
// that its limits allow. It starts in an empty folder, with the program's path in PROGRAM and its
// address in URL.
import exec
import json { Json }
import settings
import web

data Login is Json { name: Text, password: Text }
data Joined is Json { token: Text }

data Upload is Json {
  device: Text,
  format: Int,
  packs: List<Text>,
  progress: Map<Text, Int>,
  data: List<u8>,
}

const largest_save = 16 << 20
const most_branches = 100

fn check(holds: Bool, what: Str) {
  if not holds { panic("expected that {what}") }
}

// Starts the server, and waits until it says that it's ready.
fn start() -> exec.Child {
  program = settings.program("PROGRAM") else panic("PROGRAM isn't set")
  options = exec.Start { output: :pipe, error: :inherit, overrides: exec.any_environment() }
  :started(server) = exec.start(program, options) else panic("the server didn't start")
  check(Exec.stream(server, :output)?.next() is not none, "the server starts")
  server
}

fn longest_label(number: Int) -> Text { number.zero_pad(64) }

fn all_packs() -> List<Text> { List.filled_by(256, i => longest_label(i)) }

fn with_device(path: Url) -> Url {
  var address = path.add_query_param("format", "1")
  for pack in all_packs() { address = address.add_query_param("pack", pack) }
  address
}

// Each branch has 1,000 counters, and is ahead of each other branch in some of them.
fn upload(api: web.Client, branch: Int, take data: List<u8>) {
  var progress = Map<Text, Int>()
  for i in 0..1_000 {
    count = if i % 2 == 0 { branch } else { Int.max_value() - branch }
    progress[longest_label(branch % 2 * 1_000 + i)] = count
  }

  body = json.encode(Upload { device: "pc", format: 1, packs: all_packs(), progress, data })
  request = web.Request { method: "PUT", body: :bytes("application/json", body.bytes) }
  _ = api.request("/slots/main/saves/s{branch}", request)
}

fn main() {
  url = settings.url("URL") else panic("URL isn't set")
  var api = web.Client { site: web.site(url) }, server = start()
  login = Login { name: "ann", password: "a long password" }
  token = api.post_json<Joined>("/join", json.encode(login)).token
  api.auth = web.bearer_from_secret(copy token, url)

  largest = List.filled_by(largest_save, i => u8(i % 251))
  upload(api, 0, largest)
  for branch in 1..most_branches { upload(api, branch, [1]) }

  _ = exec.stop(server, :kill, 0s)
  server = start()
  download = api.get(with_device("/slots/main/saves/s0/data"))
  check(download.body == largest, "the largest save survives a kill")

  offer = api.request(with_device("/slots/main/offer"), web.Request { max_body: 64 << 20 })
  choices = json.parse(offer.body).at("choices").items().count()
  check(choices == most_branches, "every branch is a choice")

  others = List.filled_by(most_branches - 1, i => "s{i + 1}")
  choice = json.object().put("keep", "s0").put("give_up", others).finish()
  settled = api.post(with_device("/slots/main/choice"), :bytes("application/json", choice.bytes))
  check(json.parse(settled.body).at("save").at("id").text() == "s0", "the chosen save is offered")

  check(exec.stop(server, :term, 10s) is :exited(0), "the server stops cleanly")
}
