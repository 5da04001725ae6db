// What the tests of the routes share. They run the real server on a simulated network, disk and
// clock.
import codec
import json { Json }
import server/scenarios { Reply, TestClient, anonymous, as_user }
import ./main

// Runs a scene on a new server, where `log_in("admin")` works.
pub fn with_server(scene: fn()) {
  scenarios.run(main.main, settings: ["ADMIN_NAME=admin", "ADMIN_PASSWORD=admin password"], scene)
}

pub fn sign_up(name: Str) -> TestClient {
  as_user(name).with_login(anonymous().post("/join", "name={name}&password={name}+password", :form))
}

pub fn log_in(name: Str) -> TestClient {
  as_user(name)
    .with_login(anonymous().post("/login", "name={name}&password={name}+password", :form))
}

// A save as a device sends it. Unless it has `contents`, its bytes are "bytes of " and its id.
pub data Sent {
  id: Text,
  parent: Text? = none,
  device: Text = "phone",
  format: Int = 1,
  packs: List<Text> = [],
  progress: List<(Text, Int)> = [],
  slot: Text = "main",
  contents: Text? = none,
}

pub fn upload(player: TestClient, sent: Sent) -> Reply {
  body = json.object()
    .put("parent", sent.parent)
    .put("device", sent.device)
    .put("format", sent.format)
    .put("packs", sent.packs)
    .put("progress", Map.of_pairs(sent.progress))
    .put("data", codec.base64(sent.contents else "bytes of {sent.id}"))
    .finish()

  player.put("/slots/{sent.slot}/saves/{sent.id}", body)
}

// Uploads a save that has to be accepted.
pub fn add(player: TestClient, sent: Sent) { expect upload(player, sent).status() == 201 }

pub fn choose(player: TestClient, device: Str, keep: Str, give_up: List<Text>) -> Reply {
  body = json.object().put("keep", keep).put("give_up", give_up).finish()
  player.post("/slots/main/choice?{device}", body)
}

pub fn delete_slot(player: TestClient, device: Str, saves_made: Int) -> Reply {
  player.delete("/slots/main?{device}&saves_made={saves_made}")
}

// Restores a save in Ann's slot "main".
pub fn restore_for_ann(staff: TestClient, save: Str, saves_made: Int) -> Reply {
  body = json.object().put("save", save).put("saves_made", saves_made).put("reason", "ticket 7")
  staff.post("/support/players/ann/slots/main/restore", body.finish())
}

pub fn is_refused(reply: Reply, status: Int, code: Str) -> Bool {
  reply.status() == status and reply.text_at("error") == code
}

// What a device is offered in the slot "main", as in "play a" or "choose a b". The ids are sorted.
pub fn offered(player: TestClient, device: Str) -> Text {
  reply = player.get("/slots/main/offer?{device}")
  ([reply.text_at("action")] + ids_in(reply)).join(" ")
}

// The sorted ids of the saves in an offer.
pub fn ids_in(reply: Reply) -> List<Text> {
  var ids = List.filled_by(reply.int_at("choices.size"), i => reply.text_at("choices.{i}.save.id"))
  if reply.json_at("save") != "null" { ids.push(reply.text_at("save.id")) }
  ids.sorted()
}

// The two devices that most scenes use, as they describe themselves in a query.
pub const console = "format=1"
pub const phone = "format=2&pack=winter"

// Three devices that have format 1.
pub const autumn_only = "format=1&pack=autumn"
pub const winter_only = "format=1&pack=winter"
pub const both_packs = "format=1&pack=autumn&pack=winter"

// A save that's made on the console.
pub fn at_level(id: Str, level: Int, parent: Text? = none, stars: Int = 0) -> Sent {
  Sent { id, parent, progress: [("level", level), ("stars", stars)] }
}

// The same save, made on the phone.
pub fn on_phone(sent: Sent) -> Sent { Sent { ..sent, format: 2, packs: ["winter"] } }

// Each week adds a pack and a level.
pub fn week(n: Int) -> Sent {
  Sent {
    id: "w{n}",
    parent: if n == 0 { none } else { "w{n - 1}" },
    packs: List.filled_by(n, i => "p{i + 1}"),
    progress: [("level", n)],
  }
}

// A week's save, at levels that leave room for an old console's in between.
pub fn long_week(n: Int) -> Sent { Sent { ..week(n), progress: [("level", 10 * n + 10)] } }

// Uploads saves such as s1, s2 and so on, each at that level and the child of the one before.
pub fn play_on(player: TestClient, first: Int, last: Int, prefix: Str = "s") {
  for level in first..=last {
    parent = if level == 1 { none } else { "{prefix}{level - 1}" }
    add(player, at_level("{prefix}{level}", level, parent))
  }
}

// The ids of the live saves in the slot "main", in the order that the server lists them.
pub fn live_ids(player: TestClient) -> List<Text> {
  json.decode<List<Text>>(player.get("/slots/main/saves?limit=1").json_at("live"))
}

// The history of the slot "main" with each save's `kept_for`, as in "b(live recent) a()".
pub fn kept(player: TestClient) -> Text {
  reply = player.get("/slots/main/saves?limit=200")
  saves = List.filled_by(reply.int_at("saves.size"), i => {
    reasons = json.decode<List<Text>>(reply.json_at("saves.{i}.kept_for"))
    "{reply.text_at("saves.{i}.id")}({reasons.join(" ")})"
  })

  saves.join(" ")
}

pub fn let_thinning_finish() { scenarios.wait(1m) }

// What `kept` shows once thinning has finished.
pub fn left(player: TestClient) -> Text {
  let_thinning_finish()
  kept(player)
}

pub fn pin(player: TestClient, id: Str) -> Int {
  player.put("/slots/main/saves/{id}/pin", "").status()
}

pub fn unpin(player: TestClient, id: Str) -> Int {
  player.delete("/slots/main/saves/{id}/pin").status()
}

pub const tight_rule = `{"recent":1,"every":1,"checkpoints":0}`

pub fn send_rule(player: TestClient, rule: Str) -> Int {
  player.put("/slots/main/retention", rule).status()
}

pub fn remove_rule(player: TestClient) -> Int { player.delete("/slots/main/retention").status() }
