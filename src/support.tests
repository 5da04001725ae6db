import json
import tasks
import server/scenarios { TestClient, anonymous, as_user, checkpoint }
import ./main
import ./scenes {
  Sent, add, choose, is_refused, log_in, offered, restore_for_ann, sign_up, with_server,
}

with scenarios

test "support staff see a player's history, for as long as they're staff" {
  with_server(() => {
    (ann, sam, admin) = (sign_up("ann"), sign_up("sam"), log_in("admin"))
    add(ann, Sent { id: "a" })
    add(ann, Sent { id: "b", parent: "a" })
    path = "/support/players/ann/slots"
    expect sam.get(path).status() == 403

    expect admin.put("/support/staff/sam", "").status() == 204
    expect sam.get(path).json_at("slots") == `["main"]`
    saves = sam.get("{path}/main/saves")
    expect saves.body == ann.get("/slots/main/saves").body and saves.json_at("live") == `["b"]`
    expect sam.get("/support/players/nobody/slots").status() == 404

    expect admin.delete("/support/staff/sam").status() == 204
    expect sam.get(path).status() == 403
  })
}

test "only the admin appoints staff" {
  with_server(() => {
    (ann, sam) = (sign_up("ann"), sign_up("sam"))
    expect log_in("admin").put("/support/staff/sam", "").status() == 204
    for caller in [ann, sam] { expect caller.put("/support/staff/ann", "").status() == 403 }
  })
}

test "a stranger who signs up with a colleague's address can't be made staff" {
  with_server(() => {
    admin = log_in("admin")
    expect joins_and_gets_support(admin, "sam@example.com")
    expect admin.put("/support/staff/sam@example.com", "").status() == 404
  })
}

// Ann's last save is damaged, though its counters are the highest.
fn ann_with_damage() -> TestClient {
  ann = sign_up("ann")
  add(ann, Sent { id: "old", progress: [("level", 1)] })
  add(ann, Sent { id: "good", parent: "old", format: 2, progress: [("level", 2)] })
  add(ann, Sent { id: "damaged", parent: "good", format: 2, progress: [("level", 3)] })
  ann
}

test "a restored save is offered with its old bytes, and can itself be undone" {
  with_server(() => {
    (ann, admin) = (ann_with_damage(), log_in("admin"))
    restored = restore_for_ann(admin, "good", 3)
    expect restored.text_at("parent") == "good" and restored.text_at("restore.reason") == "ticket 7"
    id = restored.text_at("id")
    expect offered(ann, "format=2") == "play {id}" and offered(ann, "format=1") == "play old"
    expect ann.get("/slots/main/saves/{id}/data?format=2").body == "bytes of good"

    undone = restore_for_ann(admin, "damaged", 4).text_at("id")
    expect offered(ann, "format=2") == "play {undone}"
    expect ann.get("/slots/main/saves/{undone}/data?format=2").body == "bytes of damaged"
  })
}

test "a device that plays on from the damaged save doesn't undo the restore" {
  with_server(() => {
    ann = ann_with_damage()
    id = restore_for_ann(log_in("admin"), "good", 3).text_at("id")
    add(ann, Sent { id: "mended", parent: id, format: 2, progress: [("level", 2)] })
    add(ann, Sent { id: "worse", parent: "damaged", format: 2, progress: [("level", 4)] })
    expect offered(ann, "format=2") == "choose mended worse"
    conflict = ann.get("/slots/main/offer?format=2")
    expect [0, 1].map(i => conflict.json_at("choices.{i}.loses.support_restore"))
      == ["false", "true"]
    expect choose(ann, "format=2", "mended", ["worse"]).text_at("save.id") == "mended"
  })
}

test "a restore needs staff, an existing save and the current history" {
  with_server(() => {
    (ann, admin) = (ann_with_damage(), log_in("admin"))
    expect restore_for_ann(ann, "good", 3).status() == 403
    expect restore_for_ann(admin, "missing", 3).status() == 404
    expect is_refused(restore_for_ann(admin, "good", 2), 409, "stale")
    expect offered(ann, "format=2") == "play damaged"
  })
}

test "a save that arrives during a restore is never set aside unseen" {
  with_server(() => {
    (ann, admin) = (ann_with_damage(), log_in("admin"))
    latest = Sent { id: "latest", parent: "damaged", format: 2, progress: [("level", 4)] }
    _ = simulate(only: [], () => tasks.map_index(2, i => {
      if i == 0 { add(ann, latest) } else { _ = restore_for_ann(admin, "good", 3) }
    }))

    expect offered(ann, "format=2").contains("latest")
  })
}

// Whether this name can be signed up with. If so, support has to be able to help its player.
fn joins_and_gets_support(admin: TestClient, name: Str) -> Bool {
  login = json.object().put("name", name).put("password", "a long password").finish()
  joined = anonymous().post("/join", login)
  if joined.status() == 400 { return false }

  player = as_user("player").with_login(joined)
  add(player, Sent { id: "a" })
  slots = "/support/players/{name.percent_encode()}/slots"
  expect admin.get(slots).body == player.get("/slots").body
  expect admin.get("{slots}/main/saves").body == player.get("/slots/main/saves").body
  restored = admin.post("{slots}/main/restore", `{"save":"a","saves_made":1,"reason":"asked"}`)
  expect offered(player, "format=1") == "play {restored.text_at("id")}"
  true
}

test "support can help a player whose name is an email address" {
  with_server(() => {
    expect joins_and_gets_support(log_in("admin"), "ann@example.com")
  })
}

// Pieces that mean something in a path or an address, or whose case a lookup may change.
const name_pieces: List<Text> = [
  "ann", "Bo", "É", "İ", "@", "@example.com", ".", "/", "%2F", "+", " ", "?", "#", "\\",
]

type Piece = Int where 0 <= it < 14
type Pieces = List<Piece> where it.size <= 4

test "support can help a player of any name that can sign up" (pieces: Pieces) {
  name = pieces.map(piece => name_pieces[piece]).join("") + each("", "@example.com")
  with_server(() => { _ = joins_and_gets_support(log_in("admin"), name) })
}

test "a restore that's repeated under its key is done once, and a large reply isn't kept" {
  with_server(() => {
    ann = sign_up("ann")
    admin = log_in("admin").with_header("idempotency-key", "the restore for ticket 7")
    add(ann, Sent { id: "a", progress: List.filled_by(1_000, i => ("quest-{i}", 1)) })
    id = restore_for_ann(admin, "a", 1).text_at("id")
    expect is_refused(restore_for_ann(admin, "a", 1), 409, "already_done")
    expect offered(ann, "format=1") == "play {id}"
  })
}

// Joins or logs in, and returns the client and the account's id.
fn enter(path: Str, name: Str) -> (TestClient, Text) {
  login = json.object().put("name", name).put("password", "a long password").finish()
  reply = anonymous().post(path, login)
  (as_user(name).with_login(reply), reply.text_at("id"))
}

test "the log has what staff did by id, and no account's name" {
  settings: List<Text> = ["ADMIN_NAME=bernadette", "ADMIN_PASSWORD=a long password"]
  scenarios.run(main.main, settings: settings, () => {
    since = checkpoint()
    (ann, ann_id) = enter("/join", "ann@example.com")
    (sam, sam_id) = enter("/join", "samantha")
    (admin, admin_id) = enter("/login", "bernadette")
    add(ann, Sent { id: "autosave" })

    (slots, role) = ("/support/players/ann@example.com/slots", "/support/staff/samantha")
    restore = `{"save":"autosave","saves_made":1,"reason":"ann@example.com asked"}`
    expect admin.put(role, "").status() == 204
    expect sam.get("{slots}/main/saves").status() == 200
    expect sam.post("{slots}/main/restore", restore).status() == 201

    // A refusal logs no name either, and isn't logged as done.
    expect is_refused(sam.post("{slots}/main/restore", restore), 409, "stale")
    expect sam.post("{slots}/main/restore", `{"samantha":1}`).status() == 400
    expect sam.delete("/support/staff/bernadette").status() == 403
    expect ann.put(role, "").status() == 403 and anonymous().get(slots).status() == 401
    expect admin.put("/support/staff/ann@example.com", "").status() == 404
    expect anonymous().post("/login", "name=samantha&password=a+bad+guess", :form).status() == 401

    expect admin.delete(role).status() == 204
    expect ann.delete("/me").status() == 204
    scenarios.wait(1m)

    lines = since.log_lines()
    for name in ["example", "samantha", "bernadette"] {
      expect not lines.any(line => line.contains(name))
    }

    expect lines.any(
      line => line.contains("PUT") and line.contains("main") and line.contains("autosave")
    )

    done = lines.filter(line => line.contains(" restored ") or line.contains(" set the role "))
    expect done.size == 3
    expect done[0].ends_with("{admin_id} set the role of {sam_id} to 1")
    expect done[1].ends_with("{sam_id} restored a save of {ann_id} in slot main")
    expect done[2].ends_with("{admin_id} set the role of {sam_id} to 0")
  })
}
