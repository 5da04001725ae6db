// Tests of the whole server: uploads, crashes, and keeping players apart.
import json
import tasks
import server/access_test { Customer }
import server/request_search
import server/scenarios { anonymous, day, kill, start, wait }
import server/two_worlds
import ./scenes { Sent, add, delete_slot, is_refused, log_in, sign_up, upload, with_server }

test "a save that's sent again is stored once, even across a crash" with scenarios {
  with_server(() => {
    ann = sign_up("ann")
    sent = Sent { id: "a", packs: ["winter"], progress: [("level", 3)] }
    first = upload(ann, sent)
    expect first.status() == 201 and first.int_at("progress.level") == 3
    expect first.int_at("size") == "bytes of a".size

    kill()
    start([])
    again = upload(ann, sent)
    expect again.status() == 200 and again.body == first.body
  })
}

test "a save can't be overwritten" with scenarios {
  with_server(() => {
    ann = sign_up("ann")
    add(ann, Sent { id: "a" })
    expect is_refused(upload(ann, Sent { id: "a", format: 2 }), 409, "id_taken")
    expect is_refused(upload(ann, Sent { id: "a", contents: "other bytes" }), 409, "id_taken")
  })
}

test "a save's parent has to be in the same player's slot" with scenarios {
  with_server(() => {
    (ann, bo) = (sign_up("ann"), sign_up("bo"))
    add(ann, Sent { id: "a" })
    child = Sent { id: "b", parent: "a" }
    expect is_refused(upload(bo, child), 409, "unknown_parent")
    expect is_refused(upload(ann, Sent { ..child, slot: "other" }), 409, "unknown_parent")
    expect is_refused(upload(ann, Sent { id: "b", parent: "b" }), 409, "unknown_parent")
    add(ann, child)
  })
}

test "a malformed save is refused" with scenarios {
  with_server(() => {
    ann = sign_up("ann")
    good = `{"device":"pc","format":1,"packs":[],"progress":{"level":2},"data":"AA=="}`
    mistakes = [
      (`"format":1`, `"format":-1`),
      (`"packs":[],`, ""),
      (`"packs":[]`, `"packs":[""]`),
      (`"level":2`, `"level":-2`),
      (`"level":2`, `"level":2.5`),
      (`"level":2`, `"level":2,"level":1`),
      ("AA==", ""),
      ("AA==", "not base64"),
    ]

    for (right, wrong) in mistakes {
      expect ann.put("/slots/main/saves/a", good.replace(right, wrong)).status() == 400
    }

    expect ann.put("/slots/main/saves/a%20b", good).status() == 404
    expect ann.put("/slots/main/saves/a", good).status() == 201
  })
}

test "whatever fails, an acknowledged save is kept" with scenarios {
  with_server(() => {
    ann = sign_up("ann")
    replies = simulate(() => tasks.map_index(2, i => upload(ann, Sent { id: "save-{i}" })))
    for i, reply in replies {
      status = upload(ann, Sent { id: "save-{i}" }).status()
      expect status == 200 or (status == 201 and reply.end is not :status(201))
    }
  })
}

// The next tests find each route by themselves, and copy the requests that this makes.
fn set_up_customer(name: Str) -> Customer {
  player = sign_up(name)

  // Every player sends the same bytes. Otherwise one who uploads a copy of another's request gets
  // the same hash back, which the test would take for a leak.
  sent = Sent {
    slot: "{name}-slot",
    id: "{name}-first",
    device: "{name} phone",
    packs: ["autumn", "winter"],
    contents: "bytes",
  }

  add(player, sent)
  for i in 0..3 {
    progress: List<(Text, Int)> = [("level", 1), ("quest-{i}", 1)]
    add(player, Sent { ..sent, id: "{name}-{i}", parent: sent.id, progress })
  }

  (slot, device) = ("/slots/{sent.slot}", "format=1&oldest_format=1&pack=autumn&pack=winter")
  expect player.get("{slot}/saves/{sent.id}/data?{device}").status() == 200
  expect player.get("{slot}/offer?{device}").text_at("action") == "choose"
  choice = json.object().put("keep", "{name}-0").put("give_up", ["{name}-1", "{name}-2"]).finish()
  expect player.post("{slot}/choice?{device}", choice).status() == 200

  expect player.delete("{slot}/saves/{name}-2").status() == 204

  expect player.delete("{slot}/saves/{sent.id}/pin").status() == 204
  expect player.put("{slot}/saves/{sent.id}/pin", "").status() == 204

  expect player.put("{slot}/retention", `{"recent":9,"every":2,"checkpoints":1}`).status() == 204

  add(player, Sent { ..sent, slot: "{name}-old" })
  expect player.delete("/slots/{name}-old/retention").status() == 204
  expect player.delete("/slots/{name}-old?{device}&saves_made=1").status() == 204

  admin = log_in("admin")
  restore = json.object().put("save", sent.id).put("saves_made", 4).put("reason", "{name} asked")
  expect admin.post("/support/players/{name}{slot}/restore", restore.finish()).status() == 201
  Customer { people: [player], staff: [admin], staff_only: ["/support/*"] }
}

test "each route keeps players apart" with scenarios {
  set_time_limit(5m)
  access_test.run(with_server, set_up_customer)
}

test "no sequence of requests breaks a rule" (seed: request_search.Seed) with scenarios {
  set_time_limit(5m)
  request_search.run(with_server, seed, set_up_customer)
}

test "nobody else can tell that Ann has a save" with scenarios {
  set_time_limit(5m)
  two_worlds.run(with_server, worlds => {
    (ann, bo) = (set_up_customer("ann").people[0], set_up_customer("bo").people[0])
    _ = worlds.secretly(owner: ann, outsiders: [bo, anonymous()], () => upload(ann, Sent {
      id: "a",
    }))
  })
}

test "nobody else can tell which ids Ann has used or deleted" with scenarios {
  set_time_limit(5m)
  two_worlds.run(with_server, worlds => {
    (ann, bo) = (set_up_customer("ann").people[0], set_up_customer("bo").people[0])
    add(ann, Sent { id: "a", contents: "Ann's bytes" })
    _ = worlds.secretly(owner: ann, outsiders: [bo], () => {
      add(ann, Sent { id: "b", parent: "a", format: 2 })
      ann.delete("/slots/main/saves/a")
    })

    _ = upload(bo, Sent { id: "c", parent: "b" })
    _ = bo.delete("/slots/main/saves/b")
    for id in ["a", "b"] { _ = upload(bo, Sent { id }) }
  })
}

test "nobody else can tell that Ann has deleted a slot" with scenarios {
  set_time_limit(5m)
  two_worlds.run(with_server, worlds => {
    (ann, bo) = (set_up_customer("ann").people[0], set_up_customer("bo").people[0])
    add(ann, Sent { id: "a", contents: "Ann's bytes" })
    _ = worlds.secretly(owner: ann, outsiders: [bo], () => delete_slot(ann, "format=1", 1))
    _ = delete_slot(bo, "format=1", 1)
    _ = upload(bo, Sent { id: "a" })
  })
}

test "nobody else can tell that Ann's saves are pinned or thinned" with scenarios {
  set_time_limit(5m)
  two_worlds.run(with_server, worlds => {
    (ann, bo) = (sign_up("ann"), sign_up("bo"))
    for id in ["a", "b", "c"] { add(ann, Sent { id, contents: "Ann's bytes" }) }
    _ = worlds.secretly(owner: ann, outsiders: [bo], () => {
      expect scenes.pin(ann, "a") == 204
      ann.put("/slots/main/retention", scenes.tight_rule)
    })

    wait(1m)
    _ = upload(bo, Sent { id: "d", parent: "b" })
    for id in ["a", "b"] { _ = upload(bo, Sent { id }) }
    _ = bo.get("/slots/main/saves")
    _ = scenes.choose(bo, "format=1", "a", ["b"])
  })
}

test "an old session needs the password to delete the account" with scenarios {
  with_server(() => {
    ann = sign_up("ann")
    wait(day)
    expect ann.delete("/me").status() == 403
    expect ann.call("DELETE", "/me", `{"password":"ann password"}`).status() == 204
  })
}
