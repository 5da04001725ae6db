// Tests of every route at once: that players are kept apart, and that no request breaks a rule.
import json
import server/access_test { Customer }
import server/request_search
import server/scenarios { anonymous, wait }
import server/two_worlds
import ./scenes { Sent, add, delete_slot, log_in, sign_up, upload, with_server }

// The tests find each route by themselves, and copy the requests that this makes.
fn set_up_customer(name: Str) -> Customer {
  player = sign_up(name)

  // Every player sends the same bytes. Otherwise one who uploads a copy of another's request gets
  // the same hash back, which the test would take for a leak.
  sent = Sent {
    slot: "{name}-slot",
    id: "{name}-first",
    device: "{name} phone",
    packs: ["autumn", "winter"],
    contents: "bytes",
  }

  add(player, sent)
  for i in 0..3 {
    progress: List<(Text, Int)> = [("level", 1), ("quest-{i}", 1)]
    add(player, Sent { ..sent, id: "{name}-{i}", parent: sent.id, progress })
  }

  (slot, device) = ("/slots/{sent.slot}", "format=1&oldest_format=1&pack=autumn&pack=winter")
  expect player.get("{slot}/saves/{sent.id}/data?{device}").status() == 200
  expect player.get("{slot}/offer?{device}").text_at("action") == "choose"
  choice = json.object().put("keep", "{name}-0").put("give_up", ["{name}-1", "{name}-2"]).finish()
  expect player.post("{slot}/choice?{device}", choice).status() == 200

  expect player.delete("{slot}/saves/{name}-2").status() == 204

  expect player.delete("{slot}/saves/{sent.id}/pin").status() == 204
  expect player.put("{slot}/saves/{sent.id}/pin", "").status() == 204

  expect player.put("{slot}/retention", `{"recent":9,"every":2,"checkpoints":1}`).status() == 204

  add(player, Sent { ..sent, slot: "{name}-old" })
  expect player.delete("/slots/{name}-old/retention").status() == 204
  expect player.delete("/slots/{name}-old?{device}&saves_made=1").status() == 204

  admin = log_in("admin")
  restore = json.object().put("save", sent.id).put("saves_made", 4).put("reason", "{name} asked")
  expect admin.post("/support/players/{name}{slot}/restore", restore.finish()).status() == 201
  Customer { people: [player], staff: [admin], staff_only: ["/support/*"] }
}

test "each route keeps players apart" with scenarios {
  set_time_limit(5m)
  access_test.run(with_server, set_up_customer)
}

test "no sequence of requests breaks a rule" (seed: request_search.Seed) with scenarios {
  set_time_limit(5m)
  request_search.run(with_server, seed, set_up_customer)
}

test "nobody else can tell that Ann has a save" with scenarios {
  set_time_limit(5m)
  two_worlds.run(with_server, worlds => {
    (ann, bo) = (set_up_customer("ann").people[0], set_up_customer("bo").people[0])
    _ = worlds.secretly(owner: ann, outsiders: [bo, anonymous()], () => upload(ann, Sent {
      id: "a",
    }))
  })
}

test "nobody else can tell which ids Ann has used or deleted" with scenarios {
  set_time_limit(5m)
  two_worlds.run(with_server, worlds => {
    (ann, bo) = (set_up_customer("ann").people[0], set_up_customer("bo").people[0])
    add(ann, Sent { id: "a", contents: "Ann's bytes" })
    _ = worlds.secretly(owner: ann, outsiders: [bo], () => {
      add(ann, Sent { id: "b", parent: "a", format: 2 })
      ann.delete("/slots/main/saves/a")
    })

    _ = upload(bo, Sent { id: "c", parent: "b" })
    _ = bo.delete("/slots/main/saves/b")
    for id in ["a", "b"] { _ = upload(bo, Sent { id }) }
  })
}

test "nobody else can tell that Ann has deleted a slot" with scenarios {
  set_time_limit(5m)
  two_worlds.run(with_server, worlds => {
    (ann, bo) = (set_up_customer("ann").people[0], set_up_customer("bo").people[0])
    add(ann, Sent { id: "a", contents: "Ann's bytes" })
    _ = worlds.secretly(owner: ann, outsiders: [bo], () => delete_slot(ann, "format=1", 1))
    _ = delete_slot(bo, "format=1", 1)
    _ = upload(bo, Sent { id: "a" })
  })
}

test "nobody else can tell that Ann's saves are pinned or thinned" with scenarios {
  set_time_limit(5m)
  two_worlds.run(with_server, worlds => {
    (ann, bo) = (sign_up("ann"), sign_up("bo"))
    for id in ["a", "b", "c"] { add(ann, Sent { id, contents: "Ann's bytes" }) }
    _ = worlds.secretly(owner: ann, outsiders: [bo], () => {
      expect scenes.pin(ann, "a") == 204
      ann.put("/slots/main/retention", scenes.tight_rule)
    })

    wait(1m)
    _ = upload(bo, Sent { id: "d", parent: "b" })
    for id in ["a", "b"] { _ = upload(bo, Sent { id }) }
    _ = bo.get("/slots/main/saves")
    _ = scenes.choose(bo, "format=1", "a", ["b"])
  })
}
