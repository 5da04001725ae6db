// Tests of rules, pins and the `kept_for` that they show up in, in slots that aren't thinned.
import server/scenarios { TestClient }
import ./scenes {
  Sent, add, at_level, choose, delete_slot, kept, log_in, on_phone, phone, pin, remove_rule,
  restore_for_ann, send_rule, sign_up, tight_rule, unpin, upload, with_server,
}

with scenarios

test "a listed save is as its upload's reply showed it, with its reasons" {
  with_server(() => {
    ann = sign_up("ann")
    shown = upload(ann, at_level("a", 1)).body
    expect ann.get("/slots/main/saves").json_at("saves.0")
      == shown.trim_suffix("}") + `,"kept_for":["live"]}`
  })
}

test "a save is from before an update once it has had a child with other needs" {
  with_server(() => {
    ann = sign_up("ann")
    first = Sent { id: "a", format: 2, packs: ["autumn", "winter"] }
    add(ann, first)
    add(ann, Sent { ..first, id: "b", parent: "a", packs: ["winter", "autumn"] })
    add(ann, Sent { ..first, id: "c", parent: "b" })
    expect kept(ann) == "c(live) b() a()"

    child = Sent { ..first, id: "x", parent: "a" }
    add(
      ann,
      each(
        Sent { ..child, format: 1 },
        Sent { ..child, format: 3 },
        Sent { ..child, packs: ["winter"] },
      ),
    )
    expect kept(ann) == "x(live) c(live) b() a(before_update)"

    add(ann, Sent { id: "n", format: 4 })
    expect ann.delete("/slots/main/saves/x").status() == 204
    expect kept(ann) == "n(live) c(live) b() a(before_update)"
  })
}

test "a choice sets aside each save that it takes out of the live ones, shown or not" {
  with_server(() => {
    ann = sign_up("ann")
    add(ann, at_level("a", 1, stars: 1))
    add(ann, on_phone(at_level("b", 2, stars: 1)))
    add(ann, on_phone(at_level("c", 3)))
    add(ann, Sent { id: "new", format: 3 })
    expect choose(ann, phone, "c", ["b"]).status() == 200
    expect kept(ann) == "new(live) c(live) b(set_aside) a(set_aside)"
  })
}

test "a restore sets aside the live saves, but for an older version's that stays live" {
  with_server(() => {
    (ann, admin) = (sign_up("ann"), log_in("admin"))
    add(ann, at_level("a", 1))
    add(ann, on_phone(at_level("b", 2, "a")))
    add(ann, on_phone(at_level("c", 3, "b")))
    first = restore_for_ann(admin, "b", 3).text_at("id")
    expect kept(ann) == "{first}(live restore) c(set_aside) b() a(live before_update)"

    // The mark stays when a save comes back.
    second = restore_for_ann(admin, "a", 4).text_at("id")
    third = restore_for_ann(admin, "b", 5).text_at("id")
    expect kept(ann)
      == "{third}(live restore) {second}(set_aside restore) {first}(set_aside restore) "
        + "c(set_aside) b() a(live before_update set_aside)"
    expect admin.get("/support/players/ann/slots/main/saves").body
      == ann.get("/slots/main/saves").body
  })
}

test "a deleted save that's sent again starts with no marks" {
  with_server(() => {
    ann = sign_up("ann")
    given_up = at_level("a", 1, stars: 1)
    add(ann, given_up)
    add(ann, on_phone(at_level("b", 2, "a")))
    expect choose(ann, phone, "b", ["a"]).status() == 200
    expect pin(ann, "a") == 204
    expect kept(ann) == "b(live) a(before_update set_aside pinned)"

    is_whole_slot = each(false, true)
    deletion = if is_whole_slot {
      delete_slot(ann, "format=3", 2)
    } else {
      ann.delete("/slots/main/saves/a")
    }

    expect deletion.status() == 204
    add(ann, given_up)
    expect kept(ann) == if is_whole_slot { "a()" } else { "a() b(live)" }
  })
}

test "only its player pins a save, as often as they like" {
  with_server(() => {
    ann = sign_up("ann")
    expect pin(ann, "a") == 404
    add(ann, at_level("a", 1))
    expect pin(ann, "b") == 404 and unpin(ann, "b") == 404 and unpin(ann, "a") == 204

    expect pin(ann, "a") == 204 and pin(ann, "a") == 204
    for other in [sign_up("bo"), log_in("admin")] {
      expect pin(other, "a") == 404 and unpin(other, "a") == 404
    }

    expect kept(ann) == "a(live pinned)"
    expect unpin(ann, "a") == 204 and unpin(ann, "a") == 204
    expect kept(ann) == "a(live)" and ann.get("/slots/main/saves").int_at("saves_made") == 1
  })
}

test "a pin and a save's other marks leave each other alone" {
  with_server(() => {
    ann = sign_up("ann")
    add(ann, at_level("a", 1, stars: 1))
    add(ann, at_level("b", 2))
    expect pin(ann, "a") == 204
    expect choose(ann, "format=1", "b", ["a"]).status() == 200
    expect kept(ann) == "b(live) a(set_aside pinned)"
    expect unpin(ann, "a") == 204 and kept(ann) == "b(live) a(set_aside)"
  })
}

fn rule_of(player: TestClient) -> Text { player.get("/slots/main/saves").json_at("retention") }

test "only its player sets, replaces and removes a slot's rule" {
  with_server(() => {
    (ann, admin) = (sign_up("ann"), log_in("admin"))
    expect send_rule(ann, tight_rule) == 404 and remove_rule(ann) == 404
    add(ann, at_level("a", 1))
    add(ann, Sent { id: "a", slot: "main2" })
    expect remove_rule(ann) == 204 and rule_of(ann) == "null"

    widest = `{"recent":1000,"every":10000,"checkpoints":1000}`
    for rule in [widest, tight_rule, tight_rule] {
      expect send_rule(ann, rule) == 204 and rule_of(ann) == rule
    }

    for other in [sign_up("bo"), admin] {
      expect send_rule(other, widest) == 404 and remove_rule(other) == 404
    }

    expect admin.get("/support/players/ann/slots/main/saves").json_at("retention") == tight_rule
    expect kept(ann) == "a(live recent)" and ann.get("/slots/main/saves").int_at("saves_made") == 1
    expect ann.get("/slots/main2/saves").json_at("retention") == "null"
    expect remove_rule(ann) == 204 and rule_of(ann) == "null" and kept(ann) == "a(live)"
  })
}

test "a malformed rule is refused, before the slot is looked for" {
  with_server(() => {
    ann = sign_up("ann")
    mistakes = [
      (`"recent":1`, `"recent":0`),
      (`"recent":1`, `"recent":1001`),
      (`"recent":1`, `"recent":1.5`),
      (`"recent":1`, `"recent":"1"`),
      (`"recent":1`, `"recent":null`),
      (`"recent":1`, `"recent":1,"recent":2`),
      (`"recent":1`, `"recent":1,"days":2`),
      (`"recent":1,`, ""),
      (`"every":1`, `"every":0`),
      (`"every":1`, `"every":10001`),
      (`"every":1`, `"interval":1`),
      (`"every":1,`, ""),
      (`"checkpoints":0`, `"checkpoints":-1`),
      (`"checkpoints":0`, `"checkpoints":1001`),
      (`,"checkpoints":0`, ""),
      (tight_rule, "null"),
      (tight_rule, "[1,1,0]"),
      (tight_rule, ""),
    ]

    for (right, wrong) in mistakes {
      expect send_rule(ann, tight_rule.replace(right, wrong)) == 400
    }
  })
}

test "a slot's rule goes with the slot" {
  with_server(() => {
    ann = sign_up("ann")
    add(ann, at_level("a", 1))
    expect send_rule(ann, tight_rule) == 204 and delete_slot(ann, "format=1", 1).status() == 204
    expect send_rule(ann, tight_rule) == 404 and remove_rule(ann) == 404 and pin(ann, "a") == 404
    add(ann, at_level("n", 0))
    expect rule_of(ann) == "null"
  })
}
