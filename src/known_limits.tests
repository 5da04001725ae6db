// What happens in the cases under "Known limits" in README.md.
import server/scenarios { TestClient }
import ./scenes {
  Sent, add, at_level, autumn_only, choose, console, delete_slot, is_refused, log_in, long_week,
  offered, remove_rule, restore_for_ann, send_rule, sign_up, tight_rule, upload, winter_only,
  with_server,
}

with scenarios

fn ann_who_dropped_a_pack(format: Int) -> TestClient {
  ann = sign_up("ann")
  add(ann, Sent { ..at_level("a", 1), packs: ["autumn"] })
  add(ann, Sent { ..at_level("b", 2, "a"), format, packs: ["winter"] })
  expect offered(ann, "format={format}&pack=winter") == "play b"
  expect offered(ann, autumn_only) == "play a"
  ann
}

test "a save whose pack was dropped without a new format can't be deleted, or come back" {
  with_server(() => {
    ann = ann_who_dropped_a_pack(format: 1)
    expect is_refused(delete_slot(ann, winter_only, 2), 409, "cannot_open")
    expect is_refused(ann.delete("/slots/main/saves/a"), 409, "still_needed")

    expect restore_for_ann(log_in("admin"), "b", 2).status() == 201
    expect offered(ann, autumn_only) == "update"
  })
}

test "a save whose pack was dropped along with its format comes back, and can be deleted" {
  with_server(() => {
    ann = ann_who_dropped_a_pack(format: 2)
    expect restore_for_ann(log_in("admin"), "b", 2).status() == 201
    expect offered(ann, autumn_only) == "play a"

    expect ann.delete(each("/slots/main/saves/a", "/slots/main?format=2&pack=winter&saves_made=3"))
        .status()
      == 204
  })
}

test "a game that drops a counter each season, or a pack without a new format, fills its slot" {
  with_server(() => {
    ann = sign_up("ann")
    drops = each("counter", "pack", "pack with its format")
    for n in 1..=101 {
      sent = at_level("s{n}", n, if n == 1 { none } else { "s{n - 1}" })
      reply = upload(ann, match drops {
        "counter" => Sent { ..sent, format: n, progress: [("season-{n}", 1)] }
        "pack" => Sent { ..sent, packs: ["season-{n}"] }
        else => Sent { ..sent, format: n, packs: ["season-{n}"] }
      })

      is_full = n == 101 and drops != "pack with its format"
      expect if is_full {
        is_refused(reply, 409, "too_many_branches")
      } else {
        reply.status() == 201
      }
    }
  })
}

test "a deleted game that's played further takes the place of a new one in the same slot" {
  with_server(() => {
    ann = sign_up("ann")
    add(ann, at_level("a", 50))
    expect delete_slot(ann, console, 1).status() == 204
    add(ann, at_level("n", 3))
    expect is_refused(upload(ann, at_level("b", 51, "a")), 409, "unknown_parent")

    add(ann, at_level("a", 50))
    expect offered(ann, console) == "play n"
    add(ann, at_level("b", 51, "a"))
    expect offered(ann, console) == "play b"
  })
}

test "a branch that support set aside comes back on an older version if it's played further" {
  with_server(() => {
    ann = sign_up("ann")
    add(ann, at_level("a", 1))
    add(ann, Sent { ..at_level("g", 9, "a"), format: 2 })
    add(ann, at_level("bad", 2, "a"))
    restored = restore_for_ann(log_in("admin"), "g", 3).text_at("id")
    expect offered(ann, console) == "play a"

    add(ann, at_level("worse", 3, "bad"))
    expect offered(ann, console) == "play worse" and offered(ann, "format=2") == "play {restored}"
  })
}

test "a retry can take its parent's branch, so that a later child whose counter fell isn't offered" {
  with_server(() => {
    ann = sign_up("ann")
    add(ann, at_level("a", 5))
    add(ann, at_level("b", 3, "a"))
    expect choose(ann, console, "a", ["b"]).status() == 200
    expect ann.delete("/slots/main/saves/b").status() == 204

    has_retry = each(false, true)
    if has_retry { add(ann, at_level("b", 3, "a")) }
    branch = upload(ann, at_level("c", 4, "a")).int_at("branch")
    expect branch == if has_retry { 4 } else { 1 }
    expect offered(ann, console) == if has_retry { "play a" } else { "choose a c" }
  })
}

test "a device whose save made room can later be told to play one that's behind it" {
  with_server(() => {
    (ann, device) = (sign_up("ann"), "format=1&pack=p1")
    for n in 0..=101 { add(ann, long_week(n)) }
    expect offered(ann, device) == "update"

    expect ann.delete("/slots/main/saves/w50").status() == 204
    add(ann, at_level("x", 11, "w0"))
    expect offered(ann, device) == "play x"
    expect ann.get("/slots/main/offer?{device}").int_at("out_of_reach.0.progress.level") == 1_020
  })
}

test "a rule outlasts its slot's last save, unless that goes with the slot" {
  with_server(() => {
    ann = sign_up("ann")
    add(ann, at_level("a", 1))
    expect delete_slot(ann, console, 1).status() == 204
    add(ann, at_level("a", 1))
    expect send_rule(ann, tight_rule) == 204

    is_whole_slot = each(false, true)
    path = if is_whole_slot { "/slots/main?{console}&saves_made=2" } else { "/slots/main/saves/a" }
    expect ann.delete(path).status() == 204
    expect ann.get("/slots/main/saves").status() == 404 and remove_rule(ann) == 404

    add(ann, at_level("n", 1))
    expect ann.get("/slots/main/saves").json_at("retention")
      == if is_whole_slot { "null" } else { tight_rule }
  })
}
