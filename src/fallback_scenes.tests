// Which ancestors of a kept save come back for older versions.
import tasks
import server/scenarios { TestClient }
import ./scenes {
  Sent, add, at_level, autumn_only, both_packs, choose, console, live_ids, log_in, offered,
  on_phone, phone, restore_for_ann, sign_up, winter_only, with_server,
}

with scenarios

fn in_version(sent: Sent, format: Int, has_winter: Bool = false) -> Sent {
  Sent { ..sent, format, packs: if has_winter { ["winter"] } else { [] } }
}

// After a, her saves have format 2, and every other one has the winter pack.
fn ann_with_line() -> TestClient {
  ann = sign_up("ann")
  add(ann, at_level("a", 1))
  add(ann, in_version(at_level("b", 2, "a"), 2))
  add(ann, in_version(at_level("c", 3, "b"), 2, has_winter: true))
  add(ann, in_version(at_level("d", 4, "c"), 2))
  add(ann, in_version(at_level("e", 5, "d"), 2, has_winter: true))
  ann
}

fn delete(ann: TestClient, id: Str) { expect ann.delete("/slots/main/saves/{id}").status() == 204 }

fn restore(id: Str, saves_made: Int) {
  expect restore_for_ann(log_in("admin"), id, saves_made).status() == 201
}

test "after the newer branch is chosen, each older version gets that branch's last save for it" {
  with_server(() => {
    ann = sign_up("ann")
    add(ann, Sent { id: "a", progress: [("level", 1)] })
    add(ann, Sent { id: "b", parent: "a", format: 2, progress: [("level", 2)] })
    add(ann, on_phone(Sent { id: "c", parent: "b", progress: [("level", 3)] }))
    add(ann, on_phone(Sent { id: "d", parent: "c", progress: [("level", 4)] }))
    add(ann, Sent { id: "x", parent: "a", progress: [("level", 2), ("dragon", 1)] })
    add(ann, Sent { id: "y", parent: "x", format: 2, progress: [("level", 2), ("dragon", 1)] })
    expect offered(ann, console) == "play x" and offered(ann, "format=2") == "play y"

    expect choose(ann, phone, "d", ["y"]).text_at("save.id") == "d"
    expect offered(ann, console) == "play a" and offered(ann, "format=2") == "play b"
  })
}

test "an older version gets its ancestor, though a later version's save was deleted" {
  with_server(() => {
    ann = ann_with_line()
    delete(ann, "b")
    if each("restore", "choice") == "restore" {
      restore("e", 5)
    } else {
      add(ann, at_level("z", 1, "a", stars: 1))
      expect choose(ann, "format=2&pack=winter", "e", ["z"]).status() == 200
    }

    expect offered(ann, "format=1") == "play a" and offered(ann, "format=2") == "play d"
  })
}

test "an older version doesn't get an ancestor that was itself deleted" {
  with_server(() => {
    ann = ann_with_line()
    delete(ann, "a")
    restore("e", 5)
    expect offered(ann, "format=1") == "update"
  })
}

test "an older version gets its ancestor, though a later version's only save was deleted" {
  with_server(() => {
    ann = sign_up("ann")
    add(ann, at_level("a", 1))
    add(ann, in_version(at_level("b", 2, "a"), 2))
    add(ann, in_version(at_level("c", 3, "b"), 3))
    delete(ann, "b")
    restore("c", 3)
    expect offered(ann, "format=1") == "play a"
  })
}

test "a version whose last ancestor was deleted gets no earlier one, even if that's sent again" {
  with_server(() => {
    ann = ann_with_line()
    delete(ann, "d")
    add(ann, in_version(at_level("d", 4, "c"), 2))
    delete(ann, each("c", "d"))
    restore("e", 6)
    expect offered(ann, "format=2") == "play a"
  })
}

test "a version whose last ancestor is ahead of the restored save gets no earlier one" {
  with_server(() => {
    ann = sign_up("ann")
    add(ann, at_level("a", 1))
    add(ann, in_version(at_level("b", 2, "a"), 2))
    add(ann, at_level("c", 9, "b"))
    add(ann, in_version(at_level("d", 3, "c"), 3))
    expect offered(ann, "format=1") == "play c"

    restore("d", 4)
    expect offered(ann, "format=1") == "update" and offered(ann, "format=2") == "play b"
  })
}

test "an ancestor that's deleted during a restore isn't left live, and is no obstacle" {
  with_server(() => {
    (ann, admin) = (ann_with_line(), log_in("admin"))
    _ = simulate(only: [], () => tasks.map_index(2, i => {
      if i == 0 { delete(ann, "d") } else { expect restore_for_ann(admin, "e", 5).status() == 201 }
    }))

    expect offered(ann, "format=2") == "play a"
  })
}

test "an older version gets its ancestor, however often the version has changed since" {
  set_time_limit(2m)
  with_server(() => {
    ann = sign_up("ann")
    add(ann, at_level("s0", 0))
    for n in 1..=1_001 {
      add(ann, in_version(at_level("s{n}", n, "s{n - 1}"), 2, has_winter: n % 2 == 1))
    }

    restore("s1001", 1_002)
    expect offered(ann, "format=1") == "play s0" and offered(ann, "format=2") == "play s1000"
  })
}

fn ann_with_two_branches() -> TestClient {
  ann = sign_up("ann")
  add(ann, Sent { id: "x", progress: [("sword", 1)] })
  add(ann, Sent { id: "y", progress: [("shield", 1)] })
  add(ann, Sent { id: "x2", parent: "x", packs: ["autumn"], progress: [("sword", 2)] })
  add(ann, Sent { id: "y2", parent: "y", packs: ["winter"], progress: [("shield", 2)] })
  ann
}

test "a choice on one device doesn't bring back what was given up on another" {
  with_server(() => {
    ann = ann_with_two_branches()
    expect choose(ann, autumn_only, "x2", ["y"]).status() == 200
    expect choose(ann, winter_only, "y2", ["x"]).status() == 200
    expect live_ids(ann) == ["x2", "y2"] and offered(ann, "format=1") == "update"
    expect offered(ann, autumn_only) == "play x2" and offered(ann, winter_only) == "play y2"

    expect choose(ann, both_packs, "y2", ["x2"]).status() == 200
    expect offered(ann, "format=1") == "play y"
  })
}

test "an ancestor that would be in a conflict stays out, though it was never set aside" {
  with_server(() => {
    ann = ann_with_two_branches()
    add(ann, Sent { id: "y3", parent: "y", progress: [("shield", 3)] })
    expect choose(ann, autumn_only, "x2", ["y3"]).status() == 200
    expect choose(ann, winter_only, "y2", ["x"]).status() == 200
    expect live_ids(ann) == ["x2", "y2"]
    expect offered(ann, autumn_only) == "play x2" and offered(ann, winter_only) == "play y2"
  })
}

// Both ancestors are in the history and aren't live, and each would be in a conflict with the
// other. A device with the pack "x" has to choose x2 or x3, and one with "y" has to choose y2 or
// y3.
fn ann_with_two_conflicts() -> TestClient {
  ann = sign_up("ann")
  for (id, pack) in [("x", "autumn"), ("y", "winter")] {
    first = Sent { id, packs: [pack], progress: [(id, 1)] }
    add(ann, first)
    add(ann, Sent { ..first, id: "{id}1", parent: id })
    for later in ["{id}2", "{id}3"] {
      progress: List<(Text, Int)> = [("x", 1), ("y", 1), (later, 1)]
      add(ann, Sent { id: later, parent: id, format: 2, packs: [id], progress })
    }

    delete(ann, "{id}1")
  }

  ann
}

fn settle(ann: TestClient, id: Str) {
  expect choose(ann, "format=2&pack={id}", "{id}2", ["{id}3"]).status() == 200
}

test "two choices at the same moment both succeed, and bring back no conflict between them" {
  with_server(() => {
    var ann = ann_with_two_conflicts()
    has_keys = each(false, true)
    _ = simulate(only: [], () => tasks.map_index(2, i => {
      id = ["x", "y"][i]
      settle(
        if has_keys {
          ann.with_header("idempotency-key", "the choice to keep {id}2")
        } else {
          ann
        },
        id,
      )
    }))

    expect live_ids(ann) == ["x2", "y2", "x"] or live_ids(ann) == ["x2", "y2", "y"]
  })
}

test "a restore brings back ancestors that are in a conflict, and a choice only the nearest" {
  with_server(() => {
    ann = sign_up("ann")
    add(ann, Sent { id: "a", packs: ["autumn"] })
    add(ann, Sent { id: "b", parent: "a", packs: ["winter"] })
    add(ann, Sent { id: "c", parent: "b", format: 2, progress: [("sword", 1)] })
    add(ann, Sent { id: "d", format: 2, progress: [("shield", 1)] })
    for (id, pack) in [("a", "autumn"), ("b", "winter")] {
      add(ann, Sent { id: "{id}1", parent: id, packs: [pack] })
      delete(ann, "{id}1")
    }

    is_restore = each(false, true)
    if is_restore {
      restore("c", 6)
    } else {
      expect choose(ann, "format=2", "c", ["d"]).status() == 200
    }

    expect offered(ann, both_packs) == if is_restore { "choose a b" } else { "play b" }
  })
}

// Her device with both packs has kept "kept" over "a". That's an ancestor of "next", by way of
// "ahead", which replaces both of them and isn't live.
fn ann_who_gave_up_an_ancestor() -> TestClient {
  ann = sign_up("ann")
  sword: (Text, Int) = ("sword", 1)
  shield: (Text, Int) = ("shield", 1)
  ahead = Sent {
    id: "ahead",
    parent: "a",
    packs: ["autumn", "winter"],
    progress: [sword, shield, ("gem", 1)],
  }

  for sent in [
    Sent { id: "a", packs: ["autumn"], progress: [sword] },
    ahead,
    Sent { ..ahead, id: "next", parent: "ahead", format: 2, packs: [] },
    Sent { ..ahead, id: "spare", parent: "ahead" },
    Sent { id: "kept", packs: ["winter"], progress: [shield] },
    Sent { id: "rival", format: 2, progress: [("stars", 1)] },
    Sent { id: "spring", format: 2, packs: ["spring"], progress: [sword, shield, ("dragon", 1)] },
  ] {
    add(ann, sent)
  }

  delete(ann, "spare")
  expect choose(ann, both_packs, "kept", ["a"]).status() == 200
  ann
}

test "a choice lasts while an ancestor that would hide its conflict comes and goes" {
  with_server(() => {
    ann = ann_who_gave_up_an_ancestor()
    expect choose(ann, "format=2", "next", ["rival"]).status() == 200
    expect offered(ann, both_packs) == "play ahead" and offered(ann, autumn_only) == "update"

    expect choose(ann, "format=2&pack=autumn&pack=winter&pack=spring", "spring", ["next"]).status()
      == 200
    expect offered(ann, both_packs) == "play kept"
  })
}

test "a hidden conflict keeps an ancestor out only while it could undo a choice that has to last" {
  with_server(() => {
    ann = ann_who_gave_up_an_ancestor()
    match each("settle", "upload") {
      "settle" => {
        device = "format=2&oldest_format=2&pack=spring"
        expect choose(ann, device, "next", ["rival", "spring"]).status() == 200
      }
      else => {
        add(ann, Sent { id: "later", parent: "rival", format: 2, progress: [("stars", 2)] })
        expect choose(ann, "format=2", "next", ["later"]).status() == 200
      }
    }

    expect offered(ann, both_packs) == "play ahead" and offered(ann, autumn_only) == "play a"
  })
}
