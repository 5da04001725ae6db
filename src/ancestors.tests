// Which ancestors of a kept save come back for older versions.
import tasks
import server/scenarios { TestClient }
import ./main
import ./scenes {
  Sent, add, admin_settings, at_level, choose, log_in, offered, restore_for_ann, sign_up,
}

with scenarios

fn with_server(scenario: fn()) { scenarios.run(main.main, settings: admin_settings, scenario) }

fn in_version(sent: Sent, format: Int, has_winter: Bool = false) -> Sent {
  Sent { ..sent, format, packs: if has_winter { ["winter"] } else { [] } }
}

// After a, her saves have format 2, and every other one has the winter pack.
fn ann_with_line() -> TestClient {
  ann = sign_up("ann")
  add(ann, at_level("a", 1))
  add(ann, in_version(at_level("b", 2, "a"), 2))
  add(ann, in_version(at_level("c", 3, "b"), 2, has_winter: true))
  add(ann, in_version(at_level("d", 4, "c"), 2))
  add(ann, in_version(at_level("e", 5, "d"), 2, has_winter: true))
  ann
}

fn delete(ann: TestClient, id: Str) { expect ann.delete("/slots/main/saves/{id}").status() == 204 }

fn restore(id: Str, saves_made: Int) {
  expect restore_for_ann(log_in("admin"), id, saves_made).status() == 201
}

test "an older version gets its ancestor, though a later version's save was deleted" {
  with_server(() => {
    ann = ann_with_line()
    delete(ann, "b")
    if each("restore", "choice") == "restore" {
      restore("e", 5)
    } else {
      add(ann, at_level("z", 1, "a", stars: 1))
      expect choose(ann, "format=2&pack=winter", "e", ["z"]).status() == 200
    }

    expect offered(ann, "format=1") == "play a" and offered(ann, "format=2") == "play d"
  })
}

test "an older version doesn't get an ancestor that was itself deleted" {
  with_server(() => {
    ann = ann_with_line()
    delete(ann, "a")
    restore("e", 5)
    expect offered(ann, "format=1") == "update"
  })
}

test "an older version gets its ancestor, though a later version's only save was deleted" {
  with_server(() => {
    ann = sign_up("ann")
    add(ann, at_level("a", 1))
    add(ann, in_version(at_level("b", 2, "a"), 2))
    add(ann, in_version(at_level("c", 3, "b"), 3))
    delete(ann, "b")
    restore("c", 3)
    expect offered(ann, "format=1") == "play a"
  })
}

test "a version whose last ancestor was deleted gets no earlier one, even if that's sent again" {
  with_server(() => {
    ann = ann_with_line()
    delete(ann, "d")
    add(ann, in_version(at_level("d", 4, "c"), 2))
    delete(ann, each("c", "d"))
    restore("e", 6)
    expect offered(ann, "format=2") == "play a"
  })
}

test "an ancestor that's deleted during a restore isn't left live, and is no obstacle" {
  with_server(() => {
    (ann, admin) = (ann_with_line(), log_in("admin"))
    _ = simulate(only: [], () => tasks.map_index(2, i => {
      if i == 0 { delete(ann, "d") } else { expect restore_for_ann(admin, "e", 5).status() == 201 }
    }))

    expect offered(ann, "format=2") == "play a"
  })
}

test "an older version gets its ancestor, however often the version has changed since" {
  set_time_limit(2m)
  with_server(() => {
    ann = sign_up("ann")
    add(ann, at_level("s0", 0))
    for n in 1..=1_001 {
      add(ann, in_version(at_level("s{n}", n, "s{n - 1}"), 2, has_winter: n % 2 == 1))
    }

    restore("s1001", 1_002)
    expect offered(ann, "format=1") == "play s0" and offered(ann, "format=2") == "play s1000"
  })
}
