import tasks
import server/attachments
import server/scenarios { TestClient }
import ./samples { sample }
import ./save { Restore }
import ./state { SaveRow }
import ./scenes {
  add, at_level, choose, console, delete_slot, is_refused, left, let_thinning_finish, log_in,
  offered, on_phone, phone, pin, play_on, remove_rule, restore_for_ann, send_rule, sign_up,
  tight_rule, unpin, upload, with_server,
}

with scenarios

fn tighten(ann: TestClient) {
  expect send_rule(ann, tight_rule) == 204
  let_thinning_finish()
}

// Uploads a new save, and returns its number and branch once thinning has finished.
fn place_of(ann: TestClient, sent: scenes.Sent) -> (Int, Int) {
  reply = upload(ann, sent)
  expect reply.status() == 201
  let_thinning_finish()
  (reply.int_at("number"), reply.int_at("branch"))
}

test "a rule leaves the recent saves and the checkpoints" {
  with_server(() => {
    ann = sign_up("ann")
    play_on(ann, 1, 12)
    expect left(ann) == "s12(live) " + List.filled_by(11, i => "s{11 - i}()").join(" ")
    expect ann.get("/slots/main/saves").json_at("retention") == "null"

    rule = `{"recent":2,"every":5,"checkpoints":2}`
    expect send_rule(ann, rule) == 204 and ann.get("/slots/main/saves").json_at("retention") == rule
    expect left(ann) == "s12(live recent) s11(recent) s10(checkpoint) s5(checkpoint)"
    expect ann.get("/slots/main/saves/s9/data?{console}").status() == 404
    expect restore_for_ann(log_in("admin"), "s9", 12).status() == 404
    expect pin(ann, "s9") == 404 and unpin(ann, "s9") == 404
    expect ann.delete("/slots/main/saves/s9").status() == 404

    play_on(ann, 13, 15)
    expect left(ann) == "s15(live recent checkpoint) s14(recent) s10(checkpoint)"
  })
}

test "a pinned save stays until it's unpinned, and every save stays once the rule is removed" {
  with_server(() => {
    (ann, bo) = (sign_up("ann"), sign_up("bo"))
    expect send_rule(ann, tight_rule) == 404
    play_on(ann, 1, 3)
    expect pin(ann, "s1") == 204 and pin(ann, "s1") == 204
    expect send_rule(ann, `{"recent":0,"every":1,"checkpoints":0}`) == 400
    expect send_rule(ann, `{"recent":1,"checkpoints":0}`) == 400
    expect send_rule(bo, tight_rule) == 404 and pin(bo, "s2") == 404
    expect left(ann) == "s3(live) s2() s1(pinned)"

    tighten(ann)
    expect left(ann) == "s3(live recent) s1(pinned)"
    expect unpin(ann, "s1") == 204 and left(ann) == "s3(live recent)"

    expect remove_rule(ann) == 204
    play_on(ann, 4, 5)
    expect left(ann) == "s5(live) s4() s3()"
  })
}

test "a thinned save serves as a parent, and isn't stored when it's sent again" {
  with_server(() => {
    ann = sign_up("ann")
    add(ann, at_level("a", 1))
    first = upload(ann, at_level("b", 2, "a"))
    add(ann, at_level("c", 3, "b"))
    tighten(ann)
    expect left(ann) == "c(live recent)"

    expect place_of(ann, at_level("x", 1, "a", stars: 1)) == (4, 4)
    expect offered(ann, console) == "choose c x"

    again = upload(ann, at_level("b", 2, "a"))
    expect again.status() == 200 and again.int_at("number") == 2 and again.body == first.body
    expect left(ann) == "x(live recent) c(live)"
    expect ann.get("/slots/main/saves").int_at("saves_made") == 4
    expect is_refused(upload(ann, at_level("b", 9, "a")), 409, "id_taken")

    expect choose(ann, console, "x", ["c"]).status() == 200
    add(ann, at_level("y", 1, "x", stars: 2))
    expect left(ann) == "y(live recent) c(set_aside)"
    expect restore_for_ann(log_in("admin"), "c", 5).status() == 201
  })
}

test "a thinned save's branch is continued once, and then forks" {
  with_server(() => {
    ann = sign_up("ann")
    for sent in [
      at_level("a", 1),
      at_level("b", 5, "a"),
      at_level("x", 2, "a"),
      at_level("c", 6, "b"),
    ] {
      add(ann, sent)
    }

    tighten(ann)
    expect left(ann) == "c(live recent)" and offered(ann, console) == "play c"
    expect place_of(ann, at_level("y", 3, "x")) == (5, 3) and offered(ann, console) == "play c"
    expect place_of(ann, at_level("z", 4, "x")) == (6, 6) and offered(ann, console) == "play c"

    // By now, what continued that branch has been thinned too.
    expect left(ann) == "z(recent) c(live)" and place_of(ann, at_level("w", 4, "x")) == (7, 7)
  })
}

test "a thinned save's children stand against a restore as it did" {
  with_server(() => {
    ann = sign_up("ann")
    add(ann, at_level("a", 1))
    add(ann, at_level("b", 9, "a"))
    restored = restore_for_ann(log_in("admin"), "a", 2).text_at("id")
    add(ann, at_level("c", 2, restored))
    add(ann, at_level("d", 3, "c"))
    tighten(ann)
    expect left(ann) == "d(live recent) {restored}(restore) b(set_aside)"

    _ = place_of(ann, at_level("e", 4, "c"))
    expect offered(ann, console) == "play e"
    _ = place_of(ann, at_level("f", 20, "a"))
    expect offered(ann, console) == "choose e f"
    offer = ann.get("/slots/main/offer?{console}")
    for i in 0..2 {
      is_f = offer.text_at("choices.{i}.save.id") == "f"
      expect offer.json_at("choices.{i}.loses.support_restore") == "{is_f}"
    }
  })
}

test "an older version falls back on its last save before the update" {
  with_server(() => {
    ann = sign_up("ann")
    add(ann, at_level("a", 1))
    add(ann, at_level("b", 2, "a"))
    add(ann, on_phone(at_level("p", 3, "b")))
    add(ann, at_level("c", 2, "b", stars: 1))
    tighten(ann)
    expect left(ann) == "c(live recent) p(live) b(before_update)"

    expect choose(ann, phone, "p", ["c"]).status() == 200
    expect left(ann) == "c(recent set_aside) p(live) b(live before_update)"
    expect offered(ann, console) == "play b"
    expect ann.get("/slots/main/saves/b/data?{console}").body == "bytes of b"
  })
}

test "an older version can't fall back on a save that was thinned before the update" {
  with_server(() => {
    ann = sign_up("ann")
    add(ann, at_level("b", 2))
    add(ann, at_level("c", 2, "b", stars: 1))
    tighten(ann)
    add(ann, on_phone(at_level("p", 3, "b")))
    expect choose(ann, phone, "p", ["c"]).status() == 200
    expect left(ann) == "p(live recent) c(set_aside)" and offered(ann, console) == "update"
  })
}

test "a deleted slot's thinned saves are deleted saves" {
  with_server(() => {
    ann = sign_up("ann")
    add(ann, at_level("a", 1))
    add(ann, at_level("b", 2, "a"))
    tighten(ann)
    expect left(ann) == "b(live recent)" and delete_slot(ann, console, 2).status() == 204

    add(ann, at_level("n", 0))
    expect ann.get("/slots/main/saves").json_at("retention") == "null"
    expect is_refused(upload(ann, at_level("child", 2, "a")), 409, "unknown_parent")
    expect is_refused(upload(ann, at_level("a", 7)), 409, "id_taken")
    expect place_of(ann, at_level("a", 1)) == (4, 4) and offered(ann, console) == "play n"

    // It can be thinned again, under its new number.
    add(ann, at_level("m", 1, "n"))
    tighten(ann)
    again = upload(ann, at_level("a", 1))
    expect again.status() == 200 and again.int_at("number") == 4 and left(ann) == "m(live recent)"
  })
}

// More small saves than one batch takes.
const many = 260

test "batches get past the saves that are kept, even with no marks, and touch no other slot" {
  var state = State {}
  tx = saved_state.fake_tx("ann", Moment.epoch())
  (library, contents) = (access.own_library_in(tx), attachments.fake_file("x"))

  // As an earlier release stored them: restores, then saves that were each followed by an update,
  // and then plain ones, which all descend from the last of those.
  for number in 1..=(3 * many) {
    var save = sample(number, [])
    if number <= many { save.restore = Restore { by: "sam", reason: "asked" } }
    if number > many + 1 { save.lineage.earlier_version = min(number - 1, 2 * many) }
    for slot in ["main", "main2"] {
      library.insert_save(edit state, slot, SaveRow { save, contents })
    }
  }

  library.put_slot(edit state, "main", Slot(3 * many + 1), tx.now)
  library.set_rule(
    edit state.retention,
    "main",
    Rule { recent: 1, interval: 1, checkpoints: 0 },
    tx.now,
  )
  var batches = 0
  while state.retention.all_by(it => it.thin_at.index).count() > 0 {
    thin_batch(edit state, tx, "main")
    batches += 1
  }

  expect batches == 3 and state.thinned.size() == many and state.deleted.size() == many
  expect library.history(state, "main").keys().map(key => key.2)
    == List.filled_by(2 * many, i => "s{i + 1}")
  expect state.saves.count_under(("ann", "main2")) == 3 * many
}

test "a save stays from before an update once its descendants have all been thinned" {
  with_server(() => {
    ann = sign_up("ann")
    add(ann, at_level("a", 1))
    add(ann, on_phone(at_level("p", 2, "a")))
    add(ann, at_level("n", 3))
    add(ann, on_phone(at_level("q", 4)))
    tighten(ann)
    expect left(ann) == "q(live recent) n(live) a(before_update)"
  })
}

test "a restore makes way for thinning, as an upload does" {
  with_server(() => {
    ann = sign_up("ann")
    play_on(ann, 1, 2)
    expect send_rule(ann, `{"recent":2,"every":1,"checkpoints":0}`) == 204
    expect left(ann) == "s2(live recent) s1(recent)"
    id = restore_for_ann(log_in("admin"), "s1", 2).text_at("id")
    expect left(ann) == "{id}(live recent restore) s2(recent set_aside)"

    scenarios.wait(1h)
    expect ann.get("/slots/main/saves/{id}/data?{console}").body == "bytes of s1"
  })
}

test "a save that gains a reason just as it's due to be thinned is kept, unless it was too late" {
  with_server(() => {
    (ann, admin) = (sign_up("ann"), log_in("admin"))
    play_on(ann, 1, 3)
    delay = each(0ms, 45ms, 50ms, 55ms, 1s)
    statuses = simulate(only: [], () => tasks.map_index(4, i => {
      if i == 0 { return send_rule(ann, tight_rule) }

      _ = tasks.sleep(delay)
      match i {
        1 => pin(ann, "s1")
        2 => upload(ann, on_phone(at_level("p", 4, "s2"))).status()
        else => restore_for_ann(admin, "s1", 3).status()
      }
    }))

    history = left(ann)
    expect statuses[0] == 204 and statuses[2] == 201
    expect statuses[1] == if history.contains("s1(") { 204 } else { 404 }
    expect history.contains("s1(pinned)") == history.contains("s1(")
    expect history.contains("s2(before_update)") == history.contains("s2(")

    // The first batch takes both of them if it comes before both requests.
    if delay == 1s {
      expect history == "p(live recent) s3(live)" and statuses[3] == 404
    }

    if statuses[3] == 201 {
      id = ann.get("/slots/main/offer?{console}").text_at("save.id")
      scenarios.wait(1h)
      expect ann.get("/slots/main/saves/{id}/data?{console}").body == "bytes of s1"
    }
  })
}

test "what a change of mind finds in the history is kept" {
  with_server(() => {
    ann = sign_up("ann")
    play_on(ann, 1, 3)
    expect send_rule(ann, tight_rule) == 204
    way = each("pin", "update", "widen", "remove")
    match way {
      "pin" => expect pin(ann, "s1") == 204
      "update" => add(ann, on_phone(at_level("p", 4, "s1")))
      "widen" => expect send_rule(ann, `{"recent":3,"every":1,"checkpoints":0}`) == 204
      else => expect remove_rule(ann) == 204
    }

    expect left(ann).contains("s1(")
  })
}

test "whatever fails, thinning ends, frees the files, and leaves each save whole or thinned" {
  with_server(() => {
    ann = sign_up("ann")
    play_on(ann, 1, 3)
    reply = simulate(() => {
      sent = ann.put("/slots/main/retention", tight_rule)
      scenarios.wait(1s)  // so that faults reach the job too
      sent
    })

    has_rule = ann.get("/slots/main/saves").json_at("retention") == tight_rule
    expect has_rule or reply.end is not :status(204)
    expect left(ann) == if has_rule { "s3(live recent)" } else { "s3(live) s2() s1()" }
    again = upload(ann, at_level("s2", 2, "s1"))
    expect again.status() == 200 and again.int_at("number") == 2

    scenarios.wait(1h)
    expect scenarios.count_files_containing("bytes of ") == if has_rule { 1 } else { 3 }
  })
}

test "a slot or an account can be deleted while it's due to be thinned" {
  with_server(() => {
    ann = sign_up("ann")
    play_on(ann, 1, 3)
    since = scenarios.checkpoint()
    expect send_rule(ann, tight_rule) == 204
    scenarios.wait(each(0ms, 48ms, 49ms, 50ms))
    path = each("/me", "/slots/main?{console}&saves_made=3")
    expect ann.delete(path).status() == 204

    // No job has failed.
    scenarios.wait(10s)
    expect since.log_lines().all(line => line.contains("audit: ") or line.ends_with("was removed"))

    scenarios.wait(1h)
    expect scenarios.count_files_containing("bytes of ") == 0
  })
}
