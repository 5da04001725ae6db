// Tests of deleting a whole slot, and of starting again under its name.
import tasks
import server/scenarios { TestClient }
import ./scenes {
  Sent, add, at_level, console, delete_slot, is_refused, log_in, offered, on_phone, phone,
  restore_for_ann, sign_up, upload, with_server,
}

with scenarios

fn can_download(ann: TestClient, id: Str) -> Bool {
  reply = ann.get("/slots/main/saves/{id}/data?{phone}")
  expect reply.status() == 404 or reply.body == "bytes of {id}"
  reply.status() == 200
}

test "a deleted slot and its saves are gone, for its player and for support" {
  with_server(() => {
    (ann, admin) = (sign_up("ann"), log_in("admin"))
    add(ann, at_level("a", 1))
    add(ann, at_level("b", 2, "a"))
    add(ann, Sent { id: "a", slot: "main2" })
    expect is_refused(delete_slot(ann, console, 1), 409, "stale")
    expect ann.delete("/slots/main?{console}").status() == 400
    expect can_download(ann, "a") and can_download(ann, "b")

    expect delete_slot(ann, console, 2).status() == 204
    for (client, slots) in [(ann, "/slots"), (admin, "/support/players/ann/slots")] {
      expect client.get(slots).body == `{"slots":["main2"],"next":null}`
      expect client.get("{slots}/main/saves").status() == 404
    }

    expect not can_download(ann, "a") and not can_download(ann, "b")
    offer = ann.get("/slots/main/offer?{console}")
    expect offer.text_at("action") == "new_game" and offer.json_at("out_of_reach") == "[]"
    expect delete_slot(ann, console, 2).status() == 404
    expect ann.delete("/slots/main/saves/a").status() == 404
    expect restore_for_ann(admin, "a", 2).status() == 404
    expect ann.get("/slots/main2/saves/a/data?{console}").body == "bytes of a"
  })
}

test "a slot is deleted only by its player, and not from an older version" {
  with_server(() => {
    ann = sign_up("ann")
    add(ann, at_level("a", 1))
    add(ann, on_phone(at_level("b", 2, "a")))
    history = ann.get("/slots/main/saves").body
    for older in [console, "format=2"] {
      expect is_refused(delete_slot(ann, older, 2), 409, "cannot_open")
    }

    expect is_refused(delete_slot(ann, console, 1), 409, "stale")
    for other in [sign_up("bo"), log_in("admin")] {
      expect delete_slot(other, phone, 2).status() == 404
    }

    expect ann.get("/slots/main/saves").body == history
    expect delete_slot(ann, "format=5&oldest_format=3", 2).status() == 204
  })
}

test "a malformed deletion is refused before the slot is looked for" {
  with_server(() => {
    ann = sign_up("ann")
    malformed = [
      "saves_made=1",
      "format=x&saves_made=1",
      "format=1&oldest_format=2&saves_made=1",
      "format=1&saves_made=",
      "format=1&saves_made=-1",
      "format=1&saves_made=1&saves_made=2",
    ]

    for query in malformed { expect ann.delete("/slots/main?{query}").status() == 400 }
    expect delete_slot(ann, console, 0).status() == 404
  })
}

test "no retry, or deletion that comes again, changes a game that was started since" {
  with_server(() => {
    ann = sign_up("ann")
    add(ann, at_level("a", 30))
    expect delete_slot(ann, console, 1).status() == 204
    started = upload(ann, at_level("n", 1))
    expect started.status() == 201 and started.int_at("number") == 2
    expect offered(ann, console) == "play n"
    expect ann.get("/slots/main/saves").int_at("saves.size") == 1

    expect is_refused(delete_slot(ann, console, 1), 409, "stale")
    expect is_refused(upload(ann, at_level("child", 31, "a")), 409, "unknown_parent")
    expect is_refused(upload(ann, at_level("a", 2)), 409, "id_taken")
    expect restore_for_ann(log_in("admin"), "a", 2).status() == 404

    again = upload(ann, at_level("a", 30))
    expect again.status() == 201 and again.int_at("number") == 3
    expect offered(ann, console) == "play n" and can_download(ann, "a")
  })
}

test "a save that's sent again to a deleted slot is only in its history" {
  with_server(() => {
    ann = sign_up("ann")
    add(ann, at_level("a", 30))
    expect delete_slot(ann, console, 1).status() == 204
    add(ann, at_level("a", 30))
    history = ann.get("/slots/main/saves")
    expect history.text_at("saves.0.id") == "a" and history.json_at("live") == "[]"
    expect offered(ann, console) == "new_game" and ann.get("/slots").json_at("slots") == `["main"]`

    // Either way, the slot is left with no saves.
    deletion = each("/slots/main?{console}&saves_made=2", "/slots/main/saves/a")
    expect ann.delete(deletion).status() == 204
    expect ann.get("/slots").json_at("slots") == "[]"
    expect ann.get("/slots/main/saves").status() == 404
    expect delete_slot(ann, console, 2).status() == 404
    expect upload(ann, at_level("n", 1)).int_at("number") == 3
  })
}

test "a page of history that was asked for before the deletion shows no deleted save" {
  with_server(() => {
    ann = sign_up("ann")
    for id in ["a", "b", "c"] { add(ann, Sent { id }) }
    next = ann.get("/slots/main/saves?limit=1").text_at("next")
    expect delete_slot(ann, console, 3).status() == 204
    add(ann, Sent { id: "n" })
    expect ann.get("/slots/main/saves?from={next}").json_at("saves") == "[]"
  })
}

test "a save that arrives during a deletion is never deleted unseen" {
  with_server(() => {
    (ann, admin) = (sign_up("ann"), log_in("admin"))
    add(ann, at_level("a", 1))
    is_restore = each(false, true)
    statuses = simulate(only: [], () => tasks.map_index(3, i => {
      if i < 2 { return delete_slot(ann, console, 1).status() }

      (if is_restore {
        restore_for_ann(admin, "a", 1)
      } else {
        upload(ann, at_level("b", 2))
      }).status()
    }))

    deletions = statuses[..2].sorted()
    expect deletions == [204, 404] or deletions == [204, 409] or deletions == [409, 409]
    was_deleted = deletions[0] == 204
    expect can_download(ann, "a") == not was_deleted

    scenarios.wait(1m)
    if is_restore and was_deleted {
      expect statuses[2] == 404 and offered(ann, console) == "new_game"
    } else {
      expect statuses[2] == 201
      expect ann.get("/slots/main/offer?{console}").int_at("save.number") == 2
    }
  })
}

test "a save that's sent again as its slot is deleted and cleared changes no offer" {
  with_server(() => {
    ann = sign_up("ann")
    add(ann, at_level("a", 30))
    statuses = simulate(only: [], () => tasks.map_index(2, i => {
      (if i == 0 { delete_slot(ann, console, 1) } else { upload(ann, at_level("a", 30)) }).status()
    }))

    expect statuses == [204, 200] or statuses == [204, 201]
    scenarios.wait(1h)
    expect offered(ann, console) == "new_game" and can_download(ann, "a") == (statuses[1] == 201)
  })
}

test "whatever fails during a slot's deletion, it's whole or gone, and its ids are kept" {
  with_server(() => {
    ann = sign_up("ann")
    add(ann, at_level("a", 1))
    add(ann, at_level("b", 2, "a"))
    reply = simulate(() => {
      sent = delete_slot(ann, console, 2)
      scenarios.wait(1s)  // so that faults reach the job too
      sent
    })

    is_there = ann.get("/slots").int_at("slots.size") == 1
    expect not (is_there and reply.end is :status(204))
    expect offered(ann, console) == if is_there { "play b" } else { "new_game" }
    for id in ["a", "b"] {
      expect can_download(ann, id) == is_there
      expect is_refused(upload(ann, at_level(id, 9)), 409, "id_taken")
    }

    scenarios.wait(1h)
    expect scenarios.count_files_containing("bytes of ") == if is_there { 2 } else { 0 }
  })
}
