import tasks
import server/scenarios
import ./scenes {
  Sent, add, choose, is_refused, log_in, offered, restore_for_ann, sign_up, upload, with_server,
}

with scenarios

test "a slot's saves are listed newest first, a page at a time" {
  with_server(() => {
    ann = sign_up("ann")
    for id in ["b", "c", "a"] { add(ann, Sent { id }) }
    add(ann, Sent { id: "d", slot: "main2" })

    first = ann.get("/slots/main/saves?limit=2")
    expect first.int_at("saves_made") == 3
    expect first.text_at("saves.0.id") == "a" and first.text_at("saves.1.id") == "c"
    rest = ann.get("/slots/main/saves?from={first.text_at("next")}")
    expect rest.int_at("saves.size") == 1 and rest.text_at("saves.0.id") == "b"
    expect rest.json_at("next") == "null"
  })
}

test "a slot is made by its first save, and only its player sees it" {
  with_server(() => {
    (ann, bo) = (sign_up("ann"), sign_up("bo"))
    for slot in ["main", "hard"] { add(ann, Sent { id: "a", slot }) }
    expect upload(ann, Sent { id: "b", parent: "a", slot: "refused" }).status() == 409
    expect ann.get("/slots").body == `{"slots":["hard","main"],"next":null}`
    expect bo.get("/slots").int_at("slots.size") == 0
    expect bo.get("/slots/main/saves").status() == 404
  })
}

test "a save can be deleted only once another has replaced it" {
  with_server(() => {
    ann = sign_up("ann")
    add(ann, Sent { id: "a", progress: [("level", 1)] })
    add(ann, Sent { id: "b", parent: "a", progress: [("level", 2)] })
    add(ann, Sent { id: "c", parent: "b", format: 2, progress: [("level", 3)] })
    expect is_refused(ann.delete("/slots/main/saves/c"), 409, "still_needed")
    expect sign_up("bo").delete("/slots/main/saves/a").status() == 404

    for id in ["a", "b"] { expect ann.delete("/slots/main/saves/{id}").status() == 204 }
    expect ann.delete("/slots/main/saves/a").status() == 404
    expect offered(ann, "format=1") == "update" and offered(ann, "format=2") == "play c"
    expect upload(ann, Sent { id: "d", parent: "c" }).int_at("number") == 4
  })
}

test "a restored save keeps its bytes when the original is deleted" {
  with_server(() => {
    ann = sign_up("ann")
    add(ann, Sent { id: "a" })
    id = restore_for_ann(log_in("admin"), "a", 1).text_at("id")
    expect ann.delete("/slots/main/saves/a").status() == 204
    scenarios.wait(1h)
    expect ann.get("/slots/main/saves/{id}/data?format=1").body == "bytes of a"
  })
}

test "a choice can't give up unseen progress that came under a deleted save's id" {
  with_server(() => {
    ann = sign_up("ann")
    add(ann, Sent { id: "b", progress: [("level", 2)] })
    add(ann, Sent { id: "c", progress: [("dragons", 1)] })
    expect offered(ann, "format=1") == "choose b c"

    // While that question is on one screen, another device plays on, and tidies up.
    add(ann, Sent { id: "d", parent: "c", progress: [("dragons", 2)] })
    expect ann.delete("/slots/main/saves/c").status() == 204
    reused = upload(ann, Sent { id: "c", parent: "d", progress: [("dragons", 50)] })

    expect is_refused(choose(ann, "format=1", "b", ["c"]), 409, "stale")
    expect is_refused(reused, 409, "id_taken")
    expect offered(ann, "format=1") == "choose b d"
  })
}

test "a deleted parent's id can't make an old branch descend from a restore" {
  with_server(() => {
    ann = sign_up("ann")
    add(ann, Sent { id: "good", progress: [("level", 1)] })
    add(ann, Sent { id: "auto", parent: "good", progress: [("level", 5)] })
    id = restore_for_ann(log_in("admin"), "good", 2).text_at("id")
    expect ann.delete("/slots/main/saves/auto").status() == 204
    reused = upload(ann, Sent { id: "auto", parent: id, progress: [("level", 2)] })

    // This device was offline, and played on from the first "auto".
    late = upload(ann, Sent { id: "worse", parent: "auto", progress: [("level", 6)] })
    expect offered(ann, "format=1") == "play {id}"
    expect is_refused(reused, 409, "id_taken") and is_refused(late, 409, "unknown_parent")
  })
}

test "a save that's deleted as it's restored is either restored whole, or not at all" {
  with_server(() => {
    (ann, admin) = (sign_up("ann"), log_in("admin"))
    add(ann, Sent { id: "a" })
    add(ann, Sent { id: "b", parent: "a" })
    statuses = simulate(only: [], () => tasks.map_index(3, i => match i {
      0 => ann.delete("/slots/main/saves/a").status()
      1 => upload(ann, Sent { id: "a", contents: "other bytes" }).status()
      else => restore_for_ann(admin, "a", 2).status()
    }))

    expect statuses == [204, 409, 201] or statuses == [204, 409, 404]
    scenarios.wait(1h)
    id = ann.get("/slots/main/offer?format=1").text_at("save.id")
    expect ann.get("/slots/main/saves/{id}/data?format=1").body
      == if statuses[2] == 201 { "bytes of a" } else { "bytes of b" }
  })
}

test "whatever fails during a deletion, the save is whole or gone, and its id is kept" {
  with_server(() => {
    ann = sign_up("ann")
    add(ann, Sent { id: "a" })
    add(ann, Sent { id: "b", parent: "a", format: 2 })
    reply = simulate(() => ann.delete("/slots/main/saves/a"))

    download = ann.get("/slots/main/saves/a/data?format=1")
    if download.status() == 404 {
      expect offered(ann, "format=1") == "update"
    } else {
      expect reply.end is not :status(204)
      expect download.body == "bytes of a" and offered(ann, "format=1") == "play a"
    }

    expect is_refused(upload(ann, Sent { id: "a", contents: "other bytes" }), 409, "id_taken")
  })
}
