// Uploads to the running server. uploads.tests has those that need none, retries.tests has deleted
// saves that are sent again, and full_slots.tests has making room.
import tasks
import server/scenarios { kill, start }
import ./scenes { Sent, add, is_refused, sign_up, upload, with_server }

with scenarios

test "a save that's sent again is stored once, even across a crash" {
  with_server(() => {
    ann = sign_up("ann")
    sent = Sent { id: "a", packs: ["winter"], progress: [("level", 3)] }
    first = upload(ann, sent)
    expect first.status() == 201 and first.int_at("progress.level") == 3
    expect first.int_at("size") == "bytes of a".size

    kill()
    start([])
    again = upload(ann, sent)
    expect again.status() == 200 and again.body == first.body
  })
}

test "a save can't be overwritten" {
  with_server(() => {
    ann = sign_up("ann")
    add(ann, Sent { id: "a" })
    expect is_refused(upload(ann, Sent { id: "a", format: 2 }), 409, "id_taken")
    expect is_refused(upload(ann, Sent { id: "a", contents: "other bytes" }), 409, "id_taken")
  })
}

test "a save's parent has to be in the same player's slot" {
  with_server(() => {
    (ann, bo) = (sign_up("ann"), sign_up("bo"))
    add(ann, Sent { id: "a" })
    child = Sent { id: "b", parent: "a" }
    expect is_refused(upload(bo, child), 409, "unknown_parent")
    expect is_refused(upload(ann, Sent { ..child, slot: "other" }), 409, "unknown_parent")
    expect is_refused(upload(ann, Sent { id: "b", parent: "b" }), 409, "unknown_parent")
    add(ann, child)
  })
}

test "a malformed save is refused" {
  with_server(() => {
    ann = sign_up("ann")
    good = `{"device":"pc","format":1,"packs":[],"progress":{"level":2},"data":"AA=="}`
    mistakes = [
      (`"format":1`, `"format":-1`),
      (`"packs":[],`, ""),
      (`"packs":[]`, `"packs":[""]`),
      (`"level":2`, `"level":-2`),
      (`"level":2`, `"level":2.5`),
      (`"level":2`, `"level":2,"level":1`),
      ("AA==", ""),
      ("AA==", "not base64"),
    ]

    for (right, wrong) in mistakes {
      expect ann.put("/slots/main/saves/a", good.replace(right, wrong)).status() == 400
    }

    expect ann.put("/slots/main/saves/a%20b", good).status() == 404
    expect ann.put("/slots/main/saves/a", good).status() == 201
  })
}

test "whatever fails, an acknowledged save is kept" {
  with_server(() => {
    ann = sign_up("ann")
    replies = simulate(() => tasks.map_index(2, i => upload(ann, Sent { id: "save-{i}" })))
    for i, reply in replies {
      status = upload(ann, Sent { id: "save-{i}" }).status()
      expect status == 200 or (status == 201 and reply.end is not :status(201))
    }
  })
}

test "a save continues its parent's branch, unless another save already has" {
  with_server(() => {
    ann = sign_up("ann")
    saves: List<(Text, Text?, Int)> = [
      ("start", none, 1),
      ("phone-1", "start", 1),
      ("console-1", "start", 3),
      ("phone-2", "phone-1", 1),
      ("console-2", "console-1", 3),
      ("new-game", none, 6),
    ]

    for at, (id, parent, branch) in saves {
      reply = upload(ann, Sent { id, parent })
      expect reply.int_at("number") == at + 1 and reply.int_at("branch") == branch
    }
  })
}

test "a branch still forks where its next save has been deleted" {
  with_server(() => {
    ann = sign_up("ann")
    add(ann, Sent { id: "a" })
    add(ann, Sent { id: "b", parent: "a" })
    add(ann, Sent { id: "c", parent: "b" })
    expect ann.delete("/slots/main/saves/b").status() == 204
    expect upload(ann, Sent { id: "d", parent: "a" }).int_at("branch") == 4
  })
}
