// Deleted saves that are sent again.
import server/scenarios { TestClient, kill, start }
import ./scenes {
  Sent, add, at_level, choose, delete_slot, is_refused, left, log_in, offered, play_on,
  restore_for_ann, send_rule, sign_up, upload, with_server,
}

with scenarios

test "a deleted save can be sent again, and no other can take its id" {
  with_server(() => {
    ann = sign_up("ann")
    sent = Sent { id: "a", packs: ["autumn", "winter"], progress: [("level", 1), ("stars", 2)] }
    add(ann, sent)
    add(ann, Sent { ..sent, id: "b", parent: "a" })
    expect ann.delete("/slots/main/saves/a").status() == 204
    scenarios.power_loss()
    scenarios.start([])

    different = [
      Sent { ..sent, parent: "b" },
      Sent { ..sent, device: "console" },
      Sent { ..sent, format: 2 },
      Sent { ..sent, packs: ["winter"] },
      Sent { ..sent, progress: [("level", 2), ("stars", 1)] },
      Sent { ..sent, contents: "other bytes" },
    ]

    for other in different { expect is_refused(upload(ann, other), 409, "id_taken") }
    add(ann, Sent { id: "a", slot: "other" })
    add(sign_up("bo"), Sent { id: "a" })

    add(ann, Sent { ..sent, packs: sent.packs.reversed(), progress: sent.progress.reversed() })
    for other in different { expect is_refused(upload(ann, other), 409, "id_taken") }
    add(ann, Sent { ..sent, id: "c", parent: "a" })
    expect ann.delete("/slots/main/saves/a").status() == 204
  })
}

test "a player can't bring back a deleted restore" {
  with_server(() => {
    ann = sign_up("ann")
    add(ann, Sent { id: "a" })
    id = restore_for_ann(log_in("admin"), "a", 1).text_at("id")
    add(ann, Sent { id: "b", parent: id })
    expect ann.delete("/slots/main/saves/{id}").status() == 204
    expect is_refused(
      upload(ann, Sent { id, parent: "a", contents: "bytes of a" }),
      409,
      "id_taken",
    )
  })
}

test "a deleted save that's sent again doesn't take the place of the play that followed it" {
  with_server(() => {
    ann = sign_up("ann")
    first = Sent { id: "a", progress: [("level", 1)] }
    add(ann, first)

    // The reply was lost. Another device plays on within the level, and tidies up.
    add(ann, Sent { ..first, id: "b", parent: "a" })
    expect ann.delete("/slots/main/saves/a").status() == 204

    add(ann, first)
    expect offered(ann, "format=1") == "play b"
    expect is_refused(ann.delete("/slots/main/saves/b"), 409, "still_needed")
  })
}

test "a save that was given up and deleted can be sent again as a parent, and the choice holds" {
  with_server(() => {
    ann = sign_up("ann")
    given_up = Sent { id: "b", progress: [("dragons", 1)] }
    add(ann, Sent { id: "a", progress: [("level", 2)] })
    add(ann, given_up)
    expect choose(ann, "format=1", "a", ["b"]).status() == 200
    expect ann.delete("/slots/main/saves/b").status() == 204

    add(ann, given_up)
    expect offered(ann, "format=1") == "play a"
    expect ann.get("/slots/main/saves/b/data?format=1").body == "bytes of b"

    add(ann, Sent { id: "c", parent: "b", progress: [("dragons", 2)] })
    expect offered(ann, "format=1") == "choose a c"
  })
}

// Thinning runs after each of these saves, so it can't miss a moment when one has no reason to
// stay.
fn play_slowly(ann: TestClient, prefix: Str, first: Int, last: Int) {
  for level in first..=last {
    play_on(ann, level, level, prefix)
    scenarios.wait(1s)
  }
}

// How `kept` shows saves that are only recent.
fn recent(prefix: Str, first: Int, last: Int) -> Text {
  List.filled_by(last - first + 1, i => "{prefix}{last - i}(recent)").join(" ")
}

fn ann_after_deleting_old() -> TestClient {
  ann = sign_up("ann")
  add(ann, at_level("old", 50))
  expect delete_slot(ann, "format=1", 1).status() == 204
  ann
}

test "a retry leaves the new game's recent saves, so an older version can still fall back" {
  with_server(() => {
    ann = ann_after_deleting_old()
    add(ann, at_level("a", 1))
    add(ann, at_level("b", 2, "a"))
    expect send_rule(ann, `{"recent":2,"every":1,"checkpoints":0}`) == 204

    again = upload(ann, at_level("old", 50))
    expect again.status() == 201 and again.int_at("number") == 4
    expect left(ann) == "old(recent) b(live recent) a(recent)"

    add(ann, Sent { id: "c", parent: "a", format: 2, progress: [("level", 1), ("snow", 1)] })
    scenarios.wait(1m)
    expect choose(ann, "format=2", "c", ["b"]).status() == 200
    expect offered(ann, "format=1") == "play a"
  })
}

test "a backlog of retries thins nothing, even across a crash, and goes as the new game is played" {
  with_server(() => {
    ann = sign_up("ann")
    play_slowly(ann, "o", 1, 30)
    expect delete_slot(ann, "format=1", 30).status() == 204
    play_slowly(ann, "n", 1, 20)
    expect send_rule(ann, `{"recent":20,"every":1,"checkpoints":0}`) == 204

    play_slowly(ann, "o", 1, 30)
    expect left(ann) == "{recent("o", 1, 30)} n20(live recent) {recent("n", 1, 19)}"
    expect ann.get("/slots/main/saves").int_at("saves_made") == 80

    kill()
    start([])
    play_slowly(ann, "n", 21, 21)
    expect left(ann) == "n21(live recent) {recent("o", 1, 30)} {recent("n", 2, 20)}"
    play_slowly(ann, "n", 22, 40)
    expect left(ann) == "n40(live recent) {recent("n", 21, 39)}"
  })
}

test "a retry is no checkpoint, and the checkpoints fall on the same saves as without it" {
  with_server(() => {
    ann = ann_after_deleting_old()
    play_slowly(ann, "n", 1, 3)
    expect send_rule(ann, `{"recent":1,"every":5,"checkpoints":1}`) == 204
    expect upload(ann, at_level("old", 50)).int_at("number") == 5
    expect left(ann) == "old(recent) n3(live recent)"

    play_slowly(ann, "n", 4, 5)
    expect left(ann) == "n5(live recent) n4(checkpoint)"
    history = ann.get("/slots/main/saves")
    expect [0, 1].map(i => history.int_at("saves.{i}.number")) == [7, 6]
  })
}

test "a retry doesn't take the place of a checkpoint that was deleted" {
  with_server(() => {
    ann = sign_up("ann")
    play_slowly(ann, "n", 1, 2)
    add(ann, at_level("behind", 0))
    expect ann.delete("/slots/main/saves/behind").status() == 204
    add(ann, at_level("behind", 0))
    expect send_rule(ann, `{"recent":1,"every":3,"checkpoints":9}`) == 204
    expect left(ann) == "behind(recent) n2(live)"

    play_slowly(ann, "n", 3, 3)
    expect left(ann) == "n3(live recent)"
  })
}

test "retries are counted afresh once the slot is deleted again" {
  with_server(() => {
    ann = ann_after_deleting_old()
    add(ann, at_level("old", 50))
    expect delete_slot(ann, "format=1", 2).status() == 204

    // This retry comes first, and n1 to n4 then count as 3 to 6.
    add(ann, at_level("old", 50))
    expect send_rule(ann, `{"recent":1,"every":2,"checkpoints":9}`) == 204
    expect left(ann) == "old(recent)"
    play_slowly(ann, "n", 1, 4)
    expect left(ann) == "n4(live recent checkpoint) n2(checkpoint)"
  })
}
