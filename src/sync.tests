import tasks
import server/scenarios { TestClient }
import ./scenes {
  Sent, add, at_level, choose, console, is_refused, offered, on_phone, phone, sign_up, upload,
  winter_only, with_server,
}

with scenarios

fn winter_save(id: Str, parent: Text?, progress: [(Text, Int)]) -> Sent {
  on_phone(Sent { id, parent, progress })
}

test "each device gets the best save that it can open, and hears of the one that it can't" {
  with_server(() => {
    ann = sign_up("ann")
    expect offered(ann, console) == "new_game"

    add(ann, Sent { id: "a", progress: [("level", 1)] })
    add(ann, Sent { id: "b", parent: "a", progress: [("level", 2)] })
    add(ann, winter_save("c", "b", [("level", 3)]))
    expect offered(ann, phone) == "play c"
    expect ann.get("/slots/main/offer?{phone}").int_at("out_of_reach.size") == 0
    for device in [console, "format=2", "format=1&pack=winter"] {
      expect offered(ann, device) == "play b"
    }

    newer = ann.get("/slots/main/offer?{console}")
    expect newer.int_at("out_of_reach.size") == 1 and newer.int_at("out_of_reach.0.format") == 2
    expect newer.json_at("out_of_reach.0.missing_packs") == `["winter"]`
    expect newer.int_at("out_of_reach.0.progress.level") == 3
  })
}

test "a device that can open nothing is told to update, and can't overwrite what's there" {
  with_server(() => {
    ann = sign_up("ann")
    add(ann, winter_save("a", none, [("level", 9)]))
    expect offered(ann, console) == "update"

    add(ann, Sent { id: "fresh", progress: [("level", 1)] })
    expect offered(ann, console) == "play fresh"
    expect offered(ann, phone) == "play a"
  })
}

test "branches conflict until one has all of the other's progress" {
  with_server(() => {
    ann = sign_up("ann")
    add(ann, Sent { id: "a", progress: [("level", 1)] })
    add(ann, Sent { id: "b", parent: "a", progress: [("level", 2)] })
    add(ann, Sent { id: "c", parent: "a", progress: [("level", 1), ("dragon", 1)] })
    expect offered(ann, console) == "choose b c"
    conflict = ann.get("/slots/main/offer?{console}")
    expect conflict.json_at("choices.0.loses.progress") == `{"dragon":{"kept":0,"best":1}}`
    expect conflict.json_at("choices.1.loses.progress") == `{"level":{"kept":1,"best":2}}`

    add(ann, Sent { id: "d", parent: "b", progress: [("level", 2), ("dragon", 1)] })
    expect offered(ann, console) == "play d"
  })
}

test "an older version that gets ahead plays on, and the newer one asks the player" {
  with_server(() => {
    ann = sign_up("ann")
    add(ann, Sent { id: "a", progress: [("level", 1)] })
    add(ann, winter_save("b", "a", [("level", 2)]))
    add(ann, Sent { id: "c", parent: "a", progress: [("level", 7)] })
    expect offered(ann, console) == "play c"
    expect offered(ann, phone) == "choose b c"

    // The old device gets its update, and saves in the new format.
    add(ann, winter_save("d", "c", [("level", 7)]))
    expect offered(ann, phone) == "play d"
  })
}

test "devices that save at the same moment each get a branch" {
  with_server(() => {
    ann = sign_up("ann")
    add(ann, Sent { id: "a" })
    _ = simulate(only: [], () => tasks.map_index(3, i => {
      add(ann, Sent { id: "b{i}", parent: "a", progress: [("quest-{i}", 1)] })
    }))

    expect offered(ann, console) == "choose b0 b1 b2"
    history = ann.get("/slots/main/saves")
    expect [0, 1, 2].map(i => history.int_at("saves.{i}.branch")) == [4, 3, 1]
  })
}

// Ann has "b" and "c" in conflict, and both were made from "a".
fn ann_in_conflict() -> TestClient {
  ann = sign_up("ann")
  add(ann, Sent { id: "a" })
  add(ann, Sent { id: "b", parent: "a", progress: [("level", 2)] })
  add(ann, Sent { id: "c", parent: "a", progress: [("dragon", 1)] })
  ann
}

test "a choice holds until the other branch is played further, and deletes nothing" {
  with_server(() => {
    ann = ann_in_conflict()
    expect choose(ann, console, "b", ["c"]).text_at("save.id") == "b"
    expect offered(ann, phone) == "play b"
    expect ann.get("/slots/main/saves/c/data?{console}").body == "bytes of c"

    add(ann, Sent { id: "d", parent: "c", progress: [("dragon", 2)] })
    expect offered(ann, console) == "choose b d"
  })
}

test "a choice is refused unless it names exactly the saves that are in conflict now" {
  with_server(() => {
    ann = ann_in_conflict()
    add(ann, Sent { id: "d", parent: "c", progress: [("dragon", 2)] })
    wrong: List<(Text, List<Text>)> = [
      ("b", ["c"]),
      ("b", []),
      ("b", ["b"]),
      ("b", ["b", "d"]),
      ("b", ["c", "d"]),
      ("a", ["b", "d"]),
    ]

    for (keep, give_up) in wrong {
      expect is_refused(choose(ann, console, keep, give_up), 409, "stale")
    }

    expect offered(ann, console) == "choose b d"
  })
}

test "a choice on an older version leaves the newer progress alone" {
  with_server(() => {
    ann = ann_in_conflict()
    add(ann, winter_save("d", "c", [("dragon", 1), ("snowmen", 4)]))
    expect is_refused(choose(ann, console, "b", ["c", "d"]), 409, "stale")
    expect is_refused(choose(ann, console, "d", ["b"]), 409, "stale")
    expect choose(ann, console, "b", ["c"]).status() == 200
    expect offered(ann, phone) == "choose b d"
  })
}

test "when two devices choose differently at once, only one succeeds" {
  with_server(() => {
    ann = ann_in_conflict()
    ids = ["b", "c"]
    statuses = simulate(only: [], () => {
      tasks.map_index(2, i => choose(ann, console, ids[i], [ids[1 - i]]).status())
    })

    expect statuses.sorted() == [200, 409]
    expect offered(ann, console) == if statuses[0] == 200 { "play b" } else { "play c" }
  })
}

test "a choice lists the pack of a save that it sets aside without showing" {
  with_server(() => {
    ann = sign_up("ann")
    add(ann, Sent { id: "a", packs: ["winter"], progress: [("level", 1)] })
    add(ann, Sent { id: "b", parent: "a", format: 2, progress: [("level", 2)] })
    add(ann, Sent { id: "c", format: 2, progress: [("dragon", 1)] })
    expect offered(ann, phone) == "choose b c"

    // Keeping "b" leaves "a" for the older version, so that loses no pack.
    conflict = ann.get("/slots/main/offer?{phone}")
    expect [0, 1].map(i => conflict.json_at("choices.{i}.loses.packs")) == ["[]", `["winter"]`]
    expect choose(ann, phone, "c", ["b"]).status() == 200
    expect offered(ann, "format=1&pack=winter") == "update"
  })
}

test "a choice warns of later play on its branch that it sets aside without showing" {
  with_server(() => {
    ann = sign_up("ann")
    add(ann, Sent { id: "a", progress: [("level", 5)] })
    add(ann, Sent { id: "b", parent: "a", progress: [("level", 3)] })
    add(ann, Sent { id: "c", format: 2, progress: [("level", 4)] })
    expect offered(ann, phone) == "choose a c"

    conflict = ann.get("/slots/main/offer?{phone}")
    expect [0, 1].map(i => conflict.json_at("choices.{i}.loses.later_play")) == ["true", "false"]
  })
}

test "a choice with an idempotency key doesn't leave a large reply on the disk" {
  with_server(() => {
    ann = ann_in_conflict().with_header("idempotency-key", "the choice between b and c")
    add(ann, winter_save("d", none, List.filled_by(1_000, i => ("snowman-{i}", 1))))
    expect choose(ann, console, "b", ["c"]).contains("out_of_reach")
    expect scenarios.count_writes_containing("snowman-") > 0
    expect scenarios.count_writes_containing("out_of_reach") == 0
  })
}

test "a choice that's repeated under its key gets the offer as it is now, and no other choice does" {
  with_server(() => {
    ann = ann_in_conflict().with_header("idempotency-key", "the choice between b and c")
    expect choose(ann, console, "b", ["c"]).text_at("save.id") == "b"
    add(ann, Sent { id: "d", parent: "b", progress: [("level", 3)] })
    expect choose(ann, console, "b", ["c"]).text_at("save.id") == "d"
    expect is_refused(choose(ann, console, "c", ["b"]), 409, "key_reused")
  })
}

test "a save that arrives during a choice is never set aside, and one that's too new doesn't stop it" {
  with_server(() => {
    ann = ann_in_conflict()
    format = each(1, 2)
    latest = Sent { id: "d", parent: "c", format, progress: [("dragon", 2)] }
    statuses = simulate(only: [], () => tasks.map_index(2, i => {
      if i == 0 { choose(ann, console, "b", ["c"]).status() } else { upload(ann, latest).status() }
    }))

    expect statuses == [200, 201] or (statuses == [409, 201] and format == 1)
    expect offered(ann, phone) == "choose b d"
  })
}

test "a device that's too new for every live save is told so, and sees their format" {
  with_server(() => {
    (ann, device) = (sign_up("ann"), "format=5&oldest_format=3")
    expect offered(ann, device) == "new_game"

    add(ann, Sent { id: "a", progress: [("level", 40)] })
    expect offered(ann, device) == "too_new"
    expect offered(ann, "format=2&oldest_format=2") == "too_new"
    offer = ann.get("/slots/main/offer?{device}")
    expect offer.int_at("out_of_reach.size") == 1 and offer.int_at("out_of_reach.0.format") == 1
    expect offer.int_at("out_of_reach.0.progress.level") == 40

    add(ann, Sent { id: "b", format: each(3, 4), packs: ["winter"], progress: [("level", 1)] })
    expect offered(ann, device) == "update" and offered(ann, "{device}&pack=winter") == "play b"
  })
}

test "a counter that falls is a conflict along a branch, and not where one forks" {
  with_server(() => {
    ann = sign_up("ann")
    add(ann, Sent { id: "a", progress: [("level", 5)] })
    forks = each(false, true)
    if forks { add(ann, winter_save("newer", "a", [("level", 5)])) }
    add(ann, Sent { id: "b", parent: "a", progress: [("level", 3)] })
    expect offered(ann, console) == if forks { "play a" } else { "choose a b" }
  })
}

test "a newer version wins a tie, unless the other save came after it on the same branch" {
  with_server(() => {
    ann = sign_up("ann")
    add(ann, Sent { ..at_level("a", 5), packs: ["winter"] })
    is_child = each(false, true)
    add(ann, at_level("b", 5, if is_child { "a" } else { none }))
    expect offered(ann, winter_only) == if is_child { "choose a b" } else { "play a" }
  })
}
