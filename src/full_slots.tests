// Uploads to a slot that has 100 live saves.
import tasks
import server/scenarios { TestClient, kill, start }
import ./scenes {
  Sent, add, choose, is_refused, kept, live_ids, log_in, long_week, offered, pin, restore_for_ann,
  send_rule, sign_up, tight_rule, upload, week, with_server,
}

with scenarios

fn play_weeks(ann: TestClient, first: Int, last: Int) {
  for n in first..=last { add(ann, week(n)) }
}

fn weeks(first: Int, last: Int) -> List<Text> {
  List.filled_by(last - first + 1, i => "w{first + i}")
}

fn device_of_week(n: Int) -> Text {
  "format=1" + week(n).packs.map(pack => "&pack={pack}").join("")
}

test "the oldest live save makes room for the 101st, and stays in the history" {
  with_server(() => {
    ann = sign_up("ann")
    play_weeks(ann, 0, 99)
    expect live_ids(ann) == weeks(0, 99) and offered(ann, "format=1") == "play w0"

    reply = upload(ann, week(100))
    expect reply.status() == 201
      and reply.int_at("number") == 101
      and live_ids(ann) == weeks(1, 100)
    expect offered(ann, device_of_week(100)) == "play w100"
    expect offered(ann, device_of_week(1)) == "play w1" and offered(ann, "format=1") == "update"
    expect kept(ann).ends_with(" w0(before_update)")
    expect ann.get("/slots/main/saves/w0/data?format=1").body == "bytes of w0"

    expect pin(ann, "w0") == 204 and kept(ann).ends_with(" w0(before_update pinned)")
    add(ann, Sent { ..week(1), id: "again" })
    expect live_ids(ann) == weeks(2, 100) + ["again"]
  })
}

test "room is made week after week, and not for a repeat or a retry" {
  with_server(() => {
    ann = sign_up("ann")
    play_weeks(ann, 0, 150)
    expect live_ids(ann) == weeks(51, 150)
    expect upload(ann, week(0)).status() == 200 and upload(ann, week(150)).status() == 200

    kill()
    start([])
    expect live_ids(ann) == weeks(51, 150)
    expect ann.get("/slots/main/saves?limit=200").int_at("saves.size") == 151

    expect ann.delete("/slots/main/saves/w0").status() == 204
    add(ann, week(0))
    expect live_ids(ann) == weeks(51, 150)
  })
}

test "an upload that adds no live save makes no room" {
  with_server(() => {
    ann = sign_up("ann")
    play_weeks(ann, 0, 99)
    add(ann, Sent { ..week(99), id: "m", parent: "w99", progress: [("level", 100)] })
    expect live_ids(ann) == weeks(0, 98) + ["m"]

    add(ann, Sent { ..week(99), id: "b", progress: [("level", 50)] })
    expect live_ids(ann) == weeks(0, 98) + ["m"]

    expect is_refused(upload(ann, Sent { ..week(100), parent: "nobody" }), 409, "unknown_parent")
    expect live_ids(ann) == weeks(0, 98) + ["m"]
  })
}

fn in_format(n: Int) -> Sent {
  Sent {
    id: "f{n}",
    parent: if n == 1 { none } else { "f{n - 1}" },
    format: n,
    progress: [("level", n)],
  }
}

test "a save that made room outlasts thinning, and can be restored" {
  with_server(() => {
    ann = sign_up("ann")
    add(ann, in_format(1))
    expect send_rule(ann, tight_rule) == 204
    for n in 2..=101 { add(ann, in_format(n)) }
    expect live_ids(ann) == List.filled_by(100, i => "f{i + 2}")
      and offered(ann, "format=1") == "update"

    scenarios.wait(1m)
    expect kept(ann).ends_with(" f1(before_update)")
    id = restore_for_ann(log_in("admin"), "f1", 101).text_at("id")
    expect offered(ann, "format=1") == "play {id}" and offered(ann, "format=101") == "play {id}"
  })
}

// Adds counters such as a1, a2 and so on, each at 1.
fn with_counters(sent: Sent, prefix: Str, count: Int) -> Sent {
  Sent { ..sent, progress: sent.progress + List.filled_by(count, i => ("{prefix}{i + 1}", 1)) }
}

test "an upload that would pass 2,000 counters is refused, and makes no room" {
  with_server(() => {
    ann = sign_up("ann")
    play_weeks(ann, 0, 96)
    for sent in [with_counters(week(97), "a", 999), with_counters(week(98), "b", 999), week(99)] {
      add(ann, sent)
    }

    expect is_refused(upload(ann, with_counters(week(100), "c", 2)), 409, "too_many_branches")
    expect live_ids(ann) == weeks(0, 99)
      and ann.get("/slots/main/saves").int_at("saves_made") == 100

    add(ann, with_counters(week(100), "c", 1))
    expect live_ids(ann) == weeks(1, 100)
  })
}

test "no room is made while a deletion has left some" {
  with_server(() => {
    ann = sign_up("ann")
    play_weeks(ann, 0, 99)
    expect ann.delete("/slots/main/saves/w40").status() == 204
    add(ann, week(100))
    expect live_ids(ann) == weeks(0, 39) + weeks(41, 100)
    add(ann, week(101))
    expect live_ids(ann) == weeks(1, 39) + weeks(41, 101)
  })
}

// Ann's slot can't take this save, and is just as it was afterwards.
fn expect_no_room(ann: TestClient, sent: Sent) {
  before = ann.get("/slots/main/saves?limit=200").body
  expect is_refused(upload(ann, sent), 409, "too_many_branches")
  expect ann.get("/slots/main/saves?limit=200").body == before
}

test "a branch that's in a conflict makes no room until the player has chosen" {
  with_server(() => {
    ann = sign_up("ann")
    add(ann, Sent { id: "x", progress: [("dragon", 1)] })
    add(ann, Sent { ..week(1), parent: none })
    play_weeks(ann, 2, 99)
    expect_no_room(ann, week(100))
    expect offered(ann, device_of_week(100)) == "choose w99 x"

    expect choose(ann, device_of_week(100), "w99", ["x"]).status() == 200
    play_weeks(ann, 100, 101)
    expect live_ids(ann) == weeks(2, 101)
  })
}

test "an older version's saves never push out a newer version's" {
  with_server(() => {
    ann = sign_up("ann")
    add(ann, Sent { id: "new", format: 2, progress: [("level", 1)] })
    play_weeks(ann, 0, 98)
    add(ann, week(99))
    expect live_ids(ann) == ["new"] + weeks(1, 99)

    add(ann, week(100))
    expect live_ids(ann) == ["new"] + weeks(2, 100)

    // Without w2, a device that has its packs and format 2 would be sent back to level 1.
    expect_no_room(ann, week(101))
    expect offered(ann, "format=2&oldest_format=2") == "play new"
  })
}

test "making room leaves no device to play a branch that's behind the save that went" {
  with_server(() => {
    ann = sign_up("ann")
    add(ann, Sent { ..week(1), parent: none })
    is_conflict = each(false, true)
    add(ann, Sent { id: "z", progress: [("dragon", if is_conflict { 1 } else { 0 })] })
    play_weeks(ann, 2, 99)
    if not is_conflict {
      add(ann, week(100))
      expect live_ids(ann) == weeks(1, 100) and offered(ann, device_of_week(1)) == "play w1"
      return
    }

    expect_no_room(ann, week(100))
    expect offered(ann, device_of_week(1)) == "choose w1 z"

    expect ann.delete("/slots/main/saves/w1").status() == 204
    add(ann, week(100))
  })
}

test "one save from an old console blocks no later update, and may itself make the room" {
  with_server(() => {
    ann = sign_up("ann")
    for n in 0..=99 { add(ann, long_week(n)) }
    add(ann, Sent { id: "x", parent: "w0", progress: [("level", 11)] })
    add(ann, long_week(100))
    expect live_ids(ann) == weeks(1, 100) and kept(ann).starts_with("w100(live) x() ")
    expect offered(ann, device_of_week(1)) == "play w1" and offered(ann, "format=1") == "update"

    add(ann, long_week(101))
    expect live_ids(ann) == weeks(2, 101)
    reply = upload(ann, Sent { id: "y", parent: "x", progress: [("level", 12)] })
    expect reply.status() == 201
      and reply.int_at("number") == 104
      and live_ids(ann) == weeks(2, 101)
    expect ann.get("/slots/main/saves/y/data?format=1").body == "bytes of y"

    expect_no_room(ann, Sent { id: "z", progress: [("level", 1), ("stars", 1)] })
    expect ann.get("/slots/main/saves").int_at("saves_made") == 104
  })
}

test "a save whose counter fell is one side of a conflict, so it doesn't make the room" {
  with_server(() => {
    ann = sign_up("ann")
    for n in 1..=100 { add(ann, Sent { id: "b{n}", progress: [("quest-{n}", 2)] }) }
    expect_no_room(ann, Sent { id: "fallen", parent: "b100", progress: [("quest-100", 1)] })
  })
}

test "the oldest save is found by its number after a restore, which makes no room itself" {
  with_server(() => {
    ann = sign_up("ann")
    for n in 1..=101 { add(ann, in_format(n)) }
    id = restore_for_ann(log_in("admin"), "f101", 101).text_at("id")
    expect live_ids(ann) == [id] + List.filled_by(99, i => "f{100 - i}")

    add(ann, Sent { ..in_format(102), parent: id })
    expect live_ids(ann) == [id] + List.filled_by(98, i => "f{100 - i}") + ["f102"]
    expect kept(ann).ends_with(" f2(before_update) f1(before_update)")
    expect offered(ann, "format=2") == "update" and offered(ann, "format=3") == "play f3"
  })
}

test "a save that made room is thinned if it has no other reason to be kept" {
  with_server(() => {
    ann = sign_up("ann")
    add(ann, Sent { id: "alone", format: 0 })
    expect send_rule(ann, tight_rule) == 204
    for n in 1..=100 { add(ann, in_format(n)) }
    scenarios.wait(1m)
    expect kept(ann).ends_with(" f1(live before_update)")
  })
}

test "uploads at the same moment each make the room that they need, and a repeat makes none" {
  with_server(() => {
    ann = sign_up("ann")
    for n in 1..=100 { add(ann, in_format(n)) }
    statuses = simulate(only: [], () => tasks.map_index(3, i => {
      upload(ann, Sent { ..in_format(101 + i % 2), parent: "f100" }).status()
    }))

    expect statuses.sorted() == [200, 201, 201]
    expect Set.of(live_ids(ann)) == Set.of(List.filled_by(100, i => "f{i + 3}"))
  })
}

test "whatever fails, room is made only if the upload is stored" {
  with_server(() => {
    ann = sign_up("ann")
    for n in 1..=100 { add(ann, in_format(n)) }
    reply = simulate(() => upload(ann, in_format(101)))
    is_stored = kept(ann).starts_with("f101(")
    expect is_stored or reply.end is not :status(201)
    expect live_ids(ann) == List.filled_by(100, i => "f{i + if is_stored { 2 } else { 1 }}")
  })
}
