import ./samples { earned, sample, slot_with, unplayed }
import ./versions { Label }

test "a save stays live until one with the same needs replaces it" {
  slot = slot_with([
    sample(1, [("level", 1)]),
    sample(2, [("level", 2)]),
    sample(3, [("level", 3)], format: 2),
    sample(4, [("level", 4)], format: 2),
    sample(5, [("level", 5)], format: 2, packs: ["winter"]),
  ])

  expect slot.live_ids() == ["s2", "s4", "s5"]
}

test "a save that arrives behind is counted, but isn't live" {
  slot = slot_with([sample(1, [("level", 2)]), sample(2, [("level", 1)])])
  expect slot.live_ids() == ["s1"] and slot.saves_made == 2
}

test "a slot that's full of branches takes only a save that doesn't add one" {
  var slot = slot_with(List.filled_by(100, i => sample(i + 1, [("quest-{i}", 1)])))
  expect slot.add(sample(101, [("another", 1)])) fails TooManyBranches {}
  slot.add(sample(101, [("quest-0", 2)]))
  expect slot.live.size == 100
}

test "a slot's live saves have at most 2,000 different counters" {
  var slot = Slot()
  for number in 1..=2 {
    slot.add(sample(number, List.filled_by(1_000, i => earned("{number}-{i}"))))
  }

  expect slot.add(sample(3, [("another", 1)])) fails TooManyBranches {}
}

test "the counters of a save that makes room aren't counted" {
  var slot = slot_with([
    sample(1, List.filled_by(1_000, i => unplayed("retired-{i}"))),
    sample(2, List.filled_by(1_000, i => earned("quest-{i}")), format: 2),
  ])

  for number in 3..=99 { slot.add(sample(number, [], format: number)) }
  expect slot.add(sample(100, [("another", 1)], format: 100)) fails TooManyBranches {}

  slot.add(sample(100, [], format: 100))
  slot.add(sample(101, [("another", 1)], format: 101))
  expect slot.live_ids() == List.filled_by(100, i => "s{i + 2}")
}

test "the next save doesn't make room because the first would leave too many counters" {
  var slot = slot_with([
    sample(1, []),
    sample(2, List.filled_by(1_000, i => unplayed("retired-{i}")), format: 2),
    sample(3, List.filled_by(1_000, i => earned("quest-{i}")), format: 3),
  ])

  for number in 4..=100 { slot.add(sample(number, [], format: number)) }
  expect slot.add(sample(101, [("another", 1)], format: 101)) fails TooManyBranches {}
}

test "the counters of an upload that itself makes the room aren't counted" {
  var slot = slot_with(List.filled_by(100, i => {
    sample(i + 1, List.filled_by(20, n => earned("{i}-{n}")), format: 2)
  }))

  slot.add(sample(101, [unplayed("another")]))
  expect slot.live_ids() == List.filled_by(100, i => "s{i + 1}") and slot.saves_made == 101
}

test "a choice is stale if a save that its device can open has come since its offer was prepared" {
  var slot = slot_with([sample(1, [("level", 1)]), sample(2, [("dragon", 1)])])
  offer = PreparedOffer(Installed { oldest_format: 0, format: 1, packs: Set() }, slot.live)
  choice = Choice { keep: "s1", give_up: Set.of(["s2"]) }
  format = each(1, 2)
  slot.add(sample(3, [("castle", 1)], format))
  if format == 1 {
    expect slot.choose(offer, choice) fails StaleChoice {}
  } else {
    expect slot.choose(offer, choice).id == "s1" and slot.live_ids() == ["s1", "s3"]
  }
}

fn device(format: Size, packs: [Label] = [], oldest_format: Size = 0) -> Installed {
  Installed { oldest_format, format, packs: Set.of(packs) }
}

test "a slot can be deleted from a version that's older than none of its live saves" {
  slot = slot_with([
    sample(1, [("level", 1)], format: 2, packs: ["autumn"]),
    sample(2, [("level", 2)], format: 2, packs: ["winter"]),
    sample(3, [("level", 3)], packs: ["spring"]),
  ])

  both: List<Label> = ["autumn", "winter"]
  for older in [device(1, both), device(2), device(2, ["autumn"]), device(2, ["winter"])] {
    expect slot.check_deletion(older, 3) fails :newer_save
  }

  for newer in [device(2, both), device(3), device(5, oldest_format: 3)] {
    slot.check_deletion(newer, 3)
  }
}

test "a deletion from another history is stale, whatever the device" {
  slot = slot_with([sample(1, []), sample(2, [], format: 2)])
  expect slot.check_deletion(device(each(1, 2)), each(0, 1, 3)) fails :stale
}
