import ./samples { sample }

fn wins(winner: Save, loser: Save) -> Bool { winner.replaces(loser) and not loser.replaces(winner) }

fn conflict(one: Save, other: Save) -> Bool { not one.replaces(other) and not other.replaces(one) }

test "a branch that's ahead in every counter wins, whichever came first" {
  (ahead, behind) = each((1, 2), (2, 1))
  expect wins(
    sample(ahead, [("level", 5), ("stars", 2)]),
    sample(behind, [("level", 4), ("stars", 2)]),
  )
}

test "branches that are each ahead in something conflict, however little" {
  expect conflict(
    sample(1, [("level", 900), ("stars", 2)]),
    sample(2, [("level", 1), ("stars", 3)]),
  )
  expect conflict(sample(1, [("dragon_slain", 1)]), sample(2, [("castle_found", 1)]))
}

test "a missing counter counts as 0" {
  expect wins(sample(2, [("level", 1)]), sample(1, [("level", 1), ("stars", 0)]))
  expect conflict(sample(2, [("level", 2)]), sample(1, [("level", 1), ("stars", 1)]))
}

test "the later save wins a tie, unless the earlier is from a newer version" {
  expect wins(sample(2, [("level", 1)]), sample(1, [("level", 1)]))
  expect wins(sample(2, []), sample(1, []))
  expect wins(sample(1, [("level", 1)], format: 2), sample(2, [("level", 1)]))
}

test "an older version's save never wins, even if it's ahead in every counter" {
  expect conflict(sample(1, [("level", 1)], format: 2), sample(2, [("level", 9)]))
  expect conflict(sample(1, [("level", 1)], packs: ["winter"]), sample(2, [("level", 9)]))
}

test "a newer format may retire a pack" {
  expect wins(sample(2, [("level", 1)], format: 2), sample(1, [("level", 1)], packs: ["winter"]))
}

test "a counter that falls along a branch is a conflict" {
  expect conflict(sample(1, [("level", 5)]), sample(2, [("level", 3)], branch: 1))
}
