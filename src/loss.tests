import ./samples { sample }

const no_loss = Loss {
  progress: Map(),
  newer_format: none,
  packs: Set(),
  later_play: false,
  support_restore: false,
}

test "a choice loses each counter's distance from the best of the others" {
  choices = [
    sample(1, [("level", 9), ("stars", 1)]),
    sample(2, [("level", 2), ("stars", 7), ("dragon", 0)]),
    sample(3, [("stars", 4), ("castle", 1)]),
  ]

  lost: List<(Text, Shortfall)> = [
    ("stars", Shortfall { kept: 1, best: 7 }),
    ("castle", Shortfall { kept: 0, best: 1 }),
  ]
  expect loss_of(choices[0], choices) == Loss { ..no_loss, progress: Map.of_pairs(lost) }
}

test "an older version's save loses the newest format, and the packs that it doesn't use" {
  choices = [
    sample(1, [], format: 3, packs: ["base", "winter"]),
    sample(2, [], format: 2, packs: ["base"]),
    sample(3, [], packs: ["base"]),
  ]

  expect loss_of(choices[2], choices)
    == Loss { ..no_loss, newer_format: 3, packs: Set.of(["winter"]) }
  expect loss_of(choices[0], choices) == no_loss
}

test "going back along a branch loses the play since then" {
  choices = [sample(1, [("level", 5)]), sample(2, [("level", 3)], branch: 1)]
  expect loss_of(choices[0], choices) == Loss { ..no_loss, later_play: true }
  expect not loss_of(choices[1], choices).later_play
}
