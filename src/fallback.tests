import ./progress { Count }
import ./samples { earned, packs_of, sample, slot_with, unplayed }

fn on_branch(branch: Size, number: Size, level: Count, format: Size, packs: [Label] = []) -> Save {
  sample(number, [("level", level)], format, packs, branch)
}

fn would_be_in_question(ancestor: Save, live: [Save]) -> Bool {
  is_in_question(ancestor, live + [ancestor])
}

test "a conflict is no question if each device that opens both saves has one that replaces the ancestor" {
  (ancestor, rival) = (on_branch(1, 1, 1, 1, ["autumn"]), on_branch(2, 2, 1, 1, ["winter"]))
  expect not would_be_in_question(ancestor, [rival, on_branch(1, 3, 1, 1, ["autumn", "winter"])])
  expect would_be_in_question(ancestor, [rival, on_branch(1, 3, 1, 2)])
}

test "a save that replaces the ancestor is no help if an earlier one on its branch replaces that" {
  (ancestor, earlier) = (on_branch(1, 2, 3, 1), on_branch(1, 1, 5, 3))
  expect would_be_in_question(ancestor, [earlier, on_branch(3, 3, 4, 2)])
  expect not would_be_in_question(ancestor, [earlier, on_branch(1, 3, 4, 2)])
}

test "a device that opens a third save may be asked, where the least one that opens both isn't" {
  ancestor = on_branch(2, 3, 2, 3, ["autumn"])
  (hider, later) = (on_branch(1, 1, 1, 2), on_branch(2, 4, 1, 1, ["autumn"]))
  expect not would_be_in_question(ancestor, [hider, later])
  expect would_be_in_question(ancestor, [hider, on_branch(2, 2, 1, 2, ["winter"]), later])
}

test "an ancestor that's ahead of the kept save, or whose version has a live one, isn't brought back" {
  kept = sample(2, [("level", 5)], format: 3)
  var slot = slot_with([sample(1, [("level", 1)]), kept])
  slot.fall_back_on(kept, [sample(3, [("level", 6)], format: 2), sample(4, [("level", 2)])])
  expect slot.live_ids() == ["s1", "s2"]
}

test "ancestors are brought back only while their counters fit" {
  kept = sample(2, [("level", 1)], format: 9)
  var slot = slot_with([sample(1, List.filled_by(1_000, i => earned("quest-{i}"))), kept])
  ancestors =
    [3, 4, 5].map(n => sample(n, List.filled_by(499, i => unplayed("{n}-{i}")), format: n))
  slot.fall_back_on(kept, ancestors)
  expect slot.live_ids() == ["s1", "s2", "s3", "s4"]
}

test "a choice would last if what hides its conflict survives any choice" {
  (sword, shield) = (earned("sword"), earned("shield"))
  given_up = sample(1, [sword], packs: ["autumn"])
  hider = sample(2, [sword, shield, earned("gem")], packs: ["autumn", "winter"], branch: 1)
  kept = sample(3, [shield], packs: ["winter"])
  choice = LastingChoice {
    installed: Installed.least_for(kept.needs, given_up.needs),
    kept: kept.id,
  }

  has_gem = each(false, true)
  newer =
    sample(4, [sword, shield, if has_gem { earned("gem") } else { unplayed("gem") }], format: 2)
  expect survives_any_choice(hider, [kept, newer, hider, given_up]) == has_gem
  expect would_last(choice, [kept, newer, hider, given_up]) == has_gem
  expect would_last(choice, [kept, newer, hider])
}

type Format = Int where 1 <= it <= 3
type Few = Int where 0 <= it <= 2
data Drawn { branch: Few, level: Few, format: Format, has_autumn: Bool, has_winter: Bool }
type Draws = List<Drawn> where 2 <= it.size <= 4

fn some_device_is_asked_about(save: Save, live: [Save]) -> Bool {
  for oldest_format in 1..=3 {
    for format in oldest_format..=3 {
      for variety in 0..4 {
        packs = Set.of(packs_of(variety % 2 == 1, variety >= 2))
        offer = offer_for(Installed { oldest_format, format, packs }, live)
        if offer is :choose(choices) and choices.has(save) { return true }
      }
    }
  }

  false
}

test "an ancestor is in question just if some device's offer has it among the choices" (
  draws: Draws,
) {
  saves = List.filled_by(draws.size, at => {
    Drawn { branch, level, format, has_autumn, has_winter } = draws[at]
    on_branch(branch, at + 1, level, format, packs_of(has_autumn, has_winter))
  })

  for ancestor in saves {
    live = saves.filter(save => save.needs != ancestor.needs)
    expect would_be_in_question(ancestor, live)
      == some_device_is_asked_about(ancestor, live + [ancestor])
  }
}
