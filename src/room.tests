import ./progress { Count }
import ./samples { sample }
import ./versions { Label }

fn at(number: Size, level: Count, format: Size = 1, packs: [Label] = []) -> Save {
  sample(number, [("level", level)], format, packs)
}

// `save` has the lowest number, so it's the one that goes if it's spare.
fn goes_first(save: Save, rest: [Save]) -> Bool { find_spare([save] + rest) == 0 }

test "a save is spare once a later version has all of its progress" {
  level = each(5, 6)
  expect goes_first(at(1, 5), [at(2, level, format: 2)])
  expect goes_first(at(1, 5), [at(2, level, packs: ["winter"])])
}

test "a save isn't spare if it alone has some progress, a newer version or a restore" {
  expect not goes_first(at(1, 5), [])
  expect not goes_first(at(1, 5), [at(2, 4, format: 2)])
  expect not goes_first(at(1, 5, format: 2), [at(2, 9)])
  expect not goes_first(at(1, 5, packs: ["winter"]), [at(2, 9, packs: ["autumn"])])

  var restored = at(1, 5)
  restored.lineage.last_restore = 1
  expect not goes_first(restored, [at(2, 9, format: 2)])
}

test "a save isn't spare if a device that opens it would be left with less progress" {
  (oldest, newest) = (at(1, 5, format: 2), at(2, 9, format: 4))
  expect not goes_first(oldest, [newest, sample(3, [("dragon", 1)], format: 2)])
  expect not goes_first(oldest, [newest, at(3, 4, format: each(1, 3))])
  expect goes_first(oldest, [newest, at(3, 5, format: each(1, 3))])
}

test "a save that's behind is no obstacle if it only opens along with one that isn't" {
  (oldest, ahead) = (at(1, 5), at(2, 6, format: 2, packs: ["winter"]))
  expect goes_first(oldest, [ahead, at(3, 0, format: 3, packs: ["autumn", "winter"])])
  expect not goes_first(oldest, [ahead, at(3, 0, format: 3, packs: ["autumn"])])
}

test "a device that's too new for the save that's ahead isn't left with one that's behind" {
  rest = [at(2, 9, format: 1), at(3, 0, format: 3), at(4, 9, format: 4)]
  expect not goes_first(at(1, 5, format: 2), rest)
}

test "the spare save with the lowest number goes, wherever it is in the list" {
  (alone, newest) = (sample(1, [("dragon", 1)], format: 9), at(4, 9, format: 3))
  expect find_spare([newest, at(3, 5, format: 2), at(2, 5), alone]) == 2
  expect find_spare([alone, newest]) is none
}
