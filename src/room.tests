import ./progress { Count }
import ./samples { sample }
import ./versions { Label }

fn at(number: Size, level: Count, format: Size = 1, packs: [Label] = []) -> Save {
  sample(number, [("level", level)], format, packs)
}

test "a save is spare once a later version has all of its progress" {
  level = each(5, 6)
  expect can_spare(at(1, 5), [at(2, level, format: 2)])
  expect can_spare(at(1, 5), [at(2, level, packs: ["winter"])])
}

test "a save isn't spare if it alone has some progress, a newer version or a restore" {
  expect not can_spare(at(1, 5), [])
  expect not can_spare(at(1, 5), [at(2, 4, format: 2)])
  expect not can_spare(at(1, 5, format: 2), [at(2, 9)])
  expect not can_spare(at(1, 5, packs: ["winter"]), [at(2, 9, packs: ["autumn"])])

  var restored = at(1, 5)
  restored.lineage.last_restore = 1
  expect not can_spare(restored, [at(2, 9, format: 2)])
}

test "a save isn't spare if a device that opens it would be left with less progress" {
  (oldest, newest) = (at(1, 5, format: 2), at(2, 9, format: 4))
  expect not can_spare(oldest, [newest, sample(3, [("dragon", 1)], format: 2)])
  expect not can_spare(oldest, [newest, at(3, 4, format: each(1, 3))])
  expect can_spare(oldest, [newest, at(3, 5, format: each(1, 3))])
}

test "a save that's behind is no obstacle if it only opens along with one that isn't" {
  (oldest, ahead) = (at(1, 5), at(2, 6, format: 2, packs: ["winter"]))
  expect can_spare(oldest, [ahead, at(3, 0, format: 3, packs: ["autumn", "winter"])])
  expect not can_spare(oldest, [ahead, at(3, 0, format: 3, packs: ["autumn"])])
}

test "a device that's too new for the save that's ahead isn't left with one that's behind" {
  rest = [at(2, 9, format: 1), at(3, 0, format: 3), at(4, 9, format: 4)]
  expect not can_spare(at(1, 5, format: 2), rest)
}
