import ./samples { sample, slot_with }
import ./save { Restore }

fn numbers_kept(rule: Rule?, saves_made: Size) -> List<Size> {
  List.filled_by<Size>(saves_made, i => i + 1).filter(number => {
    not reasons_to_keep(sample(number, []), Slot(saves_made), rule, Marks {}).is_empty()
  })
}

test "a rule keeps the latest saves, and the latest checkpoints" {
  rule = Rule { recent: 2, interval: 5, checkpoints: 2 }
  expect numbers_kept(rule, 1) == [1]
  expect numbers_kept(rule, 12) == [5, 10, 11, 12]
  expect numbers_kept(rule, 14) == [5, 10, 13, 14]
  expect numbers_kept(rule, 15) == [10, 14, 15]
  expect numbers_kept(Rule { recent: 1, interval: 1, checkpoints: 0 }, 3) == [3]
  expect numbers_kept(Rule { recent: 20, interval: 50, checkpoints: 40 }, 10_000).size == 59
}

test "without a rule, no save is recent or a checkpoint" { expect numbers_kept(none, 3) == [] }

test "a save has every reason that applies, in order" {
  save = Save { ..sample(1, []), restore: Restore { by: "sam", reason: "asked" } }
  rule = Rule { recent: 1, interval: 1, checkpoints: 1 }
  marks = Marks { is_before_update: true, was_set_aside: true, is_pinned: true }
  expect reasons_to_keep(save, slot_with([save]), rule, marks)
    == [:live, :recent, :checkpoint, :before_update, :set_aside, :restore, :pinned]
}

type SavesMade = Int where 0 <= it <= 60

test "a rule lists just its checkpoints" (saves_made: SavesMade) {
  rule = Rule { recent: 1, interval: each(1, 2, 7), checkpoints: each(0, 1, 3, 1_000) }
  numbers = List.filled_by<Size>(saves_made, i => saves_made - i)
  expect rule.checkpoint_numbers(saves_made)
    == numbers.filter(n => rule.is_checkpoint(n, saves_made)).map<Int>(n => n)
}
