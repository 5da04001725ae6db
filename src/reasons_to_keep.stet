// Decides which of a slot's saves are kept, and why.
import json { Json }
import ./save { Save }
import ./slot { Slot }

pub type Recent = Int where 1 <= it <= 1_000
pub type Interval = Int where 1 <= it <= 10_000
pub type Checkpoints = Int where 0 <= it <= 1_000

// Keeps the latest saves, and before those one in each interval. It goes by counted numbers, which
// leave out retries.
pub data Rule { recent: Recent, interval: Interval, checkpoints: Checkpoints }
pub Rule is Json { interval as "every" }

// What has happened to a save since it arrived.
pub data Marks {
  is_before_update: Bool = false,  // It has had a child with other needs.
  was_set_aside: Bool = false,     // A choice or a restore has taken it out of the live saves.
  is_pinned: Bool = false,
}

pub fn Marks.has_lasting_marks_of(self, earlier: Marks) -> Bool {
  (@is_before_update or not earlier.is_before_update)
    and (@was_set_aside or not earlier.was_set_aside)
}

// The history lists these in this order.
pub type KeptFor = live | recent | checkpoint | before_update | set_aside | restore | pinned

// The saves above this counted number are recent.
pub fn Rule.recent_after(self, saves_counted: Int) -> Int { saves_counted - @recent }

pub fn Rule.is_checkpoint(self, number: Int, saves_counted: Int) -> Bool {
  number % @interval == 0 and number > saves_counted - @interval * @checkpoints
}

// Newest first. Some of these may have been deleted, or thinned under an earlier rule.
pub fn Rule.checkpoint_numbers(self, saves_counted: Int) -> List<Int> {
  reached = saves_counted / @interval
  List.filled_by(min(@checkpoints, reached), i => (reached - i) * @interval)
}

pub spec fn has_reason(reason: KeptFor, save: Save, slot: Slot, rule: Rule?, marks: Marks) -> Bool {
  number = save.lineage.number - save.retries
  age = slot.saves_made - slot.retries - number
  match reason {
    :live => any live in slot.live { live.id == save.id }
    :recent => rule is some(set) and age < set.recent
    :checkpoint => rule is some(set)
      and not save.is_retry
      and number % set.interval == 0
      and age < set.interval * set.checkpoints
    :before_update => marks.is_before_update
    :set_aside => marks.was_set_aside
    :restore => save.restore is not none
    :pinned => marks.is_pinned
  }
}

pub spec fn has_no_reason(save: Save, slot: Slot, rule: Rule?, marks: Marks) -> Bool {
  not has_reason(:live, save, slot, rule, marks)
    and not has_reason(:recent, save, slot, rule, marks)
    and not has_reason(:checkpoint, save, slot, rule, marks)
    and not has_reason(:restore, save, slot, rule, marks)
    and marks == Marks {}
}

pub proof fn a_retry_takes_no_reason_away(
  was: Slot,
  now: Slot,
  retry: Save,
  other: Save,
  rule: Rule?,
  marks: Marks,
) {
  require now.follows_retry(was, retry)

  claim every reason: KeptFor {
    has_reason(reason, other, now, rule, marks) == has_reason(reason, other, was, rule, marks)
  }
}

pub fn reasons_to_keep(save: Save, slot: Slot, rule: Rule?, marks: Marks) -> List<KeptFor> {
  claim every reason: KeptFor {
    result.has(reason) == has_reason(reason, save, slot, rule, marks)
  }

  claim result.is_empty() == has_no_reason(save, slot, rule, marks)

  // No rule gives up a save that a device may be offered, or the one that has just arrived.
  claim if save.is_among(slot.live) { not result.is_empty() }
  claim if rule is not none
      and save.lineage.number == slot.saves_made
      and save.retries == slot.retries {
    not result.is_empty()
  }

  (number, saves_counted) = (save.counted_number(), slot.saves_counted())
  KeptFor.all.filter(reason => match reason {
    :live => slot.has_live(save.id)
    :recent => rule is some(set) and number > set.recent_after(saves_counted)
    :checkpoint =>
      rule is some(set) and not save.is_retry and set.is_checkpoint(number, saves_counted)
    :before_update => marks.is_before_update
    :set_aside => marks.was_set_aside
    :restore => save.restore is not none
    :pinned => marks.is_pinned
  })
}
