// Progress counters. Higher is always better, and an achievement is a counter of its own.
import ./versions { Label }

pub const max_counters = 1_000

pub type Count = Int where it >= 0
pub type Progress = Map<Label, Count> where it.size <= max_counters

// A save that doesn't have a counter, as one from before its season, has made no progress in it.
pub fn count_of(progress: Progress, counter: Str) -> Count { progress.get(counter) else 0 }

// What it means for one save to have all of another's progress.
pub spec fn equals_or_exceeds(ours: Progress, theirs: Progress) -> Bool {
  every counter: Text { (ours.get(counter) else 0) >= (theirs.get(counter) else 0) }
}

pub fn covers(ours: Progress, theirs: Progress) -> Bool {
  claim result == equals_or_exceeds(ours, theirs)

  theirs.all((counter, count) => count_of(ours, counter) >= count)
}
