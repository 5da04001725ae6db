// Progress counters. Higher is always better, and an achievement is a counter of its own.
import ./versions { Label }

pub const max_counters = 1_000

pub type Count = Int where it >= 0
pub type Progress = Map<Label, Count> where it.size <= max_counters
