// Decides which live save may make room for another, without its player being asked.
import ./progress { Count, count_of, equals_or_exceeds }
import ./save { Save, counters_in, stands_in_for }
import ./versions { Installed }

// `rest` is the saves that would be live without this one.
pub spec fn is_spare(save: Save, rest: [Save]) -> Bool {
  (any kept in rest { stands_in_for(kept, save) }) and every installed: Installed {
    if installed.can_open(save.needs) { is_not_set_back(installed, save, rest) }
  }
}

// Whether the device can open none of these saves, or one that has all of this one's progress.
pub spec fn is_not_set_back(installed: Installed, save: Save, rest: [Save]) -> Bool {
  (every other in rest { not installed.can_open(other.needs) }) or any kept in rest {
    installed.can_open(kept.needs) and equals_or_exceeds(kept.progress, save.progress)
  }
}

pub spec fn without(saves: [Save], at: Int) -> [Save] { saves[..at] + saves[at + 1..] }

// Whether this save is spare, and none with a lower number is.
pub spec fn is_first_spare(saves: [Save], at: Int) -> Bool {
  is_spare(saves[at], without(saves, at)) and every i, other in saves {
    if other.lineage.number < saves[at].lineage.number { not is_spare(other, without(saves, i)) }
  }
}

// Where the spare save with the lowest number is. The saves may be in any order, since a choice or
// a restore adds ancestors at the end.
pub fn find_spare(saves: [Save]) -> Size? {
  claim match result {
    some(at) => at < saves.size and is_first_spare(saves, at)
    none => every at, save in saves { not is_spare(save, without(saves, at)) }
  }

  counts = line_up_counts(saves)
  places = List.filled_by<Size>(saves.size, at => at).sorted_by(at => saves[at].lineage.number)
  places.first_where(at => can_spare(saves, at, counts.map(row => is_no_lower(row, counts[at]))))
}

// A row for each save, with a column for each counter. Every pair may have to be compared while
// other writers wait, which would take a second if each count were looked up by its name.
fn line_up_counts(saves: [Save]) -> List<List<Count>> {
  counters = counters_in(saves).keys()
  saves.map(save => counters.map(counter => count_of(save.progress, counter)))
}

fn is_no_lower(ours: [Count], theirs: [Count]) -> Bool {
  for column, count in theirs {
    if ours[column] < count { return false }
  }

  true
}

// `has_its_progress` says, for each save, whether it has all of the progress of the one at `at`.
fn can_spare(saves: [Save], at: Size, has_its_progress: [Bool]) -> Bool {
  save = saves[at]
  ahead = List.filled_by<Size>(saves.size, i => i).filter(i => i != at and has_its_progress[i])
  if not ahead.any(i => saves[i].undoes_nothing_of(save)) { return false }

  // Each device that opens both this save and one that's behind it has to open one that's ahead.
  for i, other in saves {
    if has_its_progress[i] { continue }
    least = Installed.least_for(save.needs, other.needs)
    if not ahead.any(kept => least.can_open(saves[kept].needs)) { return false }
  }

  true
}
