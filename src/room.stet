// Decides which live save may make room for another, without its player being asked.
import ./progress { Count, count_of, equals_or_exceeds }
import ./save { Save, counters_in }
import ./versions { Installed }

// `rest` is the saves that would be live without this one.
pub spec fn is_spare(save: Save, rest: [Save]) -> Bool {
  (any kept in rest { kept.replaces(save) }) and every installed: Installed {
    if installed.can_open(save.needs) { is_not_set_back(installed, save, rest) }
  }
}

// Whether the device can open none of these saves, or one that has all of this one's progress.
pub spec fn is_not_set_back(installed: Installed, save: Save, rest: [Save]) -> Bool {
  (every other in rest { not installed.can_open(other.needs) }) or any kept in rest {
    installed.can_open(kept.needs) and equals_or_exceeds(kept.progress, save.progress)
  }
}

pub spec fn without(saves: [Save], at: Int) -> [Save] { saves[..at] + saves[at + 1..] }

// Whether this save is spare, and none with a lower number is.
pub spec fn is_first_spare(saves: [Save], at: Int) -> Bool {
  is_spare(saves[at], without(saves, at)) and every i, other in saves {
    if other.lineage.number < saves[at].lineage.number { not is_spare(other, without(saves, i)) }
  }
}

// Where the spare save with the lowest number is. The saves may be in any order, since a choice or
// a restore adds ancestors at the end.
pub fn find_spare(saves: [Save]) -> Size? {
  claim match result {
    some(at) => at < saves.size and is_first_spare(saves, at)
    none => every at, save in saves { not is_spare(save, without(saves, at)) }
  }

  counts = line_up_counts(saves)
  places = List.filled_by<Size>(saves.size, at => at).sorted_by(at => saves[at].lineage.number)
  places.first_where(at => can_spare(saves, at, counts))
}

// A row for each save, with a column for each counter. Every pair may have to be compared while
// other writers wait, which would take a second if each count were looked up by its name.
fn line_up_counts(saves: [Save]) -> List<List<Count>> {
  claim is_lined_up(result, saves)

  counters = counters_in(saves).keys()
  saves.map(save => counters.map(counter => count_of(save.progress, counter)))
}

spec fn has_no_lower_count(ours: [Count], theirs: [Count]) -> Bool {
  ours.size == theirs.size and every column, count in theirs { ours[column] >= count }
}

// Whether comparing two rows is the same as comparing their saves' progress.
spec fn is_lined_up(counts: [List<Count>], saves: [Save]) -> Bool {
  counts.size == saves.size and every i, one in saves {
    every j, other in saves {
      counts[i].size == counts[j].size
        and equals_or_exceeds(one.progress, other.progress)
          == has_no_lower_count(counts[i], counts[j])
    }
  }
}

fn is_no_lower(ours: [Count], theirs: [Count]) -> Bool {
  require ours.size == theirs.size

  claim result == has_no_lower_count(ours, theirs)

  for column, count in theirs {
    if ours[column] < count { return false }
  }

  true
}

fn can_spare(saves: [Save], at: Size, counts: [List<Count>]) -> Bool {
  proved require at < saves.size and is_lined_up(counts, saves)
  claim result == is_spare(saves[at], without(saves, at))

  save = saves[at]
  has_its_progress = counts.map(row => is_no_lower(row, counts[at]))
  ahead = List.filled_by<Size>(saves.size, i => i).filter(i => i != at and has_its_progress[i])
  prove every i, other in saves {
    has_its_progress[i] == equals_or_exceeds(other.progress, save.progress)
      and ahead.has(i) == (i != at and has_its_progress[i])
  }

  proof spare_by_places(saves, at, ahead)
  if not ahead.any(i => saves[i].replaces(save)) { return false }

  for i, other in saves {
    if not has_its_progress[i] and not one_opens_along_with(saves, ahead, save, other) {
      return false
    }
  }

  true
}

// Says the two parts of `is_spare` in terms of places in the whole list.
proof fn spare_by_places(saves: [Save], at: Size, ahead: [Size]) {
  require at < saves.size and every i in ahead { i < saves.size }
  require every i, other in saves {
    ahead.has(i) == (i != at and equals_or_exceeds(other.progress, saves[at].progress))
  }

  spec save = saves[at]
  spec rest = without(saves, at)
  claim (any kept in rest { kept.replaces(save) }) == any i in ahead { saves[i].replaces(save) }
  claim every installed: Installed {
    is_not_set_back(installed, save, rest)
      == ((any i in ahead { installed.can_open(saves[i].needs) })
        or every i, other in saves { i == at or not installed.can_open(other.needs) })
  }
}

// Whether each device that opens both saves can open the save at one of these places.
fn one_opens_along_with(saves: [Save], places: [Size], save: Save, other: Save) -> Bool {
  require every at in places { at < saves.size }
  claim result == every installed: Installed {
    if installed.can_open(save.needs) and installed.can_open(other.needs) {
      any at in places { installed.can_open(saves[at].needs) }
    }
  }

  least = Installed.least_for(save.needs, other.needs)
  places.any(at => least.can_open(saves[at].needs))
}
