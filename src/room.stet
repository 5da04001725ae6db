// Decides whether a live save may make room for another, without its player being asked.
import ./progress { covers, equals_or_exceeds }
import ./save { Save, stands_in_for }
import ./versions { Installed }

// `rest` is the saves that would be live without this one.
pub spec fn is_spare(save: Save, rest: [Save]) -> Bool {
  (any kept in rest { stands_in_for(kept, save) }) and every installed: Installed {
    if installed.can_open(save.needs) { is_not_set_back(installed, save, rest) }
  }
}

// Whether the device can open none of these saves, or one that has all of this one's progress.
pub spec fn is_not_set_back(installed: Installed, save: Save, rest: [Save]) -> Bool {
  (every other in rest { not installed.can_open(other.needs) }) or any kept in rest {
    installed.can_open(kept.needs) and equals_or_exceeds(kept.progress, save.progress)
  }
}

pub fn can_spare(save: Save, rest: [Save]) -> Bool {
  claim result == is_spare(save, rest)

  if not rest.any(kept => kept.is_at_least(save)) { return false }

  // This runs in a change, so each save's counters are compared once, and not for each device.
  ahead = rest.filter(kept => covers(kept.progress, save.progress))
  rest.all(other => one_opens_along_with(ahead, save, other))
}

// Whether each device that opens both saves can open one of `ahead`.
fn one_opens_along_with(ahead: [Save], save: Save, other: Save) -> Bool {
  claim result == every installed: Installed {
    if installed.can_open(save.needs) and installed.can_open(other.needs) {
      any kept in ahead { installed.can_open(kept.needs) }
    }
  }

  least = Installed.least_for(save.needs, other.needs)
  ahead.any(kept => least.can_open(kept.needs))
}
