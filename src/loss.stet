// What a player gives up by taking one side of a conflict.
import json { Json }
import ./offer { is_rival, offer_for }
import ./progress { count_of }
import ./save { Save, stands_in_for }
import ./versions { Installed }

// A counter's value in the save that's kept, and its highest among the others.
pub data Shortfall { kept: Int, best: Int }

pub data Loss {
  progress: Map<Text, Shortfall>,
  newer_format: Int?,     // the newest format among the others, if this one's is older
  packs: Set<Text>,       // the packs that only the others use
  later_play: Bool,       // whether another was saved later on the same branch
  support_restore: Bool,  // whether another comes from a restore that this one doesn't
}

pub Loss is Json { writes_null = true }

// Whether this lists all that's lost by keeping one of `choices`, and nothing that isn't.
pub spec fn Loss.is_exact(self, kept: Save, choices: [Save]) -> Bool {
  counters_are_exact = (every other in choices { lists_falls(@progress, kept, other) })
    and every counter, shortfall in @progress { is_real(shortfall, counter, kept, choices) }

  newest = @newer_format else kept.needs.format
  format_is_exact = (every other in choices { other.needs.format <= newest })
    and (@newer_format is none
      or (newest > kept.needs.format and any other in choices { other.needs.format == newest }))

  packs_are_exact = every pack: Text {
    @packs.has(pack)
      == (not kept.needs.packs.has(pack) and any other in choices { other.needs.packs.has(pack) })
  }

  goes_back = any other in choices {
    other.lineage.branch == kept.lineage.branch and other.lineage.number > kept.lineage.number
  }

  undoes_restore = any other in choices { other.lineage.last_restore > kept.lineage.last_restore }

  counters_are_exact
    and format_is_exact
    and packs_are_exact
    and @later_play == goes_back
    and @support_restore == undoes_restore
}

// `choices` may include `kept`.
pub fn loss_of(kept: Save, choices: [Save]) -> Loss {
  claim result.is_exact(kept, choices)

  var loss = Loss {
    progress: shortfalls(kept, choices),
    newer_format: none,
    packs: Set(),
    later_play: choices.any(other => {
      other.lineage.branch == kept.lineage.branch and other.lineage.number > kept.lineage.number
    }),
    support_restore: choices.any(other => other.lineage.last_restore > kept.lineage.last_restore),
  }

  for other in choices {
    if other.needs.format > (loss.newer_format else kept.needs.format) {
      loss.newer_format = other.needs.format
    }

    for pack in other.needs.packs.difference(kept.needs.packs) { loss.packs.add(pack) }
  }

  loss
}

// A choice may also set aside a save that wasn't shown, since another had replaced it. Even so, the
// player loses nothing that they weren't told of.
pub proof fn nothing_is_lost_untold(installed: Installed, live: [Save], kept: Save, lost: Save) {
  require lost.is_among(live) and is_rival(lost, kept, installed)

  claim if offer_for(installed, live) is :choose(choices) {
    loss_of(kept, choices).tells_of(kept, lost)
  }

  :choose(shown) = offer_for(installed, live) else return
  stand_in = shown.first_where(choice => stands_in_for(choice, lost)) else return
  told_through(stand_in, loss_of(kept, shown), kept, lost)
}

pub spec fn Loss.tells_of(self, kept: Save, lost: Save) -> Bool {
  lists_falls(@progress, kept, lost)
    and lost.needs.format <= (@newer_format else kept.needs.format)
    and (@support_restore or lost.lineage.last_restore <= kept.lineage.last_restore)
    and (every pack in lost.needs.packs { kept.needs.packs.has(pack) or @packs.has(pack) })
    and (@later_play
      or lost.lineage.branch != kept.lineage.branch
      or lost.lineage.number <= kept.lineage.number)
}

proof fn told_through(stand_in: Save, told: Loss, kept: Save, lost: Save) {
  require told.tells_of(kept, stand_in) and stands_in_for(stand_in, lost)

  claim told.tells_of(kept, lost)
}

spec fn lists_falls(listed: Map<Text, Shortfall>, kept: Save, other: Save) -> Bool {
  every counter, count in other.progress {
    if count > (kept.progress.get(counter) else 0) {
      listed.get(counter) is some(shortfall) and shortfall.best >= count
    }
  }
}

spec fn is_real(shortfall: Shortfall, counter: Str, kept: Save, choices: [Save]) -> Bool {
  shortfall.kept == (kept.progress.get(counter) else 0)
    and shortfall.best > shortfall.kept
    and any other in choices {
      other.progress.get(counter) is some(count) and count == shortfall.best
    }
}

fn shortfalls(kept: Save, choices: [Save]) -> Map<Text, Shortfall> {
  claim every other in choices { lists_falls(result, kept, other) }
  claim every counter, shortfall in result { is_real(shortfall, counter, kept, choices) }

  var found = Map<Text, Shortfall>()
  for other in choices {
    for counter, count in other.progress {
      kept_count = count_of(kept.progress, counter)
      if count > (found.get(counter)?.best else kept_count) {
        found[counter] = Shortfall { kept: kept_count, best: count }
      }
    }
  }

  found
}
