// What a player gives up by taking one side of a conflict.
import json { Json }
import ./progress { count_of }
import ./save { Save }

// A counter's value in the save that's kept, and its highest among the others.
pub data Shortfall { kept: Int, best: Int }

pub data Loss {
  progress: Map<Text, Shortfall>,
  newer_format: Int?,     // the newest format among the others, if this one's is older
  packs: Set<Text>,       // the packs that only the others use
  later_play: Bool,       // whether another was saved later on the same branch
  support_restore: Bool,  // whether another comes from a restore that this one doesn't
}

pub Loss is Json { writes_null = true }

// Whether this lists all that's lost by keeping a save in place of `rivals`, and nothing that
// isn't.
pub spec fn Loss.is_exact(self, kept: Save, rivals: [Save]) -> Bool {
  counters_are_exact = (every other in rivals { lists_falls(@progress, kept, other) })
    and every counter, shortfall in @progress { is_real(shortfall, counter, kept, rivals) }

  newest = @newer_format else kept.needs.format
  format_is_exact = (every other in rivals { other.needs.format <= newest })
    and (@newer_format is none
      or (newest > kept.needs.format and any other in rivals { other.needs.format == newest }))

  packs_are_exact = every pack: Text {
    @packs.has(pack)
      == (not kept.needs.packs.has(pack) and any other in rivals { other.needs.packs.has(pack) })
  }

  goes_back = any other in rivals {
    other.lineage.branch == kept.lineage.branch and other.lineage.number > kept.lineage.number
  }

  undoes_restore = any other in rivals { other.lineage.last_restore > kept.lineage.last_restore }

  counters_are_exact
    and format_is_exact
    and packs_are_exact
    and @later_play == goes_back
    and @support_restore == undoes_restore
}

// `rivals` may include `kept`.
pub fn loss_of(kept: Save, rivals: [Save]) -> Loss {
  claim result.is_exact(kept, rivals)
  claim every lost in rivals { result.tells_of(kept, lost) }

  var loss = Loss {
    progress: shortfalls(kept, rivals),
    newer_format: none,
    packs: Set(),
    later_play: rivals.any(other => {
      other.lineage.branch == kept.lineage.branch and other.lineage.number > kept.lineage.number
    }),
    support_restore: rivals.any(other => other.lineage.last_restore > kept.lineage.last_restore),
  }

  for other in rivals {
    if other.needs.format > (loss.newer_format else kept.needs.format) {
      loss.newer_format = other.needs.format
    }

    for pack in other.needs.packs.difference(kept.needs.packs) { loss.packs.add(pack) }
  }

  loss
}

// Whether this lists all that `lost` has and `kept` lacks.
pub spec fn Loss.tells_of(self, kept: Save, lost: Save) -> Bool {
  lists_falls(@progress, kept, lost)
    and lost.needs.format <= (@newer_format else kept.needs.format)
    and (@support_restore or lost.lineage.last_restore <= kept.lineage.last_restore)
    and (every pack in lost.needs.packs { kept.needs.packs.has(pack) or @packs.has(pack) })
    and (@later_play
      or lost.lineage.branch != kept.lineage.branch
      or lost.lineage.number <= kept.lineage.number)
}

spec fn lists_falls(listed: Map<Text, Shortfall>, kept: Save, other: Save) -> Bool {
  every counter, count in other.progress {
    if count > (kept.progress.get(counter) else 0) {
      listed.get(counter) is some(shortfall) and shortfall.best >= count
    }
  }
}

spec fn is_real(shortfall: Shortfall, counter: Str, kept: Save, rivals: [Save]) -> Bool {
  shortfall.kept == (kept.progress.get(counter) else 0)
    and shortfall.best > shortfall.kept
    and any other in rivals {
      other.progress.get(counter) is some(count) and count == shortfall.best
    }
}

fn shortfalls(kept: Save, rivals: [Save]) -> Map<Text, Shortfall> {
  claim every other in rivals { lists_falls(result, kept, other) }
  claim every counter, shortfall in result { is_real(shortfall, counter, kept, rivals) }

  var found = Map<Text, Shortfall>()
  for other in rivals {
    for counter, count in other.progress {
      kept_count = count_of(kept.progress, counter)
      if count > (found.get(counter)?.best else kept_count) {
        found[counter] = Shortfall { kept: kept_count, best: count }
      }
    }
  }

  found
}
