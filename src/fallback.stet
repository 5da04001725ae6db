// Decides which of a kept save's ancestors come back for older versions. There may be too many to
// hold, or to read while other writers wait, so they're passed in one at a time, in a read.
import ./save { Fingerprint, Save, Trace, counters_in }
import ./slot { can_come_back, max_live_saves }
import ./versions { Label }

// The last save before a change of version.
pub type Ancestor = in_history(Save) | gone(Trace)

pub type Fallback {
  kept: Save,
  live: List<Save>,  // with the ancestors that have come back so far
  counters: Set<Label>,
  versions_seen: Set<Fingerprint> = Set(),
  pub readonly next: Size?,  // the number of the ancestor to consider next, until it's done
  pub readonly numbers: List<Size> = [],  // those that come back, nearest first
}

// `live` is what a choice or a restore has left.
pub fn Fallback.new(take kept: Save, take live: List<Save>) -> Fallback {
  Fallback { next: kept.lineage.earlier_version, counters: counters_in(live), kept, live }
}

// A version has only its last ancestor, even if that one is gone or has to stay out.
pub fn Fallback.consider(edit self, take ancestor: Ancestor) {
  trace = match ancestor {
    :in_history(save) => save.trace()
    :gone(left) => left
  }

  is_last = @versions_seen.add(trace.needs_hash)
  if is_last and ancestor is :in_history(save) and can_come_back(save, @kept, @live, @counters) {
    @numbers.push(save.lineage.number)
    @counters.extend(save.progress.keys())
    @live.push(save)
  }

  @next = if @live.size < max_live_saves { trace.earlier_version } else { none }
}
