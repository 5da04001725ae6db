// Decides which of a kept save's ancestors come back for older versions. There may be too many to
// hold, or to read while other writers wait, so they're passed in one at a time, in a read.
import ./offer { offer_for }
import ./save { Fingerprint, Save, Trace, counters_in }
import ./slot { can_come_back, max_live_saves }
import ./versions { Installed, Label }

// The last save before a change of version.
pub type Ancestor = in_history(Save) | gone(Trace)

pub type Occasion = choice | restore

pub type Fallback {
  occasion: Occasion,
  kept: Save,
  live: List<Save>,  // with the ancestors that have come back so far
  counters: Set<Label>,
  versions_seen: Set<Fingerprint> = Set(),
  pub readonly next: Size?,  // the number of the ancestor to consider next, until it's done
  pub readonly numbers: List<Size> = [],  // those that come back, nearest first
}

// `live` is what a choice or a restore has left.
pub fn Fallback.new(occasion: Occasion, take kept: Save, take live: List<Save>) -> Fallback {
  Fallback { occasion, next: kept.lineage.earlier_version, counters: counters_in(live), kept, live }
}

// A version has only its last ancestor, even if that one is gone or has to stay out.
pub fn Fallback.consider(edit self, take ancestor: Ancestor) {
  trace = match ancestor {
    :in_history(save) => save.trace()
    :gone(left) => left
  }

  is_last = @versions_seen.add(trace.needs_hash)
  if is_last and ancestor is :in_history(save) and @takes(save) {
    @numbers.push(save.lineage.number)
    @counters.extend(save.progress.keys())
    @live.push(save)
  }

  @next = if @live.size < max_live_saves { trace.earlier_version } else { none }
}

fn Fallback.takes(self, ancestor: Save) -> Bool {
  can_come_back(ancestor, @kept, @live, @counters)
    and (@occasion is :restore or not would_be_in_question(ancestor, @live))
}

// Whether some device would be asked to choose between this ancestor and a live save.
fn would_be_in_question(ancestor: Save, live: [Save]) -> Bool {
  rivals = live.filter(save => not save.replaces(ancestor) and not ancestor.replaces(save))
  if rivals.is_empty() { return false }

  // No device that opens one of these is offered the ancestor, which saves working out most offers.
  ahead = rivals.filter(rival => rival.is_at_least(ancestor))
  shields = live.filter(save => {
    save.replaces(ancestor) and not ahead.any(rival => rival.is_at_least(save))
  })

  with_ancestor = live + [ancestor]
  rivals.any(rival => {
    least = Installed.least_for(ancestor.needs, rival.needs)
    if shields.any(save => least.can_open(save.needs)) { return false }

    // Replacing doesn't carry over along a branch that has gone back. So a third save can bring a
    // conflict out, by replacing the one that hid it.
    is_asked_about(least, ancestor, with_ancestor) or live.any(third => {
      not least.can_open(third.needs)
        and is_asked_about(least.widened_for(third.needs), ancestor, with_ancestor)
    })
  })
}

fn is_asked_about(installed: Installed, save: Save, live: [Save]) -> Bool {
  offer_for(installed, live) is :choose(choices) and choices.any(choice => choice.id == save.id)
}
