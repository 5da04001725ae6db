// Decides which of a kept save's ancestors come back for older versions. There may be too many to
// hold, or to read while other writers wait, so they're passed in one at a time, in a read.
import ./offer { offer_for }
import ./save { Fingerprint, Save, Trace, counters_in }
import ./slot { LastingChoice, can_come_back, max_live_saves }
import ./versions { Installed, Label }

// The last save before a change of version.
pub type Ancestor = in_history(Save) | gone(Trace)

pub type Occasion = choice(List<LastingChoice>) | restore

pub type Fallback {
  occasion: Occasion,
  kept: Save,
  live: List<Save>,  // with the ancestors that have come back so far
  counters: Set<Label>,
  versions_seen: Set<Fingerprint> = Set(),
  pub readonly next: Size?,  // the number of the ancestor to consider next, until it's done
  pub readonly numbers: List<Size> = [],  // those that come back, nearest first
}

// `live` is what a choice or a restore has left.
pub fn Fallback.new(occasion: Occasion, take kept: Save, take live: List<Save>) -> Fallback {
  Fallback { occasion, next: kept.lineage.earlier_version, counters: counters_in(live), kept, live }
}

// A version has only its last ancestor, even if that one is gone or has to stay out.
pub fn Fallback.consider(edit self, take ancestor: Ancestor) {
  trace = match ancestor {
    :in_history(save) => save.trace()
    :gone(left) => left
  }

  is_last = @versions_seen.add(trace.needs_hash)
  if is_last and ancestor is :in_history(save) { @try_to_add(save) }
  @next = if @live.size < max_live_saves { trace.earlier_version } else { none }
}

fn Fallback.try_to_add(edit self, ancestor: Save) {
  if not can_come_back(ancestor, @kept, @live, @counters) { return }

  @live.push(ancestor)
  if @occasion is :choice(choices)
      and (is_in_question(ancestor, @live) or not choices.all(choice => lasts(choice, @live))) {
    _ = @live.pop()
    return
  }

  @numbers.push(ancestor.lineage.number)
  @counters.extend(ancestor.progress.keys())
}

// Whether some device is asked to choose between this ancestor and another of the live saves.
fn is_in_question(ancestor: Save, live: [Save]) -> Bool {
  rivals = live.filter(save => save.conflicts_with(ancestor))
  ahead = rivals.filter(rival => rival.is_at_least(ancestor))
  rivals.any(rival => {
    least = Installed.least_for(ancestor.needs, rival.needs)
    if live.any(save => least.can_open(save.needs) and shields(save, ancestor, ahead)) {
      return false
    }

    // Replacing doesn't carry over along a branch that has gone back. So a third save can bring a
    // conflict out, by replacing the one that hid it.
    is_asked_about(least, ancestor, live) or live.any(third => {
      not least.can_open(third.needs)
        and is_asked_about(least.widened_for(third.needs), ancestor, live)
    })
  })
}

// Whether no device that opens this save is offered the ancestor, which saves working out most
// offers. `ahead` are the ancestor's rivals that have all of its progress.
fn shields(save: Save, ancestor: Save, ahead: [Save]) -> Bool {
  save.replaces(ancestor) and not ahead.any(rival => rival.is_at_least(save))
}

fn is_asked_about(installed: Installed, save: Save, live: [Save]) -> Bool {
  offer_for(installed, live) is :choose(choices) and choices.any(choice => choice.id == save.id)
}

// Whether a device that has chosen stays unasked, whichever other saves later choices set aside. A
// conflict that a nearer ancestor hides would come out if that one went.
fn lasts(choice: LastingChoice, live: [Save]) -> Bool {
  kept =
    live.first_where(save => save.id == choice.kept) else panic("a lasting choice's save is live")
  device = choice.installed

  // The kept save deals with any that it replaces, so only it and the ancestors that have taken its
  // place matter, and only against those that an offer comes to after them.
  for at, leading in live {
    if not device.can_open(leading.needs) or kept.replaces(leading) { continue }
    for rival in live[at + 1..] {
      if not device.can_open(rival.needs) or not rival.conflicts_with(leading) { continue }
      is_hidden_for_good = live.any(save => {
        device.can_open(save.needs)
          and save.replaces(leading)
          and save.replaces(rival)
          and is_secure(save, live)
      })

      if not is_hidden_for_good { return false }
    }
  }

  true
}

// Whether no choice can set this save aside, since each that's offered in its place replaces it.
fn is_secure(save: Save, live: [Save]) -> Bool {
  ahead = live.filter(other => other.is_at_least(save))
  live.all(other => {
    other.id == save.id or other.replaces(save) or ahead.all(better => better.replaces(other))
  })
}
