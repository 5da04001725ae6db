// Falling back: a choice or a restore may leave an older version with no live save, and then the
// kept save's last ancestor for that version comes back. It takes two steps:
//
// 1. In a read, a Fallback picks the ancestors. There may be too many to hold, or to read while
//    other writers wait, so `Library.pick_ancestors` in library_fallback.stet passes them in one at
//    a time.
// 2. In the change, `Slot.fall_back_on` makes them live.
part of slot

// The last save before a change of version.
pub type Ancestor = in_history(Save) | gone(Trace)

type Occasion = choice(List<LastingChoice>) | restore

pub type Fallback {
  occasion: Occasion,
  kept: Save,
  live: List<Save>,  // with the ancestors that have come back so far
  counters: Set<Label>,
  versions_seen: Set<Fingerprint> = Set(),
  pub readonly next: Size?,  // the number of the ancestor to consider next, until it's done
  pub readonly numbers: List<Size> = [],  // those that come back, nearest first
}

// `slot` is as the choice leaves it.
pub fn Fallback.after_choice(take kept: Save, take slot: Slot) -> Fallback {
  Fallback(:choice(slot.lasting_choices), kept, slot.live)
}

// A restore has the same ancestors as its original, replaces the same ones, and leaves no other
// save live.
pub fn Fallback.after_restore(take original: Save) -> Fallback {
  Fallback(:restore, original, [original])
}

fn Fallback.new(occasion: Occasion, take kept: Save, take live: List<Save>) -> Fallback {
  Fallback { occasion, next: kept.lineage.earlier_version, counters: counters_in(live), kept, live }
}

// A version has only its last ancestor, even if that one is gone or has to stay out.
pub fn Fallback.consider(edit self, take ancestor: Ancestor) {
  trace = match ancestor {
    :in_history(save) => save.trace()
    :gone(left) => left
  }

  is_last = @versions_seen.add(trace.needs_hash)
  if is_last and ancestor is :in_history(save) { @try_to_add(save) }
  @next = if @live.size < max_live_saves { trace.earlier_version } else { none }
}

fn Fallback.try_to_add(edit self, ancestor: Save) {
  if not can_come_back(ancestor, @kept, @live, @counters) { return }

  @live.push(ancestor)
  if @occasion is :choice(choices)
      and (is_in_question(ancestor, @live)
        or not choices.all(choice => would_last(choice, @live))) {
    _ = @live.pop()
    return
  }

  @numbers.push(ancestor.lineage.number)
  @counters.extend(ancestor.progress.keys())
}

// Makes the ancestors that a Fallback picked live again, unless a save that has arrived since is in
// their way.
pub fn Slot.fall_back_on(edit self, kept: Save, ancestors: [Save]) {
  claim @saves_made == old @saves_made and @retries == old @retries
  claim every save in old @live { save.is_among(@live) }

  // No conflict comes back on a device that can open the kept save.
  claim every save in @live {
    save.is_among(old @live) or (save.is_among(ancestors) and kept.replaces(save))
  }

  var counters = counters_in(@live)
  for ancestor in ancestors {
    if not can_come_back(ancestor, kept, @live, counters) { continue }
    counters.extend(ancestor.progress.keys())
    @live.push(ancestor)
  }
}

// `counters` are those of the live saves.
fn can_come_back(ancestor: Save, kept: Save, live: [Save], counters: Set<Label>) -> Bool {
  if not kept.replaces(ancestor) or live.any(save => save.needs == ancestor.needs) { return false }

  new_counters = ancestor.progress.count((counter, _) => not counters.has(counter))
  live.size < max_live_saves and counters.size + new_counters <= max_live_counters
}

// Whether some device is asked to choose between this ancestor and another of the live saves.
fn is_in_question(ancestor: Save, live: [Save]) -> Bool {
  rivals = live.filter(save => save.conflicts_with(ancestor))
  ahead = rivals.filter(rival => rival.is_at_least(ancestor))
  rivals.any(rival => {
    least = Installed.least_for(ancestor.needs, rival.needs)
    if live.any(save => least.can_open(save.needs) and always_hides(save, ancestor, ahead)) {
      return false
    }

    // Replacing doesn't carry over along a branch that has gone back. So a third save can bring a
    // conflict out, by replacing the one that hid it.
    is_asked_about(least, ancestor, live) or live.any(third => {
      not least.can_open(third.needs)
        and is_asked_about(least.widened_for(third.needs), ancestor, live)
    })
  })
}

// Whether no device that opens this save is offered the ancestor, which saves working out most
// offers. `ahead` are the ancestor's rivals that have all of its progress.
//
// Replacing the ancestor isn't enough. Say that a branch fell from level 5 to the ancestor's level
// 3, so those two are rivals. A save at level 4 on another branch replaces the ancestor. But the
// one at level 5 replaces that in turn, so an offer drops it, and asks about the two that are left.
fn always_hides(save: Save, ancestor: Save, ahead: [Save]) -> Bool {
  save.replaces(ancestor) and not ahead.any(rival => rival.is_at_least(save))
}

fn is_asked_about(installed: Installed, save: Save, live: [Save]) -> Bool {
  offer_for(installed, live) is :choose(choices) and choices.any(choice => choice.id == save.id)
}

// Whether a device that has chosen stays unasked, whichever other saves later choices set aside.
//
// Say that it kept a save with a shield, and gave up one with a sword. A choice on another device
// then brings back an ancestor that has both. The sword could come back too without anyone being
// asked, since that ancestor hides the conflict. But if a third choice set the ancestor aside, the
// first device would be asked about the shield and the sword again. So the sword has to stay out,
// unless the ancestor survives any choice.
fn would_last(choice: LastingChoice, live: [Save]) -> Bool {
  kept =
    live.first_where(save => save.id == choice.kept) else panic("a lasting choice's save is live")
  device = choice.installed

  // The kept save deals with any that it replaces, so only it and the ancestors that have taken its
  // place matter, and only against those that an offer comes to after them.
  for at, leading in live {
    if not device.can_open(leading.needs) or kept.replaces(leading) { continue }
    for rival in live[at + 1..] {
      if not device.can_open(rival.needs) or not rival.conflicts_with(leading) { continue }
      is_hidden_for_good = live.any(save => {
        device.can_open(save.needs)
          and save.replaces(leading)
          and save.replaces(rival)
          and survives_any_choice(save, live)
      })

      if not is_hidden_for_good { return false }
    }
  }

  true
}

// Whether no choice can set this save aside, since each that's offered in its place replaces it.
//
// The ancestor with the sword and the shield doesn't survive if it has a gem that a newer version's
// save lacks. Neither replaces the other, so a player could be asked, and keep the newer one. It
// does survive if the newer save has the gem too.
fn survives_any_choice(save: Save, live: [Save]) -> Bool {
  ahead = live.filter(other => other.is_at_least(save))
  live.all(other => {
    other.id == save.id or other.replaces(save) or ahead.all(better => better.replaces(other))
  })
}
