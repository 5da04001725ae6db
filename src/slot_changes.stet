// What each kind of change may do to a slot. Slot's methods claim these, and promises.stet holds
// every route to them.
//
// They're kept apart from the code that they judge, so that one slip can't change both. That's why
// they write out README.md's limits of 100 and 2,000, and don't use `max_live_saves` or
// `max_live_counters`.
part of slot

// No upload, from any version, takes progress away from any device, but for the room that it needs.
pub spec fn Slot.follows_upload(self, was: Slot, save: Save) -> Bool {
  opaque
  @has_counted(was, save, is_retry: false)
    and (@keeps_progress_of(save) or @made_room(was, save, save))
    and (every earlier in was.live {
      earlier.is_among(@live)
        or (should_make_obsolete(save, earlier) and save.is_among(@live))
        or @made_room(was, earlier, save)
    })
    and every live in @live { live.is_among(was.live) or identical(live, save) }
}

// Whether the save has the slot's next number, and has been counted as a retry only if it is one.
spec fn Slot.has_counted(self, was: Slot, save: Save, is_retry: Bool) -> Bool {
  @saves_made == save.lineage.number == was.saves_made + 1
    and @retries == save.retries == was.retries + Int(is_retry)
    and save.is_retry == is_retry
}

pub proof fn only_an_arrival_becomes_live(was: Slot, now: Slot, save: Save, was_deleted: Bool) {
  require now.follows_arrival(was, save, was_deleted) and save.restore is none

  claim every live in now.live { live.is_among(was.live) or identical(live, save) }
}

// Whether or not room was made, no progress leaves the live saves, and no device is told to play a
// save that's behind one that it could open before.
pub proof fn uploads_cost_no_progress(was: Slot, now: Slot, save: Save, installed: Installed) {
  require now.follows_upload(was, save)

  claim every earlier in was.live {
    now.keeps_progress_of(earlier) or now.made_room(was, earlier, save)
  }

  claim any kept in now.live { stands_in_for(kept, save) }
  claim every earlier in was.live {
    any kept in now.live { stands_in_for(kept, earlier) }
  }

  claim if offer_for(installed, now.live) is :play(best) {
    every earlier in was.live {
      if installed.can_open(earlier.needs) { equals_or_exceeds(best.progress, earlier.progress) }
    }
  }
}

// Whether `save` would have been the 101st live save, and `gone` was the first that was spare. They
// may be the same save.
pub spec fn Slot.made_room(self, was: Slot, gone: Save, save: Save) -> Bool {
  all = was.live + [save]
  was.live.size == 100
    and (every other in was.live {
      not should_make_obsolete(save, other) and not should_make_obsolete(other, save)
    })
    and is_spare(gone, @live)
    and any at, first in all {
      identical(first, gone) and identical(@live[..], without(all, at)) and is_first_spare(all, at)
    }
}

// Whether the upload would pass the limit on counters, or be the 101st when no save is spare.
spec fn Slot.has_no_room_for(self, save: Save) -> Bool {
  if any kept in @live { should_make_obsolete(kept, save) } { return false }

  all = @live.filter(earlier => not should_make_obsolete(save, earlier)) + [save]
  if all.size <= 100 { return counters_in(all).size > 2_000 }

  (every at, other in all { not is_spare(other, without(all, at)) }) or any at in 0..all.size {
    is_first_spare(all, at) and counters_in(without(all, at)).size > 2_000
  }
}

// This says again what `makes_obsolete` does, on purpose.
spec fn should_make_obsolete(winner: Save, loser: Save) -> Bool {
  winner.needs == loser.needs and winner.replaces(loser)
}

// The restored save leads, on any device that can open it.
pub spec fn Slot.follows_restore(self, was: Slot, restored: Save) -> Bool {
  opaque
  @has_counted(was, restored, is_retry: false)
    and restored.is_among(@live)
    and every live in @live { identical(live, restored) or restored.replaces(live) }
}

// A retry changes no offer, so however late it comes, it can't roll back the play, the choice or
// the restore that came after it.
pub spec fn Slot.follows_retry(self, was: Slot, save: Save) -> Bool {
  @has_counted(was, save, is_retry: true) and identical(@live, was.live)
}

pub spec fn Slot.follows_arrival(self, was: Slot, save: Save, was_deleted: Bool) -> Bool {
  if was_deleted { return @follows_retry(was, save) }

  if save.restore is none { @follows_upload(was, save) } else { @follows_restore(was, save) }
}

pub spec fn Slot.follows_choice(
  self,
  was: Slot,
  offer: PreparedOffer,
  choice: Choice,
  kept: Save,
) -> Bool {
  opaque
  is_settled = every save in @live {
    if offer.installed.can_open(save.needs) { save.id == kept.id or kept.replaces(save) }
  }

  // Only a rival is set aside, so an older version leaves alone a save that's too new for it. Its
  // progress was in a save that the player named.
  is_fair = every save in was.live {
    save.is_among(@live)
      or (offer.installed.can_open(save.needs)
        and is_rival(save, kept, offer.installed)
        and choice.accounts_for(save, was.live))
  }

  choice.answers_offer(offer, was)
    and kept.id == choice.keep
    and kept.is_among(@live)
    and is_settled
    and is_fair
    and @saves_made == was.saves_made
    and @retries == was.retries
}

pub spec fn Slot.follows_some_choice(self, was: Slot) -> Bool {
  opaque
  any offer: PreparedOffer {
    any choice: Choice {
      any kept: Save { @follows_choice(was, offer, choice, kept) }
    }
  }
}

pub spec fn Slot.follows_deletion(self, was: Slot) -> Bool {
  opaque
  @has_nothing_new_since(was) and every save in was.live {
    any kept in @live { stands_in_for(kept, save) }
  }
}

// Whether a live save has all of this one's progress, and opens on the same devices.
pub spec fn Slot.keeps_progress_of(self, save: Save) -> Bool {
  any kept in @live { kept.needs == save.needs and stands_in_for(kept, save) }
}

pub spec fn Slot.has_nothing_new_since(self, was: Slot) -> Bool {
  @saves_made == was.saves_made
    and @retries == was.retries
    and every save in @live { save.is_among(was.live) }
}
