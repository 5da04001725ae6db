// One saved game, across all of a player's devices.
part choice, fallback, slot_changes

import json { Json }
import server/store
import ./offer { PreparedOffer, is_rival, offer_for }
import ./progress { equals_or_exceeds }
import ./room { find_spare, is_first_spare, is_spare, without }
import ./save {
  Fingerprint, Name, Save, Tally, Trace, counters_in, equal_saves_stand_in,
  standing_in_carries_over, stands_in_for,
}
import ./versions { Installed, Label }

// These bound the work of an offer, which compares the live saves in pairs. The claims, here and in
// slot_changes.stet, write the numbers out on purpose, so that a slip in these fails a proof.
pub const max_live_saves = 100
pub const max_live_counters = 2_000

// The live saves are those that some device might be offered. That's the tip of each branch that
// isn't behind another, and the last save for each older version of the game that there's room for.
//
// `saves_made` counts deleted saves too, so no number is given out twice.
pub type Slot {
  pub readonly saves_made: Size = 0,
  pub readonly retries: Size = 0,  // how many of those were retries, since the slot was deleted
  pub readonly choices_made: Size = 0,  // so that a choice can tell if another has overtaken it
  pub readonly live: List<Save> = [],
  pub readonly lasting_choices: List<LastingChoice> = [],
}
  claim @live.size <= 100

pub Slot is store.Row { lasting_choices as "answers" }

pub data TooManyBranches {}
pub data StillNeeded {}
pub type NotDeletable = stale | newer_save

// A slot that was deleted starts again from the `saves_made` that it had.
pub fn Slot.new(saves_made: Size = 0) -> Slot {
  claim result.saves_made == saves_made and result.retries == 0 and result.live.is_empty()

  Slot { saves_made }
}

pub fn Slot.next_number(self) -> Size { @saves_made + 1 }

// `saves_made` as a retention rule counts it.
pub fn Slot.saves_counted(self) -> Int { @saves_made - @retries }

// What the next save that arrives is built with.
pub fn Slot.next_tally(self, is_retry: Bool) -> Tally {
  Tally { is_retry, retries: @retries + Int(is_retry) }
}

pub fn Slot.live_ids(self) -> List<Text> {
  claim every save in @live { result.has(save.id) }

  @live.map<Text>(save => save.id)
}

pub fn Slot.has_live(self, id: Str) -> Bool { @live.any(save => save.id == id) }

// Takes an upload that has this slot's `next_number` and `next_tally`.
pub fn Slot.add(edit self, save: Save) {
  claim if save.is_retry { succeeds and @follows_retry(old self, save) }
  claim if succeeds and not save.is_retry { @follows_upload(old self, save) }
  claim if fails {
    identical(self, old self) and (old self).has_no_room_for(save)
  }

  if save.is_retry { @add_retry(save) } else { @add_new(save) }
}

fn Slot.add_new(edit self, save: Save) {
  require save.lineage.number == @saves_made + 1 and save.retries == @retries and not save.is_retry

  claim if succeeds { @follows_upload(old self, save) } else { identical(self, old self) }
  claim if fails { (old self).has_no_room_for(save) }

  if not @live.any(kept => makes_obsolete(kept, save)) {
    var live = @live.filter(earlier => not makes_obsolete(save, earlier))
    live.push(save)
    if live.size > max_live_saves {
      // The upload has taken no save's place, so all of them are candidates.
      spec all = @live + [save]
      prove identical(live[..], all)
      at = find_spare(live) else fail TooManyBranches {}
      _ = live.remove(at)
      prove identical(live[..], without(all, at)) and is_spare(all[at], live)
      prove every i, other in all { i == at or other.is_among(live) } by {
        prove i == at or identical(other, live[if i < at { i } else { i - 1 }])
      }
    }

    if counters_in(live).size > max_live_counters { fail TooManyBranches {} }
    @live = live
    @lasting_choices.clear()
  }

  @saves_made = save.lineage.number
}

// A retry was compared when it first came, so it only gets a new number.
fn Slot.add_retry(edit self, save: Save) {
  require save.lineage.number == @saves_made + 1 and save.retries == @retries + 1 and save.is_retry

  claim @follows_retry(old self, save)

  @saves_made = save.lineage.number
  @retries = save.retries
}

// Sets every live save aside, in favor of one that support has restored.
pub fn Slot.restart_from(edit self, restored: Save) {
  require restored.lineage.number == @saves_made + 1
  require restored.retries == @retries and not restored.is_retry

  claim @follows_restore(old self, restored)
  claim every save in @live { identical(save, restored) }

  @live = [restored]
  @lasting_choices.clear()
  @saves_made = restored.lineage.number
}

// Makes way for a save to be deleted. A live one can go only if another replaces it.
pub fn Slot.release(edit self, id: Str) {
  claim if every save in old @live { save.id != id } { succeeds and identical(self, old self) }
  claim @follows_deletion(old self) and @has_nothing_new_since(old self)
  claim if succeeds {
    every save in @live { save.id != id }
  } else {
    identical(self, old self)
  }

  others = @live.filter(save => save.id != id)
  if @live.any(save => save.id == id and not others.any(other => other.replaces(save))) {
    fail StillNeeded {}
  }

  if others.size < @live.size { @lasting_choices.clear() }
  @live = others
}

// Fails unless this device may delete the whole slot. `saves_seen` is the `saves_made` of the
// history that its player saw.
pub fn Slot.check_deletion(self, installed: Installed, saves_seen: Size) {
  claim if saves_seen != @saves_made {
    fails NotDeletable.stale
  } else if any save in @live { installed.is_older_than(save.needs) } {
    fails NotDeletable.newer_save
  } else {
    succeeds
  }

  if saves_seen != @saves_made { fail NotDeletable.stale }
  if @live.any(save => installed.is_older_than(save.needs)) { fail NotDeletable.newer_save }
}

// A save that's replaced by one with other needs stays live, for the devices that can't open that.
// The claims have their own copy of this, `should_make_obsolete`, so that a slip here fails a
// proof.
fn makes_obsolete(winner: Save, loser: Save) -> Bool {
  winner.needs == loser.needs and winner.replaces(loser)
}
