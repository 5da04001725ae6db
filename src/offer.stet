// Decides what a device is given, from its slot's live saves.
import ./save { Save, stands_in_for }
import ./versions { Installed }

pub type Offer = nothing | play(Save) | choose(List<Save>)

pub fn offer_for(installed: Installed, live: [Save]) -> Offer {
  claim (result is :nothing) == every save in live { not installed.can_open(save.needs) }

  // A device can open whatever it's offered.
  claim if result is :play(best) { best.is_among(live) and installed.can_open(best.needs) }
  claim if result is :choose(choices) {
    every choice in choices { choice.is_among(live) and installed.can_open(choice.needs) }
  }

  // A save is only chosen for the player if that loses nothing.
  claim if result is :play(best) {
    every save in live {
      if installed.can_open(save.needs) { stands_in_for(best, save) }
    }
  }

  // A conflict is real, and leaves out nobody's progress.
  claim if result is :choose(choices) { choices.size >= 2 and all_conflict(choices) }
  claim if result is :choose(choices) {
    every save in live {
      if installed.can_open(save.needs) {
        any choice in choices { stands_in_for(choice, save) }
      }
    }
  }

  best = leaders(live.filter(save => installed.can_open(save.needs)))
  match best {
    [] => :nothing
    [only] => :play(only)
    else => :choose(best)
  }
}

// A device's offer, and the live saves that it came from. It's slow to work out, so that's done in
// a read, and a change only checks that it's still current.
pub type PreparedOffer {
  pub readonly installed: Installed,
  pub readonly live: List<Save>,
  pub readonly offer: Offer,
}
  claim identical(@offer, offer_for(@installed, @live))

pub fn PreparedOffer.new(installed: Installed, take live: List<Save>) -> PreparedOffer {
  claim identical(result.installed, installed) and result.is_current(old live)

  PreparedOffer { installed, offer: offer_for(installed, live), live }
}

// Whether the saves that the device can open are still the same.
pub fn PreparedOffer.is_current(self, live: [Save]) -> Bool {
  live.all(save => not @installed.can_open(save.needs) or @live.has(save))
    and @live.all(save => not @installed.can_open(save.needs) or live.has(save))
}

// Whether keeping `kept` on this device means giving `save` up. Besides the other choices, that can
// be a save that isn't shown, since one of those has replaced it.
pub fn is_rival(save: Save, kept: Save, installed: Installed) -> Bool {
  installed.can_open(save.needs) and not kept.replaces(save)
}

pub fn rivals_of(kept: Save, installed: Installed, live: [Save]) -> List<Save> {
  claim every save in result {
    save.is_among(live) and installed.can_open(save.needs) and not kept.replaces(save)
  }

  live.filter(save => is_rival(save, kept, installed))
}

// The saves that the player would be offered on some device, but not on this one.
pub fn out_of_reach(installed: Installed, live: [Save]) -> List<Save> {
  claim every save in result { save.is_among(live) and not installed.can_open(save.needs) }
  claim all_conflict(result)
  claim every save in live {
    if is_unreplaced(save, live) and not installed.can_open(save.needs) { save.is_among(result) }
  }

  // The device hears of any progress that it can't load.
  claim every save in live {
    any other in live {
      stands_in_for(other, save) and (installed.can_open(other.needs) or other.is_among(result))
    }
  }

  // It isn't warned if it can open a save that replaces all the others.
  claim every best in live {
    if installed.can_open(best.needs) and replaces_the_rest(best, live) { result.is_empty() }
  }

  leaders(live).filter(save => not installed.can_open(save.needs))
}

spec fn is_unreplaced(save: Save, saves: [Save]) -> Bool {
  every other in saves { not other.replaces(save) }
}

spec fn replaces_the_rest(best: Save, saves: [Save]) -> Bool {
  every other in saves { identical(other, best) or best.replaces(other) }
}

spec fn all_conflict(saves: [Save]) -> Bool {
  every one in saves {
    every other in saves { not one.replaces(other) }
  }
}

// Drops each save that another replaces.
fn leaders(saves: [Save]) -> List<Save> {
  claim every leader in result { leader.is_among(saves) }
  claim every save in saves {
    any leader in result { stands_in_for(leader, save) }
  }

  claim all_conflict(result)
  claim every save in saves {
    if is_unreplaced(save, saves) { save.is_among(result) }
  }

  var found = List<Save>()
  for done, save in saves {
    invariant every leader in found { leader.is_among(saves) }
    invariant every earlier in saves[..done] {
      any leader in found { stands_in_for(leader, earlier) }
    }

    invariant all_conflict(found)
    invariant every earlier in saves[..done] {
      if is_unreplaced(earlier, saves) { earlier.is_among(found) }
    }

    if found.any(leader => leader.replaces(save)) { continue }
    found.retain(leader => not save.replaces(leader))
    found.push(save)
  }

  found
}
