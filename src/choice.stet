// Settles a conflict as its player chose. slot_changes.stet says what that may do to a slot, and
// sync.stet has the route.
part of slot

// What a player sends to settle a conflict. It names every save that they were shown, so that it
// can't set aside one that has arrived since.
pub data Choice is Json { keep: Name, give_up: Set<Name> }

fn Choice.names(self, save: Save) -> Bool { save.id == @keep or @give_up.has(save.id) }

// What a slot remembers of a choice, so that falling back doesn't get its device asked again. It's
// forgotten once anything but a choice changes the live saves, or its kept save is set aside.
pub data LastingChoice { installed: Installed, kept: Name }

pub data StaleChoice {}

// Settles the conflict that this device has, and returns the save that was kept. The others stop
// being live, but stay in the history.
pub fn Slot.choose(edit self, offer: PreparedOffer, choice: Choice) -> Save {
  claim succeeds == choice.answers_offer(offer, old self)
  claim if fails { identical(self, old self) }
  claim if succeeds { @follows_choice(old self, offer, choice, result) }
  claim @has_nothing_new_since(old self)

  if not offer.is_current(@live) { fail StaleChoice {} }
  :choose(choices) = offer.offer else fail StaleChoice {}
  chosen = choices.first_where(save => save.id == choice.keep) else fail StaleChoice {}
  kept = @live.first_where(save => save == chosen) else panic("a current offer's saves are live")
  names_the_others = choices.all(save => choice.names(save))
    and choice.give_up.all(id => id != kept.id and choices.any(save => save.id == id))
  if not names_the_others { fail StaleChoice {} }

  proof named_choices_account_for_all(choice, offer, @live)
  @live.retain(save => save.id == kept.id or not is_rival(save, kept, offer.installed))
  @lasting_choices = @lasting_choices.filter(earlier => @has_live(earlier.kept))
  @lasting_choices.push(LastingChoice { installed: offer.installed, kept: kept.id })
  @choices_made += 1
  kept
}

pub spec fn Choice.answers_offer(self, offer: PreparedOffer, slot: Slot) -> Bool {
  offer.is_current(slot.live) and offer.offer is :choose(shown) and @is_answer_to(shown)
}

// Whether this keeps one of the choices, and gives up exactly the others.
pub spec fn Choice.is_answer_to(self, choices: [Save]) -> Bool {
  (any save in choices { save.id == @keep })
    and (every save in choices { save.id == @keep or @give_up.has(save.id) })
    and every id in @give_up {
      id != @keep and any save in choices { save.id == id }
    }
}

spec fn Choice.accounts_for(self, save: Save, live: [Save]) -> Bool {
  any named in live {
    (named.id == @keep or @give_up.has(named.id)) and stands_in_for(named, save)
  }
}

// Each live save that the device can open has all of its progress in a save that the player named.
proof fn named_choices_account_for_all(choice: Choice, offer: PreparedOffer, live: [Save]) {
  require offer.is_current(live)
  require offer.offer is :choose(choices) and every shown in choices { choice.names(shown) }

  claim every save in live {
    if offer.installed.can_open(save.needs) { choice.accounts_for(save, live) }
  } by {
    named_choice_accounts_for(save, choice, offer, live)
  }
}

// The offer has its own copy of each save, which is equal to the live one.
proof fn named_choice_accounts_for(save: Save, choice: Choice, offer: PreparedOffer, live: [Save]) {
  require offer.is_current(live) and save.is_among(live)
  require offer.offer is :choose(choices) and every shown in choices { choice.names(shown) }

  claim if offer.installed.can_open(save.needs) { choice.accounts_for(save, live) }

  if not offer.installed.can_open(save.needs) { return }
  :choose(choices) = offer.offer else return
  seen = offer.live.first_where(other => other == save) else return
  shown = choices.first_where(other => stands_in_for(other, seen)) else return
  named = live.first_where(other => other == shown) else return
  equal_saves_stand_in(seen, save)
  equal_saves_stand_in(named, shown)
  standing_in_carries_over(shown, seen, save)
  standing_in_carries_over(named, shown, save)
}
