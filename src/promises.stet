// What `State.rules` has every route and job prove about the slots. None of this runs, since it
// would read all of a slot's live saves at each change.
part of state

pub spec fn State.slot_at(self, player: Str, name: Str) -> Slot? {
  opened(@slots.row((player, name)))
}

pub spec fn State.slot_deleted_at(self, player: Str, name: Str) -> Size {
  opened(@deleted_slots.row((player, name)))?.saves_made else 0
}

// This may be the row of a save that went with its slot.
pub spec fn State.any_row_at(self, player: Str, slot: Str, id: Str) -> SaveRow? {
  opened(@saves.row((player, slot, id)))
}

// A save in the history.
pub spec fn State.row_at(self, player: Str, slot: Str, id: Str) -> SaveRow? {
  row = try @any_row_at(player, slot, id)
  if row.save.lineage.number > @slot_deleted_at(player, slot) { row } else { none }
}

pub spec fn State.was_deleted(self, player: Str, slot: Str, id: Str) -> Bool {
  @deleted.row((player, slot, id)) is not none
    or (@any_row_at(player, slot, id) is not none and @row_at(player, slot, id) is none)
}

// Whether all that has changed is that some of the saves that went with this slot have lost their
// rows, and had their ids reserved.
pub spec fn State.follows_clearing(self, was: State, player: Str, slot: Str) -> Bool {
  identical(@slots, was.slots)
    and identical(@deleted_slots, was.deleted_slots)
    and every key: SaveKey {
      (identical(@saves.row(key), was.saves.row(key))
          and identical(@deleted.row(key), was.deleted.row(key)))
        or (key.0 == player and key.1 == slot and @has_cleared(was, key))
    }
}

spec fn State.has_cleared(self, was: State, key: SaveKey) -> Bool {
  gone = opened(was.saves.row(key)) else return false
  is_reserved = match was.deleted.row(key) {
    some(_) => identical(@deleted.row(key), was.deleted.row(key))
    none => @deleted.row(key)?.owner == key.0
      and opened(@deleted.row(key)) is some(reserved_for)
      and reserved_for == gone.save.fingerprint()
  }

  gone.save.lineage.number <= was.slot_deleted_at(key.0, key.1)
    and @saves.row(key) is none
    and is_reserved
}

// So whatever is offered can be downloaded, and needs just what the offer said.
pub spec fn State.has_live_saves_in_history(self) -> Bool {
  every player: Text {
    every name: Text {
      if @slot_at(player, name) is some(slot) {
        every live in slot.live {
          @row_at(player, name, live.id) is some(row) and identical(row.save, live)
        }
      }
    }
  }
}

// So a restore, whose mark is the slot's next number, outranks every branch from before it, and
// deleting a slot takes every save that it has.
pub spec fn State.has_no_mark_from_the_future(self) -> Bool {
  every player: Text {
    every name: Text {
      every id: Text {
        if @has_had_slot(player, name) and @any_row_at(player, name, id) is some(row) {
          lineage = row.save.lineage
          lineage.last_restore <= lineage.number <= @slot_or_empty(player, name).saves_made
        }
      }
    }
  }
}

// So a late retry of a slot's deletion never matches a game that was started since.
pub spec fn State.has_numbers_that_go_on(self) -> Bool {
  every player: Text {
    every name: Text {
      if @slot_at(player, name) is some(slot) { slot.saves_made > @slot_deleted_at(player, name) }
    }
  }
}

pub proof fn new_state_is_valid() {
  claim State {}.has_live_saves_in_history() and State {}.has_no_mark_from_the_future()
  claim State {}.has_numbers_that_go_on()
}

spec fn State.has_had_slot(self, player: Str, name: Str) -> Bool {
  @slots.row((player, name)) is not none or @deleted_slots.row((player, name)) is not none
}

pub spec fn State.slot_or_empty(self, player: Str, name: Str) -> Slot {
  @slot_at(player, name) else Slot(@slot_deleted_at(player, name))
}

spec fn arrival(before: State, after: State, player: Str, name: Str, id: Str) -> Save? {
  now = try after.any_row_at(player, name, id)
  if before.any_row_at(player, name, id) is some(was) and identical(was, now) {
    none
  } else {
    now.save
  }
}

// No save gets into the history without being compared with the live ones, and none is compared
// twice.
spec fn arrivals_reach_their_slots(before: State, after: State) -> Bool {
  every player: Text {
    every name: Text {
      every id: Text {
        if arrival(before, after, player, name, id) is some(save) {
          after.slot_or_empty(player, name).follows_arrival(
            before.slot_or_empty(player, name),
            save,
            before.was_deleted(player, name, id),
          )
        }
      }
    }
  }
}

// A slot changes only by an upload, a restore, or its own player's choice or deletion.
spec fn slots_change_as_decided(before: State, after: State, user_id: Str) -> Bool {
  every player: Text {
    every name: Text {
      if after.slot_at(player, name) is some(now) {
        was = before.slot_or_empty(player, name)
        identical(now, was)
          or (any id: Text { arrival(before, after, player, name, id) is not none })
          or (player == user_id and (now.follows_deletion(was) or now.follows_some_choice(was)))
      }
    }
  }
}
