// What `State.rules` has every route and job prove about the slots. None of this runs, since it
// would read all of a slot's live saves at each change.
part of state

pub spec fn State.slot_at(self, player: Str, name: Str) -> Slot? {
  opened(@slots.row((player, name)))
}

pub spec fn State.row_at(self, player: Str, slot: Str, id: Str) -> SaveRow? {
  opened(@saves.row((player, slot, id)))
}

pub spec fn State.was_deleted(self, player: Str, slot: Str, id: Str) -> Bool {
  @deleted.row((player, slot, id)) is not none
}

// So whatever is offered can be downloaded, and needs just what the offer said.
pub spec fn State.has_live_saves_in_history(self) -> Bool {
  every player: Text {
    every name: Text {
      if @slot_at(player, name) is some(slot) {
        every live in slot.live {
          @row_at(player, name, live.id) is some(row) and identical(row.save, live)
        }
      }
    }
  }
}

// So a restore, whose mark is the slot's next number, outranks every branch from before it.
pub spec fn State.has_no_mark_from_the_future(self) -> Bool {
  every player: Text {
    every name: Text {
      every id: Text {
        if @slot_at(player, name) is some(slot) and @row_at(player, name, id) is some(row) {
          row.save.lineage.last_restore <= row.save.lineage.number <= slot.saves_made
        }
      }
    }
  }
}

pub proof fn new_state_is_valid() {
  claim State {}.has_live_saves_in_history() and State {}.has_no_mark_from_the_future()
}

pub spec fn State.slot_or_empty(self, player: Str, name: Str) -> Slot {
  @slot_at(player, name) else Slot()
}

spec fn arrival(before: State, after: State, player: Str, name: Str, id: Str) -> Save? {
  if before.row_at(player, name, id) is none { after.row_at(player, name, id)?.save } else { none }
}

// No save gets into the history without being compared with the live ones, and none is compared
// twice.
spec fn arrivals_reach_their_slots(before: State, after: State) -> Bool {
  every player: Text {
    every name: Text {
      every id: Text {
        if arrival(before, after, player, name, id) is some(save) {
          after.slot_or_empty(player, name).follows_arrival(
            before.slot_or_empty(player, name),
            save,
            before.was_deleted(player, name, id),
          )
        }
      }
    }
  }
}

// A slot changes only by an upload, a restore, or its own player's choice or deletion.
spec fn slots_change_as_decided(before: State, after: State, user_id: Str) -> Bool {
  every player: Text {
    every name: Text {
      if after.slot_at(player, name) is some(now) {
        was = before.slot_or_empty(player, name)
        identical(now, was)
          or (any id: Text { arrival(before, after, player, name, id) is not none })
          or (player == user_id and (now.follows_deletion(was) or now.follows_some_choice(was)))
      }
    }
  }
}
