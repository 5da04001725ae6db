// What `State.rules` has every route and job prove about the slots. None of this runs, since it
// would read all of a slot's live saves at each change.
part of state

pub spec fn State.slot_at(self, player: Str, name: Str) -> Slot? {
  opened(@slots.row((player, name)))
}

pub spec fn State.slot_deleted_at(self, player: Str, name: Str) -> Size {
  opened(@deleted_slots.row((player, name)))?.saves_made else 0
}

// This may be the row of a save that went with its slot.
pub spec fn State.any_row_at(self, player: Str, slot: Str, id: Str) -> SaveRow? {
  opened(@saves.row((player, slot, id)))
}

// A save in the history.
pub spec fn State.row_at(self, player: Str, slot: Str, id: Str) -> SaveRow? {
  row = try @any_row_at(player, slot, id)
  if row.save.lineage.number > @slot_deleted_at(player, slot) { row } else { none }
}

// This may be what's left of a save that went with its slot.
pub spec fn State.any_thinned_at(self, player: Str, slot: Str, id: Str) -> ThinnedSave? {
  opened(@thinned.row((player, slot, id)))
}

pub spec fn State.thinned_at(self, player: Str, slot: Str, id: Str) -> ThinnedSave? {
  thinned = try @any_thinned_at(player, slot, id)
  if thinned.lineage.number > @slot_deleted_at(player, slot) { thinned } else { none }
}

pub spec fn marks_in(table: MarksTable, key: SaveKey) -> Marks {
  opened(table.row(key)) else Marks {}
}

pub spec fn State.marks_at(self, player: Str, slot: Str, id: Str) -> Marks {
  marks_in(@marks, (player, slot, id))
}

pub spec fn rule_in(table: RetentionTable, key: (Text, Text)) -> Rule? {
  opened(table.row(key))?.rule
}

pub spec fn State.rule_at(self, player: Str, slot: Str) -> Rule? {
  rule_in(@retention, (player, slot))
}

// Whether this row is as it was, or is the player's and has lost no mark and gained no pin.
pub spec fn gains_marks(now: MarksTable, was: MarksTable, player: Str, key: SaveKey) -> Bool {
  (has, had) = (marks_in(now, key), marks_in(was, key))
  identical(now.row(key), was.row(key))
    or (key.0 == player
      and now.row(key)?.owner == player
      and has.has_lasting_marks_of(had)
      and has.is_pinned == had.is_pinned)
}

// Whether nothing has changed but when this player's slots are next thinned.
pub spec fn is_rescheduled(now: RetentionTable, was: RetentionTable, player: Str) -> Bool {
  every key: (Text, Text) {
    identical(now.row(key), was.row(key))
      or (key.0 == player
        and now.row(key)?.owner == player
        and rule_in(now, key) == rule_in(was, key))
  }
}

pub spec fn State.was_deleted(self, player: Str, slot: Str, id: Str) -> Bool {
  @deleted.row((player, slot, id)) is not none
    or (@any_row_at(player, slot, id) is not none and @row_at(player, slot, id) is none)
}

// Whether all that has changed is that some of the saves that went with this slot have lost their
// rows, and had their ids reserved.
pub spec fn State.follows_clearing(self, was: State, player: Str, slot: Str) -> Bool {
  identical(@slots, was.slots)
    and identical(@deleted_slots, was.deleted_slots)
    and identical(@retention, was.retention)
    and identical(@thinned, was.thinned)
    and @follows_removals_in_marks(was, player)
    and every key: SaveKey {
      (identical(@saves.row(key), was.saves.row(key))
          and identical(@deleted.row(key), was.deleted.row(key)))
        or (key.0 == player and key.1 == slot and @has_cleared(was, key))
    }
}

spec fn State.has_cleared(self, was: State, key: SaveKey) -> Bool {
  gone = opened(was.saves.row(key)) else return false
  gone.save.lineage.number <= was.slot_deleted_at(key.0, key.1)
    and @saves.row(key) is none
    and @has_reserved(was, key, gone.save)
}

spec fn State.has_reserved(self, was: State, key: SaveKey, gone: Save) -> Bool {
  match was.deleted.row(key) {
    some(_) => identical(@deleted.row(key), was.deleted.row(key))
    none => @deleted.row(key)?.owner == key.0
      and opened(@deleted.row(key)) is some(reserved_for)
      and reserved_for == gone.fingerprint()
  }
}

// Whether the slot has a rule, and this save is in its history with no reason to be kept. That
// leaves out a `before_update` that isn't stored as a mark, since a proof can't see an index on
// disk.
pub spec fn State.may_thin(self, key: SaveKey) -> Bool {
  row = opened(@saves.row(key)) else return false
  slot = opened(@slots.row((key.0, key.1))) else return false
  rule = opened(@retention.row((key.0, key.1)))?.rule else return false
  row.save.id == key.2
    and row.save.lineage.number > (opened(@deleted_slots.row((key.0, key.1)))?.saves_made else 0)
    and has_no_reason(row.save, slot, rule, opened(@marks.row(key)) else Marks {})
}

// Whether the save has left the history, and its lineage is remembered.
pub spec fn State.has_thinned(self, was: State, key: SaveKey) -> Bool {
  gone = opened(was.saves.row(key)) else return false
  @saves.row(key) is none
    and @thinned.row(key)?.owner == key.0
    and opened(@thinned.row(key)) is some(left)
    and identical(left.lineage, gone.save.lineage)
}

// Whether all that has changed is that some of this slot's saves have been thinned, each of which
// may be, and that some have gained marks.
pub spec fn State.follows_thinning(self, was: State, player: Str, slot: Str) -> Bool {
  identical(@slots, was.slots)
    and identical(@deleted_slots, was.deleted_slots)
    and identical(@retention, was.retention)
    and @follows_removals_in_marks(was, player)
    and every key: SaveKey {
      (identical(@saves.row(key), was.saves.row(key))
          and identical(@deleted.row(key), was.deleted.row(key))
          and identical(@thinned.row(key), was.thinned.row(key)))
        or (key.0 == player
          and key.1 == slot
          and was.thinned_at(player, slot, key.2) is none
          and was.may_thin(key)
          and @has_thinned(was, key)
          and opened(was.saves.row(key)) is some(gone)
          and @has_reserved(was, key, gone.save))
    }
}

// Whether only this player's marks have changed, and no save that still has a row has lost one.
spec fn State.follows_removals_in_marks(self, was: State, player: Str) -> Bool {
  every key: SaveKey {
    gains_marks(@marks, was.marks, player, key)
      or (key.0 == player
        and @saves.row(key) is none
        and (@marks.row(key) is none or @marks.row(key)?.owner == player))
  }
}

pub proof fn thinning_carries_over(
  first: State,
  second: State,
  third: State,
  player: Str,
  slot: Str,
) {
  require second.follows_thinning(first, player, slot)
    and third.follows_thinning(second, player, slot)

  claim third.follows_thinning(first, player, slot)
}

// So whatever is offered can be downloaded, and needs just what the offer said.
pub spec fn State.has_live_saves_in_history(self) -> Bool {
  every player: Text {
    every name: Text {
      if @slot_at(player, name) is some(slot) {
        every live in slot.live {
          @row_at(player, name, live.id) is some(row) and identical(row.save, live)
        }
      }
    }
  }
}

// So a restore, whose mark is the slot's next number, outranks every branch from before it, and
// deleting a slot takes every save that it has.
pub spec fn State.has_no_mark_from_the_future(self) -> Bool {
  every player: Text {
    every name: Text {
      every id: Text {
        if @has_had_slot(player, name) and @any_row_at(player, name, id) is some(row) {
          lineage = row.save.lineage
          lineage.last_restore <= lineage.number <= @slot_or_empty(player, name).saves_made
        }
      }
    }
  }
}

// The same of the thinned saves, whose children get their marks.
pub spec fn State.has_no_thinned_mark_from_the_future(self) -> Bool {
  every player: Text {
    every name: Text {
      every id: Text {
        if @has_had_slot(player, name) and @any_thinned_at(player, name, id) is some(thinned) {
          lineage = thinned.lineage
          lineage.last_restore <= lineage.number <= @slot_or_empty(player, name).saves_made
        }
      }
    }
  }
}

// So a slot's deletion that comes again later never matches a game that was started since.
pub spec fn State.has_numbers_that_go_on(self) -> Bool {
  every player: Text {
    every name: Text {
      if @slot_at(player, name) is some(slot) { slot.saves_made > @slot_deleted_at(player, name) }
    }
  }
}

pub spec fn State.has_sound_numbers(self) -> Bool {
  @has_no_mark_from_the_future() and @has_no_thinned_mark_from_the_future()
}

pub spec fn State.has_no_rows_for(self, player: Str, name: Str) -> Bool {
  every id: Text {
    @any_row_at(player, name, id) is none and @any_thinned_at(player, name, id) is none
  }
}

// Whether this save has been stored as the next in its slot, and no other save or slot has changed.
pub spec fn State.has_stored(self, was: State, player: Str, name: Str, save: Save) -> Bool {
  identical(@deleted_slots, was.deleted_slots)
    and identical(@thinned, was.thinned)
    and @slots.differs_only_at(was.slots, (player, name))
    and @saves.differs_only_at(was.saves, (player, name, save.id))
    and @row_at(player, name, save.id) is some(row)
    and identical(row.save, save)
    and @slot_at(player, name) is some(slot)
    and slot.saves_made == save.lineage.number == was.slot_or_empty(player, name).saves_made + 1
}

pub proof fn storing_keeps_numbers_sound(
  was: State,
  now: State,
  player: Str,
  name: Str,
  save: Save,
) {
  require now.has_stored(was, player, name, save)
  require was.has_had_slot(player, name) or was.has_no_rows_for(player, name)

  claim if was.has_numbers_that_go_on() { now.has_numbers_that_go_on() }
  claim if was.has_no_thinned_mark_from_the_future() { now.has_no_thinned_mark_from_the_future() }
  claim if was.has_no_mark_from_the_future() and save.lineage.last_restore <= save.lineage.number {
    now.has_no_mark_from_the_future()
  }
}

pub proof fn clearing_keeps_numbers_sound(was: State, now: State, player: Str, name: Str) {
  require identical(now.slots, was.slots) and identical(now.thinned, was.thinned)
  require every key: SaveKey {
    now.saves.row(key) is none or identical(now.saves.row(key), was.saves.row(key))
  }

  require every key: (Text, Text) {
    (key.0 == player and key.1 == name)
      or identical(now.deleted_slots.row(key), was.deleted_slots.row(key))
  }

  require now.slot_deleted_at(player, name) == was.slot_deleted_at(player, name)
  require was.has_had_slot(player, name)

  claim if was.has_sound_numbers() { now.has_sound_numbers() }
  claim if was.has_numbers_that_go_on() { now.has_numbers_that_go_on() }
}

pub proof fn new_state_is_valid() {
  claim State {}.has_live_saves_in_history() and State {}.has_sound_numbers()
  claim State {}.has_numbers_that_go_on()
}

pub spec fn State.has_had_slot(self, player: Str, name: Str) -> Bool {
  @slots.row((player, name)) is not none or @deleted_slots.row((player, name)) is not none
}

pub spec fn State.slot_or_empty(self, player: Str, name: Str) -> Slot {
  @slot_at(player, name) else Slot(@slot_deleted_at(player, name))
}

spec fn arrival(before: State, after: State, player: Str, name: Str, id: Str) -> Save? {
  now = try after.any_row_at(player, name, id)
  if before.any_row_at(player, name, id) is some(was) and identical(was, now) {
    none
  } else {
    now.save
  }
}

// No save gets into the history without being compared with the live ones, and none is compared
// twice.
spec fn arrivals_reach_their_slots(before: State, after: State) -> Bool {
  every player: Text {
    every name: Text {
      every id: Text {
        if arrival(before, after, player, name, id) is some(save) {
          after.slot_or_empty(player, name).follows_arrival(
            before.slot_or_empty(player, name),
            save,
            before.was_deleted(player, name, id),
          )
        }
      }
    }
  }
}

// A slot changes only by an upload, a restore, or its own player's choice or deletion.
spec fn slots_change_as_decided(before: State, after: State, user_id: Str) -> Bool {
  every player: Text {
    every name: Text {
      if after.slot_at(player, name) is some(now) {
        was = before.slot_or_empty(player, name)
        identical(now, was)
          or (any id: Text { arrival(before, after, player, name, id) is not none })
          or (player == user_id and (now.follows_deletion(was) or now.follows_some_choice(was)))
      }
    }
  }
}

// A save is thinned only under a rule and with no reason to be kept, as of that very change, and
// its slot stays as it was.
spec fn saves_are_thinned_as_decided(before: State, after: State) -> Bool {
  every key: SaveKey {
    if after.thinned.row(key) is not none
        and not identical(after.thinned.row(key), before.thinned.row(key)) {
      before.may_thin(key)
        and after.has_thinned(before, key)
        and identical(after.slots, before.slots)
    }
  }
}

// A save that stops being live is marked as set aside, unless it was deleted or an upload came.
spec fn saves_set_aside_are_marked(before: State, after: State) -> Bool {
  every player: Text {
    every name: Text {
      if before.slot_at(player, name) is some(was) and after.slot_at(player, name) is some(now) {
        has_upload = any id: Text {
          arrival(before, after, player, name, id) is some(new) and new.restore is none
        }

        has_upload or every save in was.live {
          now.has_live(save.id)
            or after.marks_at(player, name, save.id).was_set_aside
            or after.any_row_at(player, name, save.id) is none
        }
      }
    }
  }
}
