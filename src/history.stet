// The routes that list a player's slots and the saves in each, and delete either.
import error
import format { Flat }
import json { Json }
import server/http { Request, Response, SignedIn }
import server/saved_state { Tx }
import server/verbs { Verbs }
import ./access { Library }
import ./devices { DeviceQuery }
import ./reasons_to_keep { KeptFor, Rule, reasons_to_keep }
import ./save { Name }
import ./slot { Slot }
import ./state { database, State }
import ./versions { Installed }
import ./views { SaveView }

pub fn add_routes(edit router: http.Router<Text>) {
  router.read("GET /slots", list_slots)
  router.read("GET /slots/:slot/saves", list_saves)
  router.write("DELETE /slots/:slot", delete_slot)
  router.write("DELETE /slots/:slot/saves/:id", delete_save)
}

type PageSize = Int where 1 <= it <= 200

// `from` is the `next` of the page before.
pub data Paging is http.Query { from: Text = "", limit: PageSize = 50 }

pub data SlotsPage { slots: List<Text>, next: Text? }
pub SlotsPage is Json { writes_null = true }

pub data ListedSave { save: Flat<SaveView>, kept_for: List<KeptFor> }

pub data SavesPage {
  saves_made: Int,
  retention: Rule?,
  live: List<Text>,
  saves: List<ListedSave>,
  next: Text?,
}

pub SavesPage is Json { writes_null = true }

fn list_slots(caller: SignedIn<Text>, request: Request, paging: Paging) -> SlotsPage {
  database.read(request, state => slots_page(state, access.own_library(caller), paging))
}

fn list_saves(caller: SignedIn<Text>, request: Request, slot: Name, paging: Paging) -> SavesPage {
  database.read(request, state => saves_page(state, access.own_library(caller), slot, paging))
}

// This is how a game stays under its player's quota.
fn delete_save(caller: SignedIn<Text>, request: Request, slot: Name, id: Name) -> Response {
  claim before Library.remove_save(_, _, slot_name, removed) {
    slot_name == slot and removed.id == id
  }

  database.write(request, caller, (state, tx) => {
    library = access.own_library_in(tx)
    save = library.save(state, slot, id).save
    remaining = slot_without(state, library, slot, id)
    library.put_slot(edit state, slot, remaining, tx.now)
    library.delete_save(edit state, slot, save)
    http.empty(204)
  })
}

fn slot_without(state: State, library: Library, slot: Str, id: Str) -> Slot {
  claim if succeeds {
    state.slot_at(library.player(), slot) is some(was)
      and result.follows_deletion(was)
      and result.saves_made == was.saves_made
  }

  claim if succeeds {
    every save in state.slot_or_empty(library.player(), slot).live {
      save.id == id or result.has_live(save.id)
    }
  }

  claim if succeeds and state.has_live_saves_in_history() {
    every live in result.live { library.has_save(state, slot, live) and live.id != id }
  }

  var remaining = library.slot(state, slot)
  remaining.release(id) catch _ {
    fail error.conflict("No other save has replaced that one.", code: "still_needed")
  }

  remaining
}

// `saves_made` comes from the history, so that a deletion can't take a save that its player hasn't
// seen.
data Seen is http.Query { saves_made: Size }

fn delete_slot(
  caller: SignedIn<Text>,
  request: Request,
  slot: Name,
  device: DeviceQuery,
  seen: Seen,
) -> Response {
  claim before delete_all_of(_, _, name, deleter, saves_seen) {
    name == slot and device.describes(deleter) and saves_seen == seen.saves_made
  }

  installed = device.installed()
  database.write(request, caller, (state, tx) => {
    delete_all_of(edit state, tx, slot, installed, seen.saves_made)
    http.empty(204)
  })
}

fn delete_all_of(edit state: State, tx: Tx, name: Str, installed: Installed, saves_seen: Size) {
  spec was = (old state).slot_or_empty(tx.user_id, name)
  claim if fails { identical(state, old state) }

  // It takes no save that arrived after the history that was seen, or that a newer version plays.
  claim if succeeds {
    was.saves_made == saves_seen
      and every save in was.live { not installed.is_older_than(save.needs) }
  }

  // The same deletion, if it comes again later, deletes nothing.
  claim if succeeds and (old state).has_numbers_that_go_on() {
    saves_seen > (old state).slot_deleted_at(tx.user_id, name)
  }

  // The slot is gone, with all of its saves, and no other is touched.
  claim if succeeds {
    state.slot_at(tx.user_id, name) is none
      and state.rule_at(tx.user_id, name) is none
      and state.slot_deleted_at(tx.user_id, name) == saves_seen
  }

  claim if succeeds and (old state).has_no_mark_from_the_future() {
    every id: Text { state.row_at(tx.user_id, name, id) is none }
  }

  claim if succeeds and (old state).has_no_thinned_mark_from_the_future() {
    every id: Text { state.thinned_at(tx.user_id, name, id) is none }
  }

  claim state.slots.differs_only_at(old state.slots, (tx.user_id, name))
    and state.deleted_slots.differs_only_at(old state.deleted_slots, (tx.user_id, name))

  library = access.own_library_in(tx)
  slot = slot_with_saves(state, library, name)
  slot.check_deletion(installed, saves_seen) catch refusal {
    fail match refusal {
      :stale => error.conflict("The slot has changed. Read its history again.", code: "stale")
      :newer_save =>
        error.conflict("The slot has a save from a newer version.", code: "cannot_open")
    }
  }

  library.remove_slot(edit state, name, slot, tx.now)
}

pub fn slot_with_saves(state: State, library: Library, name: Str) -> Slot {
  if library.is_emptied(state, name) { fail error.not_found() }
  library.slot(state, name)
}

pub fn slots_page(state: State, library: Library, paging: Paging) -> SlotsPage {
  rows = state.slots.all().under(library.player())
  page = rows.page<Text>(paging.from, paging.limit, ((_, name), _) => {
    if library.is_emptied(state, name) { none } else { name }
  })

  SlotsPage { slots: page.items, next: page.next }
}

// The newest save comes first.
pub fn saves_page(state: State, library: Library, name: Str, paging: Paging) -> SavesPage {
  slot = slot_with_saves(state, library, name)
  retention = library.rule(state, name)
  rows = library.history(state, name).reversed()
  page = rows.page(paging.from, paging.limit, (_, stored) => {
    save = library.open(stored).save
    kept_for = reasons_to_keep(save, slot, retention, library.marks(state, name, save))
    ListedSave { save: Flat(SaveView(save)), kept_for }
  })

  SavesPage {
    saves_made: slot.saves_made,
    retention,
    live: slot.live_ids(),
    saves: page.items,
    next: page.next,
  }
}
