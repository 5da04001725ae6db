// The routes that list a player's slots and the saves in each, and delete those that are behind.
import error
import json { Json }
import server/http { Request, Response, SignedIn }
import server/verbs { Verbs }
import ./access { Library }
import ./save { Name }
import ./state { database, State }
import ./views { SaveView }

pub fn add_routes(edit router: http.Router<Text>) {
  router.read("GET /slots", list_slots)
  router.read("GET /slots/:slot/saves", list_saves)
  router.write("DELETE /slots/:slot/saves/:id", delete_save)
}

type PageSize = Int where 1 <= it <= 200

// `from` is the `next` of the page before.
pub data Paging is http.Query { from: Text = "", limit: PageSize = 50 }

pub data SlotsPage { slots: List<Text>, next: Text? }
pub SlotsPage is Json { writes_null = true }

pub data SavesPage { saves_made: Int, live: List<Text>, saves: List<SaveView>, next: Text? }
pub SavesPage is Json { writes_null = true }

fn list_slots(caller: SignedIn<Text>, request: Request, paging: Paging) -> SlotsPage {
  database.read(request, state => slots_page(state, access.own_library(caller), paging))
}

fn list_saves(caller: SignedIn<Text>, request: Request, slot: Name, paging: Paging) -> SavesPage {
  database.read(request, state => saves_page(state, access.own_library(caller), slot, paging))
}

// This is how a game stays under its player's quota.
fn delete_save(caller: SignedIn<Text>, request: Request, slot: Name, id: Name) -> Response {
  claim before Library.remove_save(_, _, slot_name, removed) {
    slot_name == slot and removed.id == id
  }

  database.write(request, caller, (state, tx) => {
    library = access.own_library_in(tx)
    save = library.save(state, slot, id).save
    var remaining = library.slot(state, slot)
    remaining.release(id) catch _ {
      fail error.conflict("No other save has replaced that one.", code: "still_needed")
    }

    library.put_slot(edit state, slot, remaining)
    library.remove_save(edit state, slot, save)
    http.empty(204)
  })
}

pub fn slots_page(state: State, library: Library, paging: Paging) -> SlotsPage {
  rows = state.slots.all().under(library.player())
  page = rows.page<Text>(paging.from, paging.limit, ((_, name), _) => name)
  SlotsPage { slots: page.items, next: page.next }
}

// The newest save comes first.
pub fn saves_page(state: State, library: Library, name: Str, paging: Paging) -> SavesPage {
  slot = library.slot(state, name)
  rows = state.saves.all_by(it => it.number).under((library.player(), name)).reversed()
  page = rows.page(paging.from, paging.limit, (_, stored) => SaveView(library.open(stored).save))
  live = slot.live.map<Text>(save => save.id)
  SavesPage { saves_made: slot.saves_made, live, saves: page.items, next: page.next }
}
