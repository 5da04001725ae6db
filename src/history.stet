// The routes that list a player's slots and the saves in each.
import json { Json }
import server/http { Request, SignedIn }
import server/verbs { Verbs }
import ./access { Library }
import ./save { Name }
import ./state { database, State }
import ./views { SaveView }

pub fn add_routes(edit router: http.Router<Text>) {
  router.read("GET /slots", list_slots)
  router.read("GET /slots/:slot/saves", list_saves)
}

type PageSize = Int where 1 <= it <= 200

// `from` is the `next` of the page before.
pub data Paging is http.Query { from: Text = "", limit: PageSize = 50 }

pub data SlotsPage { slots: List<Text>, next: Text? }
pub SlotsPage is Json { writes_null = true }

pub data SavesPage { saves_made: Int, live: List<Text>, saves: List<SaveView>, next: Text? }
pub SavesPage is Json { writes_null = true }

fn list_slots(caller: SignedIn<Text>, request: Request, paging: Paging) -> SlotsPage {
  database.read(request, state => slots_page(state, access.own_library(caller), paging))
}

fn list_saves(caller: SignedIn<Text>, request: Request, slot: Name, paging: Paging) -> SavesPage {
  database.read(request, state => saves_page(state, access.own_library(caller), slot, paging))
}

pub fn slots_page(state: State, library: Library, paging: Paging) -> SlotsPage {
  rows = state.slots.all().under(library.player())
  page = rows.page<Text>(paging.from, paging.limit, ((_, name), _) => name)
  SlotsPage { slots: page.items, next: page.next }
}

// The newest save comes first.
pub fn saves_page(state: State, library: Library, name: Str, paging: Paging) -> SavesPage {
  slot = library.slot(state, name)
  rows = state.saves.all_by(it => it.number).under((library.player(), name)).reversed()
  page = rows.page(paging.from, paging.limit, (_, stored) => SaveView(library.open(stored).save))
  live = slot.live.map<Text>(save => save.id)
  SavesPage { saves_made: slot.saves_made, live, saves: page.items, next: page.next }
}
