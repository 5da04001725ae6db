// The routes for support staff, and for the admin who appoints them.
import error
import server/http { Request, Response, Staff }
import server/members
import server/verbs { Verbs }
import ./access
import ./history { Paging, SavesPage, SlotsPage }
import ./save { Name }
import ./state { database, support_role }

pub fn add_routes(edit router: http.Router<Text>) {
  router.write("PUT /support/staff/:name", appoint)
  router.write("DELETE /support/staff/:name", dismiss)
  router.read("GET /support/players/:name/slots", list_slots)
  router.read("GET /support/players/:name/slots/:slot/saves", list_saves)
}

fn appoint(caller: Staff<Text>, request: Request, name: Str) -> Response {
  set_role(caller, request, name, support_role)
}

fn dismiss(caller: Staff<Text>, request: Request, name: Str) -> Response {
  set_role(caller, request, name, 0)
}

fn set_role(caller: Staff<Text>, request: Request, name: Str, role: Int) -> Response {
  access.require_admin(caller)
  database.write(request, caller, (_, tx) => {
    member = error.found(tx.members.by_name(name))
    members.set_role(edit tx, member.id, role, members.as_staff(caller), database)
    http.empty(204)
  })
}

fn list_slots(caller: Staff<Text>, request: Request, name: Str, paging: Paging) -> SlotsPage {
  player = error.found(database.members().by_name(name))
  database.read(request, state => {
    history.slots_page(state, access.library_for_support(caller, player), paging)
  })
}

fn list_saves(
  caller: Staff<Text>,
  request: Request,
  name: Str,
  slot: Name,
  paging: Paging,
) -> SavesPage {
  player = error.found(database.members().by_name(name))
  database.read(request, state => {
    history.saves_page(state, access.library_for_support(caller, player), slot, paging)
  })
}
