// The routes by which a player sets a slot's retention rule, and pins a save.
import server/http { Request, Response, SignedIn }
import server/verbs { Verbs }
import ./access { Library }
import ./history
import ./reasons_to_keep { Rule }
import ./save { Name }
import ./state { database }

pub fn add_routes(edit router: http.Router<Text>) {
  router.write("PUT /slots/:slot/retention", put_rule)
  router.write("DELETE /slots/:slot/retention", delete_rule)
  router.write("PUT /slots/:slot/saves/:id/pin", pin_save)
  router.write("DELETE /slots/:slot/saves/:id/pin", unpin_save)
}

fn put_rule(caller: SignedIn<Text>, request: Request, slot: Name, rule: Rule) -> Response {
  set_rule(caller, request, slot, rule)
}

fn delete_rule(caller: SignedIn<Text>, request: Request, slot: Name) -> Response {
  set_rule(caller, request, slot, none)
}

fn set_rule(caller: SignedIn<Text>, request: Request, slot: Str, rule: Rule?) -> Response {
  claim before Library.set_rule(_, _, name, stored, _) { name == slot and stored == rule }

  database.write(request, caller, (state, tx) => {
    library = access.own_library_in(tx)
    _ = history.slot_with_saves(state, library, slot)
    library.set_rule(edit state.retention, slot, rule, tx.now)
    http.empty(204)
  })
}

fn pin_save(caller: SignedIn<Text>, request: Request, slot: Name, id: Name) -> Response {
  set_pinned(caller, request, slot, id, true)
}

fn unpin_save(caller: SignedIn<Text>, request: Request, slot: Name, id: Name) -> Response {
  set_pinned(caller, request, slot, id, false)
}

fn set_pinned(
  caller: SignedIn<Text>,
  request: Request,
  slot: Str,
  id: Str,
  is_pinned: Bool,
) -> Response {
  database.write(request, caller, (state, tx) => {
    access.own_library_in(tx).set_pinned(edit state, slot, id, is_pinned, tx.now)
    http.empty(204)
  })
}
