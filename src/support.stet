// The routes for support staff, and for the admin who appoints them. What they do is logged by id,
// since the log outlives an account, and a name may be an email address.
import error
import json { Json }
import server/http { Created, Reply, Request, Response, Staff }
import server/members
import server/verbs { Verbs }
import ./access { Library }
import ./history { Paging, SavesPage, SlotsPage }
import ./save { Name, Reason, Restore, Save }
import ./slot { Fallback, Slot }
import ./state { State, database, storing_keeps_numbers_sound, support_role }
import ./views { SaveView }

pub fn add_routes(edit router: http.Router<Text>) {
  router.write("PUT /support/staff/:name", appoint)
  router.write("DELETE /support/staff/:name", dismiss)
  router.read("GET /support/players/:name/slots", list_slots)
  router.read("GET /support/players/:name/slots/:slot/saves", list_saves)
  router.write("POST /support/players/:name/slots/:slot/restore", restore)
}

fn appoint(caller: Staff<Text>, request: Request, name: Str) -> Response {
  set_role(caller, request, name, support_role)
}

fn dismiss(caller: Staff<Text>, request: Request, name: Str) -> Response {
  set_role(caller, request, name, 0)
}

fn set_role(caller: Staff<Text>, request: Request, name: Str, role: Int) -> Response {
  access.require_admin(caller)
  database.write(request, caller, (_, tx) => {
    // This finds no email address, since a stranger could have signed up with a colleague's.
    member = error.found(tx.members.by_name(name))
    members.set_role(edit tx, member.id, role, members.as_staff(caller), database)
    tx.log_after_commit("admin {tx.user_id} set the role of {member.id} to {role}")
    http.empty(204)
  })
}

fn list_slots(caller: Staff<Text>, request: Request, name: Str, paging: Paging) -> SlotsPage {
  player = access.player_named(database.members(), name)
  database.read(request, state => {
    history.slots_page(state, access.library_for_support(caller, player), paging)
  })
}

fn list_saves(
  caller: Staff<Text>,
  request: Request,
  name: Str,
  slot: Name,
  paging: Paging,
) -> SavesPage {
  player = access.player_named(database.members(), name)
  database.read(request, state => {
    history.saves_page(state, access.library_for_support(caller, player), slot, paging)
  })
}

// `saves_made` comes from the history, so that a restore can't set aside a save that staff haven't
// seen.
data RestoreRequest is Json { save: Name, saves_made: Size, reason: Reason }

fn restore(
  caller: Staff<Text>,
  request: Request,
  name: Str,
  slot: Name,
  wanted: RestoreRequest,
) -> Response {
  player = access.find_player(database.members(), name)
  prepared = database.read(request, state => {
    prepare_restore(state, access.library_for_support(caller, try player), slot, wanted)
  })

  database.write(request, caller, (state, tx) => {
    spec before = state
    library = access.library_for_support_in(caller, tx, name)
    var row = library.save(state, slot, wanted.save), restarted = library.slot(state, slot)
    ancestors = prepared else fail stale()
    if restarted.saves_made != wanted.saves_made { fail stale() }

    id = Name.of(tx.new_id()) else panic("the store's ids are valid names")
    record = Restore { by: tx.user_id, reason: wanted.reason }
    tally = restarted.next_tally(is_retry: false)
    row.save = row.save.restored(id, restarted.next_number(), tally, record, tx.now)
    was_used = library.find_deleted(state, slot, id) is not none
      or library.find_thinned(state, slot, id) is not none
    if was_used { panic("the store's ids are new") }
    was_live = restarted.live_ids()
    restart(edit restarted, row.save, ancestors, state, library, slot)
    library.mark_set_aside(edit state.marks, slot, was_live, restarted)
    library.put_slot(edit state, slot, restarted, tx.now)
    library.insert_save(edit state, slot, row)

    // `State.rules` asks for sound numbers, and a restore is stored under the slot's next one.
    proof storing_keeps_numbers_sound(before, state, library.player(), slot, row.save)
    tx.log_after_commit("staff {tx.user_id} restored a save of {library.player()} in slot {slot}")
    Created(SaveView(row.save)).respond()
  })
}

fn stale() -> error.Error {
  error.conflict("The slot has a new save. Read its history again.", code: "stale")
}

// The numbers of the ancestors that come back, or none if this restore would be refused. It may
// already have been made under its idempotency key, so refusing it is left to the change.
fn prepare_restore(
  state: State,
  library: Library,
  slot: Str,
  wanted: RestoreRequest,
) -> List<Size>? {
  if library.slot_or_empty(state, slot).saves_made != wanted.saves_made { return none }

  original = try library.find_save(state, slot, wanted.save)?.save
  library.pick_ancestors(state, slot, Fallback.after_restore(original))
}

fn restart(
  edit slot: Slot,
  restored: Save,
  ancestors: [Size],
  state: State,
  library: Library,
  slot_name: Str,
) {
  claim slot.follows_restore(old slot, restored) and slot.saves_made == restored.lineage.number
  claim every live in slot.live {
    identical(live, restored) or library.has_save(state, slot_name, live)
  }

  slot.restart_from(restored)
  slot.fall_back_on(restored, library.saves_numbered(state, slot_name, ancestors))
}
