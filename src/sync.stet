// The routes by which a device asks which save to load, and its player settles a conflict.
import error
import server/http { Request, Response, SignedIn }
import server/verbs { Verbs }
import ./access { Library }
import ./devices { DeviceQuery }
import ./offer { PreparedOffer }
import ./save { Name }
import ./slot { Choice, Fallback, Slot }
import ./state { database, State }
import ./versions { Installed }
import ./views { OfferView }

pub fn add_routes(edit router: http.Router<Text>) {
  router.read("GET /slots/:slot/offer", show_offer)
  router.write("POST /slots/:slot/choice", settle_conflict)
}

fn show_offer(
  caller: SignedIn<Text>,
  request: Request,
  slot: Name,
  device: DeviceQuery,
) -> OfferView {
  claim if succeeds {
    any offer_to(_, library, slot_name, asking) returned view {
      identical(view, result)
        and library.player() == caller.id
        and slot_name == slot
        and identical(asking, device)
    }
  }

  database.read(request, state => offer_to(state, access.own_library(caller), slot, device))
}

pub fn offer_to(state: State, library: Library, slot: Str, device: DeviceQuery) -> OfferView {
  claim succeeds == (device.oldest_format <= device.format)
  claim if succeeds {
    result.shows(device.installed(), state.slot_or_empty(library.player(), slot).live)
  }

  OfferView(device.installed(), library.slot_or_empty(state, slot).live)
}

// Replies with the device's new offer.
fn settle_conflict(
  caller: SignedIn<Text>,
  request: Request,
  slot: Name,
  device: DeviceQuery,
  choice: Choice,
) -> OfferView {
  claim before Slot.choose(_, offer, answer) {
    identical(answer, choice)
      and any PreparedOffer.new(chooser, _) returned made {
        identical(made, offer) and device.describes(chooser)
      }
  }

  claim before show_offer(_, _, slot_name, asking) {
    slot_name == slot and identical(asking, device)
  }

  installed = device.installed()
  while try_to_settle(caller, request, slot, installed, choice) is :overtaken {}

  show_offer(caller, request, slot, device)
}

// An attempt is overtaken if another device's choice is stored between its read and its change. The
// ancestors that it picked might undo that choice, so it has to start again. Any other change
// counts as coming after this one, so uploads can't hold it up.
type Attempt = settled | overtaken

fn try_to_settle(
  caller: SignedIn<Text>,
  request: Request,
  slot: Str,
  installed: Installed,
  choice: Choice,
) -> Attempt {
  prepared = database.read(request, state => {
    prepare_choice(state, access.own_library(caller), slot, installed, choice)
  })

  _ = database.write(request, caller, (state, tx) => {
    library = access.own_library_in(tx)
    settled = settled_slot(state, library, slot, prepared, choice)
    if settled.choices_made != prepared.choices_before + 1 {
      tx.rollback()  // which lets this request write again
      fail error.conflict(code: "overtaken")
    }

    library.mark_set_aside(edit state.marks, slot, library.slot(state, slot).live_ids(), settled)
    library.put_slot(edit state, slot, settled, tx.now)
    http.empty(204)
  }) catch error.Error { code: "overtaken", .. } {
    return :overtaken
  }

  :settled
}

// What's too slow to work out in a change, which other writers wait for.
data PreparedChoice { offer: PreparedOffer, choices_before: Size, ancestors: List<Size> = [] }

fn prepare_choice(
  state: State,
  library: Library,
  name: Str,
  installed: Installed,
  choice: Choice,
) -> PreparedChoice {
  var rehearsal = library.slot_or_empty(state, name)
  var prepared = PreparedChoice {
    offer: PreparedOffer(installed, rehearsal.live),
    choices_before: rehearsal.choices_made,
  }

  // Which ancestors come back depends on what the choice leaves live, so it's first made on a copy
  // of the slot, which is never stored. Refusing a stale one is left to the change, since it may
  // already have been made under its idempotency key.
  kept = rehearsal.choose(prepared.offer, choice) catch _ { return prepared }
  prepared.ancestors = library.pick_ancestors(state, name, Fallback.after_choice(kept, rehearsal))
  prepared
}

// The slot as the choice leaves it, with the ancestors that were picked.
fn settled_slot(
  state: State,
  library: Library,
  slot: Str,
  prepared: PreparedChoice,
  choice: Choice,
) -> Slot {
  spec was = state.slot_or_empty(library.player(), slot)
  claim if succeeds { state.slot_at(library.player(), slot) is not none }
  claim if succeeds {
    result.follows_some_choice(was) and result.saves_made == was.saves_made
  }

  claim if succeeds and state.has_live_saves_in_history() {
    every live in result.live { library.has_save(state, slot, live) }
  }

  var settled = library.slot(state, slot)
  kept = settled.choose(prepared.offer, choice) catch _ {
    fail error.conflict("That isn't the current conflict. Ask for the offer again.", code: "stale")
  }

  settled.fall_back_on(kept, library.saves_numbered(state, slot, prepared.ancestors))
  prove settled.follows_choice(was, prepared.offer, choice, kept)
  settled
}
