// The routes by which a device asks which save to load, and its player settles a conflict.
import error
import json { Json }
import server/http { Request, Response, SignedIn }
import server/verbs { Verbs }
import ./access { Library }
import ./devices { DeviceQuery }
import ./fallback { Fallback }
import ./loss { Loss, loss_of }
import ./offer { PreparedOffer, is_rival, offer_for, out_of_reach, rivals_of }
import ./progress { Progress }
import ./save { Name, Save }
import ./slot { Choice, Slot }
import ./state { database, State }
import ./versions { Installed }
import ./views { SaveView }

pub fn add_routes(edit router: http.Router<Text>) {
  router.read("GET /slots/:slot/offer", show_offer)
  router.write("POST /slots/:slot/choice", settle_conflict)
}

// `too_new` and `update` mean that the slot has live saves, but the device can open none of them.
pub type Action = new_game | too_new | update | play | choose

pub data ChoiceView { save: SaveView, loses: Loss }

// A save that the device can't open. It has no id, so a device can't take it for an offer.
pub data OutOfReachView {
  device: Text,
  saved_at: Moment,
  format: Int,
  missing_packs: List<Text>,
  progress: Progress,
}

pub data OfferView {
  action: Action,
  save: SaveView? = none,
  choices: List<ChoiceView> = [],
  out_of_reach: List<OutOfReachView>,
}

OfferView is Json { writes_null = true }

fn show_offer(
  caller: SignedIn<Text>,
  request: Request,
  slot: Name,
  device: DeviceQuery,
) -> OfferView {
  claim if succeeds {
    any offer_to(_, library, slot_name, asking) returned view {
      identical(view, result)
        and library.player() == caller.id
        and slot_name == slot
        and identical(asking, device)
    }
  }

  database.read(request, state => offer_to(state, access.own_library(caller), slot, device))
}

pub fn offer_to(state: State, library: Library, slot: Str, device: DeviceQuery) -> OfferView {
  claim succeeds == (device.oldest_format <= device.format)
  claim if succeeds {
    result.shows(device.installed(), state.slot_or_empty(library.player(), slot).live)
  }

  OfferView(device.installed(), library.slot_or_empty(state, slot).live)
}

// A request can write again if it was rolled back and refused. No client sees this status.
const overtaken = 412

// Replies with the device's new offer.
fn settle_conflict(
  caller: SignedIn<Text>,
  request: Request,
  slot: Name,
  device: DeviceQuery,
  choice: Choice,
) -> OfferView {
  claim before Slot.choose(_, offer, answer) {
    identical(answer, choice)
      and any PreparedOffer.new(chooser, _) returned made {
        identical(made, offer) and device.describes(chooser)
      }
  }

  claim before show_offer(_, _, slot_name, asking) {
    slot_name == slot and identical(asking, device)
  }

  installed = device.installed()
  loop {
    prepared = database.read(request, state => {
      prepare(state, access.own_library(caller), slot, installed, choice)
    })

    response = database.write(request, caller, (state, tx) => {
      library = access.own_library_in(tx)
      settled = settled_slot(state, library, slot, prepared, choice)

      // The ancestors might undo a choice that another device has made since, so they're picked
      // again. Any other change counts as coming after this one, so uploads can't hold it up.
      if settled.choices_made != prepared.choices_before + 1 {
        tx.rollback()
        return http.empty(overtaken)
      }

      library.mark_set_aside(edit state.marks, slot, library.slot(state, slot).live_ids(), settled)
      library.put_slot(edit state, slot, settled, tx.now)
      http.empty(204)
    })

    if response.status != overtaken { break }
  }

  show_offer(caller, request, slot, device)
}

// What's too slow to work out in a change.
data PreparedChoice { offer: PreparedOffer, choices_before: Size, ancestors: List<Size> = [] }

// This doesn't fail for a choice that's stale, since that may be a repeat under an idempotency key.
fn prepare(
  state: State,
  library: Library,
  name: Str,
  installed: Installed,
  choice: Choice,
) -> PreparedChoice {
  var slot = library.slot_or_empty(state, name)
  var prepared = PreparedChoice {
    offer: PreparedOffer(installed, slot.live),
    choices_before: slot.choices_made,
  }

  kept = slot.choose(prepared.offer, choice) catch _ { return prepared }
  prepared.ancestors =
    library.ancestors_for(state, name, Fallback(:choice(slot.answers), kept, slot.live))
  prepared
}

fn settled_slot(
  state: State,
  library: Library,
  slot: Str,
  prepared: PreparedChoice,
  choice: Choice,
) -> Slot {
  spec was = state.slot_or_empty(library.player(), slot)
  claim if succeeds { state.slot_at(library.player(), slot) is not none }
  claim if succeeds {
    result.follows_some_choice(was) and result.saves_made == was.saves_made
  }

  claim if succeeds and state.has_live_saves_in_history() {
    every live in result.live { library.has_save(state, slot, live) }
  }

  var settled = library.slot(state, slot)
  kept = settled.choose(prepared.offer, choice) catch _ {
    fail error.conflict("That isn't the current conflict. Ask for the offer again.", code: "stale")
  }

  settled.fall_back_on(kept, library.saves_numbered(state, slot, prepared.ancestors))
  prove settled.follows_choice(was, prepared.offer, choice, kept)
  settled
}

// Whether this says what was decided, and offers nothing else.
pub spec fn OfferView.shows(self, installed: Installed, live: [Save]) -> Bool {
  shows_offer = match offer_for(installed, live) {
    :nothing => @save is none and @choices.is_empty() and @action.says_why(installed, live)
    :play(best) =>
      @action is :play and @choices.is_empty() and @save is some(view) and view.shows(best)
    :choose(saves) => @action is :choose
      and @save is none
      and @choices.size == saves.size
      and every at, choice in @choices { choice.shows(saves[at], installed, live) }
  }

  unopened = out_of_reach(installed, live)
  shows_offer and @out_of_reach.size == unopened.size and every at, view in @out_of_reach {
    view.format == unopened[at].needs.format and identical(view.progress, unopened[at].progress)
  }
}

fn OfferView.new(installed: Installed, live: [Save]) -> OfferView {
  claim result.shows(installed, live)

  unopened = out_of_reach(installed, live).map(save => OutOfReachView(installed, save))
  match offer_for(installed, live) {
    :nothing => OfferView { action: why_nothing(installed, live), out_of_reach: unopened }
    :play(save) => OfferView { action: :play, save: SaveView(save), out_of_reach: unopened }
    :choose(saves) => {
      choices = saves.map(save => ChoiceView(save, installed, live))
      OfferView { action: :choose, choices, out_of_reach: unopened }
    }
  }
}

// Whether this is the reason that a device is offered no save. It's told to update only if it
// hasn't left some live save's format behind.
spec fn Action.says_why(self, installed: Installed, live: [Save]) -> Bool {
  could_update = any save in live { save.needs.format >= installed.oldest_format }
  match self {
    :new_game => live.is_empty()
    :too_new => not live.is_empty() and not could_update
    :update => could_update
    :play | :choose => false
  }
}

fn why_nothing(installed: Installed, live: [Save]) -> Action {
  claim result.says_why(installed, live)

  if live.is_empty() { return :new_game }

  if live.all(save => save.needs.format < installed.oldest_format) { :too_new } else { :update }
}

spec fn ChoiceView.shows(self, kept: Save, installed: Installed, live: [Save]) -> Bool {
  opaque
  @save.shows(kept)
    and @loses.is_exact(kept, rivals_of(kept, installed, live))
    and every save in live {
      if is_rival(save, kept, installed) { @loses.tells_of(kept, save) }
    }
}

fn ChoiceView.new(kept: Save, installed: Installed, live: [Save]) -> ChoiceView {
  claim result.shows(kept, installed, live)

  ChoiceView { save: SaveView(kept), loses: loss_of(kept, rivals_of(kept, installed, live)) }
}

fn OutOfReachView.new(installed: Installed, save: Save) -> OutOfReachView {
  OutOfReachView {
    device: save.device,
    saved_at: save.saved_at,
    format: save.needs.format,
    missing_packs: save.needs.packs.difference(installed.packs).map(pack => "{pack}"),
    progress: save.progress,
  }
}
