// The routes by which a device asks which save to load, and its player settles a conflict.
import error
import json { Json }
import server/http { Request, Response, SignedIn }
import server/verbs { Verbs }
import ./access
import ./devices { DeviceQuery }
import ./loss { Loss, loss_of }
import ./offer { offer_for, out_of_reach }
import ./progress { Progress }
import ./save { Name, Save }
import ./slot { Choice }
import ./state { database }
import ./versions { Installed }
import ./views { SaveView }

pub fn add_routes(edit router: http.Router<Text>) {
  router.read("GET /slots/:slot/offer", show_offer)
  router.write("POST /slots/:slot/choice", settle_conflict)
}

// `update` means that the slot has saves, but the device can open none of them.
type Action = new_game | update | play | choose

data ChoiceView { save: SaveView, loses: Loss }

// A save that the device can't open. It has no id, so a device can't take it for an offer.
data OutOfReachView {
  device: Text,
  saved_at: Moment,
  format: Int,
  missing_packs: List<Text>,
  progress: Progress,
}

data OfferView {
  action: Action,
  save: SaveView? = none,
  choices: List<ChoiceView> = [],
  out_of_reach: List<OutOfReachView>,
}

OfferView is Json { writes_null = true }

fn show_offer(
  caller: SignedIn<Text>,
  request: Request,
  slot: Name,
  device: DeviceQuery,
) -> OfferView {
  installed = device.installed()
  database.read(request, state => {
    OfferView(installed, access.own_library(caller).slot_or_empty(state, slot).live)
  })
}

// Replies with the device's new offer.
fn settle_conflict(
  caller: SignedIn<Text>,
  request: Request,
  slot: Name,
  device: DeviceQuery,
  choice: Choice,
) -> Response {
  installed = device.installed()
  database.write(request, caller, (state, tx) => {
    library = access.own_library_in(tx)
    var settled = library.slot(state, slot)
    spec was = settled
    kept = settled.choose(installed, choice) catch _ {
      fail error.conflict(
        "That isn't the current conflict. Ask for the offer again.",
        code: "stale",
      )
    }

    settled.fall_back_on(kept, library.earlier_versions(state, slot, kept))
    prove settled.follows_choice(was, installed, choice, kept)
    prove settled.follows_some_choice(was)
    library.put_slot(edit state, slot, settled)
    http.json_of(200, OfferView(installed, settled.live))
  })
}

fn OfferView.new(installed: Installed, live: [Save]) -> OfferView {
  unopened = out_of_reach(installed, live).map(save => OutOfReachView(installed, save))
  match offer_for(installed, live) {
    :nothing => {
      OfferView {
        action: if live.is_empty() { :new_game } else { :update },
        out_of_reach: unopened,
      }
    }
    :play(save) => OfferView { action: :play, save: SaveView(save), out_of_reach: unopened }
    :choose(saves) => {
      choices = saves.map(save => ChoiceView { save: SaveView(save), loses: loss_of(save, saves) })
      OfferView { action: :choose, choices, out_of_reach: unopened }
    }
  }
}

fn OutOfReachView.new(installed: Installed, save: Save) -> OutOfReachView {
  OutOfReachView {
    device: save.device,
    saved_at: save.saved_at,
    format: save.needs.format,
    missing_packs: save.needs.packs.difference(installed.packs).map(pack => "{pack}"),
    progress: save.progress,
  }
}
