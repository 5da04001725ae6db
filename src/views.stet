// How saves and offers appear in replies. These have their own types, so that a field that's added
// to a stored row isn't sent by accident.
import json { Json }
import ./loss { Loss, loss_of }
import ./offer { is_rival, offer_for, out_of_reach, rivals_of }
import ./progress { Progress }
import ./save { Restore, Save }
import ./versions { Installed, Packs }

pub data SaveView {
  id: Text,
  parent: Text?,
  number: Int,
  branch: Int,
  device: Text,
  format: Int,
  packs: Packs,
  progress: Progress,
  size: Int,
  sha256: Text,
  saved_at: Moment,
  restore: Restore?,
}

pub SaveView is Json { writes_null = true }

pub spec fn SaveView.shows(self, save: Save) -> Bool {
  @id == save.id
    and @format == save.needs.format
    and identical(@packs, save.needs.packs)
    and identical(@progress, save.progress)
}

pub fn SaveView.new(save: Save) -> SaveView {
  claim result.shows(save)

  Save {
    id,
    parent,
    lineage,
    device,
    needs,
    progress,
    size,
    sha256,
    saved_at,
    restore,
    is_retry: _,
    retries: _,
  } = save

  SaveView {
    id,
    parent,
    number: lineage.number,
    branch: lineage.branch,
    device,
    format: needs.format,
    packs: needs.packs,
    progress,
    size,
    sha256,
    saved_at,
    restore,
  }
}

// `too_new` and `update` mean that the slot has live saves, but the device can open none of them.
pub type Action = new_game | too_new | update | play | choose

pub data ChoiceView { save: SaveView, loses: Loss }

// A save that the device can't open. It has no id, so a device can't take it for an offer.
pub data OutOfReachView {
  device: Text,
  saved_at: Moment,
  format: Int,
  missing_packs: List<Text>,
  progress: Progress,
}

pub data OfferView {
  action: Action,
  save: SaveView? = none,
  choices: List<ChoiceView> = [],
  out_of_reach: List<OutOfReachView>,
}

pub OfferView is Json { writes_null = true }

// Whether this says what was decided, and offers nothing else.
pub spec fn OfferView.shows(self, installed: Installed, live: [Save]) -> Bool {
  shows_offer = match offer_for(installed, live) {
    :nothing => @save is none and @choices.is_empty() and @action.says_why(installed, live)
    :play(best) =>
      @action is :play and @choices.is_empty() and @save is some(view) and view.shows(best)
    :choose(saves) => @action is :choose
      and @save is none
      and @choices.size == saves.size
      and every at, choice in @choices { choice.shows(saves[at], installed, live) }
  }

  unopened = out_of_reach(installed, live)
  shows_offer and @out_of_reach.size == unopened.size and every at, view in @out_of_reach {
    view.format == unopened[at].needs.format and identical(view.progress, unopened[at].progress)
  }
}

pub fn OfferView.new(installed: Installed, live: [Save]) -> OfferView {
  claim result.shows(installed, live)

  unopened = out_of_reach(installed, live).map(save => OutOfReachView(installed, save))
  match offer_for(installed, live) {
    :nothing => OfferView { action: why_nothing(installed, live), out_of_reach: unopened }
    :play(save) => OfferView { action: :play, save: SaveView(save), out_of_reach: unopened }
    :choose(saves) => {
      choices = saves.map(save => ChoiceView(save, installed, live))
      OfferView { action: :choose, choices, out_of_reach: unopened }
    }
  }
}

// Whether this is the reason that a device is offered no save. It's told to update only if it
// hasn't left some live save's format behind.
spec fn Action.says_why(self, installed: Installed, live: [Save]) -> Bool {
  could_update = any save in live { save.needs.format >= installed.oldest_format }
  match self {
    :new_game => live.is_empty()
    :too_new => not live.is_empty() and not could_update
    :update => could_update
    :play | :choose => false
  }
}

fn why_nothing(installed: Installed, live: [Save]) -> Action {
  claim result.says_why(installed, live)

  if live.is_empty() { return :new_game }

  if live.all(save => save.needs.format < installed.oldest_format) { :too_new } else { :update }
}

spec fn ChoiceView.shows(self, kept: Save, installed: Installed, live: [Save]) -> Bool {
  opaque
  @save.shows(kept)
    and @loses.is_exact(kept, rivals_of(kept, installed, live))
    and every save in live {
      if is_rival(save, kept, installed) { @loses.tells_of(kept, save) }
    }
}

fn ChoiceView.new(kept: Save, installed: Installed, live: [Save]) -> ChoiceView {
  claim result.shows(kept, installed, live)

  ChoiceView { save: SaveView(kept), loses: loss_of(kept, rivals_of(kept, installed, live)) }
}

fn OutOfReachView.new(installed: Installed, save: Save) -> OutOfReachView {
  OutOfReachView {
    device: save.device,
    saved_at: save.saved_at,
    format: save.needs.format,
    missing_packs: save.needs.packs.difference(installed.packs).map(pack => "{pack}"),
    progress: save.progress,
  }
}
