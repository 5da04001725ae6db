// Generated branches, whose conflicts are then settled on one device after another. What comes back
// is checked against a plain list that tries every device, by the rules in README.md.
import server/scenarios { TestClient }
import ./offer { offer_for }
import ./samples { packs_of, sample }
import ./save { Save }
import ./scenes { Sent, choose, ids_in, live_ids, offered, sign_up, upload, with_server }
import ./versions { Installed, Label }

with scenarios

type Format = Int where 1 <= it <= 2
type Pick = Int where 0 <= it <= 11
type Gain = Int where -1 <= it <= 1

table Packs | has_autumn: Bool | has_winter: Bool {
  neither   | false            | false
  autumn    | true             | false
  winter    | false            | true
  both      | true             | true
}

fn Packs.names(self) -> List<Label> { packs_of(@has_autumn, @has_winter) }

fn every_device() -> List<Installed> {
  [(1, 1), (1, 2), (2, 2)].flat_map(((oldest_format, format)) => {
    Packs.all.map(packs => Installed { oldest_format, format, packs: Set.of(packs.names()) })
  })
}

fn query(device: Installed) -> Text {
  packs = device.packs.map(pack => "&pack={pack}").join("")
  "format={device.format}&oldest_format={device.oldest_format}{packs}"
}

// `parent` counts back from the newest save.
data Played { parent: Pick, format: Format, packs: Packs, swords: Gain, shields: Gain }
type Plays = List<Played> where 4 <= it.size <= 10

// One of the devices that are being asked keeps one of its choices.
data Decision { device: Pick, keep: Pick }
type Decisions = List<Decision> where 2 <= it.size <= 6

fn play(ann: TestClient, edit known: List<Save>, played: Played) {
  parent = known.reversed().get(played.parent % 4).map(save => copy save)
  swords = max((parent?.progress.get("swords") else 1) + played.swords, 0)
  shields = max((parent?.progress.get("shields") else 1) + played.shields, 0)
  reply = upload(ann, Sent {
    id: "s{known.size + 1}",
    parent: parent?.id,
    format: played.format,
    packs: played.packs.names().map<Text>(name => name),
    progress: [("swords", swords), ("shields", shields)],
  })

  save = sample(
    reply.int_at("number"),
    [("swords", swords), ("shields", shields)],
    played.format,
    played.packs.names(),
    reply.int_at("branch"),
  )
  known.push(Save { ..save, parent: parent?.id })
}

fn named(known: [Save], id: Str) -> Save {
  known.first_where(save => save.id == id) else panic("the server names only saves that it has")
}

fn live_saves(ann: TestClient, known: [Save]) -> List<Save> {
  live_ids(ann).map(id => named(known, id))
}

// A device that has chosen, and the save that it kept.
type Chosen = (Installed, Save)

// Whether the device opens both sides of a conflict, and nothing hides that for good.
fn could_be_undone(chosen: Chosen, live: [Save]) -> Bool {
  (device, kept) = chosen
  opened = live.filter(save => device.can_open(save.needs))
  lasting = opened.filter(save => live.all(other => {
    other == save
      or other.replaces(save)
      or live.all(top => not top.is_at_least(save) or top.replaces(other))
  }))

  for at, one in opened {
    for other in opened[at + 1..] {
      is_hidden = lasting.any(save => save.replaces(one) and save.replaces(other))
      if not (kept.replaces(one) or one.replaces(other) or other.replaces(one) or is_hidden) {
        return true
      }
    }
  }

  false
}

fn live_after_choice(known: [Save], was_live: [Save], chosen: [Chosen]) -> List<Save> {
  (device, kept) = chosen[chosen.size - 1]
  var live =
    was_live.filter(save => save == kept or not device.can_open(save.needs) or kept.replaces(save))
  in_force = chosen.filter(((_, save)) => live.has(save))
  var line = [kept] + List<Save>()
  while line.last()?.parent is some(id) {
    ancestor = named(known, id)
    is_wanted = not (line + live).any(save => save.needs == ancestor.needs)
    is_asked_about = every_device().any(any_device => {
      offer_for(any_device, live + [ancestor]) is :choose(choices) and choices.has(ancestor)
    })

    is_risky = in_force.any(choice => could_be_undone(choice, live + [ancestor]))
    if is_wanted and kept.replaces(ancestor) and not is_asked_about and not is_risky {
      live.push(ancestor)
    }

    line.push(ancestor)
  }

  live
}

test "a choice brings back just the ancestors that no device would be asked about" (
  plays: Plays,
  decisions: Decisions,
) {
  set_time_limit(2m)
  with_server(() => {
    ann = sign_up("ann")
    var known = List<Save>(), chosen = List<Chosen>()
    for played in plays { play(ann, edit known, played) }

    for decision in decisions {
      was_live = live_saves(ann, known)
      asked = every_device().filter(device => offer_for(device, was_live) is :choose(_))
      if asked.is_empty() { return }

      device = asked[decision.device % asked.size]
      var others = ids_in(ann.get("/slots/main/offer?{query(device)}"))
      kept = named(known, others.remove(decision.keep % others.size))
      expect choose(ann, query(device), kept.id, others).status() == 200

      // No device that has chosen is asked again while its kept save is live.
      live = live_saves(ann, known)
      chosen.push((device, kept))
      chosen.retain(((_, save)) => live.has(save))
      for (chooser, _) in chosen { expect offered(ann, query(chooser)).starts_with("play ") }

      expect live.map(save => save.id)
        == live_after_choice(known, was_live, chosen).map(save => save.id)
    }
  })
}
