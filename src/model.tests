// Generated play on six devices, checked against a plain list of every save. The model is written
// from the rules in README.md, and calls none of the server's code.
import json
import server/scenarios { Reply, TestClient, kill, start }
import ./scenes {
  Sent, add, choose, delete_slot, is_refused, live_ids, log_in, offered, restore_for_ann, sign_up,
  upload, with_server,
}

with scenarios

// The handheld and the tablet each have a pack that the other lacks. The headset is too new for
// format 1, and its format has retired the autumn pack.
table Device | oldest_format: Int | format: Int | has_autumn: Bool | has_winter: Bool {
  console    | 0                  | 1           | false            | false
  handheld   | 0                  | 1           | false            | true
  tablet     | 1                  | 1           | true             | false
  laptop     | 0                  | 2           | false            | false
  pc         | 1                  | 2           | true             | true
  headset    | 2                  | 3           | false            | true
}

fn Device.packs(self) -> List<Text> {
  var packs = List<Text>()
  if @has_autumn { packs.push("autumn") }
  if @has_winter { packs.push("winter") }
  packs
}

fn Device.query(self) -> Text {
  oldest = if @oldest_format == 0 { "" } else { "&oldest_format={@oldest_format}" }
  "format={@format}{oldest}" + @packs().map(pack => "&pack={pack}").join("")
}

fn Device.has_packs_of(self, other: Device) -> Bool {
  other.packs().all(pack => @packs().has(pack))
}

// A device's saves need all that it has.
fn Device.opens(self, writer: Device) -> Bool {
  @oldest_format <= writer.format <= @format and @has_packs_of(writer)
}

data Known {
  id: Text,
  writer: Device,
  level: Int,
  stars: Int,
  contents: Text,
  restored_at: Int,      // when the latest restore that it comes from was made, or 0
  is_owed: Bool = true,  // false once the player or support has given the save up
  sent: Sent?,           // none for a restore
}

fn Known.has_all_of(self, other: Known) -> Bool {
  @level >= other.level
    and @stars >= other.stars
    and @restored_at >= other.restored_at
    and (@writer.format > other.writer.format
      or (@writer.format == other.writer.format and @writer.has_packs_of(other.writer)))
}

type Pick = Int where 0 <= it <= 7
type Gain = Int where 0 <= it <= 2

// The device loads one of the saves that it can open, or starts a new game, and plays.
data Session { device: Device, load: Pick, levels: Gain, stars: Gain }

fn play(ann: TestClient, edit known: List<Known>, session: Session, id: Str, setback: Int = 0) {
  device = session.device
  parent = known.filter(save => device.opens(save.writer)).reversed().get(session.load)
  level = max((parent?.level else 0) + session.levels - setback, 0)
  stars = (parent?.stars else 0) + session.stars
  sent = Sent {
    id,
    parent: parent?.id,
    format: device.format,
    packs: device.packs(),
    progress: [("level", level), ("stars", stars)],
  }

  add(ann, sent)
  (contents, restored_at) = ("bytes of {id}", parent?.restored_at else 0)
  known.push(Known { id, writer: device, level, stars, contents, restored_at, sent })
}

fn offered_ids(ann: TestClient, device: Device) -> List<Text> {
  copy offered(ann, device.query()).words().map<Text>(word => word)[1..]
}

type Sessions = List<Session> where it.size <= 12

test "each device is offered exactly the saves that nothing it can open has passed" (
  sessions: Sessions,
) {
  with_server(() => {
    ann = sign_up("ann")
    var known = List<Known>()
    for at, session in sessions { play(ann, edit known, session, "s{at.zero_pad(2)}") }

    for device in Device.all {
      best = unpassed(known.filter(save => device.opens(save.writer)))
      expect offered_ids(ann, device) == best.map(save => save.id)

      unopened = unpassed(known).filter(save => not device.opens(save.writer))
      expect out_of_reach(ann.get("/slots/main/offer?{device.query()}"))
        == unopened.map(save => (save.writer.format, save.level, save.stars))
    }
  })
}

// Ids sort in the order that the saves arrived.
fn unpassed(saves: [Known]) -> List<Known> {
  saves.filter(save => not saves.any(other => {
    other.has_all_of(save) and (other.id > save.id or not save.has_all_of(other))
  }))
}

// The format, level and stars of each save that an offer says is out of reach.
fn out_of_reach(offer: Reply) -> List<(Int, Int, Int)> {
  List.filled_by(
    offer.int_at("out_of_reach.size"),
    i => (
      offer.int_at("out_of_reach.{i}.format"),
      offer.int_at("out_of_reach.{i}.progress.level"),
      offer.int_at("out_of_reach.{i}.progress.stars"),
    ),
  )
}

type Step =
  | play(Session)
  | play_and_fall(Session)
  | settle(Device, Pick)
  | restore(Pick)
  | delete_live(Pick)
  | tidy_up
  | start_over(Device)
  | send_again(Pick)
  | crash

type Steps = List<Step> where it.size <= 16

test "no device is offered what it can't open, or loses progress that nobody gave up" (
  steps: Steps,
) {
  set_time_limit(5m)
  run_steps(steps)
}

test "saves that each need a pack that the other lacks are settled, restored and deleted" {
  run_steps([
    :play(Session { device: :console, load: 0, levels: 1, stars: 0 }),
    :play(Session { device: :handheld, load: 0, levels: 1, stars: 0 }),
    :play(Session { device: :tablet, load: 0, levels: 2, stars: 0 }),
    :settle(:pc, each(0, 1)),
    :restore(1),
    :play(Session { device: :pc, load: each(0, 1), levels: 1, stars: 1 }),
    :play(Session { device: :headset, load: 0, levels: 2, stars: 2 }),
    :delete_live(each(0, 1, 2)),
    :tidy_up,
  ])
}

test "a slot is deleted twice, and its deletions and saves come again in the games that follow" {
  session = Session { device: :console, load: 0, levels: 1, stars: 0 }
  run_steps([
    :play(session),
    :play(Session { ..session, device: :handheld }),
    :start_over(each(:console, :tablet, :handheld, :headset)),
    :send_again(each(0, 1)),
    :play(Session { ..session, load: each(0, 7) }),
    :send_again(1),
    :restore(0),
    :start_over(:pc),
    :send_again(0),
    :delete_live(0),
    :tidy_up,
    :start_over(:pc),
  ])
}

fn run_steps(steps: [Step]) {
  with_server(() => {
    (ann, admin) = (sign_up("ann"), log_in("admin"))
    var known = List<Known>(), past = Past {}
    for at, step in steps {
      match step {
        :play(session) => play(ann, edit known, session, "s{at}")
        :play_and_fall(session) => play(ann, edit known, session, "s{at}", setback: 3)
        :settle(device, pick) => settle(ann, edit known, device, pick)
        :restore(pick) => restore(ann, admin, edit known, pick)
        :delete_live(pick) => delete_live(ann, edit known, pick)
        :tidy_up => tidy_up(ann, edit known)
        :start_over(device) => start_over(ann, edit known, edit past, device)
        :send_again(pick) => send_again(ann, edit known, past, pick)
        :crash => {
          kill()
          start([])
        }
      }

      for device in Device.all { check_offer(ann, known, device) }
    }
  })
}

fn check_offer(ann: TestClient, known: [Known], device: Device) {
  reply = ann.get("/slots/main/offer?{device.query()}")
  ids = scenes.ids_in(reply)
  on_offer = known.filter(save => ids.has(save.id))
  expect on_offer.size == ids.size
  if ids.is_empty() {
    expect reply.text_at("action") == why_nothing(ann, known, device)
  }

  for save in on_offer {
    expect device.opens(save.writer)
    expect download(ann, save, device).body == save.contents
  }

  if known.last_where(save => not device.opens(save.writer)) is some(save) {
    expect is_refused(download(ann, save, device), 409, "cannot_open")
  }

  told_of = out_of_reach(reply) + on_offer.map(save => (save.writer.format, save.level, save.stars))
  for save in known.filter(save => save.is_owed) {
    expect told_of.any(((_, level, stars)) => level >= save.level and stars >= save.stars)
    if device.opens(save.writer) { expect on_offer.any(offer => offer.has_all_of(save)) }
  }

  if on_offer.size < 2 { return }

  live = live_ids(ann)
  at_stake = known.filter(save => live.has(save.id) and device.opens(save.writer))
  for at in 0..on_offer.size { check_loss(reply, at, on_offer, at_stake) }
}

fn why_nothing(ann: TestClient, known: [Known], device: Device) -> Text {
  if known.is_empty() { return "new_game" }

  formats = live_ids(ann).map(id => named(known, id).writer.format)
  newest = formats.max() else return "new_game"
  if newest < device.oldest_format { "too_new" } else { "update" }
}

fn download(ann: TestClient, save: Known, device: Device) -> Reply {
  ann.get("/slots/main/saves/{save.id}/data?{device.query()}")
}

fn check_loss(reply: Reply, at: Int, choices: [Known], at_stake: [Known]) {
  kept = named(choices, reply.text_at("choices.{at}.save.id"))
  loses = "choices.{at}.loses"

  var falls = Map<Text, Map<Text, Int>>()
  for (counter, ours, theirs) in [
    ("level", kept.level, choices.map(save => save.level)),
    ("stars", kept.stars, choices.map(save => save.stars)),
  ] {
    if theirs.max() is some(best) and best > ours {
      falls[counter] = Map.of_pairs([("kept", ours), ("best", best)])
    }
  }

  expect json.decode<Map<Text, Map<Text, Int>>>(reply.json_at("{loses}.progress")) == falls

  newer_formats = choices.map(save => save.writer.format).filter(n => n > kept.writer.format)
  expect reply.json_at("{loses}.newer_format") == json.encode(newer_formats.max())

  // A save that isn't shown may have a pack that the newer format has retired.
  given_up = at_stake.filter(save => not kept.has_all_of(save))
  packs = Set.of(given_up.flat_map(save => save.writer.packs()))
  expect json.decode<Set<Text>>(reply.json_at("{loses}.packs"))
    == packs.difference(Set.of(kept.writer.packs()))

  undoes_restore = choices.any(save => save.restored_at > kept.restored_at)
  expect reply.json_at("{loses}.support_restore") == "{undoes_restore}"
}

fn named(saves: [Known], id: Str) -> Known {
  saves.first_where(save => save.id == id) else panic("the server names only saves that it has")
}

fn settle(ann: TestClient, edit known: List<Known>, device: Device, pick: Pick) {
  var others = offered_ids(ann, device)
  if others.size < 2 { return }

  kept = others.remove(pick % others.size)
  expect choose(ann, device.query(), kept, others).status() == 200
  expect offered_ids(ann, device) == [kept]
  for edit save in known {
    if device.opens(save.writer) { save.is_owed = save.id == kept }
  }
}

fn restore(ann: TestClient, admin: TestClient, edit known: List<Known>, pick: Pick) {
  original = copy (known.get(pick) else return)
  saves_made = ann.get("/slots/main/saves").int_at("saves_made")
  id = restore_for_ann(admin, original.id, saves_made).text_at("id")
  expect offered_ids(ann, original.writer) == [id]
  for edit save in known { save.is_owed = false }
  known.push(Known { ..original, id, restored_at: saves_made, is_owed: true, sent: none })
}

// Returns whether the save was deleted. If so, no other save may take its id.
fn delete(ann: TestClient, id: Str) -> Bool {
  reply = ann.delete("/slots/main/saves/{id}")
  if is_refused(reply, 409, "still_needed") { return false }

  expect reply.status() == 204
  expect is_refused(upload(ann, Sent { id, contents: "other bytes" }), 409, "id_taken")
  true
}

// A live save can go only if another has all of its progress, and has to if that one came later.
fn delete_live(ann: TestClient, edit known: List<Known>, pick: Pick) {
  if known.is_empty() { return }

  ids = live_ids(ann)
  if ids.is_empty() { return }

  var others = known.filter(save => ids.has(save.id))
  expect others.size == ids.size
  at = pick % others.size
  doomed = others.remove(at)
  if not delete(ann, doomed.id) {
    expect not others[at..].any(later => later.has_all_of(doomed))
    return
  }

  expect others.any(other => other.has_all_of(doomed))
  expect live_ids(ann) == ids.filter(id => id != doomed.id)
  known.retain(save => save.id != doomed.id)
  for edit save in known {
    if save.writer == doomed.writer and doomed.has_all_of(save) { save.is_owed = false }
  }
}

// Deletes every save that isn't live, as a game does near its quota. No offer may change.
fn tidy_up(ann: TestClient, edit known: List<Known>) {
  if known.is_empty() { return }

  before = Device.all.map(device => offered_ids(ann, device))
  live = live_ids(ann)
  for save in known {
    if not live.has(save.id) { expect delete(ann, save.id) }
  }

  known.retain(save => live.has(save.id))
  expect Device.all.map(device => offered_ids(ann, device)) == before
}

// The `saves_made` of each deletion of the slot, and the saves that went with it.
data Past { deletions: List<Int> = [], saves: List<Known> = [] }

fn Device.is_older_than(self, writer: Device) -> Bool {
  @format < writer.format or (@format == writer.format and not @has_packs_of(writer))
}

fn start_over(ann: TestClient, edit known: List<Known>, edit past: Past, device: Device) {
  if known.is_empty() {
    expect delete_slot(ann, device.query(), 0).status() == 404
    return
  }

  saves_made = ann.get("/slots/main/saves").int_at("saves_made")
  expect past.deletions.all(earlier => earlier < saves_made)
  expect is_refused(delete_slot(ann, device.query(), saves_made - 1), 409, "stale")

  is_older = live_ids(ann).any(id => device.is_older_than(named(known, id).writer))
  reply = delete_slot(ann, device.query(), saves_made)
  if is_older {
    expect is_refused(reply, 409, "cannot_open")
    return
  }

  expect reply.status() == 204
  expect known.all(save => not save.is_owed or not device.is_older_than(save.writer))
  for save in known { expect download(ann, save, save.writer).status() == 404 }
  past.deletions.push(saves_made)
  past.saves.extend(known)
  known.clear()
}

// Sends every deletion of the slot again, and one of the saves that went with it. No offer may
// change.
fn send_again(ann: TestClient, edit known: List<Known>, past: Past, pick: Pick) {
  offers = Device.all.map(device => ann.get("/slots/main/offer?{device.query()}").body)
  for saves_made in past.deletions {
    reply = delete_slot(ann, Device.headset.query(), saves_made)
    expect if known.is_empty() { reply.status() == 404 } else { is_refused(reply, 409, "stale") }
  }

  if past.saves.get(pick) is some(save) and save.sent is some(sent) {
    reply = upload(ann, sent)
    if known.any(other => other.id == save.id) {
      expect reply.status() == 200
    } else if sent.parent is some(parent) and not known.any(other => other.id == parent) {
      expect is_refused(reply, 409, "unknown_parent")
    } else {
      expect reply.status() == 201
      known.push(Known { ..save, is_owed: false })
    }
  }

  expect Device.all.map(device => ann.get("/slots/main/offer?{device.query()}").body) == offers
}
