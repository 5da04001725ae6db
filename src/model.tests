// Generated play on four devices, checked against a plain list of every save. The model is written
// from the rules in NOTES.md, and calls none of the server's code.
import server/scenarios { TestClient, kill, start }
import ./main
import ./scenes { Sent, add, admin_settings, choose, log_in, offered, restore_for_ann, sign_up }

with scenarios

table Device | format: Int | has_winter: Bool {
  console    | 1           | false
  handheld   | 1           | true
  phone      | 2           | false
  pc         | 2           | true
}

fn Device.query(self) -> Text {
  "format={@format}" + if @has_winter { "&pack=winter" } else { "" }
}

// A device's saves need all that it has.
fn Device.opens(self, writer: Device) -> Bool {
  @format >= writer.format and (@has_winter or not writer.has_winter)
}

// `is_owed` is false once the player or support has given the save up.
data Known { id: Text, writer: Device, level: Int, stars: Int, is_owed: Bool = true }

fn Known.has_all_of(self, other: Known) -> Bool {
  @level >= other.level
    and @stars >= other.stars
    and (@writer.format, @writer.has_winter) >= (other.writer.format, other.writer.has_winter)
}

type Pick = Int where 0 <= it <= 7
type Gain = Int where 0 <= it <= 2

// The device loads one of the saves that it can open, or starts a new game, and plays.
data Session { device: Device, load: Pick, levels: Gain, stars: Gain }

fn play(ann: TestClient, edit known: List<Known>, session: Session, id: Str, setback: Int = 0) {
  device = session.device
  parent = known.filter(save => device.opens(save.writer)).reversed().get(session.load)
  level = max((parent?.level else 0) + session.levels - setback, 0)
  stars = (parent?.stars else 0) + session.stars
  add(ann, Sent {
    id,
    parent: parent?.id,
    format: device.format,
    packs: if device.has_winter { ["winter"] } else { [] },
    progress: [("level", level), ("stars", stars)],
  })

  known.push(Known { id, writer: device, level, stars })
}

fn offered_ids(ann: TestClient, device: Device) -> List<Text> {
  copy offered(ann, device.query()).words().map<Text>(word => word)[1..]
}

type Sessions = List<Session> where it.size <= 12

test "each device is offered exactly the saves that nothing it can open has passed" (
  sessions: Sessions,
) {
  scenarios.run(main.main, () => {
    ann = sign_up("ann")
    var known = List<Known>()
    for at, session in sessions { play(ann, edit known, session, "s{at.zero_pad(2)}") }

    for device in Device.all {
      saves = known.filter(save => device.opens(save.writer))
      best = saves.filter(save => not saves.any(other => {
        other.has_all_of(save) and (other.id > save.id or not save.has_all_of(other))
      }))

      expect offered_ids(ann, device) == best.map(save => save.id)
    }
  })
}

type Step =
  | play(Session)
  | play_and_fall(Session)
  | settle(Device, Pick)
  | restore(Pick)
  | tidy_up
  | crash

type Steps = List<Step> where it.size <= 16

test "no device is offered what it can't open, or loses progress that nobody gave up" (
  steps: Steps,
) {
  set_time_limit(5m)
  scenarios.run(main.main, settings: admin_settings, () => {
    (ann, admin) = (sign_up("ann"), log_in("admin"))
    var known = List<Known>()
    for at, step in steps {
      match step {
        :play(session) => play(ann, edit known, session, "s{at}")
        :play_and_fall(session) => play(ann, edit known, session, "s{at}", setback: 3)
        :settle(device, pick) => settle(ann, edit known, device, pick)
        :restore(pick) => restore(ann, admin, edit known, pick)
        :tidy_up => tidy_up(ann, edit known)
        :crash => {
          kill()
          start([])
        }
      }

      for device in Device.all { check_offer(ann, known, device) }
    }
  })
}

fn check_offer(ann: TestClient, known: [Known], device: Device) {
  ids = offered_ids(ann, device)
  on_offer = known.filter(save => ids.has(save.id))
  expect on_offer.size == ids.size
  for save in on_offer {
    expect device.opens(save.writer)
    expect ann.get("/slots/main/saves/{save.id}/data?{device.query()}").status() == 200
  }

  for save in known {
    if save.is_owed and device.opens(save.writer) {
      expect on_offer.any(offer => offer.has_all_of(save))
    }
  }
}

fn settle(ann: TestClient, edit known: List<Known>, device: Device, pick: Pick) {
  var others = offered_ids(ann, device)
  if others.size < 2 { return }

  kept = others.remove(pick % others.size)
  expect choose(ann, device.query(), kept, others).status() == 200
  expect offered_ids(ann, device) == [kept]
  for edit save in known {
    if device.opens(save.writer) { save.is_owed = save.id == kept }
  }
}

fn restore(ann: TestClient, admin: TestClient, edit known: List<Known>, pick: Pick) {
  original = copy (known.get(pick) else return)
  saves_made = ann.get("/slots/main/saves").int_at("saves_made")
  id = restore_for_ann(admin, original.id, saves_made).text_at("id")
  expect offered_ids(ann, original.writer) == [id]
  for edit save in known { save.is_owed = false }
  known.push(Known { ..original, id, is_owed: true })
}

// Deletes every save that isn't live, as a game does near its quota. No offer may change.
fn tidy_up(ann: TestClient, edit known: List<Known>) {
  if known.is_empty() { return }

  before = Device.all.map(device => offered_ids(ann, device))
  live = ann.get("/slots/main/saves").json_at("live")
  for save in known {
    if not live.contains("\"{save.id}\"") {
      expect ann.delete("/slots/main/saves/{save.id}").status() == 204
    }
  }

  known.retain(save => live.contains("\"{save.id}\""))
  expect Device.all.map(device => offered_ids(ann, device)) == before
}
