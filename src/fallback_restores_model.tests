// Generated lines of saves, whose last is restored. What comes back is checked against a plain list
// of the line, by the rules in README.md.
import server/scenarios { TestClient }
import ./scenes {
  Sent, add, kept, live_ids, log_in, restore_for_ann, send_rule, sign_up, tight_rule, with_server,
}

with scenarios

table Version | format: Int | has_winter: Bool {
  launch      | 1           | false
  winter      | 1           | true
  sequel      | 2           | false
  finale      | 2           | true
}

type Level = Int where 0 <= it <= 3
type Fate = stays | deleted | thinned
data Played { version: Version, level: Level, fate: Fate }
type Line = List<Played> where it.size <= 8

fn Played.sent(self, at: Int) -> Sent {
  Sent {
    id: "s{at}",
    parent: if at == 0 { none } else { "s{at - 1}" },
    format: @version.format,
    packs: if @version.has_winter { ["winter"] } else { [] },
    progress: [("level", @level)],
  }
}

fn play(ann: TestClient, line: [Played]) {
  for at, played in line {
    sent = played.sent(at)
    add(ann, sent)
    if at == 0 { expect send_rule(ann, tight_rule) == 204 }
    if played.fate is :stays { continue }

    // Another child takes its place, so that it can go. Only its next child would keep it.
    add(ann, Sent { ..sent, id: "other{at}", parent: sent.id, progress: [("level", 9)] })
    if played.fate is :thinned { scenarios.wait(1s) }
  }
}

test "a restore brings back each version's last ancestor, whatever became of the others" (
  line: Line,
  version: Version,
  level: Level,
) {
  set_time_limit(2m)
  with_server(() => {
    ann = sign_up("ann")
    play(ann, line + [Played { version, level, fate: :stays }])
    for at, played in line {
      if played.fate is :deleted { _ = ann.delete("/slots/main/saves/s{at}") }
    }

    history = " " + kept(ann)
    saves_made = ann.get("/slots/main/saves").int_at("saves_made")
    var expected: List<Text> = [
      restore_for_ann(log_in("admin"), "s{line.size}", saves_made).text_at("id"),
    ]
    for at, played in reverse line {
      is_last = not line[at + 1..].any(later => later.version == played.version)
      is_replaced = Int(played.version) < Int(version) and played.level <= level
      if is_last and is_replaced and history.contains(" s{at}(") { expected.push("s{at}") }
    }

    expect live_ids(ann) == expected
  })
}
