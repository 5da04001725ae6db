// Has thinning keep a long game under its quota on the built server, and free a slot that's already
// full.
import json
import tasks
import web
import ./harness {
  Upload, check, filler, kill, most_saves, put, put_save, sign_up, start, stop, with_parent,
}

const rule = `{"recent":20,"every":50,"checkpoints":40}`

// Uploads a child of the save before.
fn play(api: web.Client, number: Int, body: Str) -> u16? {
  parent = if number == 1 { none } else { "s{number - 1}" }
  put_save(api, "main", "s{number}", with_parent(body, parent))
}

// Stops reading once the history has more than `most` saves.
fn numbers_kept(api: web.Client, most: Int) -> List<Int> {
  var numbers = List<Int>(), from = ""
  while numbers.size <= most {
    page = json.parse(api.get("/slots/main/saves?from={from}").body)
    for save in page.at("saves").items() { numbers.push(save.at("number").int()) }
    from = page.at("next").opt_text() else break
  }

  numbers
}

// Waits until the rule's checkpoints and recent saves are all that's left, while `other` uploads.
fn await_thinning(
  api: web.Client,
  saves_made: Int,
  deadline: MonotonicTime,
  other: web.Client,
) -> Int {
  expected = List.filled_by(saves_made, i => saves_made - i).filter(number => {
    number > saves_made - 20 or (number % 50 == 0 and number > saves_made - 2_000)
  })

  small = json.encode(Upload {})
  var uploads = 0
  while numbers_kept(api, expected.size) != expected {
    asked_at = Clock.monotonic()
    check(asked_at < deadline, "a slot is thinned within a minute")
    uploads += 1
    check(put_save(other, "at-{saves_made}", "s{uploads}", small) == 201, "others can upload")
    check(Clock.monotonic() - asked_at < 5s, "thinning doesn't hold up another player")
    _ = tasks.sleep(500ms)
  }

  expected.size
}

fn main() {
  var server = start()
  (ann, bo, cy) = (sign_up("ann"), sign_up("bo"), sign_up("cy"))

  autosave = json.encode(Upload { data: List.filled_by(2 << 20, i => u8(i % 251)) })
  for number in 1..=600 {
    check(play(ann, number, autosave) == 201, "no autosave is refused")
    if number == 1 {
      check(put(ann, "/slots/main/retention", rule) == 204, "the rule is set")
    }
  }

  check(await_thinning(ann, 600, Clock.monotonic() + 1m, cy) == 31, "31 autosaves are kept")

  small = json.encode(filler())
  for number in 1..=most_saves { check(play(bo, number, small) == 201, "a save is accepted") }
  check(play(bo, most_saves + 1, small) == 409, "a player has at most 10,000 saves")
  check(put(bo, "/slots/main/retention", rule) == 204, "the rule is set")
  deadline = Clock.monotonic() + 1m
  kill(server)
  server = start()
  check(await_thinning(bo, most_saves, deadline, cy) == 59, "59 saves are kept")
  check(play(bo, most_saves + 1, small) == 201, "thinned saves stop counting")
  check(play(bo, 2, small) == 200, "a thinned save is known when it's sent again")

  stop(server)
}
