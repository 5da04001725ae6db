// Fills a player's quota on the built server, first by saves and then by bytes, and frees it by
// deleting a slot.
import json
import tasks
import web
import ./harness {
  Upload, check, filler, kill, largest_save, most_saves, put_save, sign_up, start, stop,
}

const slots_to_fill = 64

// Returns when the slot's saves have to have stopped counting.
fn delete_slot(api: web.Client, slot: Str, saves_made: Int) -> MonotonicTime {
  _ = api.request("/slots/{slot}?format=2&saves_made={saves_made}", web.Request {
    method: "DELETE",
  })

  Clock.monotonic() + 1m
}

fn upload_by(deadline: MonotonicTime, api: web.Client, slot: Str, body: Str) {
  loop {
    sent_at = Clock.monotonic()
    status = put_save(api, slot, "a", body)
    check(status is not none, "clearing a slot leaves time for an upload")
    if status == 201 { return }

    check(status is some(403 | 409) and sent_at < deadline, "the quota is freed within a minute")
    _ = tasks.sleep(500ms)
  }
}

fn main() {
  var server = start()
  api = sign_up("ann")

  small = json.encode(filler())
  for i in 0..most_saves {
    check(put_save(api, "long", "s{i}", small) == 201, "a save is accepted")
  }

  check(put_save(api, "other", "a", small) == 409, "a player has at most 10,000 saves")
  deadline = delete_slot(api, "long", most_saves)
  kill(server)
  server = start()
  check(
    json.parse(api.get("/slots").body).at("slots").items().count() == 0,
    "the slot stays deleted",
  )

  // These take exactly 1 GiB, so the last one fits only once every save of that slot is cleared.
  contents = List.filled_by(largest_save, i => u8(i % 251))
  largest = json.encode(Upload { data: contents })
  for i in 0..slots_to_fill { upload_by(deadline, api, "slot-{i}", largest) }

  check(put_save(api, "extra", "a", largest) == 403, "a player has at most 1 GiB")
  upload_by(delete_slot(api, "slot-0", 1), api, "extra", largest)
  for i in 1..slots_to_fill {
    download = api.get("/slots/slot-{i}/saves/a/data?format=1")
    check(download.body == contents, "the other slots are as they were")
  }

  stop(server)
}
