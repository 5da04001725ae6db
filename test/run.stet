// Runs the built server on real sockets and files, with the largest save, the largest conflict and
// the fullest slot that its limits allow.
import json
import web
import ./harness {
  Upload, check, kill, largest_save, longest_label, most_packs, put_save, sign_up, start, stop,
}

const largest_request = 48 << 20
const most_branches = 100

fn with_device(path: Url) -> Url {
  var address = path.add_query_param("format", "2")
  for pack in most_packs() { address = address.add_query_param("pack", pack) }
  address
}

// Each branch has 1,000 counters, and is ahead of each other branch in some of them.
fn branch_progress(branch: Int) -> Map<Text, Int> {
  var progress = Map<Text, Int>()
  for i in 0..1_000 {
    count = if i % 2 == 0 { branch } else { Int.max_value() - branch }
    progress[longest_label(branch % 2 * 1_000 + i)] = count
  }

  progress
}

fn encoded(progress: Map<Text, Int>, format: Int = 1, data: [u8] = [1]) -> Text {
  json.encode(Upload { device: "pc", format, packs: most_packs(), progress, data })
}

fn upload(
  api: web.Client,
  slot: Str,
  id: Str,
  progress: Map<Text, Int>,
  format: Int = 1,
  data: [u8] = [1],
) {
  check(put_save(api, slot, id, encoded(progress, format, data)) == 201, "a save is accepted")
}

// Returns the id of the save that the device is then offered.
fn choose(api: web.Client, slot: Str, keep: Str, give_up: List<Text>) -> Text {
  choice = json.object().put("keep", keep).put("give_up", give_up).finish()
  settled = api.post(with_device("/slots/{slot}/choice"), :bytes("application/json", choice.bytes))
  json.parse(settled.body).at("save").at("id").text()
}

// Saves take longest to compare if they differ only in their last counters. These all stay live
// after the choice, for the older version.
fn settle_slowest_conflict(api: web.Client) {
  var progress = Map.of_pairs(List.filled_by(1_000, i => (longest_label(i), most_branches)))
  upload(api, "slow", "rival", Map.of_pairs([("dragon", 1)]), format: 2)
  for branch in 2..most_branches {
    progress[longest_label(998)] = branch
    progress[longest_label(999)] = most_branches - branch
    upload(api, "slow", "s{branch}", progress)
  }

  progress[longest_label(999)] = most_branches
  upload(api, "slow", "best", progress, format: 2)

  progress[longest_label(998)] = 0
  progress[longest_label(999)] = most_branches + 1
  check(
    put_save(api, "slow", "extra", encoded(progress)) == 409,
    "each save is tried, and none can go",
  )
  check(choose(api, "slow", "best", ["rival"]) == "best", "the slowest conflict can be settled")
}

// Each save has a format of its own, and all of the first one's progress.
fn make_room_for(api: web.Client, largest: [u8]) {
  for format in 1..=most_branches { upload(api, "full", "f{format}", branch_progress(0), format) }
  upload(api, "full", "last", branch_progress(0), most_branches + 1, largest)
  live = json.parse(api.get("/slots/full/saves?limit=1").body).at("live").decode<List<Text>>()
  check(
    live.size == most_branches and live.has("last") and not live.has("f1"),
    "the oldest save makes room for the largest",
  )
}

// The base64 of a card that's padded with 0xFF is nearly all slashes.
fn send_padded_card(api: web.Client) {
  card = List.filled(largest_save, u8(0xFF))
  plain = encoded(branch_progress(0), data: card)
  escaped = plain.replace("/", `\/`)
  check(put_save(api, "card", "a", escaped) == 201, "a save is accepted with its slashes escaped")
  check(
    api.get(with_device("/slots/card/saves/a/data")).body == card,
    "it downloads as it was sent",
  )
  check(put_save(api, "card", "a", plain) == 200, "it's the same save with plain slashes")

  too_big = encoded(branch_progress(0), data: List.filled(largest_save + 1, u8(0xFF)))
  for slash in ["/", `\/`] {
    check(put_save(api, "card", "b", too_big.replace("/", slash)) == 400, "a byte more is refused")
  }

  longest = escaped + " ".repeat(largest_request - escaped.size)
  check(put_save(api, "card", "a", longest) == 200, "the longest request is read")
  check(put_save(api, "card", "a", longest + " ") == 413, "a longer one is too large")
}

fn main() {
  var server = start()
  api = sign_up("ann")

  largest = List.filled_by(largest_save, i => u8(i % 251))
  upload(api, "main", "s0", branch_progress(0), data: largest)
  for branch in 1..most_branches { upload(api, "main", "s{branch}", branch_progress(branch)) }

  kill(server)
  server = start()
  download = api.get(with_device("/slots/main/saves/s0/data"))
  check(download.body == largest, "the largest save survives a kill")

  offer = api.request(with_device("/slots/main/offer"), web.Request { max_body: 64 << 20 })
  choices = json.parse(offer.body).at("choices").items().count()
  check(choices == most_branches, "every branch is a choice")

  others = List.filled_by(most_branches - 1, i => "s{i + 1}")
  check(choose(api, "main", "s0", others) == "s0", "the chosen save is offered")
  settle_slowest_conflict(api)
  make_room_for(api, largest)
  send_padded_card(api)

  stop(server)
}
