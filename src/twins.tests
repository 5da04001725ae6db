// Two players make the same generated moves, and only Ann's slot has a rule. They have to be
// offered the same saves, and Ann's history has to be what a plain list of every save says. That
// list is kept by the rules in README.md, and calls none of the server's code.
import json
import server/scenarios { Reply, TestClient }
import ./scenes {
  Sent, choose, delete_slot, kept, live_ids, log_in, pin, remove_rule, send_rule, sign_up, unpin,
  upload, with_server,
}

with scenarios

table Device | format: Int | has_winter: Bool {
  console    | 1           | false
  handheld   | 1           | true
  phone      | 2           | true
}

fn Device.query(self) -> Text {
  "format={@format}" + if @has_winter { "&pack=winter" } else { "" }
}

type Pick = Int where 0 <= it <= 7
type Gain = Int where -1 <= it <= 2
type Few = Int where 1 <= it <= 3
type Checkpoints = Int where 0 <= it <= 2

data Rule { recent: Few, interval: Few, checkpoints: Checkpoints }

// A pick counts back from the newest save, thinned or not.
type Step =
  | play(Device, Pick, Gain, Gain)
  | play_on(Gain)
  | settle(Device, Pick)
  | restore(Pick)
  | set_pin(Pick, Bool)
  | set_rule(Rule?)
  | delete(Pick)
  | repeat(Pick)
  | retry(Pick)
  | crash

type Steps = List<Step> where it.size <= 16

// A restore has a different id for each player.
data Known {
  number: Int,
  anns_id: Text,
  bos_id: Text,
  writer: Device,
  level: Int,
  stars: Int,
  sent: Sent?,  // as Ann sent it, or none for a restore
  had_update: Bool = false,
  was_set_aside: Bool = false,
  is_pinned: Bool = false,
  is_thinned: Bool = false,
}

data Twins {
  ann: TestClient,
  bo: TestClient,
  admin: TestClient,
  known: List<Known> = [],
  deleted: List<Known> = [],
  saves_made: Int = 0,
  retries: List<Int> = [],  // the numbers that deleted saves got when they were sent again
  rule: Rule? = none,
  has_parted: Bool = false,  // whether Bo has deleted a save that Ann's slot has only thinned
}

test "thinning changes no offer, and leaves just the saves that have a reason" (
  rule: Rule,
  steps: Steps,
) {
  set_time_limit(5m)
  run_steps(rule, steps)
}

test "thinned saves get children from other versions, among choices and restores" {
  run_steps(Rule { recent: 1, interval: 3, checkpoints: each(0, 1) }, [
    :play_on(1),
    :play_on(1),
    :play(:phone, each(0, 1, 2), 1, 0),
    :play(:console, each(1, 2), 0, 1),
    :settle(:phone, each(0, 1)),
    :play_on(1),
    :restore(0),
    :play(:handheld, 2, 2, 2),
    :repeat(6),
    :play(:console, 5, 2, 2),
  ])
}

test "retries come among play, restores and deletions" {
  run_steps(Rule { recent: each(1, 2), interval: 2, checkpoints: each(0, 2) }, [
    :play_on(1),
    :play_on(1),
    :retry(0),
    :delete(each(0, 2)),
    :retry(0),
    :retry(0),
    :restore(0),
    :play_on(1),
    :play_on(1),
    :play_on(1),
  ])
}

fn run_steps(rule: Rule, steps: [Step]) {
  with_server(() => {
    var twins = Twins { ann: sign_up("ann"), bo: sign_up("bo"), admin: log_in("admin") }
    twins.play_and_start_over()
    twins.play(:console, none, 0, 0)
    twins.set_rule(rule)
    for step in steps {
      twins.take_step(step)
      scenarios.wait(1s)
      twins.check()
    }
  })
}

fn Twins.at(self, pick: Pick) -> Int { @known.size - 1 - pick % @known.size }

fn Twins.take_step(edit self, step: Step) {
  match step {
    :play(device, pick, levels, stars) => @play(device, @at(pick), levels, stars)
    :play_on(levels) => @play(@known[@at(0)].writer, @at(0), levels, 0)
    :settle(device, pick) => @settle(device, pick)
    :restore(pick) => @restore(@at(pick))
    :set_pin(pick, is_pinned) => @set_pin(@at(pick), is_pinned)
    :set_rule(rule) => @set_rule(rule)
    :delete(pick) => @delete(@at(pick))
    :repeat(pick) => @repeat(@known[@at(pick)])
    :retry(pick) => @retry(pick)
    :crash => {
      scenarios.kill()
      scenarios.start([])
    }
  }
}

fn Twins.play_and_start_over(edit self) {
  for device in Device.all { @play(device, none, 2, 2) }
  for player in [@ann, @bo] {
    expect delete_slot(player, "format=3", @saves_made).status() == 204
  }

  @deleted = replace(edit @known, [])
}

fn Twins.play(edit self, writer: Device, parent_at: Int?, levels: Gain, stars_won: Gain) {
  parent = parent_at.map(at => copy @known[at])
  level = max((parent?.level else 0) + levels, 0)
  stars = max((parent?.stars else 0) + stars_won, 0)
  @send("s{@saves_made + 1}", writer, parent_at, level, stars)
}

fn Twins.send(edit self, id: Str, writer: Device, parent_at: Int?, level: Int, stars: Int) {
  parent = parent_at.map(at => copy @known[at])
  @saves_made += 1
  sent = Sent {
    id,
    parent: parent?.anns_id,
    format: writer.format,
    packs: if writer.has_winter { ["winter"] } else { [] },
    progress: [("level", level), ("stars", stars)],
  }

  (anns, bos) = (upload(@ann, sent), upload(@bo, Sent { ..sent, parent: parent?.bos_id }))
  expect anns.status() == 201 and bos.status() == 201
  expect anns.int_at("number") == @saves_made and anns.int_at("branch") == bos.int_at("branch")
  @known.push(Known { number: @saves_made, anns_id: id, bos_id: id, writer, level, stars, sent })

  at = parent_at else return
  if @known[at].writer == writer { return }

  @known[at].had_update = true

  // The one exception: an ancestor that was already thinned counts as deleted in a fallback.
  if @known[at].is_thinned {
    expect @bo.delete("/slots/main/saves/{@known.remove(at).bos_id}").status() == 204
    @has_parted = true
  }
}

fn Twins.live_numbers(self) -> List<Int> {
  ids = live_ids(@bo)
  @known.filter(save => ids.has(save.bos_id)).map(save => save.number)
}

fn Twins.note_set_aside(edit self, was_live: [Int]) {
  live = @live_numbers()
  for edit save in @known {
    if was_live.has(save.number) and not live.has(save.number) { save.was_set_aside = true }
  }
}

fn Twins.settle(edit self, device: Device, pick: Pick) {
  ids = scenes.ids_in(@bo.get("/slots/main/offer?{device.query()}"))
  if ids.size < 2 { return }

  was_live = @live_numbers()
  var others = @known.filter(save => ids.has(save.bos_id))
  keep = others.remove(pick % others.size)
  expect choose(@ann, device.query(), keep.anns_id, others.map(save => save.anns_id)).status()
    == 200
  expect choose(@bo, device.query(), keep.bos_id, others.map(save => save.bos_id)).status() == 200
  @note_set_aside(was_live)
}

fn Twins.restore_for(self, player: Str, id: Str) -> Reply {
  body = json.object().put("save", id).put("saves_made", @saves_made).put("reason", "asked")
  @admin.post("/support/players/{player}/slots/main/restore", body.finish())
}

fn Twins.restore(edit self, at: Int) {
  Known { anns_id, bos_id, writer, level, stars, is_thinned, .. } = copy @known[at]
  was_live = @live_numbers()
  anns = @restore_for("ann", anns_id)
  expect anns.status() == if is_thinned { 404 } else { 201 }
  if is_thinned { return }

  bos = @restore_for("bo", bos_id)
  @saves_made += 1
  @known.push(Known {
    number: @saves_made,
    anns_id: anns.text_at("id"),
    bos_id: bos.text_at("id"),
    writer,
    level,
    stars,
    sent: none,
  })

  @note_set_aside(was_live)
}

fn Twins.set_pin(edit self, at: Int, is_pinned: Bool) {
  id = @known[at].anns_id
  status = if is_pinned { pin(@ann, id) } else { unpin(@ann, id) }
  expect status == if @known[at].is_thinned { 404 } else { 204 }
  @known[at].is_pinned = is_pinned
}

fn Twins.set_rule(edit self, wanted: Rule?) {
  @rule = wanted
  rule = wanted else {
    expect remove_rule(@ann) == 204
    return
  }

  body = json.object().put("recent", rule.recent).put("every", rule.interval)
  expect send_rule(@ann, body.put("checkpoints", rule.checkpoints).finish()) == 204
}

fn Twins.delete(edit self, at: Int) {
  // A deletion can make an earlier save the end of its branch again, and that would differ.
  if @has_parted { return }

  status = @ann.delete("/slots/main/saves/{@known[at].anns_id}").status()
  if @known[at].is_thinned {
    expect status == 404
    return
  }

  expect status == @bo.delete("/slots/main/saves/{@known[at].bos_id}").status()
  expect status == 204 or status == 409
  if status == 204 { @deleted.push(@known.remove(at)) }
}

// Sends a deleted save again. Every other save has to keep the reasons that it had.
fn Twins.retry(edit self, pick: Pick) {
  if @deleted.is_empty() { return }

  at = @deleted.size - 1 - pick % @deleted.size
  sent = copy (@deleted[at].sent else return)
  parent_at = @known.find_where(save => sent.parent == save.anns_id)
  if sent.parent is not none and parent_at is none { return }

  (save, before) = (@deleted.remove(at), reasons_shown(@ann))
  @send(sent.id, save.writer, parent_at, save.level, save.stars)
  @retries.push(@saves_made)
  after = reasons_shown(@ann)
  expect before.all(reason => after.has(reason))
}

// Each save's id, with each of its reasons to be kept.
fn reasons_shown(player: TestClient) -> List<(Text, Text)> {
  var shown = List<(Text, Text)>()
  for save in json.parse(player.get("/slots/main/saves").body).at("saves").items() {
    for reason in save.at("kept_for").items() { shown.push((save.at("id").text(), reason.text())) }
  }

  shown
}

fn Twins.repeat(self, save: Known) {
  sent = save.sent else return
  reply = upload(@ann, sent)
  expect reply.status() == 200 and reply.int_at("number") == save.number
  expect scenes.is_refused(upload(@ann, Sent { ..sent, contents: "other" }), 409, "id_taken")
}

fn Twins.reasons(self, save: Known, live: [Int]) -> List<Text> {
  var reasons = List<Text>()
  if live.has(save.number) { reasons.push("live") }
  if @rule is some(rule) {
    number = save.number - @retries.count(retry => retry <= save.number)
    saves_made = @saves_made - @retries.size
    if number > saves_made - rule.recent { reasons.push("recent") }
    if not @retries.has(save.number)
        and number % rule.interval == 0
        and number > saves_made - rule.interval * rule.checkpoints {
      reasons.push("checkpoint")
    }
  }

  if save.had_update { reasons.push("before_update") }
  if save.was_set_aside { reasons.push("set_aside") }
  if save.sent is none { reasons.push("restore") }
  if save.is_pinned { reasons.push("pinned") }
  reasons
}

fn Twins.check(edit self) {
  live = @live_numbers()
  var history = List<Text>()
  for at in reverse 0..@known.size {
    reasons = @reasons(@known[at], live)
    if @rule is not none and reasons.is_empty() { @known[at].is_thinned = true }
    if not @known[at].is_thinned { history.push("{@known[at].anns_id}({reasons.join(" ")})") }
  }

  expect kept(@ann) == history.join(" ")
  for device in Device.all { expect offer_to(@ann, device) == offer_to(@bo, device) }
}

// All of an offer but its ids and times. Each save in it has to be there to download.
fn offer_to(player: TestClient, device: Device) -> List<Text> {
  reply = player.get("/slots/main/offer?{device.query()}")
  for id in scenes.ids_in(reply) {
    expect player.get("/slots/main/saves/{id}/data?{device.query()}").status() == 200
  }

  var paths: List<Text> = ["action", "out_of_reach.size"]
  if reply.json_at("save") != "null" { paths += ["save.number", "save.branch"] }
  for i in 0..reply.int_at("choices.size") {
    paths += ["choices.{i}.save.number", "choices.{i}.save.branch", "choices.{i}.loses"]
  }

  for i in 0..reply.int_at("out_of_reach.size") {
    paths += ["out_of_reach.{i}.format", "out_of_reach.{i}.progress"]
  }

  paths.map(path => reply.json_at(path))
}
