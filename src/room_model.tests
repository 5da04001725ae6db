// Generated uploads to a full slot, checked against a plain list that tries each device in turn.
// The model is written from the rules in README.md, and calls none of the server's code.
import ./samples { packs_of, sample }
import ./slot { Slot, TooManyBranches }
import ./versions { Label }

type EarlyFormat = Int where 1 <= it <= 3
type Score = Int where 0 <= it <= 2

data Played { format: EarlyFormat, has_autumn: Bool, has_winter: Bool, level: Score, stars: Score }
type Plays = List<Played> where it.size <= 5

data Known { number: Size, format: Size, packs: List<Label>, level: Score, stars: Score }

fn Played.numbered(self, number: Size) -> Known {
  packs = packs_of(@has_autumn, @has_winter)
  Known { number, format: @format, packs, level: @level, stars: @stars }
}

fn Known.has_counters_of(self, other: Known) -> Bool {
  @level >= other.level and @stars >= other.stars
}

fn Known.has_all_of(self, other: Known) -> Bool {
  is_as_new = @format > other.format
    or (@format == other.format and other.packs.all(pack => @packs.has(pack)))
  is_as_new and @has_counters_of(other)
}

fn Known.opens_on(self, oldest_format: Int, format: Int, packs: [Label]) -> Bool {
  oldest_format <= @format <= format and @packs.all(pack => packs.has(pack))
}

// The saves in later formats are all alike, so devices that go beyond this one add nothing.
const last_format = 10

fn sets_a_device_back(gone: Known, rest: [Known]) -> Bool {
  for oldest_format in 1..=gone.format {
    for format in gone.format..=last_format {
      for variety in 0..4 {
        packs = packs_of(variety % 2 == 1, variety >= 2)
        if not gone.opens_on(oldest_format, format, packs) { continue }
        left = rest.filter(save => save.opens_on(oldest_format, format, packs))
        if not left.is_empty() and not left.any(save => save.has_counters_of(gone)) { return true }
      }
    }
  }

  false
}

// The live saves after an upload, oldest first, or none if it's refused. Each save is a new game.
fn after_upload(live: [Known], new: Known) -> List<Known>? {
  alike = live.filter(save => save.format == new.format and save.packs == new.packs)
  if alike.any(save => save.has_all_of(new) and not new.has_all_of(save)) { return copy live }

  rest = live.filter(save => not (alike.has(save) and new.has_all_of(save))) + [new]
  if rest.size <= 100 { return rest }

  gone = try rest.first_where(save => can_go(save, rest.filter(other => other != save)))
  rest.filter(other => other != gone)
}

fn can_go(gone: Known, rest: [Known]) -> Bool {
  rest.any(save => save.has_all_of(gone)) and not sets_a_device_back(gone, rest)
}

fn upload(edit slot: Slot, edit live: List<Known>, new: Known) {
  save = sample(new.number, [("level", new.level), ("stars", new.stars)], new.format, new.packs)
  if after_upload(live, new) is some(after) {
    slot.add(save)
    live = after
  } else {
    expect slot.add(save) fails TooManyBranches {}
  }

  expect slot.live_ids() == live.map(known => "s{known.number}")
}

test "a full slot loses the first save that can go, and refuses an upload only if none can" (
  first: Plays,
  level: Score,
  stars: Score,
  last: Plays,
) {
  var slot = Slot(), live = List<Known>()
  for played in first {
    upload(edit slot, edit live, played.numbered(slot.next_number()))
  }

  // These fill the slot, and the last of them would be its 101st live save.
  for format in 4..(105 - live.size) {
    upload(edit slot, edit live, Known {
      number: slot.next_number(),
      format,
      packs: [],
      level,
      stars,
    })
  }

  expect live.size == 100
  for played in last {
    upload(edit slot, edit live, played.numbered(slot.next_number()))
  }
}
