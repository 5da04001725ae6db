// One saved game, across all of a player's devices.
import server/store
import ./save { Save, loses_nothing }

// These bound the work of an offer, which compares the live saves in pairs.
pub const max_live_saves = 100
pub const max_live_counters = 2_000

// The live saves are those that some device might be offered, oldest first. That's the tip of each
// branch that isn't behind another, and the last save for each older version of the game.
//
// `saves_made` counts deleted saves too, so no number is given out twice.
pub type Slot { pub readonly saves_made: Size = 0, pub readonly live: List<Save> = [] }
pub Slot is store.Row

pub data TooManyBranches {}

pub fn Slot.new() -> Slot { Slot {} }

pub fn Slot.next_number(self) -> Size { @saves_made + 1 }

// Whether a live save has all of this one's progress, and opens on the same devices.
pub spec fn Slot.keeps_progress_of(self, save: Save) -> Bool {
  any kept in @live { kept.needs == save.needs and loses_nothing(kept, save) }
}

pub fn Slot.add(edit self, save: Save) {
  require save.lineage.number == @saves_made + 1

  // No upload, from any version, takes progress away from any device.
  claim every earlier in old @live { @keeps_progress_of(earlier) }
  claim if succeeds { @keeps_progress_of(save) } else { identical(self, old self) }
  claim if fails {
    not fits(old @live.filter(earlier => not makes_obsolete(save, earlier)) + [save])
  }

  if not @live.any(kept => makes_obsolete(kept, save)) {
    live = @live.filter(earlier => not makes_obsolete(save, earlier)) + [save]
    if not fits(live) { fail TooManyBranches {} }
    @live = live
  }

  @saves_made = save.lineage.number
}

// A save that's replaced by one with other needs stays live, for the devices that can't open that.
fn makes_obsolete(winner: Save, loser: Save) -> Bool {
  winner.needs == loser.needs and winner.replaces(loser)
}

fn fits(live: [Save]) -> Bool {
  var counters = Set<Text>()
  for save in live {
    for counter, _ in save.progress { counters.add(counter) }
  }

  live.size <= max_live_saves and counters.size <= max_live_counters
}
