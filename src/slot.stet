// One saved game, across all of a player's devices.
import server/store
import ./save { Save }

// `saves_made` counts deleted saves too, so no number is given out twice.
pub type Slot { pub readonly saves_made: Size = 0 }
pub Slot is store.Row

pub fn Slot.new() -> Slot { Slot {} }

pub fn Slot.next_number(self) -> Size { @saves_made + 1 }

pub fn Slot.add(edit self, save: Save) {
  require save.lineage.number == @saves_made + 1

  @saves_made = save.lineage.number
}
