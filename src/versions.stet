// What a save needs of the game, and what a device has installed.

// A name that the game chooses for a pack, a counter or a device. It's compared byte for byte.
pub type Label = Text where 1 <= it.size <= 64

// The version of the save format. A newer one has a higher number.
pub type Format = Int where it >= 0

pub const max_packs = 256

pub type Packs = Set<Label> where it.size <= max_packs

pub data Needs { format: Format, packs: Packs }

// A device reads every format from `oldest_format` to `format`.
pub data Installed { oldest_format: Format, format: Format, packs: Set<Label> }

pub fn Installed.can_open(self, needs: Needs) -> Bool {
  claim result
    == (@oldest_format <= needs.format <= @format
      and every pack in needs.packs { @packs.has(pack) })

  @oldest_format <= needs.format <= @format and @packs.has_all(needs.packs)
}
