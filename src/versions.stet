// What a save needs of the game, and what a device has installed.

// A name that the game chooses for a pack, a counter or a device. It's compared byte for byte.
pub type Label = Text where 1 <= it.size <= 64

// The version of the save format. A newer one has a higher number.
pub type Format = Int where it >= 0

pub const max_packs = 256

pub type Packs = Set<Label> where it.size <= max_packs

pub data Needs { format: Format, packs: Packs }

// A season may add a pack and leave the format alone, so packs count too. A newer format may retire
// a pack.
pub fn Needs.is_as_new_as(self, other: Needs) -> Bool {
  claim result
    == (@format > other.format
      or (@format == other.format and every pack in other.packs { @packs.has(pack) }))

  @format > other.format or (@format == other.format and @packs.has_all(other.packs))
}

// A device reads every format from `oldest_format` to `format`.
pub data Installed { oldest_format: Format, format: Format, packs: Set<Label> }

// The least that opens both saves. Any device that opens both also opens whatever this one does.
pub fn Installed.least_for(one: Needs, other: Needs) -> Installed {
  claim result.can_open(one) and result.can_open(other)

  Installed {
    oldest_format: min(one.format, other.format),
    format: max(one.format, other.format),
    packs: one.packs.union(other.packs),
  }
}

// The least that also opens this save.
pub fn Installed.widened_for(self, needs: Needs) -> Installed {
  Installed {
    oldest_format: min(@oldest_format, needs.format),
    format: max(@format, needs.format),
    packs: @packs.union(needs.packs),
  }
}

pub fn Installed.can_open(self, needs: Needs) -> Bool {
  claim result
    == (@oldest_format <= needs.format <= @format
      and every pack in needs.packs { @packs.has(pack) })

  @oldest_format <= needs.format <= @format and @packs.has_all(needs.packs)
}

// Whether the save comes from a later version than this one. `oldest_format` plays no part.
pub fn Installed.is_older_than(self, needs: Needs) -> Bool {
  claim result
    == (@format < needs.format
      or (@format == needs.format and any pack in needs.packs { not @packs.has(pack) }))
  claim if @can_open(needs) { not result }

  @format < needs.format or (@format == needs.format and not @packs.has_all(needs.packs))
}
