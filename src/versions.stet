// What a save needs of the game's installed version.

// A name that the game chooses for a pack, a counter or a device. It's compared byte for byte.
pub type Label = Text where 1 <= it.size <= 64

// The version of the save format. A newer one has a higher number.
pub type Format = Int where it >= 0

pub const max_packs = 256

pub type Packs = Set<Label> where it.size <= max_packs

pub data Needs { format: Format, packs: Packs }
