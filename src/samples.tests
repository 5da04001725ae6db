// Builds saves for the tests that need no server.
import ./progress { Count }
import ./save { Lineage, Save }
import ./slot { Slot }
import ./versions { Label, Needs }

// The save's id is "s" and its number. It starts its own branch unless it's given one.
pub fn sample(
  number: Size,
  progress: [(Label, Count)],
  format: Size = 1,
  packs: [Label] = [],
  branch: Size? = none,
) -> Save {
  Save {
    id: "s{number}",
    parent: none,
    lineage: Lineage { ..Lineage.root(number), branch: branch else number },
    device: "phone",
    needs: Needs { format, packs: Set.of(packs) },
    progress: Map.of_pairs(progress),
    size: 1,
    sha256: "",
    saved_at: Moment.epoch(),
  }
}

pub fn slot_with(saves: [Save]) -> Slot {
  var slot = Slot()
  for save in saves { slot.add(save) }
  slot
}

pub fn packs_of(has_autumn: Bool, has_winter: Bool) -> List<Label> {
  var packs = List<Label>()
  if has_autumn { packs.push("autumn") }
  if has_winter { packs.push("winter") }
  packs
}

pub fn earned(name: Label) -> (Label, Count) { (name, 1) }

pub fn unplayed(name: Label) -> (Label, Count) { (name, 0) }
