// All that the server knows about a save. Its bytes are opaque, and are kept in a file.
import ./progress { Progress }
import ./versions { Label, Needs }

const name_bytes = ascii_set_where(c => c is 'a'..='z' | 'A'..='Z' | '0'..='9' | '-' | '_')

// The name of a slot or the id of a save. Both go in paths.
pub type Name = Text
  where 1 <= it.size <= 64 and it.bytes.all(byte => name_bytes.has(byte)),
    "must be 1 to 64 letters, digits, hyphens or underscores"

// Where a save stands among the others in its slot.
pub data Lineage {
  number: Size,  // 1 for the slot's first save, and so on in the order that they arrived
  branch: Size,  // the number of its branch's first save
}

// The lineage of a save that has no parent.
pub fn Lineage.root(number: Size) -> Lineage { Lineage { number, branch: number } }

// A save that's made from the last one on a branch continues that branch. Any other starts its own.
pub fn Lineage.child(number: Size, parent: Save, parent_is_tip: Bool) -> Lineage {
  Lineage { number, branch: if parent_is_tip { parent.lineage.branch } else { number } }
}

pub data Save {
  id: Name,
  parent: Name?,  // the save that the device had loaded, or none for a new game
  lineage: Lineage,
  device: Label,  // only for people to read, as in "Living room console"
  needs: Needs,
  progress: Progress,
  size: Size,
  sha256: Text,
  saved_at: Moment,  // only for people to read: no decision depends on a clock
}
