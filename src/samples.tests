// Builds saves for the tests that need no server.
import ./save { Lineage, Save }
import ./versions { Label, Needs }
import ./progress { Count }

// The save's id is "s" and its number. It starts its own branch unless it's given one.
pub fn sample(
  number: Size,
  progress: [(Label, Count)],
  format: Size = 1,
  packs: [Label] = [],
  branch: Size? = none,
) -> Save {
  Save {
    id: "s{number}",
    parent: none,
    lineage: Lineage { ..Lineage.root(number), branch: branch else number },
    device: "phone",
    needs: Needs { format, packs: Set.of(packs) },
    progress: Map.of_pairs(progress),
    size: 1,
    sha256: "",
    saved_at: Moment.epoch(),
  }
}
