// All that the server knows about a save. Its bytes are opaque, and are kept in a file.
import json { Json }
import sha256
import ./progress { Progress, covers, equals_or_exceeds }
import ./versions { Label, Needs }

const name_bytes = ascii_set_where(c => c is 'a'..='z' | 'A'..='Z' | '0'..='9' | '-' | '_')

// The name of a slot or the id of a save. Both go in paths.
pub type Name = Text
  where 1 <= it.size <= 64 and it.bytes.all(byte => name_bytes.has(byte)),
    "must be 1 to 64 letters, digits, hyphens or underscores"

// Where a save stands among the others in its slot.
pub data Lineage {
  number: Size,  // 1 for the slot's first save, and so on in the order that they arrived
  branch: Size,  // the number of its branch's first save
  earlier_version: Size? = none,  // the number of its nearest ancestor that has other needs
  last_restore: Size = 0,  // the number of the latest restore that it is or descends from, or 0
}

// The lineage of a save that has no parent.
pub fn Lineage.root(number: Size) -> Lineage { Lineage { number, branch: number } }

// A save that's made from the last one on a branch continues that branch. Any other starts its own.
pub fn Lineage.child(
  number: Size,
  parent: Lineage,
  has_same_needs: Bool,
  parent_is_tip: Bool,
) -> Lineage {
  claim result.number == number and result.last_restore == parent.last_restore

  var lineage = Lineage { ..parent, number }
  if not parent_is_tip { lineage.branch = number }
  if not has_same_needs { lineage.earlier_version = parent.number }
  lineage
}

pub type Reason = Text where 1 <= it.size <= 1_000

// Which member of staff restored a save, and why.
pub data Restore is Json { by: Text, reason: Reason }

pub data Save {
  id: Name,
  parent: Name?,  // the save that the device had loaded, or none for a new game
  lineage: Lineage,
  device: Label,  // only for people to read, as in "Living room console"
  needs: Needs,
  progress: Progress,
  size: Size,
  sha256: Text,
  saved_at: Moment,  // only for people to read: no decision depends on a clock
  restore: Restore? = none,
  is_retry: Bool = false,  // whether it had been deleted, and was sent again
  retries: Size = 0,       // how many retries its slot has had, up to and including this save
}

// A save's `is_retry` and `retries`, which its slot decides.
//
// Only a deleted save that's sent again is a *retry*, and it's stored anew. An upload of one that's
// in the history, or was thinned, is a *repeat*, which gets 200 and stores nothing.
pub data Tally { is_retry: Bool = false, retries: Size = 0 }

// Its number as a retention rule counts it. A retry shares that with the save before it.
pub fn Save.counted_number(self) -> Int { @lineage.number - @retries }

pub type Fingerprint = [u8; 32]

// A hash of what the device sent. The order of its packs and counters makes no difference.
pub fn Save.fingerprint(self) -> Fingerprint {
  // Without this, the proofs of `State.rules` don't see that their call agrees with a route's.
  claim result == hash_of(self)

  hash_of(self)
}

fn hash_of(save: Save) -> Fingerprint {
  sent = json.object()
    .put("parent", save.parent)
    .put("device", save.device)
    .put("format", save.needs.format)
    .put("packs", save.needs.packs.keys().sorted())
    .put("progress", save.progress.map((counter, count) => "{counter}={count}").sorted())
    .put("sha256", save.sha256)
    .put("is_restore", save.restore is not none)

  sha256.sha256(sent.finish())
}

// What's left of a thinned save, which is enough to place its children and to answer a repeat. It
// counts toward no quota of bytes, so it has a hash in place of up to 16 KiB of packs.
pub data ThinnedSave { lineage: Lineage, needs_hash: Fingerprint, saved_at: Moment }

pub fn Save.thinned(self) -> ThinnedSave {
  ThinnedSave { lineage: @lineage, needs_hash: hash_of_needs(@needs), saved_at: @saved_at }
}

pub fn ThinnedSave.had_needs(self, needs: Needs) -> Bool { @needs_hash == hash_of_needs(needs) }

// What it takes to get past a save that's gone, on the way back to an older version's.
pub data Trace { earlier_version: Size?, needs_hash: Fingerprint }

pub fn Save.trace(self) -> Trace { @thinned().trace() }

pub fn ThinnedSave.trace(self) -> Trace {
  Trace { earlier_version: @lineage.earlier_version, needs_hash: @needs_hash }
}

fn hash_of_needs(needs: Needs) -> Fingerprint {
  sha256.sha256(
    json.object().put("format", needs.format).put("packs", needs.packs.keys().sorted()).finish()
  )
}

// A restore is a new save with this one's contents, so the history keeps what came in between.
pub fn Save.restored(
  take self,
  id: Name,
  number: Size,
  tally: Tally,
  restore: Restore,
  now: Moment,
) -> Save {
  claim result.lineage.number == number and result.lineage.last_restore == number

  lineage = Lineage { ..@lineage, number, branch: number, last_restore: number }
  Save {
    ..self,
    id,
    parent: @id,
    lineage,
    saved_at: now,
    restore,
    is_retry: tally.is_retry,
    retries: tally.retries,
  }
}

// Whether a player who keeps `kept` and not `other` loses no progress, and goes back to no older
// version.
pub spec fn loses_nothing(kept: Save, other: Save) -> Bool {
  equals_or_exceeds(kept.progress, other.progress)
    and kept.needs.format >= other.needs.format
    and (kept.needs.format > other.needs.format
      or every pack in other.needs.packs { kept.needs.packs.has(pack) })
}

// The same, and they undo no restore.
pub spec fn stands_in_for(kept: Save, other: Save) -> Bool {
  loses_nothing(kept, other) and kept.lineage.last_restore >= other.lineage.last_restore
}

pub proof fn equal_saves_stand_in(one: Save, other: Save) {
  require one == other

  claim stands_in_for(one, other)
}

pub proof fn standing_in_carries_over(first: Save, second: Save, third: Save) {
  require stands_in_for(first, second) and stands_in_for(second, third)

  claim stands_in_for(first, third)
}

// Unlike `has`, this lets a proof put the one in place of the other.
pub spec fn Save.is_among(self, saves: [Save]) -> Bool {
  any save in saves { identical(save, self) }
}

pub fn Save.is_at_least(self, other: Save) -> Bool {
  @lineage.last_restore >= other.lineage.last_restore
    and @needs.is_as_new_as(other.needs)
    and covers(@progress, other.progress)
}

// Whether this save takes the other's place without the player being asked.
pub fn Save.replaces(self, other: Save) -> Bool {
  claim if result { loses_nothing(self, other) }

  // A device that plays on from before a restore can't undo it.
  claim if result { @lineage.last_restore >= other.lineage.last_restore }

  // The player isn't asked needlessly: a later save that loses nothing wins, and so does an earlier
  // one that's ahead on another branch.
  claim if loses_nothing(self, other) and @lineage.last_restore >= other.lineage.last_restore {
    result
      == (@lineage.number > other.lineage.number
        or (@lineage.branch != other.lineage.branch
          and (not loses_nothing(other, self)
            or @lineage.last_restore > other.lineage.last_restore)))
  }

  if not @is_at_least(other) { return false }
  if @lineage.number > other.lineage.number { return true }

  // If a counter fell along a branch, going back to the earlier save would undo the latest play.
  @lineage.branch != other.lineage.branch and not other.is_at_least(self)
}

pub fn Save.conflicts_with(self, other: Save) -> Bool {
  @id != other.id and not @replaces(other) and not other.replaces(self)
}

pub proof fn two_saves_never_replace_each_other(one: Save, other: Save) {
  claim not (one.replaces(other) and other.replaces(one))
}

pub fn counters_in(saves: [Save]) -> Set<Label> {
  claim every save in saves {
    every counter, _ in save.progress { result.has(counter) }
  }

  var counters = Set<Label>()
  for save in saves {
    for counter, _ in save.progress { counters.add(counter) }
  }

  counters
}
