// Proves that an offer or a download reveals nothing of another player's saves. Nothing calls this
// code. A proof can't follow the pages of a list, so main.tests covers those, and the writes.
import error
import server/attachments
import server/http { SignedIn }
import server/private_rows { Private }
import ./access
import ./devices { DeviceQuery }
import ./downloads
import ./reasons_to_keep { Marks }
import ./save { Fingerprint, ThinnedSave, Trace }
import ./slot { Slot }
import ./state { DeletedSlot, Retention, SaveKey, SaveRow, State }
import ./sync
import ./views { OfferView }

pub type Get = offer(slot: Text) | download(slot: Text, id: Text)

// A row's new value, or none to remove it.
pub type Edit =
  | slot(Private<Slot>?)
  | save(Private<SaveRow>?)
  | deleted(Private<Fingerprint>?)
  | deleted_slot(Private<DeletedSlot>?)
  | marks(Private<Marks>?)
  | retention(Private<Retention>?)
  | thinned(Private<ThinnedSave>?)
  | trace(Int, Private<Trace>?)

type Outcome = offered(OfferView) | sent(attachments.File) | refused(error.Error)

fn reply_to(state: State, caller: SignedIn<Text>, get: Get, device: DeviceQuery) -> Outcome {
  library = access.own_library(caller)
  match get {
    :offer(slot) => :offered(sync.offer_to(state, library, slot, device))
    :download(slot, id) => :sent(downloads.file_for(state, library, slot, id, device))
  }
}

fn apply(edit state: State, key: SaveKey, change: Edit) {
  match change {
    :slot(some(row)) => state.slots.put((key.0, key.1), row)
    :slot(none) => state.slots.remove((key.0, key.1))
    :save(some(row)) => state.saves.put(key, row)
    :save(none) => state.saves.remove(key)
    :deleted(some(row)) => state.deleted.put(key, row)
    :deleted(none) => state.deleted.remove(key)
    :deleted_slot(some(row)) => state.deleted_slots.put((key.0, key.1), row)
    :deleted_slot(none) => state.deleted_slots.remove((key.0, key.1))
    :marks(some(row)) => state.marks.put(key, row)
    :marks(none) => state.marks.remove(key)
    :retention(some(row)) => state.retention.put((key.0, key.1), row)
    :retention(none) => state.retention.remove((key.0, key.1))
    :thinned(some(row)) => state.thinned.put(key, row)
    :thinned(none) => state.thinned.remove(key)
    :trace(number, some(row)) => state.traces.put((key.0, key.1, number), row)
    :trace(number, none) => state.traces.remove((key.0, key.1, number))
  }
}

pub fn others_rows_change_no_reply(
  edit state: State,
  caller: SignedIn<Text>,
  get: Get,
  device: DeviceQuery,
  key: SaveKey,
  change: Edit,
) -> ProofOnly<Bool> fails nothing {
  claim result

  if key.0 == caller.id { return proof_only(true) }

  before = reply_to(state, caller, get, device) catch refusal { Outcome.refused(refusal) }
  apply(edit state, key, change)
  after = reply_to(state, caller, get, device) catch refusal { Outcome.refused(refusal) }
  proof_only(identical(before, after))
}
