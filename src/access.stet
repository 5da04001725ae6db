// Who may see what. Handlers look inside rows only through a Library, and don't test the caller
// themselves.
import error
import server/http
import server/private_rows { Private, Reader }
import server/saved_state { Tx }
import ./state { SaveKey, SaveRow, State }

// The right to read one player's saves.
pub check Library { reader: Reader }

pub fn own_library(caller: http.SignedIn<Text>) -> Library {
  claim result.reader.owner == caller.id

  Library { reader: private_rows.read_as(caller.id) }
}

// The library of the player that a change is for, which a handler can't set.
pub fn own_library_in(tx: Tx) -> Library {
  claim result.reader.owner == tx.user_id

  Library { reader: private_rows.read_as(tx.user_id) }
}

pub fn Library.player(self) -> Str { @reader.owner }

fn Library.save_key(self, slot: Str, id: Str) -> SaveKey { (@player(), slot, id) }

// Opens a row that was found under this player's key.
pub fn Library.open<T: Copy + Owned>(self, stored: Private<T>) -> T {
  claim stored.owner == @reader.owner

  stored.read(@reader) else panic("a row belongs to the player whose key it has")
}

pub fn Library.find_save(self, state: State, slot: Str, id: Str) -> SaveRow? {
  @open(try state.saves.get(@save_key(slot, id)))
}

pub fn Library.save(self, state: State, slot: Str, id: Str) -> SaveRow {
  error.found(@find_save(state, slot, id))
}

pub fn Library.insert_save(self, edit state: State, slot: Str, take row: SaveRow) {
  state.saves.insert(@save_key(slot, row.save.id), Private(@player(), row))
}
