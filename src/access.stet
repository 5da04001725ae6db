// Who may see what. Handlers look inside rows only through a Library, and don't test the caller
// themselves. The parts have a Library's methods, which read and write one player's rows.
part library_fallback, library_marks, library_saves, library_slots, library_thinning

import error
import server/http
import server/members
import server/private_rows { Private, Reader }
import server/saved_state { Tx }
import server/store
import ./reasons_to_keep { Marks, Rule }
import ./save { Fingerprint, Lineage, Save, ThinnedSave }
import ./slot { Ancestor, Fallback, Slot }
import ./state {
  DeletedSlot, MarksTable, Retention, RetentionTable, gains_marks, is_rescheduled, marks_in,
  rule_in, SaveKey, SaveRow, State, admin_role, support_role,
}

// The right to read one player's saves.
pub check Library { reader: Reader }

pub fn own_library(caller: http.SignedIn<Text>) -> Library {
  claim result.reader.owner == caller.id

  Library { reader: private_rows.read_as(caller.id) }
}

// The library of the player that a change is for, which a handler can't set.
pub fn own_library_in(tx: Tx) -> Library {
  claim result.reader.owner == tx.user_id

  Library { reader: private_rows.read_as(tx.user_id) }
}

// The server confirms no email address, so a name that looks like one is a name like any other.
// Support gives its player nothing but their own saves.
pub fn find_player(everyone: members.Members, name: Str) -> members.Member? {
  everyone.any_by_name(name)
}

pub fn player_named(everyone: members.Members, name: Str) -> members.Member {
  error.found(find_player(everyone, name))
}

// Support staff may look at any player's saves.
pub fn library_for_support(_staff: http.Staff<Text>, player: members.Member) -> Library {
  claim result.reader.owner == player.id

  Library { reader: private_rows.read_as(player.id) }
}

// The same, in a change. `State.rules` goes by the change's role.
pub fn library_for_support_in(staff: http.Staff<Text>, tx: Tx, player_name: Str) -> Library {
  claim if succeeds { tx.role >= support_role }

  if tx.role < support_role { fail error.forbidden() }
  library_for_support(staff, player_named(tx.members, player_name))
}

pub fn require_admin(staff: http.Staff<Text>) {
  if staff.role < admin_role { fail error.forbidden() }
}

pub fn Library.player(self) -> Str { @reader.owner }

// Opens a row that was found under this player's key.
pub fn Library.open<T: Copy + Owned>(self, stored: Private<T>) -> T {
  claim stored.owner == @reader.owner

  stored.read(@reader) else panic("a row belongs to the player whose key it has")
}
