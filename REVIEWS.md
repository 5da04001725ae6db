# Reviews

## 2027-01-09, of c76f241
Three bugs, each seen on the built server. None loses a save's bytes. Saves below have format 1, no
packs and no parent unless it says otherwise.

### 1. A choice on one device undoes a choice on another, and the two can ask forever
Upload these to one slot:

| Id | Parent | Packs | Progress |
|-|-|-|-|
| `x` | | | `sword` 1 |
| `y` | | | `shield` 1 |
| `x2` | `x` | `autumn` | `sword` 2 |
| `y2` | `y` | `winter` | `shield` 2 |

The console (`format=1&pack=autumn`) is asked, and sends `{"keep":"x2","give_up":["y"]}`. The phone
(`format=1&pack=winter`) is asked, and sends `{"keep":"y2","give_up":["x"]}`. Both get 200. Nothing
more is uploaded.

- **Right:** the console is told to play `x2`, and the phone `y2`. NOTES.md says that "a choice lasts
  until the branch that was given up is played further". Its rule on falling back to an ancestor
  meets that one here, but no owner wants a conflict that can't be settled.
- **Seen:** `y` is live again, and the console is asked to choose between `x2` and `y`. The same
  answer brings `x` back, and the phone is asked again. It was the same for all four rounds that I
  tried. A device with no packs is told to play `x`, `y`, `x`, `y`… in turn. Random play also brought
  back saves that had been given up, by a later choice.

### 2. A restore or a choice can leave an older version with no save, though its ancestor is there
Upload a line, with `level` 1 to 5: `a`, `b` (format 2), `c` (format 2, `winter`), `d` (format 2) and
`e` (format 2, `winter`). Delete `b`, which isn't live. `format=1` is told to play `a`. Support then
restores `e`.

- **Right:** `format=1` is still told to play `a`, as it is when `b` isn't deleted. NOTES.md gives an
  older version the kept save's last ancestor for it, unless "that or a later version's last ancestor"
  has gone. The last ancestor with `b`'s format and packs is `d`, which is still there.
- **Seen:** `a` stops being live, and `format=1` is told `update`. It's also told `update` if, in
  place of the restore, `z` (parent `a`, `level` 1, `z` 1) is uploaded, and a choice keeps `e` over it.
- **It also happens with nothing deleted.** After `a`, upload a line of 101 saves in format 2, with
  rising levels, that have `winter` and no packs by turns. Restore the last. Just two saves are then
  live, and `format=1` is told `update`. With a line of 100, it's told to play `a`.

### 3. Thinning takes over a minute when several players thin large slots at once
Each player uploads 10,000 saves to a slot, each with the same 256 packs and 1,000 counters, whose
names have 64 bytes. They all then set `{"recent":1,"every":1,"checkpoints":0}`.

- **Right:** each history is down to one save within a minute, as README.md and NOTES.md say. These
  players are at their quota, and are waiting to save.
- **Seen:** on four cores, it took 63 s for each of four players, and 110 s for each of six. Another
  player's small slot was still thinned within a second.

### For the owner to decide
Each of these follows README.md or NOTES.md, but could hurt a player. `wN` is as in TICKET.md, but
with `level` 10N + 10.

1. **A slot can fill up with no way out but deleting it.** Play in a line for 100 seasons, where each
   save has only its own season's pack. The 101st gets `too_many_branches`. Deleting any of the 100
   gets `still_needed`, and a device that has only the current pack is never offered a choice. It's
   the same if each season has a new format and drops the last one's counter, and the device reads
   only its own format. README.md's two remedies are both closed to such a player.
2. **One save from an old device blocks every later update** (the open question in NOTES.md). After
   `w0` to `w99`, upload `x` (parent `w0`, `level` 11). `w100` gets 409, where the ticket says 201.
   Deleting the oldest live save, as README.md suggests, lets just one through, and `w101` gets 409
   in turn. Only deleting `x` ended it, and the error doesn't name `x`. Also, once `w0` has made room,
   a device with no packs can't store even a new game in that slot.
3. **A device whose save made room can later be sent back.** After `w0` to `w101`, delete `w50` and
   upload that `x`. A device with `p1`, which had `w1` at level 20, is told to play `x` at level 11.
   Only `out_of_reach` warns it.
4. **A late retry can change a later offer.** Upload `a` (`level` 5) and its child `b` (`level` 3),
   keep `a`, and delete `b`. Another child `c` (`level` 4) then makes the player choose. But if `b` is
   sent again first, they're told to play `a`, and their latest play is passed over without asking.
5. **A rule can be left where its player can't see or remove it.** Delete a slot, send one of its
   saves again, set a rule, and delete that save. The history and `DELETE …/retention` both get 404,
   and NOTES.md says that the rule applies to the next game there.
6. **Sending a save again doesn't mend its damaged file.** With the file cut short, a download rightly
   gets 503. The same upload then gets 200, which tells the device that its copy is safe, and the
   download still gets 503.

### Also tried, with nothing found
- Odd text in packs, counters and players' names, malformed JSON, base64 and queries, the largest
  numbers, a device with 5,000 packs, another list's cursor, and repeated idempotency keys.
- Strangers and players on the staff's routes, and names in the log.
- A repeat and a restore at a full quota, a restore whose original is deleted, a file with one byte
  changed, and deleting an account while its slots are being thinned and cleared.
- Eight callers who uploaded, chose, pinned, restored and deleted slots under a rule, through twelve
  kills. No pinned or live save was lost, no number was given twice, and all kept bytes were right.
- 3,000 random games on 20 kinds of device, checking offers, histories and `kept_for`. They found only
  bug 1.
- Making room, choosing and restoring among 100 of the largest rows (under 0.4 s each), the largest
  conflict's offer (1.1 s, while others' uploads took under 70 ms), and rules on 5,000 slots.

I didn't try 1,000,000 deleted ids, or data from an earlier build.

## 2027-01-09, a second review, of a6eeb51
The code is as it was above, so those findings stand. This review looked elsewhere, and saw three more
bugs on the built server. The first loses a save, and the other two are small. Saves have format 1, no
packs and no parent unless it says otherwise.

### 1. A late retry from a deleted game thins the new game's saves, and changes its offer
1. Upload `old` (`level` 50), and delete the slot.
2. Start again with `a` (`level` 1) and its child `b` (`level` 2). Set
   `{"recent":2,"every":1,"checkpoints":0}`, which keeps both.
3. A device sends `old` again, and gets 201. Wait two seconds.
4. Upload `c` (parent `a`, format 2, `level` 1, `snow` 1), and on `format=2` keep `c` over `b`.

- **Right:** `format=1` is told to play `a`, as it is without step 3. Rule 8 in NOTES.md says that no
  late retry of a deleted save changes what a game that was started since is offered. Rule 11 excuses
  an ancestor that was thinned, but rule 8 has no such exception.
- **Seen:** after step 3, `old` is kept as `recent`, and `a` is gone. Downloading or restoring it gets
  404. After step 4, `format=1` is told `update`.
- **A larger rule doesn't help if a device sends its whole backlog.** With `recent` 20 and a new game
  of 20 saves, sending 30 deleted saves again left 20 of those, and only the new game's live save.

### 2. A save within the 16 MiB limit can be refused as too large
Upload 13 MiB of random bytes followed by 3 MiB of 0xFF, as in a padded memory card. Write each `/` of
the base64 as `\/`, which JSON allows, and which PHP's and Swift's encoders do by default.

- **Right:** 201. README.md says that a save may have 16 MiB, and gives no limit on the request.
- **Seen:** 413 `too_large`, as for 9 MiB that's all 0xFF. The same save gets 201 with plain slashes,
  and so does 16 MiB of random bytes with escaped ones. So it depends on what's in the save.

### 3. A tie isn't won by the newer version if the other save is its child
Upload `a` (`winter`, `level` 5) and its child `b` (`level` 5), as when a player leaves the winter
area, and their save no longer needs that pack. Ask as `format=1&pack=winter`.

- **Right:** play `a`. NOTES.md says that if two saves tie in every counter, the one from the newer
  version wins, and it does win if `b` has no parent.
- **Seen:** the player is asked to choose. It's the same if `a` has format 2 in place of the pack.
  Nothing is lost, and README.md's *replaces* agrees with the program, so the owner may prefer to
  change the note.

### For the owner to decide
1. **A slot can't be deleted once a pack has been dropped without a new format.** Upload `a` (`autumn`,
   `level` 1) and its child `b` (`winter`, `level` 2). A device that has only `winter` is told to play
   `b`, but deleting the slot gets `cannot_open`, and deleting `a` gets `still_needed`. This corrects
   the first review's case 1: that full slot can't be deleted either, so its player has no way out
   unless the game claims a version that it doesn't have.
2. **A restore can leave such a game's older version with nothing.** With those two saves, a device that
   has only `autumn` plays `a`. Support restores `b`, and that device is told `update`. NOTES.md would
   give it `a`, since none of its exceptions applies. But README.md says that a restore replaces every
   save that it leaves live, and `b` doesn't replace `a`. One of the two has to change.
3. **A deleted game can take the new one's place without asking.** Upload `a` (`level` 50), delete the
   slot, and start again at `level` 3. A device that was offline sends `b` (parent `a`, `level` 51), and
   gets `unknown_parent`. It sends `a` and then `b`, as NOTES.md advises. The player is then told to play
   `b`, and under a rule of `recent` 1, the new game is thinned.
4. **On an older version, a branch that support set aside can come back without asking.** Upload `a`
   (`level` 1), and its children `g` (format 2, `level` 9) and `bad` (`level` 2). Support restores `g`,
   and `format=1` is told to play `a`. Once a child of `bad` arrives (`level` 3), it's told to play that.
5. **Support can restore a save whose file is lost.** With the file removed, the restore gets 201 and
   takes the good save's place. The device is then told to play a save whose download gets 503. Staff
   can't download, so they can't check first.
6. **Long games slow the whole server.** Eight players each had 100 live saves, as in TICKET.md, with
   300 counters. On four cores, they got 27 uploads a second between them, against 610 for the same
   saves in new slots.

### Also tried, with nothing found
- Data from three earlier builds (b16a0c7, 18b4f65 and ef39169), each with 100 random games, killed and
  opened by this one. Histories, offers and uploaded bytes were the same, and play and thinning went on.
- 1,000,000 thinned ids on one account. Uploads then got `too_many_ids`, and a repeat, an offer, a
  restore and a slot's deletion each took under 10 ms. Deleting that account held up no other player.
- Uploading while 9,000 of the player's files are being cleared or thinned, and while another player
  uploads on 64 connections to a slot of the largest rows.
- A 16 MiB upload that takes 90 s, and a download of 83 s whose slot is deleted meanwhile.
- An upload that's over the quota and would have made room, which left the slot as it was.
- The largest conflict with quotes or control characters in every name (117 MB, in 2 s).
- Ranges and `If-None-Match` from a device that can or can't open the save, HEAD, and a slot's deletion
  under a used idempotency key.
- Names that look alike or differ in case, an admin who demotes themselves, `ADMIN_NAME` set to a
  player's name, a restore whose staff member has left, and forging a line in the log.
- A second server on the same data, which refuses to start, and data that's reached through a link.

I didn't try a full disk, or backups.
