# Reviews

## 2027-01-09, of c76f241
Three bugs, each seen on the built server. None loses a save's bytes. Saves below have format 1, no
packs and no parent unless it says otherwise.

### 1. A choice on one device undoes a choice on another, and the two can ask forever
Upload these to one slot:

| Id | Parent | Packs | Progress |
|-|-|-|-|
| `x` | | | `sword` 1 |
| `y` | | | `shield` 1 |
| `x2` | `x` | `autumn` | `sword` 2 |
| `y2` | `y` | `winter` | `shield` 2 |

The console (`format=1&pack=autumn`) is asked, and sends `{"keep":"x2","give_up":["y"]}`. The phone
(`format=1&pack=winter`) is asked, and sends `{"keep":"y2","give_up":["x"]}`. Both get 200. Nothing
more is uploaded.

- **Right:** the console is told to play `x2`, and the phone `y2`. NOTES.md says that "a choice lasts
  until the branch that was given up is played further". Its rule on falling back to an ancestor
  meets that one here, but no owner wants a conflict that can't be settled.
- **Seen:** `y` is live again, and the console is asked to choose between `x2` and `y`. The same
  answer brings `x` back, and the phone is asked again. It was the same for all four rounds that I
  tried. A device with no packs is told to play `x`, `y`, `x`, `y`… in turn. Random play also brought
  back saves that had been given up, by a later choice.

### 2. A restore or a choice can leave an older version with no save, though its ancestor is there
Upload a line, with `level` 1 to 5: `a`, `b` (format 2), `c` (format 2, `winter`), `d` (format 2) and
`e` (format 2, `winter`). Delete `b`, which isn't live. `format=1` is told to play `a`. Support then
restores `e`.

- **Right:** `format=1` is still told to play `a`, as it is when `b` isn't deleted. NOTES.md gives an
  older version the kept save's last ancestor for it, unless "that or a later version's last ancestor"
  has gone. The last ancestor with `b`'s format and packs is `d`, which is still there.
- **Seen:** `a` stops being live, and `format=1` is told `update`. It's also told `update` if, in
  place of the restore, `z` (parent `a`, `level` 1, `z` 1) is uploaded, and a choice keeps `e` over it.
- **It also happens with nothing deleted.** After `a`, upload a line of 101 saves in format 2, with
  rising levels, that have `winter` and no packs by turns. Restore the last. Just two saves are then
  live, and `format=1` is told `update`. With a line of 100, it's told to play `a`.

### 3. Thinning takes over a minute when several players thin large slots at once
Each player uploads 10,000 saves to a slot, each with the same 256 packs and 1,000 counters, whose
names have 64 bytes. They all then set `{"recent":1,"every":1,"checkpoints":0}`.

- **Right:** each history is down to one save within a minute, as README.md and NOTES.md say. These
  players are at their quota, and are waiting to save.
- **Seen:** on four cores, it took 63 s for each of four players, and 110 s for each of six. Another
  player's small slot was still thinned within a second.

### For the owner to decide
Each of these follows README.md or NOTES.md, but could hurt a player. `wN` is as in TICKET.md, but
with `level` 10N + 10.

1. **A slot can fill up with no way out but deleting it.** Play in a line for 100 seasons, where each
   save has only its own season's pack. The 101st gets `too_many_branches`. Deleting any of the 100
   gets `still_needed`, and a device that has only the current pack is never offered a choice. It's
   the same if each season has a new format and drops the last one's counter, and the device reads
   only its own format. README.md's two remedies are both closed to such a player.
2. **One save from an old device blocks every later update** (the open question in NOTES.md). After
   `w0` to `w99`, upload `x` (parent `w0`, `level` 11). `w100` gets 409, where the ticket says 201.
   Deleting the oldest live save, as README.md suggests, lets just one through, and `w101` gets 409
   in turn. Only deleting `x` ended it, and the error doesn't name `x`. Also, once `w0` has made room,
   a device with no packs can't store even a new game in that slot.
3. **A device whose save made room can later be sent back.** After `w0` to `w101`, delete `w50` and
   upload that `x`. A device with `p1`, which had `w1` at level 20, is told to play `x` at level 11.
   Only `out_of_reach` warns it.
4. **A late retry can change a later offer.** Upload `a` (`level` 5) and its child `b` (`level` 3),
   keep `a`, and delete `b`. Another child `c` (`level` 4) then makes the player choose. But if `b` is
   sent again first, they're told to play `a`, and their latest play is passed over without asking.
5. **A rule can be left where its player can't see or remove it.** Delete a slot, send one of its
   saves again, set a rule, and delete that save. The history and `DELETE …/retention` both get 404,
   and NOTES.md says that the rule applies to the next game there.
6. **Sending a save again doesn't mend its damaged file.** With the file cut short, a download rightly
   gets 503. The same upload then gets 200, which tells the device that its copy is safe, and the
   download still gets 503.

### Also tried, with nothing found
- Odd text in packs, counters and players' names, malformed JSON, base64 and queries, the largest
  numbers, a device with 5,000 packs, another list's cursor, and repeated idempotency keys.
- Strangers and players on the staff's routes, and names in the log.
- A repeat and a restore at a full quota, a restore whose original is deleted, a file with one byte
  changed, and deleting an account while its slots are being thinned and cleared.
- Eight callers who uploaded, chose, pinned, restored and deleted slots under a rule, through twelve
  kills. No pinned or live save was lost, no number was given twice, and all kept bytes were right.
- 3,000 random games on 20 kinds of device, checking offers, histories and `kept_for`. They found only
  bug 1.
- Making room, choosing and restoring among 100 of the largest rows (under 0.4 s each), the largest
  conflict's offer (1.1 s, while others' uploads took under 70 ms), and rules on 5,000 slots.

I didn't try 1,000,000 deleted ids, or data from an earlier build.
