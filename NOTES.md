# Notes

## What must always hold
1. My device is never offered a save that needs a format or a pack that it lacks.
2. A branch is chosen for me only if it equals or exceeds the other in every progress measure.
3. Playing on an older version of the game never overwrites my newer progress.
4. When I have to choose, I'm told all that each choice loses, and I give up no progress beyond
   what I was shown.
5. A save that the server accepted stays as I sent it until I delete it or its slot, or it's
   thinned, so support can restore it.
6. No other player can see or change my saves, and only support staff can restore one.
7. A slot is only deleted by its player, never from a version that's older than one of its live
   saves, and never with a save that arrived after the history that they saw.
8. No late retry, of a deletion or of a deleted save, changes what a game that I've started since is
   offered.
9. The log never has my name. Slot names and save ids are the game's labels, and are logged as they
   were sent, whatever they say.
10. A save is only thinned under a rule that I set, and never while it has a reason to be kept,
    however late it gained that reason.
11. Thinning never changes what any of my devices is offered, then or later. The one exception is
    that an older version can't fall back on an ancestor that was already thinned, which counts there
    as deleted.
12. A slot never has more than 100 live saves, and room is only made when it's needed.
13. An upload that's refused leaves my slot as it was.
14. Sending a deleted save again never takes away another save's reason to be kept.
15. An upload is refused for being the 101st live save only if no save can go.
16. Once I've chosen on a device, it isn't asked again until something is uploaded, restored or
    deleted, or my kept save is set aside. This comes before giving an older version its ancestor.

## Other rules
- A counter that a save doesn't have counts as 0. Each achievement is a counter of its own, such as
  `"dragon_slain": 1`.
- A higher counter is always better, so a game shouldn't send gold or health. If one does fall along
  a branch, the player is asked which save to keep. But if its parent already had a child, the save
  starts a branch of its own, and a parent that has all of its progress then wins without asking.
- An older version's save never wins by itself, even if it's ahead in every counter, so the player
  is asked. "Older" means a lower format, or the same format without one of the other save's packs.
- A device is told `too_new` if the slot has live saves, and every one has a format below its
  `oldest_format`. Any other device that can open none of them is told `update`.
- If two saves tie in every counter and are from the same version, the one that arrived later wins.
  If one is from a newer version, it wins, unless the other came after it on the same branch, and
  then the player is asked. Devices' clocks play no part.
- A save that arrives behind one on another branch is kept in the history, but isn't offered to a
  device that can open the other. That includes a new game, so starting over takes a new slot, or
  deleting this one.
- A save whose parent was never uploaded, or has been deleted, is refused. The device can upload the
  parent first, or send the save with no parent, and it's then compared like any other branch.
- A choice sets aside each live save that the device can open and that the kept one doesn't replace.
  That can include one that isn't shown, since another choice has replaced it. `loses` covers it too.
- A choice lasts until the branch that was given up is played further. Its new save is then compared
  afresh.
- Only a version's last ancestor can come back after a choice or a restore. If that one can't, no
  earlier one with the same format and packs takes its place. A deleted ancestor stays deleted for
  this, even if it's sent again.
- A restore is a new save with the old one's bytes. It sets aside every other branch, in any format.
  The player can see its reason and the staff member's id. It goes through even if the player is at
  their quota.
- After a restore, a save that doesn't descend from it never wins over the restored branch by
  itself. If it's ahead, the player is asked.
- Each version of the game that a slot has passed through keeps one live save, until that's deleted
  or makes room for an upload that would be the 101st. The lowest-numbered save that can go does so,
  which may be that upload. It stays in the history without being `set_aside`.
- A save can go only if one that's live afterwards replaces it, and each device that can open it is
  left with a save that equals or exceeds it in every counter, or with none. Rules 2 to 4 come before
  making room.
- The 2,000 counters are counted among the saves that would be live after an upload. They play no part
  in which save goes, and no room is made just for them, or by a choice or a restore.
- The server drops a save by itself only under its slot's retention rule. One that has no reason to be
  kept is then thinned within a minute, even across a crash. Until then it's in the history, and can
  still be pinned or restored.
- A thinned save leaves the history and the player's quota, and counts toward the 1,000,000 below. No
  other save can take its id, and sending it again gets 200 with its old number, even at a limit.
- A thinned save still serves as a parent, and its child gets the branch and the standing against a
  restore that it would have got anyway. It stays thinned even if that child is from another version.
- A save stays `before_update` after that child has been deleted or thinned.
- An older version's save that's live both before a restore and after it isn't `set_aside` by it.
- A pin stops thinning, and not deletion. It goes when its save is deleted.
- Deleting a slot removes its rule and pins, and its thinned saves become deleted saves. Deleting its
  last save by itself leaves the rule for the next game there.
- A slot's leading saves can only be deleted with the whole slot. That's refused with 400 for a bad
  query, 404 if the slot has no saves, `stale` unless `saves_made` matches its history, or
  `cannot_open` if the device is older than a live save, whichever comes first. Being too new for a
  save is no obstacle.
- A deleted slot's saves are all gone at once, even across a crash, and are deleted saves like any
  others. Within a minute they stop counting toward the player's quota, and count toward the
  1,000,000 below. A new game in that slot is numbered on from the old `saves_made`.
- A slot that has no saves isn't listed, and its history is 404. One whose only saves were sent again
  after it was deleted is listed, has no live save, and offers `new_game`.
- No other save can take a deleted save's id, so a game can't rotate ids such as `auto-1`. An account
  can't upload once 1,000,000 of its saves have been deleted or thinned. Ids that were deleted before
  this rule came in aren't remembered.
- A deleted save can be sent again under its id, unless it was a restore. It gets a new number, and
  can be a parent or be restored, but changes no offer. It starts afresh, without its old reasons to
  be kept or its pin. It's `recent` for as long as the last save before it that wasn't a retry would
  be, so a backlog of retries can leave a slot with more recent saves than its rule says.
- Staff see what's known about a save, but can't download it.
- A restore, an appointment or a dismissal that succeeds is logged, with who did it and to whom, both
  by id, and a restore with its slot.
- A player's name may be an email address, but nothing confirms that it's theirs. So support can
  help them, and the admin can't appoint them.
- A choice is also refused as `stale` if the live saves that its device can open change while it's
  being handled. If other saves are uploaded or deleted meanwhile, its ancestors may be picked as if
  it had come first.
- A write that repeats an `idempotency-key` isn't done again. A choice then gets the current offer,
  and a restore whose reply was over 2,000 bytes gets 409 `already_done`. An upload ignores the key,
  since its id does that job.
- The last admin may delete their account. A new one then needs a different `ADMIN_NAME`.
