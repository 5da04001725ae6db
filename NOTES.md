# Notes
README.md defines the terms that are used here.

## What must always hold
1. My device is never offered a save that needs a format or a pack that it lacks.
2. A branch is chosen for me only if it equals or exceeds the other in every progress measure.
3. Playing on an older version of the game never overwrites my newer progress.
4. When I have to choose, I'm told all that each choice loses, and I give up no progress beyond
   what I was shown.
5. Once I've chosen on a device, it isn't asked again until something is uploaded, restored or
   deleted, or my kept save is set aside. This comes before giving an older version its ancestor.
6. A save that the server accepted stays as I sent it, so support can restore it, until I delete it
   or its slot, or it's thinned. It's only thinned under a rule that I set, and never while it has a
   reason to be kept, however late it gained that reason.
7. Thinning never changes what any of my devices is offered, then or later. The one exception is
   that an older version can't fall back on an ancestor that was already thinned, which counts there
   as deleted.
8. A slot is only deleted by its player, never from a version that's older than one of its live
   saves, and never with a save that arrived after the history that they saw.
9. No retry takes away another save's reason to be kept. However late a retry comes, or a deletion
   comes again, it doesn't change what a game that I've started since is offered.
10. A slot never has more than 100 live saves. Room is only made when it's needed, and an upload is
    refused for being the 101st only if no save can go. Rules 2 to 4 come before making room.
11. An upload that's refused leaves my slot as it was.
12. No other player can see or change my saves, and only support staff can restore one.
13. The log never has my name. Slot names and save ids are the game's labels, and are logged as they
    were sent, whatever they say.

## Other rules
### Offers and choices
- If two saves tie in every counter and are from the same version, the one that arrived later wins.
  If one is from a newer version, it wins, unless the other came after it on the same branch, and
  then the player is asked. Devices' clocks play no part.
- A new game is compared like any other branch, so it isn't offered to a device that can open a save
  that's ahead of it. Starting over takes a new slot, or deleting this one.
- A branch that was given up is compared afresh once it's played further.
- A choice is also refused as `stale` if the live saves that its device can open change while it's
  being handled. If other saves are uploaded or deleted meanwhile, its ancestors may be picked as if
  it had come first.

### Deleting and thinning
- A slot's deletion is refused with 400 for a bad query, 404 if the slot has no saves, `stale` or
  `cannot_open`, whichever comes first. Being too new for a save is no obstacle.
- A slot that has no saves isn't listed, and its history is 404. One that has only retries is listed.
- A deleted slot's saves, thinned or not, are deleted saves like any others. They count toward the
  player's 1,000,000 within a minute. A crash neither brings them back nor stops thinning.
- Ids that were deleted before the server reserved them aren't remembered.
- A retry can be a parent or be restored. It starts afresh, without its old reasons to be kept or its
  pin, and still counts as deleted for falling back. A deleted restore can't be retried.
- A save that's due to be thinned is in the history until then, and can still be pinned or restored.
- A thinned save's child gets the branch that it would have got anyway. The parent stays thinned,
  even if that child is from another version.
- A repeat gets 200 even if its player is at a limit.

### Support and accounts
- A restore goes through even if the player is at their quota. They can see its reason and the staff
  member's id.
- An older version's save that's live both before a restore and after it isn't `set_aside` by it.
- Staff see what's known about a save, but can't download it.
- A restore, an appointment or a dismissal that succeeds is logged, with who did it and to whom, both
  by id, and a restore with its slot.
- A player's name may be an email address, but nothing confirms that it's theirs. So support can
  help them, and the admin can't appoint them.
- The last admin may delete their account. A new one then needs a different `ADMIN_NAME`.

### Idempotency keys
- A write that's sent again under its `idempotency-key` isn't done again. A choice then gets the
  current offer, and a restore whose reply was over 2,000 bytes gets 409 `already_done`. An upload
  ignores the key, since its id does that job.
