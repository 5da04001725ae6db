# Notes

## Open questions
- **May a player delete a whole slot?** Taken as no, since an older version could then delete newer
  progress. But leading saves count toward the quota, so 64 slots with a 16 MiB save in each leave an
  account unable to save for good. The alternative is a route that deletes a slot, for a device that
  can open all of its live saves.
- **What should a device be told if it's too new for every live save?** It gets `update`, which won't
  help it. The alternative is a new action such as `too_new`, which every game would have to know.
- **May a player's name be in the log?** The audit log has it for each restore and change of staff,
  and a name may be an email address. The alternative is to log the player's id.
- **May a different save take a deleted save's id?** Taken as no, since a choice or a parent that
  named the old save would then mean the new one. So a game can't rotate ids such as `auto-1`. To
  bound what's remembered, an account can't upload once it has deleted 1,000,000 saves. Ids that
  were deleted before this rule came in aren't remembered.
- **May an older version's save win by itself if it's ahead in every counter?** Taken as no. The
  older version can't count what a newer season added, so the player is asked. "Older" means a lower
  format, or the same format without one of the other save's packs.
- **Can a progress counter go down?** Taken as: higher is always better, so a game shouldn't send
  gold or health. If one does fall along a branch, the player is asked which save to keep. But if
  its parent already had a child, the save starts a branch of its own, and a parent that has all of
  its progress then wins without asking. To ask there too, saves would have to keep their ancestry.
- **Are achievements separate from counters?** Taken as no. Each achievement is a counter of its
  own, such as `"dragon_slain": 1`.
- **How long are earlier saves kept?** The spec doesn't say, so the server never drops one. A game
  that nears the player's quota has to delete some.

## What must always hold
1. My device is never offered a save that needs a format or a pack that it lacks.
2. A branch is chosen for me only if it equals or exceeds the other in every progress measure.
3. Playing on an older version of the game never overwrites my newer progress.
4. When I have to choose, I'm told all that each choice loses, and I give up no progress beyond
   what I was shown.
5. A save that the server accepted stays as I sent it until I delete it, so support can restore it.
6. No other player can see or change my saves, and only support staff can restore one.

## Other rules
- A counter that a save doesn't have counts as 0.
- If two saves tie in every counter, the one from the newer version wins, and then the one that
  arrived later. Devices' clocks play no part.
- A save that arrives behind one on another branch is kept in the history, but isn't offered to a
  device that can open the other. That includes a new game, so starting over takes a new slot.
- A save whose parent was never uploaded, or has been deleted, is refused. The device can upload the
  parent first, or send the save with no parent, and it's then compared like any other branch.
- A choice sets aside each live save that the device can open and that the kept one doesn't replace.
  That can include one that isn't shown, since another choice has replaced it. `loses` covers it too.
- A choice lasts until the branch that was given up is played further. Its new save is then compared
  afresh.
- After a choice or a restore, an older version that's left with no save gets the kept save's last
  ancestor for that version. It doesn't if the kept save is behind that ancestor, if that or a later
  version's last ancestor has been deleted, or if the slot is full.
- A restore is a new save with the old one's bytes. It sets aside every other branch, in any format.
  The player can see its reason and the staff member's id. It goes through even if the player is at
  their quota.
- After a restore, a save that doesn't descend from it never wins over the restored branch by
  itself. If it's ahead, the player is asked.
- Each version of the game that a slot has passed through keeps one live save, until that's deleted.
  Once a slot's live saves are at their limit, an upload that would add one is refused.
- A slot's leading saves can't be deleted, so a slot lasts as long as its account.
- A deleted save can be sent again under its id, unless it was a restore. It gets a new number, and
  can be a parent or be restored, but changes no offer.
- Staff see what's known about a save, but can't download it.
- A player's name may be an email address, but nothing confirms that it's theirs. So support can
  help them, and the admin can't appoint them.
- A choice is also refused as `stale` if the live saves that its device can open change while it's
  being handled.
- A write that repeats an `idempotency-key` isn't done again. A choice then gets the current offer,
  and a restore whose reply was over 2,000 bytes gets 409 `already_done`. An upload ignores the key,
  since its id does that job.
- The last admin may delete their account. A new one then needs a different `ADMIN_NAME`.
