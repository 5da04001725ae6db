# Notes

## Open questions
- **May an older version's save win by itself if it's ahead in every counter?** Taken as no. The
  older version can't count what a newer season added, so the player is asked. "Older" means a lower
  format, or the same format without one of the other save's packs.
- **Can a progress counter go down?** Taken as: higher is always better, so a game shouldn't send
  gold or health. If one does fall along a branch, the player is asked which save to keep.
- **Are achievements separate from counters?** Taken as no. Each achievement is a counter of its
  own, such as `"dragon_slain": 1`.
- **How long are earlier saves kept?** The spec doesn't say, so the server never drops one. A game
  that nears the player's quota has to delete some.

## What must always hold
1. My device is never offered a save that needs a format or a pack that it lacks.
2. A branch is chosen for me only if it equals or exceeds the other in every progress measure.
3. Playing on an older version of the game never overwrites my newer progress.
4. When I have to choose, I'm told all that each choice loses, and I give up only what I was shown.
5. A save that the server accepted stays as I sent it until I delete it, so support can restore it.
6. No other player can see or change my saves, and only support staff can restore one.
