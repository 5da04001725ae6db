# Save Files Across Seasons
An HTTP store for saved games that are played on several devices, whose updates arrive on different days. It gives each device the best save that it can open, asks the player when branches really conflict, lets support staff restore an earlier save, and thins old saves by the player's rule. NOTES.md has its rules and open questions.

## Running it

    stet build
    ADMIN_NAME=admin ADMIN_PASSWORD='choose a long one' tmp/main

It listens on `HOST` and `PORT` (127.0.0.1:8080), and keeps its data in the folder `DATA` (data/). In another shell, sign up, and save on a phone that has the winter update and on a console that doesn't:

    api=127.0.0.1:8080
    token() { curl -s $api/$1 --json "$2" | sed 's/.*"token":"\([^"]*\)".*/\1/'; }
    ann="Authorization: Bearer $(token join '{"name":"ann","password":"a long password"}')"
    save() { curl -X PUT $api/slots/main/saves/$1 -H "$ann" --json "$2"; }

    save a '{"device":"console","format":1,"packs":[],"progress":{"level":1},"data":"b25l"}'
    save b '{"parent":"a","device":"phone","format":2,"packs":["winter"],"progress":{"level":1,"snowmen":3},"data":"dHdv"}'
    save c '{"parent":"a","device":"console","format":1,"packs":[],"progress":{"level":4},"data":"dGhyZWU="}'

The console is told to play c. The phone is asked to choose between b and c, and keeps b:

    curl "$api/slots/main/offer?format=1" -H "$ann"
    curl "$api/slots/main/offer?format=2&pack=winter" -H "$ann"
    curl "$api/slots/main/choice?format=2&pack=winter" -H "$ann" --json '{"keep":"b","give_up":["c"]}'
    curl "$api/slots/main/saves/b/data?format=2&pack=winter" -H "$ann"

Ann regrets that, so support restores c:

    staff="Authorization: Bearer $(token login '{"name":"admin","password":"choose a long one"}')"
    curl $api/support/players/ann/slots/main/saves -H "$staff"
    curl $api/support/players/ann/slots/main/restore -H "$staff" --json '{"save":"c","saves_made":3,"reason":"Chose the wrong save"}'

To stay under her quota, Ann has the server keep her last 20 saves, and one in 50 of her last 2,000:

    curl -X PUT $api/slots/main/retention -H "$ann" --json '{"recent":20,"every":50,"checkpoints":40}'

The log goes to standard error. It has each restore, appointment and dismissal, with the accounts' ids and never their names.

## Routes
A *slot* is one saved game, and is made by its first save. DEVICE is what's installed, as in `format=3&oldest_format=2&pack=autumn&pack=winter`. Without `oldest_format`, the device reads every older format.

| Route | What it does |
|-|-|
| `POST /join`, `/login`, `/logout`, `DELETE /me` | Accounts. Deleting one deletes its saves |
| `PUT /slots/:slot/saves/:id` | Stores a save, whose `data` is base64. The device chooses the id, which no other save in the slot may ever have had. Sending the same save again gets 200 in place of 201 |
| `GET /slots/:slot/offer?DEVICE` | Says what to load |
| `GET /slots/:slot/saves/:id/data?DEVICE` | A save's bytes |
| `POST /slots/:slot/choice?DEVICE` | Settles a conflict, and returns the new offer. `keep` and `give_up` have to name exactly its choices |
| `GET /slots`, `GET /slots/:slot/saves` | The slots, and one's history, newest first. For more, pass `next` as `from`. `live` lists the saves that some device may be offered, and `retention` is the slot's rule or null |
| `DELETE /slots/:slot/saves/:id` | Deletes a save that has been replaced or set aside |
| `DELETE /slots/:slot?DEVICE&saves_made=N` | Deletes a slot with all of its saves. `saves_made` has to match the history, and the device can't be older than a live save |
| `PUT` or `DELETE /slots/:slot/retention` | Sets or removes the slot's rule, which needs `recent` from 1 to 1,000, `every` from 1 to 10,000 and `checkpoints` from 0 to 1,000 |
| `PUT` or `DELETE /slots/:slot/saves/:id/pin` | Pins or unpins a save. A pin stops thinning, and not deletion |
| `GET /support/players/:name/slots`, `…/:slot/saves` | The same lists, for staff |
| `POST /support/players/:name/slots/:slot/restore` | Restores a save. `saves_made` has to match the history |
| `PUT` or `DELETE /support/staff/:name` | The admin appoints or dismisses support staff |

An offer's `action` is `play` with a `save`, `choose` with `choices`, `new_game` if the slot has no live save, `too_new` if every live save's format is below the device's `oldest_format`, or else `update` if the device can open none of them. Its `out_of_reach` describes the leading saves that this device can't open, so the game can warn before the player starts another branch. Each choice has its `save`, and what it `loses`: the `progress` counters that would fall, a `newer_format`, `packs`, `later_play` on its own branch, or a `support_restore`.

An error is `{"error": code, "message": …}`. With 409, the codes are `id_taken`, `unknown_parent`, `cannot_open`, `stale`, `still_needed`, `too_many_saves`, `too_many_ids`, `too_many_branches` and, for a repeated `idempotency-key`, `key_reused` and `already_done`. An upload that would pass the player's 1 GiB gets 403 `over_quota`.

A save may have 16 MiB, 256 packs and 1,000 counters. A player may upload 10,000 saves and 1 GiB, and then has to delete or thin some, up to 1,000,000 in all. A deleted slot's saves stop counting within a minute. A slot may have 100 live saves, with 2,000 different counters among them. A slot's name or a save's id is up to 64 letters, digits, hyphens and underscores, and other names are up to 64 bytes. An upload's body may take 48 MiB (50,331,648 bytes), which is room for any save, even with each `/` written as `\/`. A larger one gets 413 `too_large`. A request's address and headers may take 64 KiB, which is room for any save's packs.

## Falling back
A choice or a restore can leave an older version with no live save. That version then gets the kept save's last ancestor for it, however often the version has changed since, and whatever became of other versions' ancestors. They come back nearest first. One stays out if it was itself deleted or thinned, if the kept save doesn't replace it, or if the slot has no room for it or its counters. After a choice, but not a restore, it also stays out if any device would then be asked to choose between it and another save, or if a device that has already chosen could be asked that after a further choice. Its version may then be told `update`.

**A save that was deleted under an earlier release may still stand in the way.** The server then kept no trace of where it came from, so the ancestors beyond it don't come back.

## Making room
Each version of the game leaves a live save behind, so a long game reaches 100. When an upload would be the 101st, it gets 201, and the lowest-numbered save that can go stops being live in the same step. That may be the upload itself, which is then in the history without being live. A device that could open only that one is then told `update` or `too_new`. The save isn't deleted or `set_aside`. It stays in the history with its other reasons to be kept, and under a rule it's thinned if it has none.

An upload that adds no live save makes no room, and nor does a choice or a restore. The 2,000 counters are counted among the saves that would be live afterwards, and an upload that would pass them gets `too_many_branches`.

**Making room never costs progress,** so a save can't go in these two cases:
- No save that would be live replaces it, as when it's one side of a conflict, or from a newer version than the rest.
- A device that can open it would be left only with saves that are each behind it in some counter.

If no save can go, the upload gets `too_many_branches`, and changes nothing. The player then has to choose, or the game has to delete a live save that has been replaced.

## Thinning
Each save in a history has a `kept_for`, which lists all of these that apply, in this order:

| Reason | The save |
|-|-|
| `live` | Is live |
| `recent` | Has a number above `saves_made` minus the rule's `recent` |
| `checkpoint` | Has a number that's a multiple of `every`, and is above `saves_made` minus `every` times `checkpoints` |
| `before_update` | Has had a child with another format or other packs |
| `set_aside` | Has been taken out of `live` by a choice or a restore |
| `restore` | Is a restore |
| `pinned` | Is pinned |

A *retry* is a deleted save that's sent again. For `recent` and `checkpoint` only, each save's number is reduced by the retries up to and including it, and `saves_made` by all of them, so a retry pushes no other save out. A retry is never a checkpoint. Only retries since the slot was last deleted count, and not those from before the server counted them. Replies show the numbers unreduced.

Without a rule, `recent` and `checkpoint` don't apply, and nothing is thinned. Under one, a save whose `kept_for` is empty is thinned within a minute. It then leaves the history and the quota for good. It still serves as a parent, and sending it again gets 200 with its old number.

Saves that were stored before there was thinning have these reasons as far as their history shows them. **They may lack `set_aside`,** so pin any that support may need before you set a rule. They also lack `before_update` if every save from after that update had been deleted by then.

## What's proved, and what's tested
A save is *live* if some device may be offered it, and its *needs* are its format and packs. One save *replaces* another if it has all of its progress, isn't from an older version, undoes no restore, and either arrived later or is ahead on a different branch. Coming from a newer version or a later restore counts as being ahead.

### Proved of offers and downloads
These hold for any slot and any device, up to the writing of the JSON.
- A device has the format and the packs of every save that it's offered, and gets an offer whenever it can open a live save.
- A device that's offered nothing is told `new_game`, `too_new` or `update` just as Routes says.
- A save is chosen automatically only if it equals or exceeds, in every counter, each live save that the device can open. It isn't from an older version than any of those, and undoes no restore that one of them comes from.
- The player is asked only if none of the choices replaces another. For each live save that the device can open, one of the choices has all of its progress.
- `loses` lists exactly what a choice lacks and its *rivals* have. Those are the live saves that the device can open and that this choice doesn't replace, whether or not they're shown.
- `out_of_reach` has only live saves that the device can't open, and has each of those that no other replaces. All of a live save's progress is in a save that the device can open, or in one that's listed there.
- A download sends only the file of the caller's save that was named, and only if the device has its format and packs. The check lets every such device through.
- No other player's saves make a difference to an offer or a download, or to its refusal. That says nothing of timing.

### Proved of every change
These hold for every route and job, including those that are added later. A background job counts as the player that it works for.

**Who can change what**
- A slot's live saves change only by an upload, a restore, or its player's choice or deletion. Only an upload or a restore adds to its history.
- Only its player uploads to a slot, deletes it, sets or removes its rule, or pins or unpins a save.
- Only staff restore. Beyond that, they can only give another player's saves reasons to be kept, and have the slot looked at for thinning.
- A save in the history is never overwritten, and only its player's deletion or thinning removes it. Each live save is in the history, with the same needs and counters.

**Uploads**
- After the upload of a new save, it and each one that was live have all of their progress in a live save. That one opens on the same devices, unless it stands in for a save that made room.
- Just after that upload, no device is told to play a save that's behind a live one that it could open just before. This covers one upload at a time, so a device whose save made room may later be told to play one that's behind it.
- A slot never has more than 100 live saves. Only the lowest-numbered save that can go makes room, and only for an upload that would otherwise be the 101st.
- Sending a deleted save again, even one that went with its slot, leaves the live saves as they were, and changes no other save's being `recent` or a `checkpoint`. Each such save is counted as a retry, and no other is.

**Choices and restores**
- A choice names exactly the saves in a device's conflict, and the kept save then replaces every other live one that the device can open.
- A choice sets aside only the kept save's rivals, so never a save that the device can't open, and no progress beyond what's in the saves that it names.
- A restore has an earlier save's bytes, needs and counters, and replaces every save that it leaves live.
- A branch from before a restore never wins by itself over that restore or its descendants, even through a parent that was thinned.
- Each save that a choice or a restore takes out of `live` is `set_aside`, and keeps that reason for as long as it's in the history.

Both can also make earlier saves live again, for older versions. Which ones they bring back is only tested, so **it isn't proved that a choice lasts on one device when another chooses, or that an older version keeps a save.**

**Deleting and thinning**
- After one save is deleted, each save that was live still has all of its progress in a live save, though that may need a newer version.
- Deleting a slot takes all of its saves at once. They can't be restored, and a new game there is numbered after them.
- The id of a save that was deleted, alone or with its slot, is only given to a save with the same hash. What goes into that hash is only tested.
- A save is thinned only if its slot has a rule, and at that moment it isn't live, recent, a checkpoint, a restore, pinned or set aside.
- Thinning leaves the live saves as they were, so it changes no offer at the time.
- A thinned save's id is reserved, and nothing is stored under it until its slot is deleted.

### Proved of today's routes
- An upload that's stored has the parent, needs and counters that were sent. A slot is too full for it only in the cases under Making room, and is then left as it was.
- A choice is settled for the device and the saves in its request. The check behind `stale` passes every choice that names exactly the conflict that it's given, unless the saves that the device can open have changed meanwhile.
- Deleting a save removes only the one that was named.
- Deleting a slot removes only the one that was named, only if `saves_made` matches, and only if the device is older than none of the live saves. The same `saves_made` never deletes a slot twice, and a refusal changes nothing.
- A deleted slot's rule goes with it, and its thinned saves stop being parents. The job that clears up afterwards removes only saves that went with their slot.
- Offers are never worked out inside a write, which other players' writes would have to wait for.

### What the proofs take on trust
- The server library, for sign-in, roles, files and the store.
- The game's counters and list of packs, since the saves are opaque.
- Data from an earlier build. Nothing checks that its live saves are in the history, or that its saves are numbered soundly, which restores and deleting a slot rely on. Both are proved of a new store, and kept by every change.

### Checked on every change, and not proved
- A slot is removed only by its player's deletion or with its account, and that deletion is remembered for as long as the account.
- A save isn't thinned while the history shows that it came before an update.

### Only tested
Everything else is only tested, including:
- **Uploads:** that a file has the bytes that were sent, telling a repeat from a different save, numbering branches (which `later_play` and *replaces* rely on), counting a slot's counters, the other limits, that a save that made room isn't `set_aside`, and that the rest of a refused upload is undone.
- **Support:** that a restore is of the player and the save that staff named, that it checks `saves_made`, and that only the admin appoints staff.
- **Thinning:** that a pin reaches the save that was named, that `before_update` outlasts the child, that a retry leaves other saves' `before_update` and pins, that thinning changes no later offer or branch, and that it happens at all.
- **The minute** for thinning, and for a deleted slot's saves to stop counting. It's tested for one slot at a time, and several of the largest slots, thinned at once, take longer.
- **Replies:** JSON, `missing_packs`, `kept_for`, the reply to a choice or to a thinned save that's sent again, which refusal a slot's deletion gets, that lists leave out a deleted slot and its saves, and that lists and writes reveal nothing of another player.
- **The server:** that it accepts a valid upload, choice, deletion or restore, logging out, what the log has, races, and surviving crashes and disk faults.

Generated play on six devices is compared with a plain model, as are uploads to a full slot and the ancestors that choices and restores bring back, and a thinned slot with a twin that has no rule. Scripts send the built server its largest save, its longest request, its largest conflict and its slowest one, and make room among its largest rows. They also free a full quota by deleting a slot and by thinning one, and fall back across one, and slow/quota.sh does those three with 10,000 saves that have the most packs and counters.
