# Save Files Across Seasons
This is an HTTP server that stores saved games for players who have several devices. A game's seasonal updates reach those devices on different days, so a phone may write a save that the console can't open yet, while the player plays on with both.

The server gives each device the best save that it can open. When neither of two saves has all of the other's progress, it asks the player, and says what each choice would lose. Support staff can restore an earlier save, and a player can have old saves cleared away by a rule. The server never looks inside a save, and goes only by what the game says about it.

## Try it
Build the server, and start it with a name and a password for its admin:

    stet build
    ADMIN_NAME=admin ADMIN_PASSWORD='choose a long one' tmp/main

It listens on `HOST` and `PORT` (127.0.0.1:8080), and keeps its data in the folder `DATA` (data/). Its log goes to standard error.

Run the rest in another shell. Ann signs up, and saves `a` on her console. She plays on from it on her phone, which has the winter update, and then on the console, which doesn't:

    api=127.0.0.1:8080
    call() { curl -s -w '\n' "$@"; }
    token() { call $api/$1 --json "$2" | sed 's/.*"token":"\([^"]*\)".*/\1/'; }
    ann="Authorization: Bearer $(token join '{"name":"ann","password":"a long password"}')"
    save() { call -X PUT $api/slots/main/saves/$1 -H "$ann" --json "$2"; }

    save a '{"device":"console","format":1,"packs":[],"progress":{"level":1},"data":"b25l"}'
    save b '{"parent":"a","device":"phone","format":2,"packs":["winter"],"progress":{"level":1,"snowmen":3},"data":"dHdv"}'
    save c '{"parent":"a","device":"console","format":1,"packs":[],"progress":{"level":4},"data":"dGhyZWU="}'

Each device asks what to load. The console can't open `b`, so its reply has `"action":"play"` and the save `c`. The phone can open both, so its reply has `"action":"choose"`, and says that keeping `b` loses three levels and keeping `c` loses three snowmen:

    call "$api/slots/main/offer?format=1" -H "$ann"
    call "$api/slots/main/offer?format=2&pack=winter" -H "$ann"

Ann keeps `b`, and the phone downloads it. The second command prints `two`:

    call "$api/slots/main/choice?format=2&pack=winter" -H "$ann" --json '{"keep":"b","give_up":["c"]}'
    call "$api/slots/main/saves/b/data?format=2&pack=winter" -H "$ann"

She regrets that, so support reads her history and restores `c`:

    staff="Authorization: Bearer $(token login '{"name":"admin","password":"choose a long one"}')"
    call $api/support/players/ann/slots/main/saves -H "$staff"
    call $api/support/players/ann/slots/main/restore -H "$staff" --json '{"save":"c","saves_made":3,"reason":"Chose the wrong save"}'

To stay under her quota, she has the server keep her last 20 saves, and one in 50 of her last 2,000:

    call -X PUT $api/slots/main/retention -H "$ann" --json '{"recent":20,"every":50,"checkpoints":40}'

## Terms
- A *slot* is one saved game, and is made by its first save. Its *history* is the saves that it holds, which are numbered as they arrive. Its `saves_made` is the last number that it has given out.
- A save's *needs* are its format and its content packs, and they stand for the *version* of the game that wrote it. A version is *older* than another if it has a lower format, or has the same format and lacks one of the other's packs.
- A save's *progress* is a set of counters. Higher is always better, so a game shouldn't send gold or health. A missing counter counts as 0, and each achievement is a counter of its own, such as `"dragon_slain": 1`.
- A save's *parent* is the one that the device had loaded. The save continues its parent's *branch*, unless another already has, and then it starts a branch of its own.
- A *restore* is a new save that support makes from an earlier one, with the same bytes.
- One save *replaces* another if it can take its place without the player being asked. It has to have all of the other's progress, be from no older a version, and undo no restore that the other comes from. It also has to have arrived later, or else be ahead on a different branch. Coming from a newer version or a later restore counts as being ahead.
- Two saves are in *conflict* if neither replaces the other.
- A save is *live* if some device may be offered it. It stops being live when a save with the same needs replaces it, so a slot has a live save for each older version too. The *leading* saves are the live ones that no other replaces.
- A player's choice *sets aside* the live saves that they give up, and a restore sets aside every other branch, in any format. Those stay in the history.
- A save is *thinned* when the server clears it away by itself, under a rule that its player has set.
- A *repeat* is an upload of a save that the server still has, or has thinned. It gets 200 and stores nothing, so a device that got no reply can always upload again.
- A *retry* is an upload of a save that was deleted, alone or with its slot. It gets 201 and a new number in the history, but doesn't become live.

## Routes
Apart from joining and logging in, a request needs the header `Authorization: Bearer` with the token that one of those gave. DEVICE says what's installed, as in `format=3&oldest_format=2&pack=autumn&pack=winter`. Without `oldest_format`, the device reads every older format.

| Route | What it does |
|-|-|
| `POST /join`, `/login`, `/logout` | Makes an account, or starts or ends a session. The first two take a `name` and a `password`. |
| `DELETE /me` | Deletes the account and its saves. |
| `PUT /slots/:slot/saves/:id` | Uploads a save. |
| `GET /slots/:slot/offer?DEVICE` | Says what to load. |
| `GET /slots/:slot/saves/:id/data?DEVICE` | Sends a save's bytes. |
| `POST /slots/:slot/choice?DEVICE` | Settles a conflict, and returns the new offer. `keep` and `give_up` have to name exactly its choices. |
| `GET /slots`, `GET /slots/:slot/saves` | Lists the slots, or one's history, newest first. For more, pass `next` as `from`. A history also has the slot's `saves_made`, the ids of its `live` saves, and its `retention` rule or null. |
| `DELETE /slots/:slot/saves/:id` | Deletes a save that isn't live, or that another live one replaces. |
| `DELETE /slots/:slot?DEVICE&saves_made=N` | Deletes a slot with all of its saves. `saves_made` has to match the history, and the device can't be older than a live save. |
| `PUT` or `DELETE /slots/:slot/retention` | Sets or removes the slot's rule for thinning. |
| `PUT` or `DELETE /slots/:slot/saves/:id/pin` | Pins or unpins a save. A pin stops thinning, and not deletion. |
| `GET /support/players/:name/slots`, `…/:slot/saves` | Gives staff the same lists for any player. |
| `POST /support/players/:name/slots/:slot/restore` | Lets staff restore a `save`, for a `reason`. `saves_made` has to match the history. |
| `PUT` or `DELETE /support/staff/:name` | Lets the admin appoint or dismiss support staff. |

### An upload
The device chooses the save's id, which no other save in the slot may ever have had. The body is JSON, and needs every field but `parent`.

| Field | What it holds |
|-|-|
| `parent` | The id of the save that the device had loaded. A new game leaves it out, or sends null. |
| `device` | A name for people to read, such as "Living room console". |
| `format` | The version of the save format, as a whole number from 0 up. |
| `packs` | The names of the content packs that the save needs. The list may be empty. |
| `progress` | An object that gives each counter's value, as a whole number from 0 up. |
| `data` | The save's bytes, in base64. |

A new save gets 201. The reply describes it, and adds its `number`, `branch`, `size`, `sha256` and `saved_at`.

### An offer
| `action` | What it means |
|-|-|
| `play` | The device should load the offer's `save`. |
| `choose` | The player has to keep one of the offer's `choices`. |
| `new_game` | The slot has no live save. |
| `too_new` | Every live save's format is below the device's `oldest_format`. |
| `update` | The device can open no live save, for any other reason. |

Each choice has its `save`, and what it `loses`: the `progress` counters that would fall, a `newer_format`, `packs`, `later_play` on its own branch, or a `support_restore`. An offer's `out_of_reach` describes the leading saves that this device can't open, so the game can warn before the player starts another branch.

### Errors
An error is `{"error": code, "message": …}`. These codes come with 409, as do those under Limits:

| Code | What it means |
|-|-|
| `id_taken` | A different save has that id, or had it. |
| `unknown_parent` | The parent was never uploaded, or has been deleted. The device can upload it first, or send the save with no parent, to be compared like any other branch. |
| `cannot_open` | The device can't open the save that it asked for, or is older than a live save in the slot that it's deleting. |
| `stale` | The conflict or the history isn't as the request says, so the caller has to read it again. |
| `still_needed` | The save is live, and no other replaces it. |
| `key_reused`, `already_done` | The request's `idempotency-key` was used for a different request, or for one whose reply wasn't kept. |

### Limits
| What | At most | Beyond that |
|-|-|-|
| A save's bytes | 16 MiB | 400 |
| A save's packs | 256 | 400 |
| A save's counters | 1,000 | 400 |
| The name of a pack, a counter or a device | 64 bytes | 400 |
| A slot's name or a save's id | 64 letters, digits, hyphens and underscores | 404, in a path |
| An upload's body | 48 MiB (50,331,648 bytes) | 413 `too_large` |
| A request's address and headers | 64 KiB | 414 or 431 |
| A player's saves | 10,000 | 409 `too_many_saves` |
| A player's bytes | 1 GiB | 403 `over_quota` |
| A player's deleted and thinned saves | 1,000,000 | 409 `too_many_ids` |
| A slot's live saves | 100 | 409 `too_many_branches`, if no room can be made |
| The different counters among a slot's live saves | 2,000 | 409 `too_many_branches` |

A player's *quota* is those 10,000 saves and 1 GiB, and one who reaches it has to delete or thin some. A deleted slot's saves stop counting toward it within a minute. The limits on a request leave room for any save, even with each `/` written as `\/`, and for any save's packs in DEVICE.

## Falling back
A choice or a restore can leave an older version with no live save. That version then gets the kept save's last ancestor for it, however often the version has changed since, and whatever became of other versions' ancestors. They come back nearest first.

An ancestor stays out if it was itself deleted or thinned, if the kept save doesn't replace it, or if the slot has no room for it or its counters. After a choice, but not a restore, it also stays out if any device would then be asked to choose between it and another save, or if a device that has already chosen could be asked that after a further choice. No earlier ancestor with the same needs takes its place, so its version may be told `update`.

When a save from before an update is deleted, the server keeps a small *trace* of where it came from, to reach the ancestors beyond it. Earlier releases kept none, so the ancestors beyond a save that was deleted then may not come back.

## Making room
Each version of the game leaves a live save behind, so a long game reaches 100. When an upload would be the 101st, it gets 201, and the lowest-numbered save that can go stops being live in the same step. That may be the upload itself. A device that could open only that one is then told `update` or `too_new`. The save isn't deleted or set aside, and stays in the history like any other that isn't live.

**Making room never costs progress,** so a save can't go in these two cases:
- No save that would be live replaces it, as when it's one side of a conflict, or from a newer version than the rest.
- A device that can open it would be left only with saves that are each behind it in some counter.

If no save can go, the upload gets `too_many_branches`, and changes nothing. The player then has to choose, or the game has to delete a live save that has been replaced.

An upload that adds no live save makes no room, and nor does a choice or a restore. The 2,000 counters are counted among the saves that would be live afterwards. They play no part in which save goes, and no room is made just for them.

## Thinning
Thinning only happens in a slot whose player has set a rule, which needs `recent` from 1 to 1,000, `every` from 1 to 10,000 and `checkpoints` from 0 to 1,000.

Each save in a history has a `kept_for`, which lists all of these that apply, in this order:

| Reason | The save |
|-|-|
| `live` | Is live |
| `recent` | Has a number above `saves_made` minus the rule's `recent` |
| `checkpoint` | Has a number that's a multiple of `every`, and is above `saves_made` minus `every` times `checkpoints` |
| `before_update` | Has had a child with other needs, even one that has since gone |
| `set_aside` | Has been taken out of `live` by a choice or a restore |
| `restore` | Is a restore |
| `pinned` | Is pinned |

Without a rule, `recent` and `checkpoint` don't apply. Under one, a save whose `kept_for` is empty is thinned within a minute. It then leaves the history and the quota for good. It still serves as a parent, and a repeat of it gets 200 with its old number.

A retry pushes no other save out. For `recent` and `checkpoint` only, each save's number is reduced by the retries up to and including it, and `saves_made` by all of them, so a slot can have more recent saves than its rule says. A retry is never a checkpoint. Only retries since the slot was last deleted count, and not those from before the server counted them. Replies show the numbers unreduced.

Saves that were stored before there was thinning have these reasons as far as their history shows them. **They may lack `set_aside`,** so pin any that support may need before you set a rule. They also lack `before_update` if every save from after that update had been deleted by then.

## Known limits
- **A pack that's dropped without a new format strands the last save that had it.** The later saves don't replace that one, so it can't be deleted, and a device without the pack can't delete the slot. After a later save is restored, a device that has only the old pack is told `update`. A game avoids this by raising its format whenever it drops a pack.
- **A slot can fill up after 100 seasons** if the game drops a counter with each format, or a pack without a new format, since no save then replaces an earlier season's. A game avoids this by still sending each retired counter's last value, and by raising its format when it drops a pack.
- **A deleted game can take a new one's place without the player being asked.** That happens if an offline device retries a deleted save, and then uploads a child of it that's ahead of the new game. A game avoids this by starting each new game in a slot with a new name.
- **On an older version, a branch that support set aside can come back without the player being asked.** That happens if the restore is too new for that version, and the branch is played further. Devices that can open the restore aren't switched away from it. A game makes this rarer by asking for an offer before it plays on.
- **A retry can hide later play whose counter fell.** The retry may continue its parent's branch, so the parent's next child starts its own. If that child is behind the parent, the parent wins without the player being asked. A game avoids this by never letting a counter fall.
- **A device whose save made room can later be told to play one that's behind it.** That happens if the slot has room again, and an older version uploads such a save. A game can warn the player from `out_of_reach`, or by comparing the offer with its own copy.
- **A rule can outlast its slot's saves.** If the last save is deleted by itself, the rule can't be seen or removed, and it applies to the next game there. A game avoids this by deleting the slot instead, or by removing the rule first.
- **A damaged file stays damaged.** A repeat gets 200 without mending the file, and a restore doesn't check it. If a save won't download, a game that still has its bytes can upload them under a new id.
- **Traces count toward no limit,** and stay until the account is deleted. A game adds few unless it keeps deleting and retrying saves from before an update.
- **A choice may time out** if thousands of versions' ancestors stay out. A game avoids this by changing its format and packs only with an update, and not from save to save.

## What's proved, and what's tested
What's *proved* holds for every input, and `stet prove --thorough` checks it. What's only *tested* holds for the cases that `stet test --thorough --scripts` tries. NOTES.md lists the rules that must always hold, and AGENTS.md says where to find the code.

### Proved of offers and downloads
These hold for any slot and any device, up to the writing of the JSON.
- A device has the format and the packs of every save that it's offered, and gets an offer whenever it can open a live save.
- A device that's offered nothing is told `new_game`, `too_new` or `update` just as "An offer" says.
- A save is chosen automatically only if it equals or exceeds, in every counter, each live save that the device can open. It isn't from an older version than any of those, and undoes no restore that one of them comes from.
- The player is asked only if none of the choices replaces another. For each live save that the device can open, one of the choices has all of its progress.
- `loses` lists exactly what a choice lacks and its *rivals* have. Those are the live saves that the device can open and that this choice doesn't replace, whether or not they're shown.
- `out_of_reach` has only live saves that the device can't open, and has each of those that no other replaces. All of a live save's progress is in a save that the device can open, or in one that's listed there.
- A download sends only the file of the caller's save that was named, and only if the device has its format and packs. The check lets every such device through.
- No other player's saves make a difference to an offer or a download, or to its refusal. That says nothing of timing.

### Proved of every change
These hold for every route and job, including those that are added later. A background job counts as the player that it works for.

**Who can change what**
- A slot's live saves change only by an upload, a restore, or its player's choice or deletion. Only an upload or a restore adds to its history.
- Only its player uploads to a slot, deletes it, sets or removes its rule, or pins or unpins a save.
- Only staff restore. Beyond that, they can only give another player's saves reasons to be kept, and have the slot looked at for thinning.
- A save in the history is never overwritten, and only its player's deletion or thinning removes it. Each live save is in the history, with the same needs and counters.

**Uploads**
- After the upload of a new save, it and each one that was live have all of their progress in a live save. That one opens on the same devices, unless it stands in for a save that made room.
- Just after that upload, no device is told to play a save that's behind a live one that it could open just before. This covers one upload at a time, so a device whose save made room may later be told to play one that's behind it.
- A slot never has more than 100 live saves. Only the lowest-numbered save that can go makes room, and only for an upload that would otherwise be the 101st.
- A retry, even of a save that went with its slot, leaves the live saves as they were, and changes no other save's being `recent` or a `checkpoint`. Each retry is counted as one, and no other save is.

**Choices and restores**
- A choice names exactly the saves in a device's conflict, and the kept save then replaces every other live one that the device can open.
- A choice sets aside only the kept save's rivals, so never a save that the device can't open, and no progress beyond what's in the saves that it names.
- A restore has an earlier save's bytes, needs and counters, and replaces every save that it leaves live.
- A branch from before a restore never wins by itself over that restore or its descendants, even through a parent that was thinned.
- Each save that a choice or a restore takes out of `live` is `set_aside`, and keeps that reason for as long as it's in the history.

Both can also make earlier saves live again, for older versions. Which ones they bring back is only tested, so **it isn't proved that a choice lasts on one device when another chooses, or that an older version keeps a save.**

**Deleting and thinning**
- After one save is deleted, each save that was live still has all of its progress in a live save, though that may need a newer version.
- Deleting a slot takes all of its saves at once. They can't be restored, and a new game there is numbered after them.
- The id of a save that was deleted, alone or with its slot, is only given to a save with the same hash. What goes into that hash is only tested.
- A save is thinned only if its slot has a rule, and at that moment it isn't live, recent, a checkpoint, a restore, pinned or set aside.
- Thinning leaves the live saves as they were, so it changes no offer at the time.
- A thinned save's id is reserved, and nothing is stored under it until its slot is deleted.

### Proved of today's routes
- An upload that's stored has the parent, needs and counters that were sent. A slot is too full for it only in the cases under Making room, and is then left as it was.
- A choice is settled for the device and the saves in its request. The check behind `stale` passes every choice that names exactly the conflict that it's given, unless the saves that the device can open have changed meanwhile.
- Deleting a save removes only the one that was named.
- Deleting a slot removes only the one that was named, only if `saves_made` matches, and only if the device is older than none of the live saves. The same `saves_made` never deletes a slot twice, and a refusal changes nothing.
- A deleted slot's rule goes with it, and its thinned saves stop being parents. The job that clears up afterwards removes only saves that went with their slot.
- Offers are never worked out inside a write, which other players' writes would have to wait for.

### What the proofs take on trust
- The server library, for sign-in, roles, files and the store.
- The game's counters and list of packs, since the saves are opaque.
- Data from an earlier build. Nothing checks that its live saves are in the history, or that its saves are numbered soundly, which restores and deleting a slot rely on. Both are proved of a new store, and kept by every change.

### Checked on every change, and not proved
- A slot is removed only by its player's deletion or with its account, and that deletion is remembered for as long as the account.
- A save isn't thinned while the history shows that it came before an update.

### Only tested
Everything else is only tested, including:
- **Uploads:** that a file has the bytes that were sent, telling a repeat from a different save, numbering branches (which `later_play` and *replaces* rely on), counting a slot's counters, the other limits, that a save that made room isn't `set_aside`, and that the rest of a refused upload is undone.
- **Support:** that a restore is of the player and the save that staff named, that it checks `saves_made`, and that only the admin appoints staff.
- **Thinning:** that a pin reaches the save that was named, that `before_update` outlasts the child, that a retry leaves other saves' `before_update` and pins, that thinning changes no later offer or branch, and that it happens at all.
- **The minute** for thinning, and for a deleted slot's saves to stop counting. It's tested for one slot at a time, and several of the largest slots, thinned at once, take longer.
- **Replies:** JSON, `missing_packs`, `kept_for`, the reply to a choice or to a repeat of a thinned save, which refusal a slot's deletion gets, that lists leave out a deleted slot and its saves, and that lists and writes reveal nothing of another player.
- **The server:** that it accepts a valid upload, choice, deletion or restore, logging out, what the log has, races, and surviving crashes and disk faults.

The first seven of the known limits are tested too. Generated play on six devices is compared with a plain model, as are uploads to a full slot and the ancestors that choices and restores bring back, and a thinned slot with a twin that has no rule. Scripts send the built server its largest save, its longest request, its largest conflict and its slowest one, and make room among its largest rows. They also free a full quota by deleting a slot and by thinning one, and fall back across one, and slow/quota.sh does those three with 10,000 saves that have the most packs and counters.
