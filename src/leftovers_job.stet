// Removes the rows of the saves that went with a slot, which frees their files and the player's
// quota.
import server/http
import server/jobs
import server/saved_state { Tx }
import ./access
import ./state { State, clearing_keeps_numbers_sound, database }

// Other writers wait for a batch, and a row with the most packs and counters takes about 90 KB.
const batch = 25

// A batch of such rows takes about half of this, which leaves its core time for requests. At this
// pace, 10,000 saves are cleared in 20 s.
const time_per_batch = 50ms

pub fn add_job(edit router: http.Router<Text>) {
  database.background(edit router, operator => {
    jobs.when_due(
      database,
      state => state.deleted_slots.times(it => it.clear_at),
      (state, tx, (player, slot)) => {
        tx.act_for(operator, player)
        clear_batch(edit state, tx, slot)
      },
    )
  })
}

fn clear_batch(edit state: State, tx: Tx, slot: Str) {
  claim if (old state).has_sound_numbers() { state.has_sound_numbers() }
  claim if (old state).has_numbers_that_go_on() { state.has_numbers_that_go_on() }

  library = access.own_library_in(tx)
  var deletion = library.find_deletion(state, slot) else panic("a row that's due is there")
  saves = state.saves.all_by(it => it.number).under((tx.user_id, slot))
  keys = saves.through((tx.user_id, slot, deletion.saves_made)).limit(batch).keys()
  for (_, _, id) in keys {
    invariant state.follows_clearing(old state, tx.user_id, slot)

    library.clear_leftover(edit state, slot, id)
  }

  deletion.clear_at = if keys.size < batch { none } else { tx.now + time_per_batch }
  prove identical(state.deleted_slots, old state.deleted_slots)
  prove deletion.saves_made == (old state).slot_deleted_at(tx.user_id, slot)
  library.put_deletion(edit state, slot, deletion)
  proof clearing_keeps_numbers_sound(old state, state, tx.user_id, slot)
}
