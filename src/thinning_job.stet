// Thins the saves that have no reason to be kept, in each slot that has a rule. A batch is chosen
// and thinned in one change, so a reason counts however late it was gained.
import server/http
import server/jobs
import server/saved_state { Tx }
import ./access { Library }
import ./reasons_to_keep { Rule, reasons_to_keep }
import ./save { Save }
import ./slot { Slot }
import ./state { State, database, thinning_carries_over }

// Other writers wait for a batch, so it's 250 of the smallest rows, or 27 of those that have the
// most packs and counters.
const work_per_batch = 37_500

fn work_for(save: Save) -> Int { 150 + save.needs.packs.size + save.progress.size }

pub fn add_job(edit router: http.Router<Text>) {
  database.background(edit router, operator => {
    jobs.when_due(
      database,
      state => state.retention.times(it => it.thin_at),
      (state, tx, (player, slot)) => {
        tx.act_for(operator, player)
        thin_batch(edit state, tx, slot)
      },
    )
  })
}

fn thin_batch(edit state: State, tx: Tx, name: Str) {
  library = access.own_library_in(tx)
  rule = library.rule(state, name) else panic("a row that's due is there")
  slot = library.slot(state, name)
  var work = 0
  for id in candidates(state, library, name, slot, rule) {
    invariant state.follows_thinning(old state, tx.user_id, name)

    if work >= work_per_batch { break }

    spec so_far = state
    work += look_at(edit state, library, name, slot, rule, id)
    proof thinning_carries_over(old state, so_far, state, tx.user_id, name)
  }

  next_batch = if work < work_per_batch { none } else { some(tx.now + access.thinning_pace) }
  library.set_thin_at(edit state.retention, name, next_batch)
}

// Thins the save unless it has a reason to be kept, and returns the work that this counts as. A
// restore is a candidate for every batch, so it counts as none.
fn look_at(edit state: State, library: Library, name: Str, slot: Slot, rule: Rule, id: Str) -> Int {
  proved require identical(state.slot_at(library.player(), name), some(slot))
  proved require state.rule_at(library.player(), name) == rule
  claim state.follows_thinning(old state, library.player(), name)

  save = library.save(state, name, id).save
  marks = library.marks(state, name, save)
  if reasons_to_keep(save, slot, rule, marks).is_empty() {
    library.thin_save(edit state, name, save)
  } else if marks.is_before_update {
    library.mark_before_update(edit state.marks, name, id)  // so that it's never a candidate again
  } else {
    return 0
  }

  work_for(save)
}

// The ids of the saves that may have no reason to be kept, oldest first. A slot may keep thousands
// of large rows, and is looked at after each upload, so this reads none of them.
fn candidates(state: State, library: Library, name: Str, slot: Slot, rule: Rule) -> List<Text> {
  checkpoints = rule.checkpoint_numbers(slot.saves_counted())
    .filter_map(number => library.id_counted_as(state, name, number))
  kept = Set.of(slot.live_ids() + checkpoints + library.marked_ids(state, name))
  older = library.ids_counted_through(state, name, rule.recent_after(slot.saves_counted()))
  older.filter(id => not kept.has(id))
}
