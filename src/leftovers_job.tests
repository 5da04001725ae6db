import server/attachments
import server/scenarios { TestClient, checkpoint, count_files_containing, power_loss, start, wait }
import ./samples { sample }
import ./scenes { Sent, add, delete_slot, is_refused, offered, sign_up, upload, with_server }
import ./slot { Slot }
import ./state { SaveRow }

test "batches clear a deleted slot's rows, reserve their ids, and leave every other save" {
  var state = State {}
  tx = saved_state.fake_tx("ann", Moment.epoch())
  (library, contents) = (access.own_library_in(tx), attachments.fake_file("x"))
  deleted = each(1, batch, 2 * batch + 1)
  for slot in ["main", "main2"] {
    for number in 1..=(deleted + 1) {
      library.insert_save(edit state, slot, SaveRow { save: sample(number, []), contents })
    }
  }

  library.remove_slot(edit state, "main", Slot(deleted), tx.now)
  while library.find_deletion(state, "main")?.clear_at is not none {
    clear_batch(edit state, tx, "main")
  }

  expect state.saves.all().under(("ann", "main")).keys() == [("ann", "main", "s{deleted + 1}")]
  expect state.saves.count_under(("ann", "main2")) == deleted + 1
  expect state.deleted.size() == deleted and state.deleted.count_under(("ann", "main")) == deleted
}

const several_batches = 2 * batch + 1

fn ann_with_many_saves() -> TestClient {
  ann = sign_up("ann")
  for i in 0..several_batches { add(ann, Sent { id: "s{i}", contents: "old bytes {i}" }) }
  expect count_files_containing("old bytes") == several_batches
  ann
}

test "a deleted slot's files are removed, even if the power fails first" with scenarios {
  with_server(() => {
    ann = ann_with_many_saves()
    expect delete_slot(ann, "format=1", several_batches).status() == 204
    power_loss()
    start([])
    add(ann, Sent { id: "new" })

    wait(1h)
    expect count_files_containing("old bytes") == 0
    expect ann.get("/slots/main/saves/new/data?format=1").body == "bytes of new"
    expect is_refused(upload(ann, Sent { id: "s0" }), 409, "id_taken")
    add(ann, Sent { id: "s0", contents: "old bytes 0" })
    expect offered(ann, "format=1") == "play new"
  })
}

test "an account can be deleted while its slot is being cleared" with scenarios {
  with_server(() => {
    ann = ann_with_many_saves()
    since = checkpoint()
    expect delete_slot(ann, "format=1", several_batches).status() == 204
    expect ann.delete("/me").status() == 204

    wait(1h)
    expect count_files_containing("old bytes") == 0

    // No job has failed.
    lines = since.log_lines().filter(line => not line.contains("audit: "))
    expect lines.size == 1 and lines[0].ends_with("was removed")
  })
}
