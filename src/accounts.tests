import tasks
import server/scenarios { anonymous, day, power_loss, start, wait }
import ./scenes { Sent, add, offered, sign_up, upload, with_server }

with scenarios

test "logging out ends that device's session for good, and no other" {
  with_server(() => {
    (console, phone) = (sign_up("ann"), scenes.log_in("ann"))
    add(console, Sent { id: "a" })
    expect anonymous().post("/logout", "").status() == 401
    expect console.post("/logout", "").status() == 204
    expect console.get("/slots").status() == 401

    power_loss()
    start([])
    expect console.get("/slots/main/saves/a/data?format=1").status() == 401
    expect upload(console, Sent { id: "b", parent: "a" }).status() == 401
    for device in [phone, scenes.log_in("ann")] { expect offered(device, "format=1") == "play a" }
  })
}

test "whoever takes a deleted account's name gets none of its saves" {
  with_server(() => {
    (console, phone) = (sign_up("ann"), scenes.log_in("ann"))
    add(console, Sent { id: "a" })
    expect console.delete("/me").status() == 204

    newcomer = sign_up("ann")
    expect offered(newcomer, "format=1") == "new_game"
    add(newcomer, Sent { id: "a", contents: "other bytes" })
    for device in [console, phone] { expect device.get("/slots").status() == 401 }
  })
}

test "a save that arrives as its account is deleted is stored or refused, and breaks no rule" {
  with_server(() => {
    (console, phone) = (sign_up("ann"), scenes.log_in("ann"))
    add(console, Sent { id: "a" })
    statuses = simulate(only: [], () => tasks.map_index(2, i => {
      if i == 0 { console.delete("/me").status() } else { upload(phone, Sent { id: "b" }).status() }
    }))

    expect statuses == [204, 201] or statuses == [204, 401]
  })
}

test "an old session needs the password to delete the account" {
  with_server(() => {
    ann = sign_up("ann")
    wait(day)
    expect ann.delete("/me").status() == 403
    expect ann.call("DELETE", "/me", `{"password":"ann password"}`).status() == 204
  })
}
