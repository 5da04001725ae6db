import server/scenarios
import ./main
import ./scenes { Sent, add, admin_settings, log_in, sign_up }

with scenarios

fn with_server(scenario: fn()) { scenarios.run(main.main, settings: admin_settings, scenario) }

test "support staff see a player's history, for as long as they're staff" {
  with_server(() => {
    (ann, sam, admin) = (sign_up("ann"), sign_up("sam"), log_in("admin"))
    add(ann, Sent { id: "a" })
    add(ann, Sent { id: "b", parent: "a" })
    path = "/support/players/ann/slots"
    expect sam.get(path).status() == 403

    expect admin.put("/support/staff/sam", "").status() == 204
    expect sam.get(path).json_at("slots") == `["main"]`
    saves = sam.get("{path}/main/saves")
    expect saves.body == ann.get("/slots/main/saves").body and saves.json_at("live") == `["b"]`
    expect sam.get("/support/players/nobody/slots").status() == 404

    expect admin.delete("/support/staff/sam").status() == 204
    expect sam.get(path).status() == 403
  })
}

test "only the admin appoints staff" {
  with_server(() => {
    (ann, sam) = (sign_up("ann"), sign_up("sam"))
    expect log_in("admin").put("/support/staff/sam", "").status() == 204
    for caller in [ann, sam] { expect caller.put("/support/staff/ann", "").status() == 403 }
  })
}
