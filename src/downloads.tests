import server/scenarios { power_loss, start }
import ./scenes { Sent, add, is_refused, offered, sign_up, with_server }

with scenarios

test "a save's bytes come back unchanged after a power loss" {
  with_server(() => {
    ann = sign_up("ann")
    body = `{"device":"pc","format":1,"packs":[],"progress":{},"data":"AP8KgA=="}`
    expect ann.put("/slots/main/saves/a", body).status() == 201

    power_loss()
    start([])
    expect ann.get("/slots/main/saves/a/data?format=1").bytes() == [0, 255, 10, 128]
    expect sign_up("bo").get("/slots/main/saves/a/data?format=1").status() == 404
  })
}

test "a device can't download a save that needs a format or a pack that it lacks" {
  with_server(() => {
    ann = sign_up("ann")
    add(ann, Sent { id: "a", format: 2, packs: ["autumn", "winter"] })
    path = "/slots/main/saves/a/data"
    both = "pack=winter&pack=autumn"
    for device in ["format=2&{both}", "format=3&oldest_format=2&{both}&pack=spring"] {
      expect ann.get("{path}?{device}").body == "bytes of a"
    }

    lacking = [
      "format=1&{both}",
      "format=4&oldest_format=3&{both}",
      "format=2",
      "format=2&pack=winter",
      "format=2&pack=winter&pack=Autumn",
    ]

    for device in lacking {
      expect is_refused(ann.get("{path}?{device}"), 409, "cannot_open")
    }

    for unclear in [both, "format=2&oldest_format=3&{both}", "format=1&format=2&{both}"] {
      expect ann.get("{path}?{unclear}").status() == 400
    }
  })
}

// A query takes three bytes for each byte that's escaped, so no save needs a longer one than this.
test "a save with the most packs and the longest names can be loaded, whatever they're named" {
  with_server(() => {
    ann = sign_up("ann")
    packs = List.filled_by(256, i => "冬".repeat(20) + i.zero_pad(4))
    add(ann, Sent { id: "a", packs })

    escaped = packs.map(pack => pack.bytes.map(byte => "%{Int(byte).hex(2)}").join(""))
    device = "format=1&oldest_format=1&pack={escaped.join("&pack=")}"
    expect ann.get("/slots/main/saves/a/data?{device}").status() == 200
    expect offered(ann, device) == "play a"
  })
}
