import server/scenarios
import ./main
import ./scenes { Sent, add, sign_up, upload }

with scenarios

test "a save continues its parent's branch, unless another save already has" {
  scenarios.run(main.main, () => {
    ann = sign_up("ann")
    saves: List<(Text, Text?, Int)> = [
      ("start", none, 1),
      ("phone-1", "start", 1),
      ("console-1", "start", 3),
      ("phone-2", "phone-1", 1),
      ("console-2", "console-1", 3),
      ("new-game", none, 6),
    ]

    for at, (id, parent, branch) in saves {
      reply = upload(ann, Sent { id, parent })
      expect reply.int_at("number") == at + 1 and reply.int_at("branch") == branch
    }
  })
}

test "a slot's saves are listed newest first, a page at a time" {
  scenarios.run(main.main, () => {
    ann = sign_up("ann")
    for id in ["b", "c", "a"] { add(ann, Sent { id }) }
    add(ann, Sent { id: "d", slot: "main2" })

    first = ann.get("/slots/main/saves?limit=2")
    expect first.int_at("saves_made") == 3
    expect first.text_at("saves.0.id") == "a" and first.text_at("saves.1.id") == "c"
    rest = ann.get("/slots/main/saves?from={first.text_at("next")}")
    expect rest.int_at("saves.size") == 1 and rest.text_at("saves.0.id") == "b"
    expect rest.json_at("next") == "null"
  })
}

test "a slot is made by its first save, and only its player sees it" {
  scenarios.run(main.main, () => {
    (ann, bo) = (sign_up("ann"), sign_up("bo"))
    for slot in ["main", "hard"] { add(ann, Sent { id: "a", slot }) }
    expect upload(ann, Sent { id: "b", parent: "a", slot: "refused" }).status() == 409
    expect ann.get("/slots").body == `{"slots":["hard","main"],"next":null}`
    expect bo.get("/slots").int_at("slots.size") == 0
    expect bo.get("/slots/main/saves").status() == 404
  })
}
