import tasks
import server/scenarios
import ./main
import ./playing { fortress, raid_on, sign_up }

with scenarios

test "a raid waits for the night, and only its two players can see it" {
  scenarios.run(main.main, () => {
    (ann, bo, cy) = (sign_up("ann"), sign_up("bo"), sign_up("cy"))
    expect bo.put("/garden/layout", fortress()).status() == 200
    sent = ann.post("/raids", raid_on("bo"))
    expect sent.status() == 201 and sent.json_at("bed.layout") == fortress()
    expect sent.text_at("raid.due_at") == "2027-03-02T03:00:00.000Z"

    id = sent.text_at("raid.id")
    for player in [ann, bo] {
      expect player.get("/raids/{id}").body == sent.body
      expect player.get("/raids").json_at("raids") == "[{sent.json_at("raid")}]"
    }

    expect cy.get("/raids/{id}").status() == 404 and cy.get("/raids").int_at("raids.size") == 0
  })
}

test "NIGHTFALL sets the time of the raids" {
  scenarios.run(main.main, settings: ["NIGHTFALL=21:30"], () => {
    (ann, _) = (sign_up("ann"), sign_up("bo"))
    expect ann.post("/raids", raid_on("bo")).text_at("raid.due_at") == "2027-03-01T21:30:00.000Z"
  })
}

test "a raid needs a rival" {
  scenarios.run(main.main, () => {
    ann = sign_up("ann")
    expect ann.post("/raids", raid_on("ann")).text_at("error") == "own_bed"
    expect ann.post("/raids", raid_on("nobody")).status() == 404
    expect ann.post("/raids", raid_on("x".repeat(60_000))).status() == 404
  })
}

test "even at once, a player sends only three raids a night, and one to each rival" {
  scenarios.run(main.main, () => {
    ann = sign_up("ann")
    rivals = ["bo", "bo", "cy", "di", "ed"]
    for name in rivals[1..] { _ = sign_up(name) }
    statuses = simulate(only: [], () => {
      tasks.map_index(5, i => ann.post("/raids", raid_on(rivals[i])).status())
    })

    expect statuses.sorted() == [201, 201, 201, 409, 409] and statuses[..2] != [201, 201]
  })
}
