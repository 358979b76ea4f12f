// These tests run the real server on a simulated network, disk and clock.
import tasks
import server/access_test { Customer }
import server/request_search
import server/scenarios { TestClient, anonymous, day, kill, move_clock, start, wait }
import server/two_worlds
import ./playing {
  fortress, from_monday_noon, log_in, plan_json, raid_on, rehearsal_of, rename, sign_up, wave_of,
}

with scenarios

test "a new player has a full bed and some seeds, even after a crash" {
  from_monday_noon(() => {
    ann = sign_up("ann")
    kill()
    start([])
    own = ann.get("/garden")
    expect own.text_at("name") == "ann"
    expect own.int_at("lettuces") == 12 and own.int_at("seeds") == 60
    expect anonymous().get("/garden").status() == 401
  })
}

test "a layout is saved and paid for once" {
  from_monday_noon(() => {
    ann = sign_up("ann")
    for _ in 0..2 {
      expect ann.put("/garden/layout", fortress()).int_at("seeds") == 22
    }

    expect ann.get("/garden").json_at("layout") == fortress()
  })
}

test "a layout that's refused changes nothing" {
  from_monday_noon(() => {
    ann = sign_up("ann")
    before = ann.put("/garden/layout", fortress()).body
    walled = ann.put("/garden/layout", plan_json("...##......", "G..#=.....L"))
    expect walled.status() == 400 and walled.text_at("error") == "no_path"
    dear = ann.put("/garden/layout", plan_json(".##........", "G====.....L", ducks: 3))
    expect dear.status() == 409
      and dear.text_at("message") == "that costs 28 seeds, and you have 22"
    expect ann.get("/garden").body == before
  })
}

test "two layouts that are sent at once can't spend the same seeds" {
  from_monday_noon(() => {
    ann = sign_up("ann")
    plans = [fortress(), plan_json(".##........", "G====.....L", ducks: 3)]
    statuses = simulate(only: [], () => {
      tasks.map_index(2, i => ann.put("/garden/layout", plans[i]).status())
    })

    expect statuses.sorted() == [200, 409]
    expect ann.get("/garden").int_at("seeds") == if statuses[0] == 200 { 22 } else { 6 }
  })
}

test "a rehearsal shows how your bed would fare, and costs nothing" {
  from_monday_noon(() => {
    ann = sign_up("ann")
    waves = rehearsal_of(wave_of(2, gap: 30))
    expect ann.post("/garden/rehearsal", waves).int_at("arrivals") == 2

    before = ann.put("/garden/layout", fortress()).body
    replay = ann.post("/garden/rehearsal", waves)
    expect replay.int_at("arrivals") == 0 and replay.text_at("snails.0.fate") == "stung"
    expect replay.json_at("snails.0.steps.3") == `{"tick":15,"x":3,"y":3}`
    expect ann.post("/garden/rehearsal/film", waves).contains("0 of 2 reached the lettuce")
    expect ann.post("/garden/rehearsal", rehearsal_of([])).text_at("error") == "bad_waves"
    expect ann.get("/garden").body == before
  })
}

test "a film starts with its first snail, and says whom the dawn caught" {
  from_monday_noon(() => {
    waves = rehearsal_of(wave_of(1, "roman", start: 280) + wave_of(2, start: 294))
    film = sign_up("ann").post("/garden/rehearsal/film", waves).body
    lines = film.lines()
    expect lines[2].words().filter(word => word != "tick") == ["280", "285", "290", "295"]
    expect lines[6] == "r.........L  Gr........L  G~r.......L  2~~r......L"
    expect lines[10..] == [
      "",
      "tick 300: the roman snail of tick 280 is caught by the dawn at x 3, y 3",
      "tick 300: the garden snail of tick 294 is caught by the dawn at x 2, y 3",
      "tick 300: the garden snail of tick 295 is caught by the dawn at x 2, y 3",
      "0 of 3 reached the lettuce.",
    ]
  })
}

test "a player can scout every bed, but sees nobody's seeds" {
  from_monday_noon(() => {
    (bo, ann) = (sign_up("bo"), sign_up("ann"))
    expect bo.put("/garden/layout", fortress()).status() == 200
    expect ann.get("/gardens/bo").body
      == "\{\"name\":\"bo\",\"lettuces\":12,\"layout\":{fortress()},\"resting\":false,\"rosettes\":0}"
    expect ann.get("/gardens/cy").status() == 404
    expect anonymous().get("/gardens/bo").status() == 401

    first = ann.get("/gardens?limit=1")
    expect first.json_at("gardens") == `[{"name":"ann","lettuces":12,"resting":true,"rosettes":0}]`
    rest = ann.get("/gardens?from={first.text_at("next")}")
    expect rest.body
      == `{"gardens":[{"name":"bo","lettuces":12,"resting":false,"rosettes":0}],"next":null}`
  })
}

test "a page has 50 entries, unless its limit asks for 1 to 200" {
  from_monday_noon(() => {
    (ann, _) = (sign_up("ann"), sign_up("bo"))
    for number in 0..=48 { _ = sign_up("p{number.zero_pad(2)}") }
    first = ann.get("/gardens")
    expect first.int_at("gardens.size") == 50
    rest = ann.get("/gardens?from={first.text_at("next")}")
    expect rest.int_at("gardens.size") == 1 and rest.text_at("gardens.0.name") == "p48"
    expect rest.json_at("next") == "null"

    expect ann.get("/gardens?limit=200").int_at("gardens.size") == 51
    for path in ["/gardens", "/raids"] {
      for limit in [0, 201] { expect ann.get("{path}?limit={limit}").status() == 400 }
    }
  })
}

test "tending gathers a seed from each lettuce, once a day" {
  from_monday_noon(() => {
    (ann, bo) = (sign_up("ann"), sign_up("bo"))
    expect bo.post("/garden/tend", "").int_at("seeds") == 60
    expect ann.post("/raids", raid_on("bo")).status() == 201
    wait(3 * day)
    seeds = simulate(only: [], () => {
      tasks.map_index(2, _ => bo.post("/garden/tend", "").int_at("seeds"))
    })

    expect seeds == [62 + 7, 62 + 7] and bo.get("/garden").int_at("at_risk") == 5
    wait(day)
    expect bo.post("/garden/tend", "").int_at("seeds") == 62 + 7 + 7
  })
}

test "two requests at once gather one harvest" {
  from_monday_noon(() => {
    ann = sign_up("ann")
    move_clock(day)
    _ = simulate(only: [], () => tasks.map_index(2, _ => ann.post("/garden/tend", "")))
    expect ann.get("/garden").int_at("seeds") == 72
  })
}

test "eaten lettuces can be replanted for seeds" {
  from_monday_noon(() => {
    (ann, bo) = (sign_up("ann"), sign_up("bo"))
    expect ann.post("/raids", raid_on("bo")).status() == 201
    expect bo.put("/garden/layout", plan_json(".##........", "G====.....L", 3)).int_at("seeds") == 6
    wait(day)
    expect bo.post("/garden/plant", `{"count":0}`).status() == 400
    expect bo.post("/garden/plant", `{"count":6}`).text_at("error") == "no_room"
    expect bo.post("/garden/plant", `{"count":3}`).text_at("error") == "too_few_seeds"
    own = bo.post("/garden/plant", `{"count":2}`)
    expect own.int_at("lettuces") == 9 and own.int_at("seeds") == 0 and own.int_at("at_risk") == 5
  })
}

// The library's searches, from here on, start at the simulator's own time, which is 09:00 on Monday
// 2027-03-01. They can't use `from_monday_noon`, since a step that `request_search` means to go
// forward in time would then set the clock back, and the nights that it waits for would never come.
fn for_search(scene: fn()) { scenarios.run(main, scene) }

// `two_worlds` tries each number of every reply in each input. A rehearsal answers with new numbers
// every time, so it never finishes with those two routes, which read only the caller's own layout.
fn for_search_without_rehearsals(scene: fn()) {
  scenarios.run(() => {
    serve(has_rehearsals: false) catch _ { return 1 }
    0
  }, scene)
}

// Returns Ann and Cy, on the morning after Cy raided Ann, and Bo raided Cy. Everyone may see
// who is resting, so Ann has moved too, and another move of hers won't change that.
fn after_a_night() -> (TestClient, TestClient) {
  (ann, bo, cy) = (sign_up("ann"), sign_up("bo"), sign_up("cy"))
  expect ann.post("/garden/tend", "").status() == 200
  expect cy.post("/raids", raid_on("ann")).status() == 201
  expect bo.post("/raids", raid_on("cy")).status() == 201
  wait(18h)
  (ann, cy)
}

fn make_moves(player: TestClient) {
  expect player.post("/garden/plant", `{"count":1}`).status() == 200
  expect player.put("/garden/layout", fortress()).status() == 200
  for rival in ["ann", "bo"] { expect player.post("/raids", raid_on(rival)).status() == 201 }
  expect rename(player, "di").status() == 200
}

// Each of these plays a scene with and without a secret, and has Cy try every route in both.
test "a third player can't tell that a raid was sent" {
  set_time_limit(2m)
  two_worlds.run(for_search_without_rehearsals, worlds => {
    (ann, cy) = after_a_night()
    _ = worlds.secretly(owner: ann, outsiders: [cy, anonymous()], () => {
      ann.post("/raids", raid_on("bo"))
    })

    make_moves(cy)
    worlds.also_get(["/raids?limit=1", "/raids?limit=2"])
  })
}

// Everyone may see the lettuces that are left and the league, so both raids eat 5 and score 12.
test "a third player learns nothing of a night but the lettuce count and the totals" {
  set_time_limit(2m)
  two_worlds.run(for_search_without_rehearsals, worlds => {
    (ann, cy) = after_a_night()
    groves = raid_on("bo", wave_of(6, "grove"))
    _ = worlds.secretly_either(
      owner: ann,
      outsiders: [cy],
      () => ann.post("/raids", raid_on("bo")),
      () => ann.post("/raids", groves),
    )

    wait(day)
    expect cy.get("/gardens/bo").int_at("lettuces") == 7
    make_moves(cy)
  })
}

test "a rival can't tell by daylight that a player has come back and gathered seeds" {
  set_time_limit(2m)
  two_worlds.run(for_search_without_rehearsals, worlds => {
    (ann, cy) = after_a_night()
    _ = worlds.secretly(owner: ann, outsiders: [cy], () => ann.post("/garden/tend", ""))
    make_moves(cy)
  })
}

// The next two tests find each route by themselves, and start from what this sets up. A customer is
// a player with two friends, whose raids on each other nobody else may see.
fn set_up_customer(name: Str) -> Customer {
  (owner, spare) = (sign_up(name), log_in(name))
  (friend, _) = (sign_up("{name}x"), sign_up("{name}y"))
  expect friend.post("/raids", raid_on(name)).status() == 201
  for (rival, kind) in [("{name}x", "grove"), ("{name}y", "roman")] {
    raid = raid_on(rival, wave_of(1, kind, gap: 20))
    expect owner.post("/raids", raid).status() == 201
  }

  wait(day)
  expect owner.post("/garden/plant", `{"count":1}`).status() == 200
  expect owner.put("/garden/layout", fortress()).status() == 200
  for kind in ["garden", "grove", "roman"] {
    waves = rehearsal_of(wave_of(1, kind))
    expect owner.post("/garden/rehearsal", waves).status() == 200
    expect owner.post("/garden/rehearsal/film", waves).status() == 200
  }

  expect owner.post("/raids", raid_on("{name}x")).status() == 201
  for new_name in ["{name}z", name] { expect rename(owner, new_name).status() == 200 }
  Customer { people: [owner], leavers: [(spare, spare.new_request("POST", "/logout", ""))] }
}

test "each route keeps players apart" {
  set_time_limit(5m)
  access_test.run(for_search, set_up_customer, [
    :shared("/gardens/*"),                  // Anyone may scout any bed,
    :shared_input("POST /raids", "rival"),  // and raid it.
    :shared("/league/*"),
  ])
}

// This fails if a generated request breaks a rule in rules/, causes a panic or gets a 500.
test "no sequence of requests breaks a rule" (seed: request_search.Seed) {
  set_time_limit(5m)
  request_search.run(for_search, seed, set_up_customer)
}
