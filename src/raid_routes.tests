import tasks
import server/scenarios { TestClient, day, kill, start, wait }
import ./playing {
  bare_bed, fortress, from_monday_noon, log_in, plan_json, raid_on, rehearsal_of, send_raid,
  sign_up, stock, twelve_spaced_out,
}

with scenarios

test "a raid waits for the night, and only its two players can see it" {
  from_monday_noon(() => {
    (ann, bo, cy) = (sign_up("ann"), sign_up("bo"), sign_up("cy"))
    expect bo.put("/garden/layout", fortress()).status() == 200
    sent = ann.post("/raids", raid_on("bo"))
    expect sent.status() == 201 and sent.json_at("bed.layout") == fortress()
    expect sent.text_at("raid.due_at") == "2027-01-05T03:00:00.000Z"

    id = sent.text_at("raid.id")
    for player in [ann, bo] {
      expect player.get("/raids/{id}").body == sent.body
      expect player.get("/raids").json_at("raids") == "[{sent.json_at("raid")}]"
    }

    for path in ["/raids/{id}", "/raids/{id}/film"] { expect cy.get(path).status() == 404 }
    expect cy.get("/raids").int_at("raids.size") == 0
  })
}

test "NIGHTFALL sets the time of the raids" {
  from_monday_noon(settings: ["NIGHTFALL=21:30"], () => {
    (ann, _) = (sign_up("ann"), sign_up("bo"))
    expect ann.post("/raids", raid_on("bo")).text_at("raid.due_at") == "2027-01-04T21:30:00.000Z"
  })
}

test "a raid needs a rival" {
  from_monday_noon(() => {
    ann = sign_up("ann")
    expect ann.post("/raids", raid_on("ann")).text_at("error") == "own_bed"
    expect ann.post("/raids", raid_on("nobody")).status() == 404
    expect ann.post("/raids", raid_on("x".repeat(60_000))).status() == 404
  })
}

test "even at once, a player sends only three raids a night, and one to each rival" {
  from_monday_noon(() => {
    ann = sign_up("ann")
    rivals = ["bo", "bo", "cy", "di", "ed"]
    for name in rivals[1..] { _ = sign_up(name) }
    statuses = simulate(only: [], () => {
      tasks.map_index(5, i => ann.post("/raids", raid_on(rivals[i])).status())
    })

    expect statuses.sorted() == [201, 201, 201, 409, 409] and statuses[..2] != [201, 201]
  })
}

test "the list has all of a player's raids, newest first, and no cursor leads to anyone else's" {
  from_monday_noon(() => {
    (ann, bo, cy) = (sign_up("ann"), sign_up("bo"), sign_up("cy"))
    first = send_raid(ann, "bo")
    settled = send_raid(bo, "cy")
    wait(day)
    others = send_raid(cy, "bo")
    received = send_raid(cy, "ann")
    last = send_raid(ann, "cy")
    expect raids_listed(ann) == [last, received, first]
    expect raids_listed(bo) == [others, settled, first]
    expect raids_listed(cy) == [last, received, others, settled]

    page = ann.get("/raids?from={bo.get("/raids?limit=1").text_at("next")}")
    for raid in [settled, others] { expect not page.contains(raid.trim_prefix("/raids/")) }
  })
}

// Reads the player's list a page at a time.
fn raids_listed(player: TestClient) -> List<Text> {
  var found = List<Text>(), from = ""
  loop {
    page = player.get("/raids?limit=1&from={from}")
    found.push("/raids/{page.text_at("raids.0.id")}")
    if page.json_at("next") == "null" { return found }
    from = page.text_at("next")
  }
}

test "overnight both players get the same replay, the lettuce count and their seeds" {
  from_monday_noon(() => {
    (ann, bo) = (sign_up("ann"), sign_up("bo"))
    raid = send_raid(ann, "bo")
    wait(14h + 50m)
    expect ann.get(raid).json_at("replay") == "null" and stock(bo) == (12, 60)
    expect ann.get("{raid}/film").text_at("error") == "not_yet"

    wait(15m)
    report = ann.get(raid)
    expect report.body == bo.get(raid).body and report.int_at("replay.snails.size") == 12
    expect report.json_at("raid.score")
      == `{"arrivals":12,"eaten":5,"lettuces_left":7,"raider_seeds":14,"defender_seeds":2,"points":0}`
    expect stock(ann) == (12, 74) and stock(bo) == (7, 62)
    expect bo.get("{raid}/film").body.ends_with("12 of 12 reached the lettuce.\n")
  })
}

// The access test can't judge these three routes, since their replies have nobody's name in them.
test "a finished film is only for its two players, and a rehearsal is only of your own bed" {
  from_monday_noon(() => {
    (ann, bo, cy) = (sign_up("ann"), sign_up("bo"), sign_up("cy"))
    rehearsals = ["/garden/rehearsal", "/garden/rehearsal/film"]
    on_bare_bed = rehearsals.map(path => cy.post(path, rehearsal_of(twelve_spaced_out)).body)
    expect bo.put("/garden/layout", fortress()).status() == 200
    film = "{send_raid(ann, "bo")}/film"
    wait(day)

    expect [ann, bo, cy].map(player => player.get(film).status()) == [200, 200, 404]
    expect bo.post("/garden/rehearsal/film", rehearsal_of(twelve_spaced_out)).body
      == ann.get(film).body
    expect bo.post("/garden/rehearsal", rehearsal_of(twelve_spaced_out)).int_at("arrivals") == 0
    for player in [ann, cy] {
      expect rehearsals.map(path => player.post(path, rehearsal_of(twelve_spaced_out)).body)
        == on_bare_bed
    }
  })
}

test "a raid meets the bed as it stood, whether it's been fortified or cleared since" {
  from_monday_noon(() => {
    (ann, bo, cy) = (sign_up("ann"), sign_up("bo"), sign_up("cy"))
    on_bare_bed = send_raid(ann, "bo")
    expect bo.put("/garden/layout", fortress()).status() == 200
    on_fortress = send_raid(cy, "bo")
    expect bo.put("/garden/layout", bare_bed()).status() == 200
    expect bo.put("/garden/layout", bare_bed(ducks: 1)).status() == 200

    wait(day)
    expect ann.get(on_bare_bed).int_at("raid.score.arrivals") == 12
    expect cy.get(on_fortress).json_at("raid.score")
      == `{"arrivals":0,"eaten":0,"lettuces_left":7,"raider_seeds":2,"defender_seeds":14,"points":0}`
  })
}

test "an absent player loses five lettuces at most, until a move of their own" {
  from_monday_noon(() => {
    (ann, bo, cy) = (sign_up("ann"), sign_up("bo"), sign_up("cy"))
    for _ in 0..3 {
      for raider in [ann, cy] { _ = send_raid(raider, "bo") }
      wait(day)
      expect stock(bo).0 == 7 and bo.get("/garden").int_at("at_risk") == 0
      expect bo.post("/raids", raid_on("bo")).status() == 400  // A refused move isn't a return.
    }

    _ = send_raid(bo, "cy")
    _ = send_raid(ann, "bo")
    wait(day)
    expect stock(bo).0 == 2

    expect bo.put("/garden/layout", bare_bed()).int_at("at_risk") == 2
    raid = send_raid(ann, "bo")
    wait(day)
    expect stock(bo).0 == 0 and ann.get(raid).int_at("raid.score.eaten") == 2
  })
}

test "two raids on a thin bed share what stood, and leave what was planted after they were sent" {
  from_monday_noon(() => {
    (ann, bo, cy) = (sign_up("ann"), sign_up("bo"), sign_up("cy"))
    for left in [7, 2] {
      _ = send_raid(ann, "bo")
      wait(day)
      expect bo.post("/garden/tend", "").int_at("lettuces") == left
    }

    raids = [send_raid(ann, "bo"), send_raid(cy, "bo")]
    expect bo.post("/garden/plant", `{"count":10}`).int_at("lettuces") == 12
    kill()
    start([])
    wait(day)
    expect stock(bo).0 == 10
    expect raids.map(raid => bo.get(raid).int_at("raid.score.eaten")) == [2, 0]
  })
}

// Does all that a player can do without making a move, and has every kind of move refused.
fn hang_around(name: Str, rival: Str, raid: Str) {
  player = log_in(name)
  for path in ["/garden", "/gardens", "/gardens/{rival}", "/raids", raid, "{raid}/film"] {
    expect player.get(path).status() == 200
  }

  for path in ["/garden/rehearsal", "/garden/rehearsal/film"] {
    expect player.post(path, rehearsal_of(twelve_spaced_out)).status() == 200
  }

  refusals = [
    player.put("/garden/layout", plan_json("...##......", "G..#=.....L")),
    player.put("/garden/layout", plan_json(".##........", "G====.....L", ducks: 3)),
    player.post("/garden/plant", `{"count":6}`),
    player.post("/garden/plant", `{"count":5}`),
    player.post("/raids", raid_on(name)),
    player.post("/raids", raid_on("nobody")),
    player.post("/raids", raid_on("ann", [])),
  ]

  expect refusals.map(reply => reply.text_at("error"))
    == ["no_path", "too_few_seeds", "no_room", "too_few_seeds", "own_bed", "not_found", "bad_waves"]
  expect player.post("/logout", "").status() == 204
  expect player.get("/garden").status() == 401
}

test "logging in or out, looking, a refused move and a repeated request don't end an absence" {
  from_monday_noon(() => {
    (ann, bo) = (sign_up("ann"), sign_up("bo"))
    expect bo.put("/garden/layout", plan_json(".......##..", "G......=..L", 3)).status() == 200
    repeater = bo.with_header("idempotency-key", "k")
    expect repeater.put("/garden/layout", bare_bed()).int_at("seeds") == 15
    raid = send_raid(ann, "bo")
    wait(15h)
    expect stock(bo) == (7, 17)

    hang_around("bo", "ann", raid)
    expect repeater.put("/garden/layout", bare_bed()).status() == 200
    kill()
    start([])
    expect bo.get("/garden").int_at("at_risk") == 0
    again = send_raid(ann, "bo")
    wait(day)
    expect stock(bo).0 == 7 and ann.get(again).int_at("raid.score.arrivals") == 12
  })
}

test "a night that the server missed is played when it starts" {
  from_monday_noon(() => {
    (ann, bo) = (sign_up("ann"), sign_up("bo"))
    _ = send_raid(ann, "bo")
    kill()
    wait(3 * day)
    start([])
    wait(1m)
    expect stock(ann) == (12, 74) and stock(bo) == (7, 62)
  })
}

// `simulate` runs this many times, with a crash, a power loss or a bad disk at each step in turn.
test "whatever fails overnight, each raid is paid once" {
  set_time_limit(120s)
  from_monday_noon(settings: ["NIGHTFALL=12:01"], () => {
    (ann, bo, cy) = (sign_up("ann"), sign_up("bo"), sign_up("cy"))
    for raider in [ann, cy] { _ = send_raid(raider, "bo") }
    wait(57s)
    expect stock(bo) == (12, 60)
    simulate(() => wait(4s))
    wait(10m)
    expect stock(ann) == (12, 74) and stock(cy) == (12, 74) and stock(bo) == (7, 64)
  })
}

test "whatever fails, a raid that was acknowledged is kept, and a retry doesn't send it twice" {
  from_monday_noon(() => {
    (ann, bo) = (sign_up("ann").with_header("idempotency-key", "k"), sign_up("bo"))
    wait(1s)  // Straight after the sign-ups, the simulation finds fewer steps to fail at.
    first = simulate(() => ann.post("/raids", raid_on("bo")))
    if first.end is :status(201) { expect bo.get("/raids").contains(first.text_at("raid.id")) }
    expect ann.post("/raids", raid_on("bo")).status() == 201
    expect bo.get("/raids").int_at("raids.size") == 1
  })
}
