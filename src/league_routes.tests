import sim
import tasks
import server/scenarios { TestClient, anonymous, day, hour, kill, set_disk_fault, start, wait }
import ./playing {
  ann_raids_bo, from_monday_noon, log_in, raid_on, readme_layout, rosettes_of, rows_in,
  send_once_up, send_raid, set_clock, sign_up, stock, tend, wave_of,
}

with scenarios

test "every player is shown the same table, in which a stopped snail counts" {
  from_monday_noon(() => {
    (ann, bo, cy) = (sign_up("ann"), sign_up("bo"), sign_up("cy"))
    expect bo.put("/garden/layout", readme_layout).status() == 200
    raids = [send_raid(ann, "bo", wave_of(4, "roman")), send_raid(bo, "ann", wave_of(6, "grove"))]
    for raid in raids { expect ann.get(raid).json_at("raid.ranked") == "true" }
    set_clock("2027-01-05T02:59:59Z")
    expect ann.get("/league").body == `{"week":"2027-01-04","final":false,"table":[]}`

    wait(hour)
    expect raids.map(raid => ann.get(raid).int_at("raid.score.arrivals")) == [3, 6]
    expect raids.map(raid => ann.get(raid).int_at("raid.score.points")) == [9, 12]
    for player in [ann, bo, cy] {
      for path in ["/league", "/league/2027-01-04"] {
        expect player.get(path).body
          == `{"week":"2027-01-04","final":false,"table":[`
            + `{"rank":1,"name":"bo","scored":12,"conceded":9,"net":3},`
            + `{"rank":2,"name":"ann","scored":9,"conceded":12,"net":-3}]}`
      }
    }

    for raid in raids { expect cy.get(raid).status() == 404 }
  })
}

test "a friendly eats and pays, but isn't in the table" {
  from_monday_noon(() => {
    (ann, bo, cy) = (sign_up("ann"), sign_up("bo"), sign_up("cy"))
    friendly = send_raid(ann, "bo", wave_of(12))
    wait(hour)
    _ = tend(bo)
    _ = send_raid(cy, "bo", wave_of(2))
    wait(day)

    report = ann.get(friendly)
    expect report.json_at("raid.ranked") == "false" and stock(bo).0 == 7
    expect ["arrivals", "points", "raider_seeds"].map(it => report.int_at("raid.score.{it}"))
      == [12, 0, 14]
    expect rows_in(ann) == [(1, "cy", 2, 0, 2), (2, "bo", 0, 2, -2)]
  })
}

test "an absent player concedes on two nights, even if they look at the league" {
  from_monday_noon(() => {
    (ann, bo) = (sign_up("ann"), sign_up("bo"))
    set_clock("2027-01-05T03:00:00Z")
    _ = tend(bo)
    wait(9h)
    first = send_raid(ann, "bo", wave_of(12))
    wait(day)
    second = send_raid(ann, "bo", wave_of(12))
    wait(day)

    looker = log_in("bo")
    expect looker.get("/league").status() == 200
    expect looker.post("/garden/plant", `{"count":6}`).text_at("error") == "no_room"
    third = send_raid(ann, "bo", wave_of(12))
    wait(day)

    expect [first, second, third].map(raid => ann.get(raid).int_at("raid.score.points"))
      == [12, 12, 0]
    expect ann.get(second).int_at("raid.score.eaten") == 0
    expect rows_in(ann) == [(1, "ann", 24, 0, 24), (2, "bo", 0, 24, -24)]
  })
}

test "a gang that raids at once scores in full, and its victim concedes the highest three" {
  from_monday_noon(() => {
    ed = sign_up("ed")
    _ = tend(ed)
    gang = [(sign_up("ann"), 2), (sign_up("bo"), 12), (sign_up("cy"), 12), (sign_up("di"), 7)]
    _ = simulate(only: [], () => {
      tasks.map_index(4, i => gang[i].0.post("/raids", raid_on("ed", wave_of(gang[i].1))))
    })

    wait(day)
    expect stock(ed).0 == 7
    expect rows_in(ed) == [
      (1, "bo", 12, 0, 12),
      (1, "cy", 12, 0, 12),
      (3, "di", 7, 0, 7),
      (4, "ann", 2, 0, 2),
      (5, "ed", 0, 31, -31),
    ]
  })
}

test "players who tie come in the order of the list of gardens" {
  from_monday_noon(() => {
    names = ["bo", "Zed", "ann2", "ann_", "Cy", "ann10", "ann"]
    players = names.map(name => sign_up(name))
    for player in players { _ = tend(player) }
    for at, player in players {
      _ = send_raid(player, names[(at + 1) % names.size], wave_of(1))
    }

    wait(day)

    list = players[0].get("/gardens")
    expect rows_in(players[0])
      == List.filled_by(names.size, at => (1, list.text_at("gardens.{at}.name"), 1, 1, 0))
  })
}

test "a raid belongs to the week in which it's due" {
  from_monday_noon(() => {
    (ann, bo) = (sign_up("ann"), sign_up("bo"))
    set_clock("2027-01-10T12:00:00Z")
    _ = tend(bo)
    _ = send_raid(ann, "bo", wave_of(12))
    for step in [13h, 11h] {
      wait(step)
      expect ann.get("/league/2027-01-04").body == `{"week":"2027-01-04","final":true,"table":[]}`
    }

    expect rows_in(ann, "/league/2027-01-11") == [(1, "ann", 12, 0, 12), (2, "bo", 0, 12, -12)]
    expect rosettes_of([ann, bo]) == [0, 0]
  })
}

test "a week has to be a Monday that has come" {
  from_monday_noon(() => {
    ann = sign_up("ann")
    for name in ["2027-01-05", "2027-1-4", "2027-02-29", "last", "2027-01-12"] {
      refusal = ann.get("/league/{name}")
      expect refusal.status() == 400 and refusal.text_at("error") == "bad_week"
    }

    expect ann.get("/league/2027-01-11").status() == 404
    expect ann.get("/league/2026-12-28").body == `{"week":"2026-12-28","final":true,"table":[]}`
    for path in ["/league", "/league/2027-01-04"] { expect anonymous().get(path).status() == 401 }
  })
}

test "the winners have a rosette from the moment that the week ends, even on a full disk" {
  from_monday_noon(() => {
    players = ["ann", "bo", "cy", "di"].map(name => sign_up(name))
    for player in players { _ = tend(player) }
    for at, (rival, snails) in [("bo", 5), ("ann", 5), ("di", 12), ("cy", 12)] {
      _ = send_raid(players[at], rival, wave_of(snails))
    }

    wait(6 * day)
    (ann, stocks) = (players[0], players.map(player => stock(player)))
    rows: List<(Int, Text, Int, Int, Int)> = [
      (1, "cy", 12, 12, 0),
      (1, "di", 12, 12, 0),
      (3, "ann", 5, 5, 0),
      (3, "bo", 5, 5, 0),
    ]
    expect rows_in(ann) == rows and rosettes_of(players) == [0, 0, 0, 0]
    if each(false, true) { set_disk_fault(:full) }
    set_clock("2027-01-10T23:59:59.998Z")
    (week, list) = tasks.all(() => ann.get("/league"), () => ann.get("/gardens"))
    expect week.text_at("week") == "2027-01-04" and week.json_at("final") == "false"
    expect not list.contains(`"rosettes":1`)

    set_clock("2027-01-11T00:00:00Z")
    for _ in 0..2 {
      expect ann.get("/league/2027-01-04").json_at("final") == "true"
      expect rosettes_of(players) == [0, 0, 1, 1] and rows_in(ann, "/league/2027-01-04") == rows
      expect players.map(player => stock(player)) == stocks
      expect ann.get("/league").body == `{"week":"2027-01-11","final":false,"table":[]}`
      wait(hour)
      set_disk_fault(:ok)
    }

    expect tend(players[2]).int_at("rosettes") == 1
  })
}

// A raid that's sent now is due on the last night of the week.
const saturday_noon = "2027-01-09T12:00:00Z"

const won_by_ann = `{"week":"2027-01-04","final":true,"table":[`
  + `{"rank":1,"name":"ann","scored":12,"conceded":0,"net":12},`
  + `{"rank":2,"name":"bo","scored":0,"conceded":12,"net":-12}]}`

const undecided = `{"week":"2027-01-04","final":false,"table":[]}`

test "a week whose last night was missed is final once that's settled, and not before" {
  from_monday_noon(() => {
    set_clock(saturday_noon)
    (ann, bo, _) = ann_raids_bo(snails: 12)
    kill()
    wait(3 * day)
    look = ann.new_request("GET", "/league/2027-01-04", "")
    sim.set_max_delay(100ms)
    first = simulate(only: [], () => tasks.all(() => start([]), () => send_once_up(look)).1)
    expect first.body == undecided or first.body == won_by_ann

    wait(1m)
    for is_restarted in [false, true] {
      if is_restarted {
        _ = sign_up("cy")
        start([])
      }

      expect ann.get("/league/2027-01-04").body == won_by_ann and rosettes_of([ann, bo]) == [1, 0]
      expect rows_in(ann, "/league/2027-01-11").is_empty()
    }
  })
}

test "a look doesn't wait for a raid that can't be saved, and nobody has won until it is" {
  from_monday_noon(() => {
    set_clock(saturday_noon)
    (ann, bo, _) = ann_raids_bo(snails: 12)
    set_disk_fault(:full)
    wait(9 * day)
    asked_at = Clock.now()
    expect ann.get("/league/2027-01-04").body == undecided and rosettes_of([ann, bo]) == [0, 0]
    expect ann.get("/league/2027-01-11").json_at("final") == "true"
    expect Clock.now() - asked_at < 1s

    set_disk_fault(:ok)
    wait(10m)
    expect ann.get("/league/2027-01-04").body == won_by_ann and rosettes_of([ann, bo]) == [1, 0]
  })
}

// `simulate` runs this many times, with a crash, a power loss or a bad disk at each step in turn.
test "whatever fails as a week ends, its winner gets one rosette" {
  set_time_limit(120s)
  from_monday_noon(() => {
    set_clock(saturday_noon)
    (ann, bo, _) = ann_raids_bo(snails: 12)
    set_clock("2027-01-11T00:00:00Z")
    simulate(() => wait(4s))
    wait(10m)
    set_clock("2027-01-12T12:00:00Z")  // The date may have jumped.
    expect ann.get("/league/2027-01-04").body == won_by_ann and rosettes_of([ann, bo]) == [1, 0]
  })
}

test "setting the clock back doesn't reopen a final week, even an empty one" {
  from_monday_noon(() => {
    set_clock(saturday_noon)
    (ann, bo, _) = ann_raids_bo(snails: 12)
    wait(10 * day)
    (name, back_to) =
      each(("2027-01-04", "2027-01-05T12:00:00Z"), ("2027-01-11", "2027-01-12T12:00:00Z"))
    was = ann.get("/league/{name}").body

    set_clock(back_to)
    expect tend(ann).json_at("resting") == "true"
    expect bo.post("/raids", raid_on("ann", wave_of(12))).json_at("raid.ranked") == "false"
    wait(day)
    expect ann.get("/league").body == was and rosettes_of([ann, bo]) == [1, 0]
    expect ann.get("/league/2027-01-11").json_at("final") == "true"
  })
}

test "a raid that's still being saved as its week ends doesn't change a final table" {
  from_monday_noon(settings: ["NIGHTFALL=23:59:59"], () => {
    (ann, bo) = (sign_up("ann"), sign_up("bo"))
    set_clock("2027-01-10T23:59:00Z")
    _ = tend(bo)
    set_clock("2027-01-10T23:59:58Z")
    set_disk_fault(:slow(each(3s, 20s)))
    (sent, seen) = tasks.all(
      () => ann.post("/raids", raid_on("bo", wave_of(12))),
      () => {
        _ = tasks.sleep(2500ms)
        bo.get("/league/2027-01-04").body
      },
    )

    expect sent.text_at("raid.due_at") == "2027-01-10T23:59:59.000Z"
    expect seen == undecided or seen == won_by_ann
    set_disk_fault(:ok)
    wait(1m)
    expect bo.get("/league/2027-01-04").body == won_by_ann
  })
}

test "a week whose last night is its last minute is still final as it ends" {
  from_monday_noon(settings: ["NIGHTFALL=23:59"], () => {
    set_clock(saturday_noon)
    (ann, bo, _) = ann_raids_bo(snails: 12)
    wait(day)
    set_clock("2027-01-11T00:00:00Z")
    expect ann.get("/league/2027-01-04").body == won_by_ann and rosettes_of([ann, bo]) == [1, 0]
  })
}

test "a night at midnight on Monday is the first of its week" {
  from_monday_noon(settings: ["NIGHTFALL=00:00"], () => {
    set_clock(saturday_noon)
    (ann, bo, _) = ann_raids_bo(snails: 12)
    wait(day)
    _ = send_raid(bo, "ann", wave_of(1))
    wait(day)
    expect ann.get("/league/2027-01-04").body == won_by_ann
    expect rows_in(ann) == [(1, "bo", 1, 0, 1), (2, "ann", 0, 1, -1)]
  })
}

test "a week with no points still has winners" {
  from_monday_noon(() => {
    (ann, bo) = (sign_up("ann"), sign_up("bo"))
    _ = tend(bo)
    _ = send_raid(ann, "bo", wave_of(1, start: 299))
    wait(7 * day)
    expect rows_in(ann, "/league/2027-01-04") == [(1, "ann", 0, 0, 0), (1, "bo", 0, 0, 0)]
    expect rosettes_of([ann, bo]) == [1, 1]
    expect stock(ann) == (12, 62) and stock(bo) == (12, 63)
  })
}
