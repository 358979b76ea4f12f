import server/scenarios { TestClient, day, hour, start, wait }
import ./garden { Garden }
import ./playing {
  fortress, from_monday_noon, log_in, moment, raid_on, send_raid, set_clock, sign_up, tend, wave_of,
}

with scenarios

// Returns whether the player is resting, which their garden, the list and a scout have to agree on.
fn rests(player: TestClient, scout: TestClient) -> Bool {
  shown = playing.garden_field(player, scout, "resting")
  expect shown is "true" | "false"
  shown == "true"
}

fn was_ranked(player: TestClient, raid: Str) -> Bool {
  player.get(raid).json_at("raid.ranked") == "true"
}

test "a player rests until their first move, and a raid stays what it was when it was sent" {
  from_monday_noon(() => {
    (ann, bo, cy) = (sign_up("ann"), sign_up("bo"), sign_up("cy"))
    expect rests(bo, cy)
    friendly = ann.post("/raids", raid_on("bo", wave_of(12)))
    expect friendly.json_at("raid.ranked") == "false"

    wait(hour)
    expect tend(bo).json_at("resting") == "false" and not rests(bo, cy)
    expect cy.post("/raids", raid_on("bo")).json_at("raid.ranked") == "true"

    start([])
    wait(3 * day)
    list = bo.get("/raids")
    expect [0, 1].map(at => list.json_at("raids.{at}.ranked")) == ["true", "false"]
  })
}

test "each kind of move ends a rest, but only its own player's" {
  from_monday_noon(() => {
    (ann, bo) = (sign_up("ann"), sign_up("bo"))
    _ = send_raid(ann, "bo", wave_of(12))
    wait(3 * day)
    expect rests(bo, ann)

    (method, path, body) = each(
      ("POST", "/garden/tend", ""),
      ("POST", "/garden/plant", `{"count":1}`),
      ("PUT", "/garden/layout", fortress()),
      ("POST", "/raids", raid_on("ann")),
    )

    expect bo.call(method, path, body).status() is 200 | 201
    expect not rests(bo, ann) and rests(ann, bo)
  })
}

test "a raid is ranked if it's due at most 48 hours after its defender's last move" {
  from_monday_noon(() => {
    (ann, bo) = (sign_up("ann"), sign_up("bo"))
    (tended_at, is_in_time) =
      each(("2027-01-05T03:00:00Z", true), ("2027-01-05T02:59:59.998Z", false))
    set_clock(tended_at)
    _ = tend(bo)

    set_clock("2027-01-05T12:00:00Z")
    expect was_ranked(ann, send_raid(ann, "bo", wave_of(12)))
    wait(day)
    expect was_ranked(ann, send_raid(ann, "bo", wave_of(12))) == is_in_time

    set_clock("2027-01-07T02:59:59.998Z")
    expect (bo.get("/garden").json_at("resting") == "false") == is_in_time
    set_clock("2027-01-07T03:00:00Z")
    expect bo.get("/garden").json_at("resting") == "true"

    wait(9h)
    expect log_in("bo").post("/garden/plant", `{"count":6}`).text_at("error") == "no_room"
    expect rests(bo, ann) and not was_ranked(ann, send_raid(ann, "bo", wave_of(12)))
  })
}

// A scene can't time a call as closely as this.
test "one millisecond decides it" {
  var state = State {}, bo = Garden("bo", Moment.epoch())
  (early, due_at) = (each(0ms, 1ms), moment("2027-01-07T03:00:00Z"))
  bo.come_back(moment("2027-01-05T03:00:00Z") - early)
  state.gardens.put("bo", bo)
  expect is_ranked(state, "bo", due_at - day)
  expect is_ranked(state, "bo", due_at) == (early == 0ms)
  expect not is_ranked(state, "bo", due_at + day)
}

test "a move that was made on a fast clock doesn't make raids ranked for longer" {
  from_monday_noon(() => {
    (ann, bo) = (sign_up("ann"), sign_up("bo"))
    set_clock("2027-01-09T12:00:00Z")
    _ = tend(bo)
    set_clock("2027-01-04T13:00:00Z")
    expect rests(bo, ann) and not was_ranked(ann, send_raid(ann, "bo"))
  })
}

test "if NIGHTFALL is changed, an absence still has just two nights of ranked raids" {
  from_monday_noon(() => {
    (ann, bo, cy) = (sign_up("ann"), sign_up("bo"), sign_up("cy"))
    _ = tend(bo)
    expect was_ranked(ann, send_raid(ann, "bo"))  // on Tuesday at 03:00
    start(["NIGHTFALL=21:00"])
    expect was_ranked(cy, send_raid(cy, "bo"))  // on Monday at 21:00
    expect not rests(bo, ann)                   // Others may still join in on that night.

    wait(day)
    expect rests(bo, ann) and not was_ranked(ann, send_raid(ann, "bo"))
    expect was_ranked(bo, send_raid(bo, "cy")) and was_ranked(cy, send_raid(cy, "bo"))
  })
}

test "a ranked raid scores the places of the snails that arrived, and a friendly scores none" {
  from_monday_noon(() => {
    (ann, bo) = (sign_up("ann"), sign_up("bo"))
    (kind, places) = each(("garden", 1), ("grove", 2), ("roman", 3))
    friendly = send_raid(ann, "bo", wave_of(3, kind))

    // Dawn catches the Roman.
    _ = send_raid(bo, "ann", wave_of(3, kind) + wave_of(1, "roman", start: 299))
    wait(day)

    expect ann.get(friendly).json_at("raid.score")
      == `{"arrivals":3,"eaten":3,"lettuces_left":9,"raider_seeds":5,"defender_seeds":2,"points":0}`
    ranked = ann.get("/raids")
    expect ranked.int_at("raids.0.score.points") == 3 * places
    expect ranked.int_at("raids.0.score.eaten") == 3
    expect ranked.int_at("raids.0.score.raider_seeds") == 5
  })
}
