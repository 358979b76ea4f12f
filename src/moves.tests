// Moves that are made when a raid's night has fallen, and the server has yet to settle it.
import sim
import tasks
import server/scenarios {
  Call, Reply, TestClient, checkpoint, day, kill, set_disk_fault, start, wait,
}
import ./playing {
  bare_bed, fortress, from_monday_noon, log_in, raid_on, refusal_in, rehearsal_of, send_once_up,
  send_raid, sign_up, stock, tend, wave_of,
}

with scenarios

// Returns how long it is until the next 03:00.
fn until_nightfall() -> Duration {
  now = Moment.from_ms(checkpoint().at)
  (now - 3h).round_down(day) + day + 3h - now
}

// Stops the server over nightfall, and sends `move` the moment that it's listening again.
// `simulate` tries many orders of that and the server's own work.
fn after_a_missed_night(move: Call) -> Reply {
  kill()
  wait(day)
  sim.set_max_delay(100ms)
  simulate(only: [], () => tasks.all(() => start([]), () => send_once_up(move)).1)
}

// Returns the lettuces, how many of them are at risk, and the seeds.
fn garden_in(reply: Reply) -> (Int, Int, Int) {
  expect reply.status() == 200
  (reply.int_at("lettuces"), reply.int_at("at_risk"), reply.int_at("seeds"))
}

// Returns Bo, who has lost all that he can while he's away, and a second raid that's waiting.
fn raided_twice() -> (TestClient, Text) {
  (ann, bo) = (sign_up("ann"), sign_up("bo"))
  _ = send_raid(ann, "bo", wave_of(12))
  wait(day)
  expect stock(bo) == (7, 62)
  (bo, send_raid(ann, "bo", wave_of(12)))
}

test "a night that the server missed counts toward the absence in which it fell" {
  from_monday_noon(() => {
    (bo, raid) = raided_twice()
    expect garden_in(after_a_missed_night(bo.new_request("POST", "/garden/tend", ""))) == (7, 5, 71)
    expect bo.get(raid).json_at("raid.score")
      == `{"arrivals":12,"eaten":0,"lettuces_left":7,"raider_seeds":14,"defender_seeds":2,"points":0}`
    wait(10m)
    expect stock(bo) == (7, 71)
  })
}

test "so does a night on which the disk was full" {
  from_monday_noon(() => {
    (bo, _) = raided_twice()
    wait(until_nightfall() - 1s)
    set_disk_fault(:full)
    wait(1h + 1s)
    set_disk_fault(:ok)

    var reply = tend(bo)
    for _ in 0..60 {
      if reply.status() != 503 { break }
      wait(1s)
      reply = tend(bo)
    }

    expect garden_in(reply) == (7, 5, 71)
    wait(10m)
    expect stock(bo) == (7, 71)
  })
}

test "a move comes first until a raid is due, and second from that moment on" {
  from_monday_noon(() => {
    (ann, bo) = (sign_up("ann"), sign_up("bo"))
    raid = send_raid(ann, "bo", wave_of(12))
    wait(until_nightfall() - 1ms)

    // A call lets some time pass before it returns, so these three can't be made in turn.
    ((early, report), on_time) = tasks.all(
      () => tasks.all(() => tend(bo), () => bo.get(raid)),
      () => {
        _ = tasks.sleep(1ms)
        tend(bo)
      },
    )

    expect garden_in(early) == (12, 5, 60) and report.json_at("replay") == "null"
    expect garden_in(on_time) == (7, 5, 69)
  })
}

test "there's room to plant where last night's raid has eaten" {
  from_monday_noon(() => {
    (ann, bo) = (sign_up("ann"), sign_up("bo"))
    _ = send_raid(ann, "bo", wave_of(12))
    planted = after_a_missed_night(bo.new_request("POST", "/garden/plant", `{"count":5}`))
    expect garden_in(planted) == (12, 5, 42)
  })
}

test "last night's raids don't count toward tonight's three" {
  from_monday_noon(() => {
    ann = sign_up("ann")
    for rival in ["bo", "cy", "di"] {
      _ = sign_up(rival)
      _ = send_raid(ann, rival, wave_of(12))
    }

    sent = after_a_missed_night(ann.new_request("POST", "/raids", raid_on("bo", wave_of(12))))
    expect sent.status() == 201 and sent.int_at("bed.lettuces") == 7
    expect stock(ann) == (12, 102)
  })
}

type Seat = Int where 0 <= it <= 2
type Few = Int where 1 <= it <= 5
type Move = tend | plant(Few) | lay_out(is_fortress: Bool) | raid(Seat)
data Turn { is_at_nightfall: Bool, player: Seat, move: Move }

// Three friends, whose names are `name` and a number.
data Circle { name: Text, players: List<TestClient> }

// Each of them starts with a raid on the next.
fn Circle.new(name: Str) -> Circle {
  players = List.filled_by(3, seat => sign_up("{name}{seat}"))
  for seat, player in players { _ = send_raid(player, "{name}{(seat + 1) % 3}", wave_of(12)) }
  Circle { name, players }
}

// Returns the answer, without the names, ids and times that differ from one circle to another.
fn Circle.play(self, turn: Turn) -> Text {
  player = @players[turn.player]
  reply = match turn.move {
    :tend => tend(player)
    :plant(count) => player.post("/garden/plant", "\{\"count\":{count}}")
    :lay_out(true) => player.put("/garden/layout", fortress())
    :lay_out(false) => player.put("/garden/layout", bare_bed())
    :raid(rival) => player.post("/raids", raid_on("{@name}{rival}", wave_of(12)))
  }

  expect reply.status() < 500
  if reply.status() == 201 { "sent" } else { reply.body.replace(@name, "") }
}

fn Circle.gardens(self) -> List<(Int, Int, Int)> {
  @players.map(player => garden_in(player.get("/garden")))
}

test "players who move the moment that night falls fare just as those who give it time" (
  turns: [Turn; 8],
) {
  set_time_limit(120s)
  from_monday_noon(() => {
    (prompt, patient) = (Circle("prompt"), Circle("patient"))
    for turn in turns {
      // The server takes up to 2 s to notice that its clock has moved.
      if turn.is_at_nightfall { scenarios.move_clock(until_nightfall()) }
      answer = prompt.play(turn)
      wait(3s)
      expect answer == patient.play(turn)
      expect prompt.gardens() == patient.gardens()
    }
  })
}

test "while a raid can't be saved, its players' moves get 503 and the rest is answered as usual" {
  from_monday_noon(() => {
    (bo, raid) = raided_twice()
    (ann, cy) = (log_in("ann"), sign_up("cy"))
    repeater = ann.with_header("idempotency-key", "k")
    first = tend(repeater)
    before = bo.get("/garden").body
    wait(until_nightfall() - 1s)
    set_disk_fault(:full)
    wait(1h)

    retrier = bo.with_header("idempotency-key", "k")
    for refusal in [
      tend(retrier),
      bo.post("/garden/plant", `{"count":1}`),
      bo.put("/garden/layout", fortress()),
      bo.post("/raids", raid_on("cy")),
      ann.post("/raids", raid_on("bo")),
    ] {
      expect refusal.status() == 503 and refusal.text_at("error") == "raids_not_settled"
      expect refusal.header("retry-after") == "1"  // which says that nothing was saved
    }

    since = checkpoint()
    expect bo.get("/garden").body == before and bo.get(raid).status() == 200
    expect bo.post("/garden/rehearsal", rehearsal_of(wave_of(12))).status() == 200
    expect tend(repeater).body == first.body
    expect cy.post("/garden/plant", `{"count":1}`).text_at("error") == "no_room"
    expect checkpoint().at - since.at < 1000

    set_disk_fault(:ok)
    wait(10m)
    expect garden_in(bo.get("/garden")) == (7, 0, 64)
    expect garden_in(tend(retrier)) == (7, 5, 71)
  })
}

test "on a full disk, a move that waits for no raid gets 507, and changes nothing" {
  from_monday_noon(() => {
    ann = sign_up("ann")
    before = ann.get("/garden").body
    set_disk_fault(:full)
    expect refusal_in(ann.put("/garden/layout", fortress())) == "507 full"
    expect ann.get("/garden").body == before
  })
}

// `simulate` runs this many times, with a crash, a power loss or a bad disk at each step in turn.
test "whatever fails as both players move at nightfall, the night comes first" {
  set_time_limit(120s)
  from_monday_noon(() => {
    (bo, raid) = raided_twice()
    ann = log_in("ann").with_header("idempotency-key", "k")
    wait(until_nightfall())

    // If the date jumped back, the moves would rightly come before nightfall.
    _ = simulate(except: [:clock_jump], () => {
      tasks.all(() => tend(bo), () => ann.post("/raids", raid_on("bo")))
    })

    // Either call may have been cut off, so they try again.
    wait(10m)
    expect garden_in(tend(bo)) == (7, 5, 71) and bo.get(raid).int_at("raid.score.eaten") == 0
    expect ann.post("/raids", raid_on("bo")).status() == 201 and stock(ann) == (12, 88)
  })
}
