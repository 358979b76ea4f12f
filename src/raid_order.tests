// The order in which one bed's raids happen, which can decide how many lettuces it loses.
import sim
import server/scenarios { TestClient, day, kill, start, wait }
import ./playing { from_monday_noon, moment, send_raid, set_clock, sign_up, stock, tend, wave_of }

with scenarios

// A bed had 3 lettuces when `first` was sent with 3 snails. Its owner planted 5, and then `second`
// was sent with 2. If that came first it would eat old lettuces, and leave the other only one.
data Contest { owner: TestClient, first: Text, second: Text }

// Returns on Wednesday at noon, with both raids waiting at each bed.
fn set_up_contests(count: Int) -> List<Contest> {
  owners = List.filled_by(count, at => sign_up("bo{at}"))
  raiders = List.filled_by(count.ceil_div(3), at => (sign_up("ann{at}"), sign_up("cy{at}")))
  for snails in [5, 4] {
    for at, owner in owners {
      _ = tend(owner)
      _ = send_raid(raiders[at / 3].0, owner.name, wave_of(snails))
    }

    wait(day)
  }

  List.filled_by(count, at => {
    (owner, (ann, cy)) = (owners[at], raiders[at / 3])
    first = send_raid(ann, owner.name, wave_of(3))
    expect owner.post("/garden/plant", `{"count":5}`).int_at("lettuces") == 3 + 5
    Contest { owner, first, second: send_raid(cy, owner.name, wave_of(2)) }
  })
}

// Returns what the raid ate, and what it left.
fn meal_of(player: TestClient, raid: Str) -> (Int, Int) {
  report = player.get(raid)
  (report.int_at("raid.score.eaten"), report.int_at("raid.score.lettuces_left"))
}

fn expect_in_order(contests: [Contest]) {
  for Contest { owner, first, second } in contests {
    expect meal_of(owner, first) == (3, 5) and meal_of(owner, second) == (2, 3)
    expect stock(owner).0 == 3
  }
}

test "sixty beds' raids happen in the order sent, whether or not the server missed the night" {
  set_time_limit(120s)
  from_monday_noon(() => {
    contests = set_up_contests(60)
    is_missed = each(false, true)
    if is_missed { kill() }
    wait(day)
    if is_missed { start([]) }
    wait(1s)
    expect_in_order(contests)
  })
}

// `simulate` runs this many times, with a crash, a power loss or a bad disk at each step in turn.
test "whatever fails while a night is settled, a bed's raids happen in the order sent" {
  set_time_limit(120s)
  from_monday_noon(() => {
    contests = set_up_contests(2)
    wait(moment("2027-01-07T02:59:59Z") - Clock.now())
    simulate(() => wait(2s))
    wait(10m)
    set_clock("2027-01-07T12:00:00Z")  // The date may have jumped.
    wait(3s)
    expect_in_order(contests)
  })
}

test "a bed's raids go by `due_at` and then by the order sent, even if the clock was set back" {
  from_monday_noon(() => {
    (ann, bo, cy, di) = (sign_up("ann"), sign_up("bo"), sign_up("cy"), sign_up("di"))
    raids = [(ann, "05T12"), (cy, "04T14"), (di, "04T13")].map(((raider, time)) => {
      set_clock("2027-01-{time}:00:00Z")
      start([])
      send_raid(raider, "bo", wave_of(2))
    })

    list = bo.get("/raids")
    expect [2, 1, 0].map(at => "/raids/{list.text_at("raids.{at}.id")}") == raids
    kill()
    wait(3 * day)
    start([])
    wait(1s)
    expect raids.map(raid => meal_of(bo, raid)) == [(1, 7), (2, 10), (2, 8)]
  })
}

test "in whatever order a restarted server takes up its work, raids happen in the order sent" {
  set_time_limit(120s)
  from_monday_noon(() => {
    contests = set_up_contests(3)
    kill()
    wait(day)
    sim.set_max_delay(100ms)
    simulate(only: [], () => start([]))
    wait(3s)
    expect_in_order(contests)
  })
}
