// What players can do once the server's clock has been wrong, and is put right.
import server/scenarios { Reply, TestClient, day, kill, start, wait }
import ./playing {
  bunch, from_monday_noon, log_in, raid_on, refusal_in, send_raid, set_clock, sign_up, tend,
}

with scenarios

fn with_five_players(scene: fn()) {
  from_monday_noon(() => {
    for name in ["ann", "bo", "cy", "di", "ed"] { _ = sign_up(name) }
    scene()
  })
}

fn restart_at(time: Str) {
  kill()
  set_clock(time)
  start([])
}

// Returns the seeds and the next harvest.
fn harvest_in(own: Reply) -> (Int, Text) { (own.int_at("seeds"), own.text_at("next_harvest")) }

fn try_raid(raider: TestClient, rival: Str) -> Reply {
  raider.post("/raids", raid_on(rival, bunch))
}

test "a harvest that's more than 48 hours ahead is due" {
  with_five_players(() => {
    ann = log_in("ann")
    set_clock("2027-01-07T12:00:00Z")
    expect harvest_in(tend(ann)) == (72, "2027-01-08T03:00:00.000Z")
    set_clock("2027-01-06T04:00:00Z")
    expect harvest_in(tend(ann)) == (72, "2027-01-08T03:00:00.000Z")
    set_clock("2027-01-06T02:00:00Z")
    expect harvest_in(tend(ann)) == (84, "2027-01-06T03:00:00.000Z")
  })
}

test "a day on a clock that's a year ahead doesn't shut a player out, and its raids keep" {
  with_five_players(() => {
    restart_at("2028-01-04T12:00:00Z")
    var ann = log_in("ann")
    expect tend(ann).int_at("seeds") == 72
    early = ["bo", "cy", "di"].map(rival => send_raid(ann, rival, bunch))

    restart_at("2027-01-04T13:00:00Z")
    ann = log_in("ann")
    for _ in 0..2 {
      expect harvest_in(tend(ann)) == (84, "2027-01-05T03:00:00.000Z")
    }

    for rival in ["bo", "cy", "ed"] {
      sent = try_raid(ann, rival)
      expect sent.status() == 201 and sent.text_at("raid.due_at") == "2027-01-05T03:00:00.000Z"
    }

    expect refusal_in(try_raid(ann, "di")) == "409 too_many_raids"
    wait(day)
    for report in early.map(raid => ann.get(raid)) {
      expect report.text_at("raid.due_at") == "2028-01-05T03:00:00.000Z"
      expect not report.contains("score")
    }

    set_clock("2028-01-04T12:00:00Z")
    ann = log_in("ann")
    expect refusal_in(try_raid(ann, "bo")) == "409 already_raiding"
    expect refusal_in(try_raid(ann, "ed")) == "409 too_many_raids"
    wait(day)
    for raid in early { expect ann.get(raid).int_at("raid.score.arrivals") == 12 }
  })
}
