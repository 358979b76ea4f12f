// What players can do once the server's clock has been wrong, and is put right.
import server/scenarios { Reply, TestClient, day, kill, move_clock, start, wait }
import ./playing {
  from_monday_noon, log_in, moment, raid_on, refusal_in, rename, rows_in, send_raid, set_clock,
  sign_up, tend, wave_of,
}

with scenarios

fn with_five_players(scene: fn()) {
  from_monday_noon(() => {
    for name in ["ann", "bo", "cy", "di", "ed"] { _ = sign_up(name) }
    scene()
  })
}

fn restart_at(time: Str) {
  kill()
  set_clock(time)
  start([])
}

// Returns the seeds and the next harvest.
fn harvest_in(own: Reply) -> (Int, Text) { (own.int_at("seeds"), own.text_at("next_harvest")) }

fn try_raid(raider: TestClient, rival: Str) -> Reply {
  raider.post("/raids", raid_on(rival, wave_of(12)))
}

test "a harvest that's more than 48 hours ahead is due" {
  with_five_players(() => {
    ann = log_in("ann")
    set_clock("2027-01-07T12:00:00Z")
    expect harvest_in(tend(ann)) == (72, "2027-01-08T03:00:00.000Z")
    set_clock("2027-01-06T04:00:00Z")
    expect harvest_in(tend(ann)) == (72, "2027-01-08T03:00:00.000Z")
    set_clock("2027-01-06T02:00:00Z")
    expect harvest_in(tend(ann)) == (84, "2027-01-06T03:00:00.000Z")
  })
}

test "a day on a clock that's a year ahead doesn't shut a player out, and its raids keep" {
  with_five_players(() => {
    restart_at("2028-01-04T12:00:00Z")
    var ann = log_in("ann")
    expect tend(ann).int_at("seeds") == 72
    early = ["bo", "cy", "di"].map(rival => send_raid(ann, rival, wave_of(12)))

    restart_at("2027-01-04T13:00:00Z")
    ann = log_in("ann")
    for _ in 0..2 {
      expect harvest_in(tend(ann)) == (84, "2027-01-05T03:00:00.000Z")
    }

    for rival in ["bo", "cy", "ed"] {
      sent = try_raid(ann, rival)
      expect sent.status() == 201 and sent.text_at("raid.due_at") == "2027-01-05T03:00:00.000Z"
    }

    expect refusal_in(try_raid(ann, "di")) == "409 too_many_raids"
    wait(day)
    for report in early.map(raid => ann.get(raid)) {
      expect report.text_at("raid.due_at") == "2028-01-05T03:00:00.000Z"
      expect not report.contains("score")
    }

    set_clock("2028-01-04T12:00:00Z")
    ann = log_in("ann")
    expect refusal_in(try_raid(ann, "bo")) == "409 already_raiding"
    expect refusal_in(try_raid(ann, "ed")) == "409 too_many_raids"
    wait(day)
    for raid in early { expect ann.get(raid).int_at("raid.score.arrivals") == 12 }
  })
}

// Two minutes to either side of a nightfall, or the noon after it.
table Hour | after_nightfall: Duration {
  dusk     | -2m
  night    | 2m
  noon     | 9h
}

table Day  | after_monday: Duration {
  monday   | 0h
  tuesday  | 24h
  saturday | 120h
}

// Sets the clock, forward or back, and returns the next nightfall.
fn jump_to(date: Day, hour: Hour) -> Moment {
  nightfall = moment("2027-01-04T03:00:00Z") + date.after_monday
  move_clock(nightfall + hour.after_nightfall - Clock.now())
  if hour is :dusk { nightfall } else { nightfall + day }
}

type Wanted = abe | ann | bo | capital_bo
data Visit { date: Day, hour: Hour, is_restarted: Bool, names: [Wanted; 3] }

// So a day that the clock comes back to has just the changes that were left in it.
test "wherever the clock jumps, each day has its own three changes of name" (visits: [Visit; 6]) {
  set_time_limit(120s)
  from_monday_noon(() => {
    (_, bo) = (sign_up("ann"), sign_up("bo"))
    var name = "bo", changes = List<Moment>()
    for visit in visits {
      tonight = jump_to(visit.date, visit.hour)
      if visit.is_restarted { start([]) }
      for wanted in visit.names.map(it => if it is :capital_bo { "Bo" } else { it.name }) {
        reply = rename(bo, wanted)
        if wanted == "ann" {
          expect refusal_in(reply) == "409 taken"
        } else if wanted != name and changes.count(night => night == tonight) == 3 {
          expect refusal_in(reply) == "409 too_many_names"
        } else {
          expect reply.status() == 200
          if wanted != name { changes.push(tonight) }
          name = wanted
        }

        expect bo.get("/garden").text_at("name") == name
      }
    }
  })
}

test "setting the clock back across nightfall brings no more raids for that night" {
  with_five_players(() => {
    (ann, rivals) = (log_in("ann"), ["bo", "cy", "di"])
    for rival in rivals {
      _ = tend(log_in(rival))
      _ = send_raid(ann, rival, wave_of(12))
    }

    wait(moment("2027-01-05T03:00:10Z") - Clock.now())
    expect rows_in(ann)[0] == (1, "ann", 36, 0, 36)
    move_clock(-2m)
    if each(false, true) { start([]) }
    for rival in rivals {
      expect refusal_in(try_raid(ann, rival)) == "409 already_raiding"
    }

    expect refusal_in(try_raid(ann, "ed")) == "409 too_many_raids"

    wait(moment("2027-01-05T03:05:00Z") - Clock.now())
    expect rows_in(ann)[0] == (1, "ann", 36, 0, 36)
    sent = try_raid(ann, "bo")
    expect sent.status() == 201 and sent.text_at("raid.due_at") == "2027-01-06T03:00:00.000Z"
  })
}

test "a ranked raid that was sent on a wrong clock stays ranked, even as a third night conceded" {
  from_monday_noon(() => {
    (ann, bo) = (sign_up("ann"), sign_up("bo"))
    restart_at("2027-01-08T12:00:00Z")
    _ = tend(bo)
    var raids: List<Text> = [send_raid(ann, "bo", wave_of(12))]

    restart_at("2027-01-04T13:00:00Z")
    _ = tend(bo)
    for _ in 0..3 {
      raids.push(send_raid(ann, "bo", wave_of(12)))
      wait(day)
    }

    wait(2 * day)
    expect raids.map(raid => ann.get(raid).json_at("raid.ranked"))
      == ["true", "true", "true", "false"]
    expect rows_in(bo) == [(1, "ann", 36, 0, 36), (2, "bo", 0, 36, -36)]
    expect bo.get("/garden").int_at("lettuces") == 7
  })
}
