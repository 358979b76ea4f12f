// What a change of name does to raids and the league, and what it leaves alone.
import tasks
import server/scenarios { TestClient, day, set_disk_fault, start, wait }
import ./playing {
  ann_raids_bo, from_monday_noon, raid_on, rename, rosettes_of, rows_in, send_raid, set_clock,
  sign_up, stock, try_log_in, wave_of,
}

with scenarios

const first_week = "/league/2027-01-04"

fn swap_names(ann: TestClient, bo: TestClient) {
  for (player, name) in [(ann, "zoe"), (bo, "ann"), (ann, "bo")] {
    expect rename(player, name).status() == 200
  }
}

test "a raid keeps the names that it was sent with, and stays with its players" {
  from_monday_noon(() => {
    (ann, bo, raid) = ann_raids_bo(snails: 2)
    if each(false, true) { wait(day) }
    paths = [raid, "/raids"]
    was = paths.map(path => ann.get(path).body)
    expect rename(ann, "zoe").status() == 200 and rename(bo, "cy").status() == 200
    for player in [ann, bo] { expect paths.map(path => player.get(path).body) == was }

    newcomers = [sign_up("ann"), sign_up("bo")]
    wait(day)
    expect ["raider", "defender"].map(it => bo.get(raid).text_at("raid.{it}")) == ["ann", "bo"]
    expect stock(ann) == (12, 64) and stock(bo) == (10, 62)
    expect rows_in(ann) == [(1, "zoe", 2, 0, 2), (2, "cy", 0, 2, -2)]
    for newcomer in newcomers {
      expect newcomer.get(raid).status() == 404 and newcomer.get("/raids").int_at("raids.size") == 0
      expect stock(newcomer) == (12, 60)
    }
  })
}

test "a player has one row and one raid a night on each rival, whatever they're called" {
  from_monday_noon(() => {
    (ann, bo, _) = ann_raids_bo(snails: 2)
    swap_names(ann, bo)
    expect ann.post("/raids", raid_on("ann")).text_at("error") == "already_raiding"
    expect ann.post("/raids", raid_on("bo")).text_at("error") == "own_bed"
    wait(day)
    _ = send_raid(ann, "ann", wave_of(3))
    wait(day)
    expect rows_in(ann) == [(1, "bo", 5, 0, 5), (2, "ann", 0, 5, -5)]
  })
}

test "a final table keeps its names and the order of a tie, and its winners keep their rosettes" {
  from_monday_noon(() => {
    (ann, bo, _) = ann_raids_bo(snails: 2)
    _ = send_raid(bo, "ann", wave_of(2))
    wait(day)

    // In the first of these, the job that closes the week has yet to notice the date.
    set_clock("2027-01-11T00:00:00Z")
    if each(false, true) { wait(1m) }
    was = bo.get(first_week).body
    expect rename(ann, "zoe").int_at("rosettes") == 1
    newcomer = sign_up("ann")
    for _ in 0..2 {
      expect bo.get(first_week).body == was and rosettes_of([ann, bo, newcomer]) == [1, 1, 0]
      start([])
    }

    expect rows_in(bo, first_week) == [(1, "ann", 2, 2, 0), (1, "bo", 2, 2, 0)]
  })
}

test "a change of name doesn't wait for an overdue raid, or end the absence that it falls in" {
  from_monday_noon(() => {
    (ann, bo, _) = ann_raids_bo(snails: 2)
    set_disk_fault(:full)
    wait(day)
    set_disk_fault(:ok)
    own = rename(bo, "cy")
    expect own.text_at("name") == "cy" and own.int_at("lettuces") == 12
    wait(10m)
    expect stock(bo) == (10, 62) and bo.get("/garden").int_at("at_risk") == 3
    expect rows_in(ann) == [(1, "ann", 2, 0, 2), (2, "cy", 0, 2, -2)]
  })
}

// `simulate` runs this many times, with a crash, a power loss or a bad disk at each step in turn.
test "whatever fails as a winner changes their name, they log in by the one on their garden" {
  set_time_limit(120s)
  from_monday_noon(() => {
    (ann, bo, _) = ann_raids_bo(snails: 2)
    wait(day)
    set_clock("2027-01-11T00:00:00Z")

    // If the date jumped back, the week rightly wouldn't be final yet.
    reply = simulate(except: [:clock_jump], () => rename(ann, "zoe"))
    wait(10m)
    name = ann.get("/garden").text_at("name")
    if reply.end is :status(200) { expect name == "zoe" }
    for tried in ["ann", "zoe"] {
      expect try_log_in(tried, joined_as: "ann").status() == if tried == name { 200 } else { 401 }
    }

    expect rows_in(bo, first_week) == [(1, "ann", 2, 0, 2), (2, "bo", 0, 2, -2)]
    expect rosettes_of([ann, bo]) == [1, 0]
  })
}

test "a name that's still being saved as a week ends doesn't change a final table" {
  from_monday_noon(() => {
    (ann, bo, _) = ann_raids_bo(snails: 2)
    wait(day)
    set_clock("2027-01-10T23:59:58Z")
    save_takes = each(3s, 20s)
    set_disk_fault(:slow(save_takes))

    // The change goes ahead even if its client hangs up.
    asker = if each(false, true) { ann.with_timeout(1s) } else { ann }
    (_, seen) = tasks.all(
      () => rename(asker, "zoe"),
      () => {
        _ = tasks.sleep(2500ms)
        bo.get(first_week)
      },
    )

    set_disk_fault(:ok)
    wait(1m)
    expect rows_in(bo, first_week) == [(1, "zoe", 2, 0, 2), (2, "bo", 0, 2, -2)]
    if save_takes == 3s {
      expect seen.body == bo.get(first_week).body
    } else {
      expect seen.json_at("final") == "false"
    }
  })
}

test "a change of name that's over doesn't hold up the end of its week, even on a full disk" {
  from_monday_noon(() => {
    (ann, bo, _) = ann_raids_bo(snails: 2)
    wait(day)
    set_clock("2027-01-10T23:59:00Z")
    expect rename(ann, "zoe").status() == 200 and rename(ann, "bo").status() == 409
    set_disk_fault(:full)
    expect rename(ann, "cy").status() == 507
    wait(1m)
    expect bo.get(first_week).json_at("final") == "true" and rosettes_of([ann, bo]) == [1, 0]
    expect rows_in(bo, first_week) == [(1, "zoe", 2, 0, 2), (2, "bo", 0, 2, -2)]
  })
}
