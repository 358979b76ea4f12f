// A report shows a raid as it was sent and as it ended, whatever its players do afterward.
import server/scenarios { TestClient, day, start, wait }
import ./playing {
  bare_bed, fortress, from_monday_noon, raid_on, rehearsal_of, send_raid, sign_up, stock, wave_of,
}

with scenarios

// Returns Ann, Bo and her raid on him. Since she sent it, he has put edging in a corner.
fn raid_then_edging() -> (TestClient, TestClient, Text) {
  (ann, bo) = (sign_up("ann"), sign_up("bo"))
  raid = send_raid(ann, "bo", wave_of(12))
  expect bo.put("/garden/layout", bare_bed().replace(`["...`, `["#..`)).int_at("seeds") == 59
  (ann, bo, raid)
}

test "a report and its film show the bed as it stood when the raid was sent" {
  from_monday_noon(() => {
    (ann, bo, raid) = raid_then_edging()
    as_sent = "\{\"lettuces\":12,\"layout\":{bare_bed()}}"
    for player in [ann, bo] { expect player.get(raid).json_at("bed") == as_sent }

    wait(day)
    rehearsed = ann.post("/garden/rehearsal/film", rehearsal_of(wave_of(12))).body
    for player in [ann, bo] {
      expect player.get(raid).json_at("bed") == as_sent
      expect player.get("{raid}/film").body == rehearsed
    }
  })
}

test "a report and both lists say who raided whom, and what was left that morning" {
  from_monday_noon(() => {
    (ann, bo, raid) = raid_then_edging()
    wait(day)
    expect bo.post("/garden/plant", `{"count":3}`).status() == 200 and stock(bo) == (10, 49)

    for player in [ann, bo] {
      for (reply, at) in [(player.get(raid), "raid"), (player.get("/raids"), "raids.0")] {
        expect reply.int_at("{at}.score.eaten") == 5
        expect reply.int_at("{at}.score.lettuces_left") == 7
        expect reply.text_at("{at}.raider") == "ann" and reply.text_at("{at}.defender") == "bo"
      }
    }
  })
}

test "a report has the raid's own times, basket and steps" {
  from_monday_noon(() => {
    (ann, _) = (sign_up("ann"), sign_up("bo"))
    waves = wave_of(1, "grove", start: 7) + wave_of(1, "roman", start: 290)
    raid = send_raid(ann, "bo", waves)
    wait(day)

    report = ann.get(raid)
    expect report.text_at("raid.sent_at").starts_with("2027-01-04T12:00:")
    expect report.text_at("raid.due_at") == "2027-01-05T03:00:00.000Z"
    expect report.json_at("basket") == `[{"kind":"grove","start":7},{"kind":"roman","start":290}]`
    expect report.json_at("replay") == ann.post("/garden/rehearsal", rehearsal_of(waves)).body
    expect report.int_at("replay.arrivals") == 1

    // The grove's two layers of slime take the Roman's 5 ticks a cell down to 3.
    expect report.json_at("replay.snails.1.steps.1") == `{"tick":293,"x":1,"y":3}`
    expect report.json_at("replay.snails.1")
      .starts_with(`{"kind":"roman","fate":"caught_by_dawn","ended":300,`)
  })
}

// Returns all that the player is shown of their oldest raid.
fn shown_to(player: TestClient, raid: Str) -> List<Text> {
  list = player.get("/raids")
  entry = list.json_at("raids.{list.int_at("raids.size") - 1}")
  [entry, player.get(raid).body, player.get("{raid}/film").body]
}

test "a finished report never changes" {
  from_monday_noon(() => {
    (ann, bo, raid) = raid_then_edging()
    wait(day)
    at_first = shown_to(ann, raid)

    // Between them, these change everything in both gardens that can be changed.
    for (player, method, path, body) in [
      (bo, "POST", "/garden/plant", `{"count":3}`),
      (bo, "POST", "/raids", raid_on("ann")),
      (ann, "POST", "/raids", raid_on("bo")),
      (bo, "PUT", "/garden/layout", fortress()),
      (ann, "PUT", "/garden/layout", fortress()),
      (ann, "POST", "/garden/plant", `{"count":1}`),
      (ann, "POST", "/garden/tend", ""),
      (bo, "POST", "/garden/tend", ""),
    ] {
      expect player.call(method, path, body).status() is 200 | 201
      for viewer in [ann, bo] { expect shown_to(viewer, raid) == at_first }
      wait(day)
    }

    start([])
    for viewer in [ann, bo] { expect shown_to(viewer, raid) == at_first }
  })
}
