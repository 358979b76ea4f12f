// Joining, logging in and changing a name. renaming.tests has what a new name does to raids and the
// league.
import json
import tasks
import server/scenarios { TestClient, anonymous, as_user, day, start, wait }
import ./playing {
  bare_bed, from_monday_noon, garden_field, raid_on, readme_layout, refusal_in, rename, rows_in,
  set_clock, sign_up, stock, tend, try_log_in, try_sign_up, wave_of,
}

with scenarios

fn with_ann_and_bo(scene: fn(TestClient, TestClient)) {
  from_monday_noon(() => scene(sign_up("ann"), sign_up("bo")))
}

fn listed_names(player: TestClient) -> List<Text> {
  list = player.get("/gardens")
  List.filled_by(list.int_at("gardens.size"), at => list.text_at("gardens.{at}.name"))
}

test "a player keeps their garden, token and password under a new name" {
  with_ann_and_bo((ann, _) => {
    expect ann.put("/garden/layout", readme_layout).status() == 200
    own = rename(ann, "zoe")
    expect own.status() == 200 and own.text_at("name") == "zoe"
    expect own.json_at("layout") == readme_layout and own.json_at("resting") == "false"
    expect own.int_at("seeds") == 29 and own.int_at("lettuces") == 12
    for _ in 0..2 {
      expect ann.get("/garden").body == own.body
      expect playing.log_in("zoe", joined_as: "ann").get("/garden").body == own.body
      expect refusal_in(try_log_in("ann")) == "401 bad_password"
      start([])
    }
  })
}

test "a player is listed and scouted by their new name, and the old one is unknown" {
  with_ann_and_bo((ann, bo) => {
    expect ann.post("/name", "name=zoe&password=ann+password", :form).status() == 200
    expect listed_names(bo) == ["bo", "zoe"] and bo.get("/gardens/zoe").status() == 200
    expect bo.get("/gardens/ann").status() == 404
    expect bo.post("/raids", raid_on("ann")).status() == 404
  })
}

test "a change of name that's refused changes nothing" {
  with_ann_and_bo((ann, bo) => {
    before = ann.get("/garden").body
    for name in ["bo", "BO"] { expect refusal_in(rename(ann, name)) == "409 taken" }
    for name in ["", "a/b", "a".repeat(65)] {
      expect refusal_in(rename(ann, name)) == "400 bad_name"
    }

    for password in ["wrong", "bo+password"] {
      expect refusal_in(ann.post("/name", "name=zoe&password={password}", :form))
        == "403 bad_password"
    }

    expect ann.post("/name", "name=zoe", :form).status() == 400
    expect anonymous().post("/name", "name=zoe&password=ann+password", :form).status() == 401
    expect listed_names(bo) == ["ann", "bo"] and ann.get("/garden").body == before
    expect try_log_in("ann").status() == 200
  })
}

test "a player may give the name that they have, or change just its case" {
  with_ann_and_bo((ann, bo) => {
    for name in ["bo", "Bo"] { expect rename(bo, name).text_at("name") == name }
    expect ann.get("/gardens/Bo").status() == 200 and ann.get("/gardens/bo").status() == 404
    for name in ["Bo", "bo"] {
      expect try_log_in(name, joined_as: "bo").text_at("name") == "Bo"
    }
  })
}

test "whoever takes an old name starts afresh" {
  with_ann_and_bo((zoe, _) => {
    expect zoe.put("/garden/layout", readme_layout).status() == 200
    expect rename(zoe, "zoe").status() == 200
    newcomer = sign_up("ann").get("/garden")
    expect newcomer.json_at("layout") == bare_bed()
    expect newcomer.int_at("seeds") == 60
    expect zoe.get("/garden").json_at("layout") == readme_layout and stock(zoe) == (12, 29)
    expect refusal_in(rename(zoe, "ann")) == "409 taken"
  })
}

test "a change of name doesn't end a rest" {
  with_ann_and_bo((ann, bo) => {
    _ = tend(bo)
    wait(2 * day)
    expect garden_field(bo, ann, "resting") == "true"
    own = rename(bo, "cy")
    expect own.json_at("resting") == "true" and own.int_at("seeds") == 60
    expect ann.post("/raids", raid_on("cy")).json_at("raid.ranked") == "false"
  })
}

test "a new name is the one in a raid and in the league" {
  with_ann_and_bo((ann, bo) => {
    expect rename(ann, "zoe").status() == 200
    for player in [ann, bo] { _ = tend(player) }
    sent = bo.post("/raids", raid_on("zoe", wave_of(5)))
    expect ["raider", "defender"].map(it => sent.text_at("raid.{it}")) == ["bo", "zoe"]
    expect sent.json_at("raid.ranked") == "true"
    wait(day)
    expect rows_in(ann) == [(1, "bo", 5, 0, 5), (2, "zoe", 0, 5, -5)]
  })
}

test "of two players who ask for a name at once, one gets it" {
  with_ann_and_bo((ann, bo) => {
    players = [ann, bo]
    replies = simulate(only: [], () => tasks.map_index(2, at => rename(players[at], "zoe")))
    (winner, loser) = if replies[0].status() == 200 { (0, 1) } else { (1, 0) }
    expect replies[winner].text_at("name") == "zoe" and refusal_in(replies[loser]) == "409 taken"
    expect listed_names(ann) == [players[loser].name, "zoe"]
    expect try_log_in("zoe", joined_as: players[winner].name).status() == 200
    expect try_log_in(players[loser].name).status() == 200
  })
}

test "a name can't be joined with and changed to at once" {
  with_ann_and_bo((ann, _) => {
    (changed, joined) = simulate(only: [], () => {
      tasks.all(() => rename(ann, "zoe"), () => try_sign_up("Zoe"))
    })

    is_changed = changed.status() == 200
    expect refusal_in(if is_changed { joined } else { changed }) == "409 taken"
    expect listed_names(ann) == if is_changed { ["bo", "zoe"] } else { ["Zoe", "ann", "bo"] }
  })
}

test "a name is taken or refused just as in joining" {
  name = each(
    "É",
    "e\u{301}",
    "é".repeat(32),
    "é".repeat(33),
    " zoe ",
    "z oe",
    ".",
    "..",
    "a%2Fb",
    "a@b.c",
    "a\u{200b}",
    "a\nb",
    "a\u{0}",
  )
  with_ann_and_bo((ann, _) => {
    changed = rename(ann, name)
    expect rename(ann, "ann").status() == 200
    joined = anonymous()
      .post("/join", json.object().put("name", name).put("password", "a long password").finish())
    if joined.status() == 201 {
      expect changed.text_at("name") == joined.text_at("name")
    } else {
      expect refusal_in(changed) == refusal_in(joined)
    }
  })
}

test "a player has three changes of name between nightfalls, even across a restart" {
  with_ann_and_bo((ann, bo) => {
    for name in ["bob", "rob", "Rob"] { expect rename(bo, name).status() == 200 }
    before = bo.get("/garden").body
    for _ in 0..2 {
      expect refusal_in(rename(bo, "bert")) == "409 too_many_names"
      start([])
    }

    expect bo.get("/garden").body == before and listed_names(ann) == ["Rob", "ann"]
    expect try_log_in("Rob", joined_as: "bo").status() == 200
      and try_log_in("bert", joined_as: "bo").status() == 401

    expect rename(bo, "Rob").status() == 200
    expect refusal_in(rename(bo, "ann")) == "409 taken"
    expect refusal_in(rename(bo, "a/b")) == "400 bad_name"
    expect refusal_in(bo.post("/name", "name=bert&password=wrong", :form)) == "403 bad_password"
    expect ann.post("/raids", raid_on("Rob")).status() == 201

    set_clock("2027-01-05T02:59:59Z")
    expect refusal_in(rename(bo, "bert")) == "409 too_many_names"
    set_clock("2027-01-05T03:01:00Z")
    expect rename(bo, "bert").status() == 200
  })
}

test "of five changes of name at once, three are made, and no earlier refusal counts" {
  with_ann_and_bo((ann, bo) => {
    expect ["ann", "a/b", "bo"].map(name => rename(bo, name).status()) == [409, 400, 200]
    replies = simulate(only: [], () => tasks.map_index(5, at => rename(bo, "bo{at}")))
    refused = replies.filter(reply => reply.status() != 200)
    expect refused.map(reply => refusal_in(reply)) == ["409 too_many_names", "409 too_many_names"]
    expect rename(ann, "zoe").status() == 200
  })
}

test "a restart with another NIGHTFALL brings no more changes of name" {
  with_ann_and_bo((_, bo) => {
    for name in ["bob", "rob"] { expect rename(bo, name).status() == 200 }
    start(["NIGHTFALL={each("11:00", "21:00")}"])
    expect rename(bo, "Rob").status() == 200
    expect refusal_in(rename(bo, "bert")) == "409 too_many_names"
  })
}

// An address may join 600 times in an hour.
test "requests for a name don't use up the limit on joining" {
  set_time_limit(120s)
  with_ann_and_bo((ann, _) => {
    for count in 0..650 {
      expect rename(ann, "ann{count}").status() == if count < 3 { 200 } else { 409 }
      expect rename(ann, "ann{min(count, 2)}").status() == 200
    }

    expect stock(ann) == (12, 60) and stock(sign_up("cy")) == (12, 60)
  })
}

test "a change of name that repeats an idempotency key happens once" {
  with_ann_and_bo((ann, _) => {
    repeater = ann.with_header("idempotency-key", "k")
    expect rename(repeater, "zoe").status() == 200 and rename(ann, "cy").status() == 200
    expect refusal_in(rename(repeater, "zoe")) == "409 already_done"
    expect listed_names(ann) == ["bo", "cy"]
  })
}

test "joining and logging in ignore an idempotency key" {
  from_monday_noon(() => {
    (joiner, login) =
      (anonymous().with_header("idempotency-key", "j"), "name=flo&password=flo+password")
    expect joiner.post("/join", login, :form).status() == 201
    expect refusal_in(joiner.post("/join", login, :form)) == "409 taken"

    repeater = anonymous().with_header("idempotency-key", "k")
    replies = List.filled_by(2, _ => repeater.post("/login", login, :form))
    expect replies[0].text_at("token") != replies[1].text_at("token")
    sessions = replies.map(reply => as_user("flo").with_login(reply))
    for flo in sessions { expect flo.get("/garden").text_at("name") == "flo" }

    expect rename(sessions[0], "zoe").status() == 200
    expect joiner.post("/join", login, :form).status() == 201
    expect listed_names(sessions[0]) == ["flo", "zoe"]
  })
}

test "a token ends 30 days after its login, even if it's used every day" {
  with_ann_and_bo((ann, _) => {
    for _ in 0..29 {
      wait(day)
      expect tend(ann).status() == 200
    }

    wait(23h)
    expect ann.get("/garden").status() == 200
    wait(2h)
    expect ann.get("/garden").status() == 401
    expect stock(playing.log_in("ann")) == (12, 408)
  })
}

test "a player keeps their last 20 tokens" {
  with_ann_and_bo((ann, _) => {
    var sessions: List<TestClient> = [ann]
    for _ in 0..25 {
      wait(1m)
      sessions.push(playing.log_in("ann"))
    }

    expect sessions.map(it => it.get("/garden").status())
      == List.filled(6, 401) + List.filled(20, 200)
  })
}

test "a change of name has five tries at a password at once, five slow ones, and then 429" {
  with_ann_and_bo((ann, bo) => {
    guess = "name=cy&password=wrong"
    for (least, most) in [(0s, 1s), (7s, 8s)] {
      began = Clock.now()
      for _ in 0..5 { expect bo.post("/name", guess, :form).status() == 403 }
      expect least <= Clock.now() - began < most
    }

    expect bo.post("/name", guess, :form).status() == 429 and rename(bo, "cy").status() == 429
    expect rename(ann, "di").status() == 200
    wait(1m)
    expect rename(bo, "cy").status() == 200
  })
}

test "names that only look alike are different names" {
  with_ann_and_bo((_, _) => {
    names = ["Straße", "STRASSE", "b\u{43e}", "Émile", "émile"]
    expect names.map(name => try_sign_up(name).status()) == [201, 201, 201, 201, 409]
  })
}
