// Helpers for the tests that run the real server on a simulated network, disk and clock.
import json
import tasks
import time
import server/scenarios { Call, Reply, TestClient, anonymous, as_user, move_clock, start }
import ./main
import ./plan { Duck, Plan, Spot }
import ./standings { Row }

pub fn moment(text: Str) -> Moment { time.parse(text) else panic("that isn't a time") }

// Sets the server's date. The next call arrives in that millisecond or the one after it.
pub fn set_clock(to: Str) { move_clock(moment(to) - Clock.now().round_down(1ms)) }

// Runs the scene on a new server, from noon on Monday 2027-01-04. Night falls 15 hours later, at
// 03:00, unless a setting moves it.
pub fn from_monday_noon(settings: [Text] = [], scene: fn()) {
  scenarios.run(main.main, autostart: false, () => {
    set_clock("2027-01-04T12:00:00Z")
    start(settings)
    scene()
  })
}

// A player keeps this password under any later name.
fn password_of(first_name: Str) -> Text { "{first_name} password" }

fn credentials(name: Str, first_name: Str) -> Text {
  json.object().put("name", name).put("password", password_of(first_name)).finish()
}

// Each `try_` helper returns the server's reply, and the one without `try_` a signed-in player.
pub fn try_sign_up(name: Str) -> Reply {
  form = "name={name.percent_encode()}&password={password_of(name).percent_encode()}"
  anonymous().post("/join", form, :form)
}

pub fn sign_up(name: Str) -> TestClient { as_user(name).with_login(try_sign_up(name)) }

// For a player who has changed their name, `joined_as` is their first.
pub fn try_log_in(name: Str, joined_as: Str? = none) -> Reply {
  anonymous().post("/login", credentials(name, joined_as else name))
}

pub fn log_in(name: Str, joined_as: Str? = none) -> TestClient {
  as_user(joined_as else name).with_login(try_log_in(name, joined_as))
}

pub fn rename(player: TestClient, name: Str) -> Reply {
  player.post("/name", credentials(name, player.name))
}

// A layout whose rows are all `row`, apart from the middle one. Its ducks patrol the middle row.
pub fn plan_json(row: Str, middle: Str, ducks: Int = 0) -> Text {
  duck = Duck { from: Spot { x: 8, y: 3 }, to: Spot { x: 9, y: 3 } }
  json.encode(Plan {
    rows: [row, row, row, middle, row, row, row],
    ducks: List.filled(ducks, duck),
  })
}

pub fn bare_bed(ducks: Int = 0) -> Text { plan_json("...........", "G.........L", ducks) }

// This costs 38 seeds. The only way in is over two copper strips and past two ducks.
pub fn fortress() -> Text { plan_json("...##......", "G..==.....L", ducks: 2) }

// This isn't snails.Wave, so that the tests spell out what a client sends.
pub data SentWave is json.Json { kind: Text, count: Int, start: Int, gap: Int? }

// Returns a list of one wave. Add lists together for more. With no `gap`, the snails are a tick
// apart.
pub fn wave_of(
  count: Int,
  kind: Str = "garden",
  start: Int = 0,
  gap: Int? = none,
) -> List<SentWave> {
  [SentWave { kind, count, start, gap }]
}

// These set off 20 ticks apart, where those of `wave_of(12)` are close behind one another. Either
// way, all twelve cross a bare bed by dawn.
pub const twelve_spaced_out = wave_of(12, gap: 20)

pub fn rehearsal_of(waves: [SentWave]) -> Text { json.object().put("waves", waves).finish() }

pub fn raid_on(rival: Str, waves: [SentWave] = twelve_spaced_out) -> Text {
  json.object().put("rival", rival).put("waves", waves).finish()
}

// Returns the path of the raid's report.
pub fn send_raid(raider: TestClient, rival: Str, waves: [SentWave] = twelve_spaced_out) -> Text {
  "/raids/{raider.post("/raids", raid_on(rival, waves)).text_at("raid.id")}"
}

// Returns Ann and Bo, who have just joined, and her ranked raid on him. It will score a point for
// each snail.
pub fn ann_raids_bo(snails: Int) -> (TestClient, TestClient, Text) {
  (ann, bo) = (sign_up("ann"), sign_up("bo"))
  _ = tend(bo)
  (ann, bo, send_raid(ann, "bo", wave_of(snails)))
}

// Returns the player's lettuces and seeds.
pub fn stock(player: TestClient) -> (Int, Int) {
  own = player.get("/garden")
  (own.int_at("lettuces"), own.int_at("seeds"))
}

pub fn refusal_in(reply: Reply) -> Text { "{reply.status()} {reply.text_at("error")}" }

pub fn tend(player: TestClient) -> Reply { player.post("/garden/tend", "") }

// Returns a field's JSON, which has to be the same in the player's own garden, in the list and when
// it's scouted.
pub fn garden_field(player: TestClient, scout: TestClient, field: Str) -> Text {
  own = player.get("/garden")
  (name, shown) = (own.text_at("name"), own.json_at(field))
  expect scout.get("/gardens/{name}").json_at(field) == shown

  list = scout.get("/gardens")
  listed = List
    .filled_by(list.int_at("gardens.size"), at => "gardens.{at}")
    .filter(entry => list.text_at("{entry}.name") == name)
  expect listed.map(entry => list.json_at("{entry}.{field}")) == [shown]
  shown
}

pub fn send_once_up(call: Call) -> Reply {
  loop {
    reply = scenarios.send_unlogged(call)
    if reply.end is :status(_) { return reply }
    _ = tasks.sleep(1ms)
  }
}

data Table is json.Json { table: List<Row> }

// Returns each row's rank, name, scored, conceded and net.
pub fn rows_in(player: TestClient, path: Str = "/league") -> List<(Int, Text, Int, Int, Int)> {
  json.decode<Table>(player.get(path).body).table
    .map(row => (row.rank, row.name, row.scored, row.conceded, row.net))
}

pub fn rosettes_of(players: [TestClient]) -> List<Int> {
  players.map(it => garden_field(it, players[0], "rosettes").to_int() else panic("not a number"))
}

pub const readme_layout = `{"rows":["...#.......","...........","...#..#####","G..=..=...L","...#..#####","...#.......","...#......."],"ducks":[{"from":{"x":7,"y":3},"to":{"x":9,"y":3}}]}`
