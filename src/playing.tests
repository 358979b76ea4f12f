// Helpers for the tests that run the real server on a simulated network, disk and clock.
import json
import tasks
import time
import server/scenarios { Call, Reply, TestClient, anonymous, as_user, move_clock, start }
import ./main
import ./plan { Duck, Plan, Spot }

pub fn moment(text: Str) -> Moment { time.parse(text) else panic("that isn't a time") }

// Sets the server's date. The next call arrives in that millisecond or the one after it.
pub fn set_clock(to: Str) { move_clock(moment(to) - Clock.now().round_down(1ms)) }

// Runs the scene on a new server, from noon on Monday 2027-01-04.
pub fn from_monday_noon(scene: fn()) {
  scenarios.run(main.main, autostart: false, () => {
    set_clock("2027-01-04T12:00:00Z")
    start([])
    scene()
  })
}

pub fn sign_up(name: Str) -> TestClient {
  as_user(name).with_login(anonymous().post("/join", "name={name}&password={name}+password", :form))
}

pub fn log_in(name: Str) -> TestClient {
  as_user(name)
    .with_login(anonymous().post("/login", "name={name}&password={name}+password", :form))
}

// A layout whose rows are all `row`, apart from the middle one. Its ducks patrol the middle row.
pub fn plan_json(row: Str, middle: Str, ducks: Int = 0) -> Text {
  duck = Duck { from: Spot { x: 8, y: 3 }, to: Spot { x: 9, y: 3 } }
  json.encode(Plan {
    rows: [row, row, row, middle, row, row, row],
    ducks: List.filled(ducks, duck),
  })
}

// This costs 38 seeds. The only way in is over two copper strips and past two ducks.
pub fn fortress() -> Text { plan_json("...##......", "G..==.....L", ducks: 2) }

// All twelve cross a bare bed by dawn.
pub const full_basket = `{"waves":[{"kind":"garden","count":12,"start":0,"gap":20}]}`

// So do these, one close behind another.
pub const bunch = `{"waves":[{"kind":"garden","count":12,"start":0}]}`

// One wave from tick 0.
pub fn wave_of(count: Int, kind: Str = "garden") -> Text {
  "\{\"waves\":[\{\"kind\":\"{kind}\",\"count\":{count},\"start\":0}]}"
}

pub fn raid_on(rival: Str, waves: Str = full_basket) -> Text {
  "\{\"rival\":\"{rival}\",{waves[1..]}"
}

// Returns the path of the raid's report.
pub fn send_raid(raider: TestClient, rival: Str, waves: Str = full_basket) -> Text {
  "/raids/{raider.post("/raids", raid_on(rival, waves)).text_at("raid.id")}"
}

// Returns the player's lettuces and seeds.
pub fn stock(player: TestClient) -> (Int, Int) {
  own = player.get("/garden")
  (own.int_at("lettuces"), own.int_at("seeds"))
}

pub fn tend(player: TestClient) -> Reply { player.post("/garden/tend", "") }

// Returns a field's JSON, which has to be the same in the player's own garden, in the list and when
// it's scouted.
pub fn garden_field(player: TestClient, scout: TestClient, field: Str) -> Text {
  shown = player.get("/garden").json_at(field)
  expect scout.get("/gardens/{player.name}").json_at(field) == shown

  list = scout.get("/gardens")
  listed = List
    .filled_by(list.int_at("gardens.size"), at => "gardens.{at}")
    .filter(entry => list.text_at("{entry}.name") == player.name)
  expect listed.map(entry => list.json_at("{entry}.{field}")) == [shown]
  shown
}

pub fn send_once_up(call: Call) -> Reply {
  loop {
    reply = scenarios.send_unlogged(call)
    if reply.end is :status(_) { return reply }
    _ = tasks.sleep(1ms)
  }
}
