// Helpers for the tests that run the real server on a simulated network, disk and clock.
import json
import server/scenarios { TestClient, anonymous, as_user }
import ./plan { Duck, Plan, Spot }

pub fn sign_up(name: Str) -> TestClient {
  as_user(name).with_login(anonymous().post("/join", "name={name}&password={name}+password", :form))
}

pub fn log_in(name: Str) -> TestClient {
  as_user(name)
    .with_login(anonymous().post("/login", "name={name}&password={name}+password", :form))
}

// A layout whose rows are all `row`, apart from the middle one. Its ducks patrol the middle row.
pub fn plan_json(row: Str, middle: Str, ducks: Int = 0) -> Text {
  duck = Duck { from: Spot { x: 8, y: 3 }, to: Spot { x: 9, y: 3 } }
  json.encode(Plan {
    rows: [row, row, row, middle, row, row, row],
    ducks: List.filled(ducks, duck),
  })
}

// This costs 38 seeds. The only way in is over two copper strips and past two ducks.
pub fn fortress() -> Text { plan_json("...##......", "G..==.....L", ducks: 2) }

// All twelve cross a bare bed by dawn.
pub const full_basket = `{"waves":[{"kind":"garden","count":12,"start":0,"gap":20}]}`

// So do these, one close behind another.
pub const bunch = `{"waves":[{"kind":"garden","count":12,"start":0}]}`

pub fn raid_on(rival: Str, waves: Str = full_basket) -> Text {
  "\{\"rival\":\"{rival}\",{waves[1..]}"
}

// Returns the path of the raid's report.
pub fn send_raid(raider: TestClient, rival: Str, waves: Str = full_basket) -> Text {
  "/raids/{raider.post("/raids", raid_on(rival, waves)).text_at("raid.id")}"
}

// Returns the player's lettuces and seeds.
pub fn stock(player: TestClient) -> (Int, Int) {
  own = player.get("/garden")
  (own.int_at("lettuces"), own.int_at("seeds"))
}
