// Tries the built server, and kills it at each stage. It plays a real night with the slowest bed
// and full baskets, reads the league's table of that night, and changes a name to the longest kind.
// PROGRAM is the program's path, PORT is a free port, and URL is its address.
import exec
import json { Json }
import settings
import tasks
import time
import unix
import web

data Login is Json { name: Text, password: Text }
data Joined is Json { token: Text }
data Garden is Json { lettuces: Int, seeds: Int }
data Score { arrivals: Int, eaten: Int }
data Summary { id: Text, score: Score? }
data Raids is Json { raids: List<Summary> }
data Row { rank: Int, name: Text, net: Int }
data League is Json { final: Bool, table: List<Row> }

const raider_count = 10
const maze = `{"rows":["......#=...","..##.#.=#=.","#=.#.=.#..#","G#..#.#..#L","..#..#=.#..","...#.#.#...",".....#....."],"ducks":[]}`
const swarm = `{"rival":"bo","waves":[{"kind":"roman","count":1,"start":0},{"kind":"garden","count":9,"start":180}]}`

// Starts the server, and waits until it says that it's ready.
fn start(nightfall: Moment) -> exec.Child {
  program = settings.program("PROGRAM") else panic("PROGRAM isn't set")
  options = exec.Start {
    output: :pipe,
    error: :inherit,
    env: [exec.Variable { name: "NIGHTFALL", value: "{time.time_of_day(nightfall)}" }],
    overrides: exec.any_environment(),
  }

  :started(server) = exec.start(program, options) else panic("the server didn't start")
  if Exec.stream(server, :output)?.next() is none { panic("the server didn't start") }
  server
}

fn crash_and_restart(edit server: exec.Child, nightfall: Moment) {
  _ = exec.stop(server, :kill, 0s)
  server = start(nightfall)
}

fn sleep(time_to_pass: Duration) {
  if tasks.sleep(time_to_pass) is not :woke { panic("the script was stopped") }
}

fn login_json(name: Str) -> Text { json.encode(Login { name, password: "a long password" }) }

fn join(name: Str) -> web.Client {
  url = settings.url("URL") else panic("URL isn't set")
  var player = web.Client { site: web.site(url) }
  player.auth =
    web.bearer_from_secret(player.post_json<Joined>("/join", login_json(name)).token, url)
  player
}

// Bo tends as night falls, and is answered only once all of the raids have eaten and paid.
fn check_move_at_nightfall(bo: web.Client, nightfall: Moment) {
  seeds_at_dusk = bo.get_json<Garden>("/garden").seeds
  while Clock.now() < nightfall { sleep(nightfall - Clock.now()) }
  tended = bo.post_json<Garden>("/garden/tend", "\{}")
  if tended.lettuces != 7 or tended.seeds < seeds_at_dusk + 2 * raider_count {
    panic("a move came before the night's raids")
  }
}

fn check_reports(bo: web.Client, nightfall: Moment) {
  while bo.get_json<Raids>("/raids").raids.count(raid => raid.score is not none) < raider_count {
    if Clock.now() > nightfall + 30s { panic("the raids didn't all happen") }
    sleep(250ms)
  }

  raids = bo.get_json<Raids>("/raids").raids
  if raids.any(raid => raid.score?.arrivals != some(10)) { panic("a snail didn't arrive") }
  if raids.sum(raid => raid.score?.eaten else 0) != 5 { panic("5 lettuces weren't eaten") }
  if raids.last()?.score?.eaten != some(5) { panic("the first raid to be sent didn't come first") }
  if bo.get_json<Garden>("/garden").lettuces != 7 { panic("7 lettuces aren't left") }
  _ = bo.get("/raids/{raids[0].id}/film")
}

fn league_of(player: web.Client, nightfall: Moment) -> League {
  player.get_json<League>("/league/{time.date(nightfall).monday()}")
}

// Every raider scores 12, and Bo concedes three of those.
fn check_league(bo: web.Client, nightfall: Moment) {
  rows = league_of(bo, nightfall).table
  if rows.count(row => row.rank == 1 and row.net == 12) != raider_count
      or rows.last() != some(Row { rank: raider_count + 1, name: "bo", net: -36 }) {
    panic("the league's table is wrong")
  }
}

// A name of the longest kind takes over Bo's row, and he can log in by it after a crash.
fn check_change_of_name(edit server: exec.Child, bo: web.Client, nightfall: Moment) {
  name = "b".repeat(64)
  _ = bo.post("/name", :json(login_json(name)))
  crash_and_restart(edit server, nightfall)
  _ = bo.post("/login", :json(login_json(name)))
  if bo.get_json<Garden>("/garden").lettuces != 7 { panic("a new name changed the garden") }
  league = league_of(bo, nightfall)
  if not league.final and league.table.last()?.name != some(name) {
    panic("the league doesn't have the new name")
  }
}

fn main() {
  // Hashing passwords is slow, so the night is set only once everyone has joined.
  var server = start(Clock.now())
  bo = join("bo")
  _ = bo.request("/garden/layout", web.Request { method: "PUT", body: :json(maze) })
  var raiders = List<web.Client>()
  for i in 0..raider_count { raiders.push(join("raider{i}")) }

  nightfall = Clock.now() + 15s
  crash_and_restart(edit server, nightfall)
  for raider in raiders { _ = raider.post("/raids", :json(swarm)) }
  crash_and_restart(edit server, nightfall)

  check_move_at_nightfall(bo, nightfall)
  check_reports(bo, nightfall)
  check_league(bo, nightfall)
  check_change_of_name(edit server, bo, nightfall)

  // On Windows, :term is a kill.
  stopped = exec.stop(server, :term, 10s)
  if stopped is not :exited(0) and Process.system() is not :windows {
    panic("the server didn't stop cleanly")
  }
}
