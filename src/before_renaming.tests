// test_data/before_renaming/ is the data that a scene left on the last build in which names
// couldn't change. Ann won the week of 2027-01-04 with a raid on Bo, and his raid on her is due on
// Tuesday the 12th.
import server/scenarios { day, start, wait }
import ./main
import ./playing { log_in, raid_on, rename, rosettes_of, rows_in, set_clock, sign_up, stock, tend }

with scenarios

const saved_files = embed "test_data/before_renaming/"

fn on_old_data(scene: fn()) {
  scenarios.run(main.main, autostart: false, () => {
    for (name, bytes) in saved_files { scenarios.write_file("data/{name}", bytes) }
    set_clock("2027-01-11T13:00:00Z")
    start([])
    scene()
  })
}

// These are the old build's own replies to Ann.
const old_garden = `{"name":"ann","lettuces":12,"at_risk":5,"seeds":45,"next_harvest":"2027-01-12T03:00:00.000Z","layout":{"rows":["...#.......","...........","...#..#####","G..=..=...L","...#..#####","...#.......","...#......."],"ducks":[{"from":{"x":7,"y":3},"to":{"x":9,"y":3}}]},"resting":false,"rosettes":1}`
const old_raids = `{"raids":[{"id":"0664ca0c2249a83adcdedd9520e807aa","raider":"bo","defender":"ann","sent_at":"2027-01-11T12:00:10.009Z","due_at":"2027-01-12T03:00:00.000Z","ranked":true},{"id":"06643d3aa7343801b252252da4a5189a","raider":"ann","defender":"bo","sent_at":"2027-01-04T12:00:00.083Z","due_at":"2027-01-05T03:00:00.000Z","ranked":true,"score":{"arrivals":2,"eaten":2,"lettuces_left":10,"raider_seeds":4,"defender_seeds":2,"points":2}}],"next":null}`
const old_table = `{"week":"2027-01-04","final":true,"table":[{"rank":1,"name":"ann","scored":2,"conceded":0,"net":2},{"rank":2,"name":"bo","scored":0,"conceded":2,"net":-2}]}`

test "old data is shown as it was, and its game goes on" {
  on_old_data(() => {
    ann = log_in("ann")
    expect ann.get("/garden").body == old_garden and ann.get("/raids").body == old_raids
    expect ann.get("/league/2027-01-04").body == old_table

    wait(day)
    report = ann.get("/raids/{ann.get("/raids").text_at("raids.0.id")}")
    expect report.text_at("replay.snails.0.fate") == "swallowed"
    expect stock(log_in("bo")) == (10, 64) and stock(ann) == (12, 48)

    // They tie in the second week.
    wait(6 * day)
    expect [ann, log_in("bo")].map(player => player.get("/garden").int_at("rosettes")) == [2, 1]
  })
}

test "old players can change their names, and their past stays theirs" {
  on_old_data(() => {
    (ann, bo) = (log_in("ann"), log_in("bo"))
    expect rename(ann, "zoe").body == old_garden.replace("ann", "zoe")
    heir = if each(false, true) { sign_up("cy") } else { bo }
    expect rename(heir, "ann").int_at("rosettes") == 0
    newcomer = sign_up(heir.name)
    for _ in 0..2 {
      expect ann.get("/raids").body == old_raids and bo.get("/league/2027-01-04").body == old_table
      expect rosettes_of([ann, heir, newcomer]) == [1, 0, 0]
      start([])
    }

    wait(day)
    expect rows_in(ann).map(row => row.1) == [bo.get("/garden").text_at("name"), "zoe"]
  })
}

test "a harvest and a raid that old data has far ahead don't hold their player up" {
  on_old_data(() => {
    set_clock("2027-01-06T12:00:00Z")
    expect tend(log_in("ann")).int_at("seeds") == 45 + 12
    expect log_in("bo").post("/raids", raid_on("ann")).status() == 201
  })
}

test "an old player starts with three changes of name" {
  on_old_data(() => {
    ann = log_in("ann")
    expect ["a", "b", "c", "d"].map(name => rename(ann, name).status()) == [200, 200, 200, 409]
  })
}
