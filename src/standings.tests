import random

fn table_for(raids: [Counted]) -> List<Row> { table_of(totals_of(raids)) }

fn rows_for(raids: [(Str, Str, Int, Int)]) -> List<(Int, Text, Int, Int, Int)> {
  counted = raids.map(((raider, defender, day, points)) => {
    Counted { raider, defender, night: Moment.epoch() + day * 24h, points }
  })

  table_for(counted).map(row => (row.rank, row.name, row.scored, row.conceded, row.net))
}

test "a raid gives both players a row, even for no points" {
  expect rows_for([]).is_empty()
  expect rows_for([("bo", "ann", 0, 0)]) == [(1, "ann", 0, 0, 0), (1, "bo", 0, 0, 0)]
}

test "only the three highest raids of each night are conceded, but every raider scores in full" {
  gang = [("ann", "ed", 0, 2), ("bo", "ed", 0, 12), ("cy", "ed", 0, 12), ("di", "ed", 0, 7)]
  expect rows_for(gang) == [
    (1, "bo", 12, 0, 12),
    (1, "cy", 12, 0, 12),
    (3, "di", 7, 0, 7),
    (4, "ann", 2, 0, 2),
    (5, "ed", 0, 31, -31),
  ]

  expect rows_for(gang + [("ann", "ed", 1, 1)]).last() == some((5, "ed", 0, 32, -32))
}

type Player = ann | bo | cy | di | ed | flo
type Night = Int where 0 <= it <= 1
type Level = Int where 0 <= it <= 3  // There are few, so that ties are common.

// The table as README.md words it.
fn plain_table(raids: [Counted]) -> List<Row> {
  var rows = List<Row>()
  for player in Player.all {
    name = player.name
    if not raids.any(it => it.raider == name or it.defender == name) { continue }
    scored = raids.sum(it => if it.raider == name { it.points } else { 0 })
    var conceded = 0
    for at, raid in raids {
      ahead = List.filled_by(raids.size, other => other).count(other => {
        (raids[other].defender, raids[other].night) == (name, raid.night)
          and (raids[other].points, other) > (raid.points, at)
      })

      if raid.defender == name and ahead < 3 { conceded += raid.points }
    }

    rows.push(Row { rank: 0, name, scored, conceded, net: scored - conceded })
  }

  rows
    .map(row => Row {
      ..row,
      rank: 1 + rows.count(it => (it.net, it.scored) > (row.net, row.scored)),
    })
    .sorted_by(row => row.rank)
}

test "the table agrees with a plain model, in any order of the raids" (
  drawn: List<(Player, Player, Night, Level)>,
  seed: u64,
) {
  var raids = drawn.map(((raider, defender, day, level)) => Counted {
    raider: raider.name,
    defender: defender.name,
    night: Moment.epoch() + day * 24h,
    points: 4 * level,
  })

  expected = plain_table(raids)
  expect table_for(raids) == expected

  var shuffler = random.new(seed)
  shuffler.shuffle(edit raids)
  expect table_for(raids) == expected
}
