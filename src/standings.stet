// Works out a league table from the raids that count in it.
import json { Json }
import ./raid { Points }

// So that ganging up has a limit.
const raids_conceded_a_night = 3

// A settled, ranked raid.
pub data Counted { raider: Text, defender: Text, night: Moment, points: Points }

pub data Totals { player: Text, scored: Int, conceded: Int }
pub data Row { rank: Int, name: Text, scored: Int, conceded: Int, net: Int }
pub Row is Json

// Returns the totals of each player who sent or received one of these raids.
pub fn totals_of(raids: [Counted]) -> List<Totals> {
  claim every totals in result {
    totals.scored == raids.filter(it => it.raider == totals.player).sum(it => it.points)
  }

  (sent, received) = (raids.group_by(it => it.raider), raids.group_by(it => it.defender))
  players = sent.keys() + received.keys().filter(player => not sent.has(player))
  players.map(player => Totals {
    player,
    scored: if sent.get(player) is some(own) { own.sum(it => it.points) } else { 0 },
    conceded: if received.get(player) is some(own) { conceded_to(own) } else { 0 },
  })
}

fn conceded_to(received: [Counted]) -> Int {
  received.group_by(it => it.night).values().sum(night => conceded_in_a_night(night))
}

fn conceded_in_a_night(received: [Counted]) -> Int {
  claim 0 <= result <= 36

  received.sorted_by(it => -it.points).first_items(raids_conceded_a_night).sum(it => it.points)
}

// Whether the row at this place has a lower net or score than the one above it, and then its own
// rank, or else is level with that row and shares its rank.
spec fn is_in_place(rows: [Row], at: Int) -> Bool {
  row = rows.get(at) else return false
  above = rows.get(at - 1) else return row.rank == 1
  if row.net == above.net and row.scored == above.scored { return row.rank == above.rank }
  row.rank == at + 1
    and (row.net < above.net or (row.net == above.net and row.scored < above.scored))
}

// Ranks the players, who are given by name.
pub fn table_of(totals: [Totals]) -> List<Row> {
  claim result.size == totals.size
  claim every row in result { row.net == row.scored - row.conceded }
  claim every at in 0..result.size { is_in_place(result, at) }

  sorted = totals.sorted_by(it => (it.conceded - it.scored, -it.scored, it.player[..]))

  var rows = List<Row>()
  for place, Totals { player, scored, conceded } in sorted {
    invariant rows.size == place
    invariant every at, row in rows {
      row.scored == sorted[at].scored
        and row.conceded == sorted[at].conceded
        and row.net == row.scored - row.conceded
    }

    rank = match rows.last() {
      some(above) if above.scored == scored and above.conceded == conceded => above.rank
      else => place + 1
    }

    rows.push(Row { rank, name: player, scored, conceded, net: scored - conceded })
  }

  rows
}
