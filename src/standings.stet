// Works out a league table from the raids that count in it.
import ./raid { Points }

// So that ganging up has a limit.
const raids_conceded_a_night = 3

// A settled, ranked raid.
pub data Counted { raider: Text, defender: Text, night: Moment, points: Points }

pub data Totals { player: Text, scored: Int, conceded: Int }
pub data Row { rank: Int, name: Text, scored: Int, conceded: Int, net: Int }

// Returns the totals of each player who sent or received one of these raids.
pub fn totals_of(raids: [Counted]) -> List<Totals> {
  (sent, received) = (raids.group_by(it => it.raider), raids.group_by(it => it.defender))
  players = sent.keys() + received.keys().filter(player => not sent.has(player))
  players.map(player => Totals {
    player,
    scored: if sent.get(player) is some(own) { own.sum(it => it.points) } else { 0 },
    conceded: if received.get(player) is some(own) { conceded_to(own) } else { 0 },
  })
}

fn conceded_to(received: [Counted]) -> Int {
  received.group_by(it => it.night).values().sum(night => conceded_in_a_night(night))
}

fn conceded_in_a_night(received: [Counted]) -> Int {
  received.sorted_by(it => -it.points).first_items(raids_conceded_a_night).sum(it => it.points)
}

// Ranks the players, who are given by name.
pub fn table_of(take totals: List<Totals>) -> List<Row> {
  totals.sort_by(it => (it.conceded - it.scored, -it.scored, it.player[..]))
  var rows = List<Row>()
  for Totals { player, scored, conceded } in totals {
    rank = match rows.last() {
      some(above) if above.scored == scored and above.conceded == conceded => above.rank
      else => rows.size + 1
    }

    rows.push(Row { rank, name: player, scored, conceded, net: scored - conceded })
  }

  rows
}
