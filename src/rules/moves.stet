// The rules on what ends a player's absence, and on what a move has to wait for.
import server/saved_state { Tx }
import /src/state { State }

pub inline fn enforce(before: State, after: State, edit tx: Tx) {
  // A Garden's own claim keeps its lettuces within 5 of `left_with`.
  stays_away = after.gardens.all_changes(before.gardens, (owner, old_garden, new_garden) => {
    if owner == tx.user_id { return true }
    (some(was), some(now)) = (old_garden, new_garden) else return false
    now.left_with == was.left_with and now.lettuces <= was.lettuces
  })

  kept_stays_away = tx.keeps_rule("only a player's own move ends their absence", stays_away)
  proved require kept_stays_away

  is_timed = after.gardens.all_changes(before.gardens, (owner, old_garden, new_garden) => {
    now = new_garden else return false
    was = old_garden else return now.last_move is none
    now.last_move == was.last_move or (owner == tx.user_id and now.last_move == some(tx.now))
  })

  kept_is_timed = tx.keeps_rule("only its owner dates a garden's last move", is_timed)
  proved require kept_is_timed

  // A player with an overdue raid may change no raid, and nothing in a garden but its name.
  at_most_renames = after.gardens.all_changes(before.gardens, (_, old_garden, new_garden) => {
    was = old_garden else return true
    now = new_garden else return false
    now == was.with_name(now.name)
  })

  night_first = tx.user_id == ""
    or not before.has_overdue_raid(tx.user_id, tx.now)
    or (at_most_renames and after.raids.all_changes(before.raids, (_, _, _) => false))

  kept_night_first = tx.keeps_rule("a move comes after its player's overdue raids", night_first)
  proved require kept_night_first

  // An absence never ends while one of its nights has a raid left to settle.
  if not tx.skips_proof {
    proved require every id: Text {
      if before.raids.row(id) is some(raid)
          and raid.outcome is none
          and raid.orders.due_at <= tx.now
          and before.gardens.row(raid.orders.defender) is some(was) {
        after.gardens.row(raid.orders.defender)?.left_with == some(was.left_with)
      }
    }
  }
}
