// The rules on the league: which raids are ranked, and how a week is opened and closed.
import server/saved_state { Tx }
import /src/ranking
import /src/state { State }
import /src/week { Week }

pub inline fn enforce(before: State, after: State, edit tx: Tx) {
  // A table is made from its week's ranked raids, and from names, which `closes_first` in
  // names.stet keeps.
  stays_final = after.raids.all_changes(before.raids, (_, _, new_raid) => {
    orders = new_raid?.orders else return false
    not orders.is_ranked or not before.is_final(Week.of(orders.due_at), tx.now)
  })

  kept_stays_final = tx.keeps_rule("a final week's raids never change", stays_final)
  proved require kept_stays_final

  closes_once = after.weeks.all_changes(before.weeks, (week, old_status, new_status) => {
    match (old_status, new_status) {
      (_, none) => false
      (some(:closed_with(_, _) | :legacy_closed(_)), _) => new_status == old_status
      (_, some(:closed_with(_, _))) => before.is_final(week, tx.now)
      (_, some(:legacy_closed(_))) => false
      (_, some(:open(_))) => true
    }
  })

  kept_closes_once = tx.keeps_rule("a week is closed once, when it's final", closes_once)
  proved require kept_closes_once

  // Otherwise its winners would never get their rosettes.
  has_week = after.raids.all_changes(before.raids, (_, old_raid, new_raid) => {
    (none, some(raid)) = (old_raid, new_raid) else return true
    not raid.orders.is_ranked or after.weeks.has(Week.of(raid.orders.due_at))
  })

  kept_has_week = tx.keeps_rule("a ranked raid opens its week", has_week)
  proved require kept_has_week

  ranks_fairly = after.raids.all_changes(before.raids, (_, old_raid, new_raid) => {
    (none, some(raid)) = (old_raid, new_raid) else return true
    raid.orders.is_ranked == ranking.is_ranked(before, raid.orders.defender, raid.orders.due_at)
  })

  kept_ranks_fairly = tx.keeps_rule("a raid is ranked unless its defender rests", ranks_fairly)
  proved require kept_ranks_fairly
}
