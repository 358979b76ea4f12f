// The rules that account for every seed and every lettuce.
import server/saved_state { Tx }
import /src/garden { Garden, lettuce_price }
import /src/layout { price_of_change }
import /src/state { State }

pub inline fn enforce_lettuces(before: State, after: State, edit tx: Tx) {
  // Only a player's own move can plant.
  none_vanish = for_each_player(before, after, (player, was, now) => {
    count = planted(before, after, player, was, now)
    count == 0 or (count > 0 and player == tx.user_id)
  })

  kept_none_vanish = tx.keeps_rule("a garden loses just what its reports show", none_vanish)
  proved require kept_none_vanish

  // `spares_new` tells old lettuces from new by this tally.
  is_tallied = for_each_player(before, after, (player, was, now) => {
    eaten = after.raids.total_change(before.raids, raid => raid.eaten_from(player))
    now.ever_eaten - was.ever_eaten == eaten
  })

  kept_is_tallied = tx.keeps_rule("a garden tallies each lettuce that's eaten", is_tallied)
  proved require kept_is_tallied

  // The last lettuce to be eaten has to be one that the raid met.
  spares_new = after.raids.all_changes(before.raids, (_, old_raid, new_raid) => {
    (none, some(raid)) = (old_raid?.outcome, new_raid) else return true
    if raid.eaten_from(raid.orders.defender) == 0 { return true }
    bed = after.gardens.get(raid.orders.defender) else return false
    bed.ever_eaten <= raid.orders.ever_eaten + raid.orders.lettuces
  })

  kept_spares_new = tx.keeps_rule("a raid eats nothing planted after it was sent", spares_new)
  proved require kept_spares_new
}

pub inline fn enforce_seeds(before: State, after: State, edit tx: Tx) {
  is_ripe = after.gardens.all_changes(before.gardens, (owner, old_garden, new_garden) => {
    (some(was), some(now)) = (old_garden, new_garden) else return true
    is_due = was.next_harvest <= tx.now or was.next_harvest > tx.now + 48h
    now.next_harvest == was.next_harvest
      or (owner == tx.user_id and is_due and tx.now < now.next_harvest <= tx.now + 24h)
  })

  kept_is_ripe = tx.keeps_rule("only its owner gathers a harvest, and not early", is_ripe)
  proved require kept_is_ripe

  seeds_add_up = for_each_player(before, after, (player, was, now) => {
    won = after.raids.total_change(before.raids, raid => raid.seeds_for(player))
    gathered = if now.next_harvest == was.next_harvest { 0 } else { was.lettuces }
    spent = price_of_change(was.layout, now.layout)
      + lettuce_price * planted(before, after, player, was, now)
    now.seeds - was.seeds == won + gathered - spent
  })

  kept_seeds_add_up = tx.keeps_rule("each player's seeds are accounted for", seeds_add_up)
  proved require kept_seeds_add_up
}

// Tests the old and the new garden of each player whose garden or report has changed, unless
// they've only just joined. So it also covers a player whom a report names, but who was never paid.
inline fn for_each_player(
  before: State,
  after: State,
  rule: fn(Str, Garden, Garden) -> Bool,
) -> Bool {
  after.gardens.all_changes(before.gardens, (owner, _, _) => holds_for(before, after, owner, rule))
    and after.raids.all_changes(before.raids, (_, old_raid, raid) => {
      orders = raid?.orders else return false
      if old_raid?.orders == some(orders) and old_raid?.outcome == raid?.outcome { return true }
      holds_for(before, after, orders.raider, rule)
        and holds_for(before, after, orders.defender, rule)
    })
}

inline fn holds_for(
  before: State,
  after: State,
  player: Str,
  rule: fn(Str, Garden, Garden) -> Bool,
) -> Bool {
  now = after.gardens.get(player) else return false
  was = before.gardens.get(player) else return true
  rule(player, was, now)
}

// Returns how many more lettuces the player has than the new reports leave them.
inline fn planted(before: State, after: State, player: Str, was: Garden, now: Garden) -> i128 {
  eaten = after.raids.total_change(before.raids, raid => raid.eaten_from(player))
  eaten + now.lettuces - was.lettuces
}
