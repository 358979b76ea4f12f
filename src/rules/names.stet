// The rules on players' names. Who may change one is in gardens.stet.
import server/saved_state { Tx }
import /src/state { State }

pub inline fn enforce(before: State, after: State, edit tx: Tx) {
  only_name = after.gardens.all_changes(before.gardens, (_, old_garden, new_garden) => {
    (some(was), some(now)) = (old_garden, new_garden) else return true
    now.name == was.name or now == was.with_name(now.name)
  })

  kept_only_name = tx.keeps_rule("a change of name leaves the garden as it was", only_name)
  proved require kept_only_name

  // Until its week is closed, a table looks its players' names up each time that it's shown.
  closes_first = after.gardens.all_changes(before.gardens, (_, old_garden, new_garden) => {
    (some(was), some(now)) = (old_garden, new_garden) else return true
    now.name == was.name or before.weeks_to_close(tx.now).all(week => after.is_closed(week))
  })

  kept_closes_first = tx.keeps_rule("a final table keeps its names", closes_first)
  proved require kept_closes_first

  // A count's type stops it at three, so `is_counted` and `counts_up` limit a night's changes.
  is_counted = after.gardens.all_changes(before.gardens, (owner, old_garden, new_garden) => {
    (some(was), some(now)) = (old_garden, new_garden) else return true
    is_uncounted =
      after.name_changes.all_changes(before.name_changes, (key, _, _) => key.0 != owner)
    now.name == was.name or not is_uncounted
  })

  kept_is_counted = tx.keeps_rule("a change of name is counted", is_counted)
  proved require kept_is_counted

  counts_up = after.name_changes.all_changes(before.name_changes, ((player, tonight), was, now) => {
    now == some((was else 0) + 1)
      and tx.now < tonight <= tx.now + 24h
      and after.gardens.get(player)?.name != before.gardens.get(player)?.name
  })

  kept_counts_up = tx.keeps_rule("only a change of name adds to tonight's count", counts_up)
  proved require kept_counts_up

  // Only a player's own change can alter either name. A proof can't see into the members.
  if tx.members.get(tx.user_id) is some(member) {
    is_one_name = after.gardens.read(tx.user_id, it => it.name == member.name) else false
    tx.guard_rule("a player logs in by the name on their garden", is_one_name)
  }

  // Otherwise an old report could change.
  same_legacy = after.gardens.all_changes(before.gardens, (_, old_garden, new_garden) => {
    new_garden?.legacy_name == old_garden?.legacy_name
  })

  kept_same_legacy = tx.keeps_rule("a legacy name never changes hands", same_legacy)
  proved require kept_same_legacy
}
