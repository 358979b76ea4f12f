import /src/raid { Names, Orders, Raid }
import /src/standings { Row }
import /src/state { WeekStatus }
import ./breaking {
  ann_and_bo, anns_orders, broken_by, first_week, is_allowed, next_monday, raid_sent,
}

fn ranked_raid() -> Raid { Raid { orders: Orders { ..anns_orders(), is_ranked: true } } }

test "a final week's raids never change" {
  (status, broken) = each(
    (WeekStatus.open(first_week.ends()), ""),
    (WeekStatus.closed_with([], []), "a final week's raids never change"),
  )

  var before = ann_and_bo()
  before.make_move("bo", Moment.epoch(), _ => {})
  before.weeks.put(first_week, status)
  expect broken_by(before, "ann", state => state.raids.put("1", ranked_raid())) == broken

  names = Names { raider: "bo", defender: "ann" }
  friendly = Raid { orders: Orders { ..anns_orders(), raider: "bo", defender: "ann", names } }
  expect is_allowed(before, "bo", state => state.raids.put("1", friendly))
}

test "a week is closed once, when it's final" {
  rule = "a week is closed once, when it's final"
  (at, is_ranked) = (each(next_monday - 1ms, next_monday), each(false, true))
  var before = raid_sent()
  if is_ranked { before.raids.put("1", ranked_raid()) }
  expect broken_by(before, "", state => state.weeks.put(first_week, :closed_with([], [])), at)
    == if at == next_monday and not is_ranked { "" } else { rule }

  expect broken_by(before, "", state => state.weeks.put(first_week, :legacy_closed([])), at) == rule

  before.weeks.put(first_week, each(WeekStatus.closed_with([], ["ann"]), :legacy_closed(["ann"])))
  row = Row { rank: 1, name: "ann", scored: 0, conceded: 0, net: 0 }
  for status in [
    WeekStatus.closed_with([], ["bo"]),
    :closed_with([row], ["ann"]),
    :open(first_week.ends()),
  ] {
    expect broken_by(before, "", state => state.weeks.put(first_week, status), at) == rule
  }

  expect broken_by(before, "", state => state.weeks.remove(first_week), at) == rule
}

test "a ranked raid opens its week" {
  sent_at = first_week.ends() - 1h
  raid = Raid { orders: Orders { ..ranked_raid().orders, sent_at, due_at: sent_at + 4h } }
  expect broken_by(ann_and_bo(), "ann", state => state.raids.put("1", raid), next_monday - 1h)
    == "a ranked raid opens its week"
}

test "a raid is ranked unless its defender rests" {
  (has_moved, is_ranked) = (each(false, true), each(false, true))
  var before = ann_and_bo()
  if has_moved {
    before.make_move("bo", Moment.epoch(), _ => {})
  }

  before.open_week(first_week)
  raid = Raid { orders: Orders { ..anns_orders(), is_ranked } }
  expect broken_by(before, "ann", state => state.raids.put("1", raid))
    == if is_ranked == has_moved { "" } else { "a raid is ranked unless its defender rests" }
}
