import server/members
import /src/garden { Garden }
import /src/renaming
import /src/state { database }
import ./breaking {
  ann_and_bo, broken_by, dusk, first_week, is_allowed, next_monday, rename_bo, rename_uncounted,
}

test "only its owner changes a garden's name" {
  player = each("bo", "ann", "")
  expect is_allowed(ann_and_bo(), player, state => rename_bo(edit state)) == (player == "bo")
}

test "a change of name leaves the garden as it was" {
  expect "a change of name leaves the garden as it was" == broken_by(ann_and_bo(), "bo", state => {
    rename_bo(edit state)
    state.make_move("bo", Moment.epoch(), _ => {})
  })
}

test "a final table keeps its names" {
  var before = ann_and_bo()
  before.open_week(first_week)
  (at, broken) = each((next_monday - 1ms, ""), (next_monday, "a final table keeps its names"))
  expect broken_by(before, "bo", state => rename_bo(edit state, at), at) == broken

  now = Moment.epoch() + next_monday
  expect is_allowed(before, "bo", at: next_monday, state => {
    renaming.rename_garden(edit state, "bo", "bob", now, now + dusk) catch _ {
      panic("it's his first")
    }
  })
}

test "a change of name is counted" {
  rule = "a change of name is counted"
  expect broken_by(ann_and_bo(), "bo", rename_uncounted) == rule
  expect rule == broken_by(ann_and_bo(), "bo", state => {
    rename_uncounted(edit state)
    state.name_changes.put(("ann", Moment.epoch() + dusk), 1)
  })
}

test "only a change of name adds to tonight's count" {
  rule = "only a change of name adds to tonight's count"
  var before = ann_and_bo()
  tonight = ("bo", Moment.epoch() + dusk)
  before.name_changes.put(tonight, 2)
  (night, count, is_fair) =
    each((dusk, 3, true), (dusk, 1, false), (24h, 1, true), (24h + 1ms, 1, false), (0s, 1, false))
  broken = broken_by(before, "bo", state => {
    rename_uncounted(edit state)
    state.name_changes.put(("bo", Moment.epoch() + night), count)
  })

  expect broken == if is_fair { "" } else { rule }
  expect broken_by(before, "bo", state => state.name_changes.put(tonight, 3)) == rule
  expect broken_by(before, "bo", state => state.name_changes.remove(tonight)) == rule
}

test "a player logs in by the name on their garden" {
  var tx = saved_state.fake_tx("", Moment.epoch()), after = State {}
  id = members.add_account(edit tx, "bo", members.no_password(), database).id
  saved_state.act_as(edit tx, id)
  name = each("bo", "Bo", "bob")
  after.gardens.put(id, Garden(name, Moment.epoch()))
  saved_state.run_rules(State {}, after, edit tx)
  expect tx.broken_rule.map(rule => "{rule.text()}")
    == if name == "bo" { none } else { some("a player logs in by the name on their garden") }
}

test "a legacy name never changes hands" {
  rule = "a legacy name never changes hands"
  (legacy, newcomer) = (garden.legacy_garden("bo"), Garden("bo", Moment.epoch()))
  expect broken_by(State {}, "bo", state => state.gardens.put("bo", legacy)) == rule

  var before = State {}
  before.gardens.put("bo", legacy)
  expect broken_by(before, "bo", state => state.gardens.put("bo", newcomer)) == rule
}
