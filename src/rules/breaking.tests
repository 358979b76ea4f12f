// Helpers for the tests in this folder, which break each rule on purpose. The routes never do, so
// nothing else would notice if a rule were weakened or removed.
import server/saved_state
import /src/garden { Garden }
import /src/layout { Layout }
import /src/raid { Names, Orders, Raid }
import /src/raiding
import /src/snails { Basket, Wave }
import /src/state { State }
import /src/week { Week }

// These tests count time from the epoch, which was midnight on a Thursday.
pub const dusk = 3h
pub const next_monday = 4 * 24h
pub const first_week = Week.of(Moment.epoch())

// Returns the name of the first rule that `player` would break with this edit, or "" if there's
// none.
pub fn broken_by(before: State, player: Str, make_edit: fn(edit State), at: Duration = 0s) -> Text {
  var after = copy before, tx = saved_state.fake_tx(player, Moment.epoch() + at)
  make_edit(edit after)
  saved_state.run_rules(before, after, edit tx)
  tx.broken_rule.map(rule => "{rule.text()}") else ""
}

pub fn is_allowed(
  before: State,
  player: Str,
  make_edit: fn(edit State),
  at: Duration = 0s,
) -> Bool {
  broken_by(before, player, make_edit, at) == ""
}

pub fn ann_and_bo() -> State {
  var state = State {}
  for name in ["ann", "bo"] { state.gardens.put(name, Garden(name, Moment.epoch())) }
  state
}

pub fn edit_bo(edit state: State, change: fn(edit Garden)) {
  _ = state.gardens.update("bo", change)
}

pub fn rename_uncounted(edit state: State) { edit_bo(edit state, bo => bo = bo.with_name("bob")) }

// Renames Bo, in a change that's made `at` that time.
pub fn rename_bo(edit state: State, at: Duration = 0s) {
  rename_uncounted(edit state)
  state.name_changes.put(("bo", Moment.epoch() + at + 1h), 1)
}

pub fn anns_orders() -> Orders {
  Orders {
    raider: "ann",
    defender: "bo",
    sent_at: Moment.epoch(),
    due_at: Moment.epoch() + 3h,
    layout: Layout.bare(),
    lettuces: 12,
    basket: Basket([Wave { kind: :garden, count: 1, start: 0 }]),
    names: Names { raider: "ann", defender: "bo" },
  }
}

// Ann's raid on Bo is waiting, and Cy has no part in it.
pub fn raid_sent() -> State {
  var state = ann_and_bo()
  state.gardens.put("cy", Garden("cy", Moment.epoch()))
  state.raids.put("1", Raid { orders: anns_orders() })
  state
}

pub fn settle(edit state: State) { raiding.settle(edit state, "1", Moment.epoch() + dusk) }
