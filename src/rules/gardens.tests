import /src/garden { Garden }
import /src/layout { Patrol }
import ./breaking { ann_and_bo, broken_by, edit_bo, is_allowed }

test "a player can change only their own garden" {
  expect is_allowed(
    State {},
    "ann",
    state => state.gardens.put("ann", Garden("ann", Moment.epoch())),
  )
  expect broken_by(State {}, "bo", state => state.gardens.put("ann", Garden("ann", Moment.epoch())))
    == "only its owner can change a layout or spend seeds"
}

test "only its owner can change a layout or spend seeds" {
  rule = "only its owner can change a layout or spend seeds"
  guarded = Layout(Layout.bare().ground, [Patrol { from: 1, to: 2 }])
  var before = ann_and_bo()
  edit_bo(edit before, bo => bo.lay_out(guarded) catch _ { panic("he can afford it") })
  for player in ["bo", "ann", ""] {
    is_cleared = is_allowed(before, player, state => {
      edit_bo(edit state, bo => bo.lay_out(Layout.bare()) catch _ { panic("it's free") })
    })

    expect is_cleared == (player == "bo")
    expect broken_by(before, player, state => state.gardens.remove("bo")) == rule
  }

  // A fair price doesn't let anyone else buy for him.
  for player in ["ann", ""] {
    expect rule == broken_by(ann_and_bo(), player, state => {
      edit_bo(edit state, bo => bo.lay_out(guarded) catch _ { panic("he can afford it") })
    })
  }
}

test "every garden starts alike" {
  var newcomer = Garden("di", Moment.epoch())
  match each(0..3) {
    0 => newcomer.earn(1)
    1 => if newcomer.at_risk() >= 1 { newcomer.lose(1) }
    else => {
      newcomer.lay_out(Layout(newcomer.layout.ground, [Patrol { from: 1, to: 2 }]))
      newcomer.earn(10)
    }
  }

  expect broken_by(State {}, "di", state => state.gardens.put("di", newcomer))
    == "every garden starts alike"
}
