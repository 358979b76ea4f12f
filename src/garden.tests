// Returns a new garden, as if its player had joined before names could change.
pub fn legacy_garden(name: Str) -> Garden {
  Garden { ..Garden(name, Moment.epoch()), legacy_name: name }
}

test "a garden from before names could change keeps all that it had, and its name as a legacy" {
  (layout, next_harvest) = (Layout.bare(), Moment.epoch() + 3h)
  saved = GardenV1 {
    name: "ann",
    layout,
    lettuces: 7,
    seeds: 45,
    left_with: 10,
    next_harvest,
    ever_eaten: 9,
    last_move: Moment.epoch(),
  }

  own = Garden.upgrade(saved)
  expect own.name == "ann" and own.legacy_name == "ann" and own.layout == layout
  expect (own.lettuces, own.seeds, own.left_with, own.ever_eaten) == (7, 45, 10, 9)
  expect own.next_harvest == next_harvest and own.last_move == some(Moment.epoch())
}

test "a legacy name outlasts a change of name, and a newcomer has none" {
  expect legacy_garden("ann").with_name("zoe").legacy_name == "ann"
  expect Garden("ann", Moment.epoch()).with_name("zoe").legacy_name is none
}
