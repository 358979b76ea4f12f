import ./garden { Garden }
import ./snails { Wave }

test "a raid that gives up its turn on a clock that's far ahead is still due to the job at once" {
  var state = State {}, due_at = Moment.epoch() + 3h
  for name in ["ann", "bo", "cy"] { state.gardens.put(name, Garden(name, due_at)) }
  basket = Basket([Wave { kind: :garden, count: 1, start: 0 }])
  for (id, raider) in [("1", "ann"), ("2", "cy")] {
    _ = send(edit state, id, raider, "bo", basket, Moment.epoch(), due_at)
  }

  take_turn(edit state, "2", due_at + 365 * 24h)
  expect state.raids.all_with_key(it => it.due.index, due_at + 1ms).keys() == ["2"]
  expect state.first_in_line("bo") == "2"
}

test "lettuces that are planted after a raid is sent are safe from it" {
  var state = State {}, now = Moment.epoch()
  swarm = Basket([Wave { kind: :garden, count: 12, start: 0 }])
  for name in ["ann", "bo"] { state.gardens.put(name, Garden(name, now)) }
  for id in ["1", "2"] {
    _ = send(edit state, id, "ann", "bo", swarm, now, now)
    settle(edit state, id, now)
    state.make_move("bo", now, _ => {})
  }

  expect send(edit state, "3", "ann", "bo", swarm, now, now).orders.lettuces == 2
  state.make_move("bo", now, own => own.plant(10))
  settle(edit state, "3", now)
  expect state.garden_of("bo").lettuces == 10
}
