import ./garden { Garden }
import ./raiding
import ./snails { Basket, Wave }

// A scene can't time a call as closely as this.
test "a raid counts toward its sender's limits from 24 hours before it's due" {
  var state = State {}, due_at = Moment.epoch()
  for name in ["ann", "bo"] { state.gardens.put(name, Garden(name, due_at)) }
  basket = Basket([Wave { kind: :garden, count: 1, start: 0, gap: 20 }])
  _ = raiding.send(edit state, "1", "ann", "bo", basket, due_at - 1h, due_at)
  (early, is_counted) = each((24h + 1ms, false), (24h, true), (1ms, true), (0ms, false))
  expect counted_rivals(state, "ann", due_at - early).has("bo") == is_counted
}
