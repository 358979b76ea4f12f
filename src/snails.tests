test "waves may interleave, and their snails are put in order" {
  basket = Basket([
    Wave { kind: :garden, count: 3, start: 5, gap: 10 },
    Wave { kind: :roman, count: 2, start: 0, gap: 20 },
  ])

  expect basket.snails.map(snail => (snail.kind.name, snail.start))
    == [("roman", 0), ("garden", 5), ("garden", 15), ("roman", 20), ("garden", 25)]
}

test "a basket is neither empty nor overfull" {
  (kind, most) = each((Kind.garden, 12), (Kind.grove, 6), (Kind.roman, 4))
  full = Wave { kind, count: Count(most), start: 0 }
  expect Basket([full]).snails.size == most
  expect Basket([full, Wave { kind: :garden, count: 1, start: 50 }]) fails error.Error { .. }
  expect Basket([]) fails error.Error { status: 400, code: "bad_waves", .. }
}

test "snails pass the gate one at a time, and before dawn" {
  expect Basket([Wave { kind: :garden, count: 2, start: 298 }]).snails[1].start == 299
  expect Basket([Wave { kind: :garden, count: 3, start: 298 }]) fails error.Error { .. }
  pair = Wave { kind: :grove, count: 2, start: 0, gap: 4 }
  expect Basket([pair, Wave { kind: :garden, count: 1, start: 4 }]) fails error.Error { .. }
}

test "each layer of slime takes a tick off soil, and a third off the dread of copper" {
  levels: [Slime; 4] = [0, 1, 2, 3]
  expect levels.filter_map(slime => Kind.garden.toll(:soil, slime)) == [5, 4, 3, 2]
  expect levels.filter_map(slime => Kind.garden.toll(:copper, slime)) == [29, 20, 11, 2]
  expect levels.filter_map(slime => Kind.grove.toll(:soil, slime)) == [3, 2, 1, 1]
  expect levels.filter_map(slime => Kind.grove.toll(:copper, slime)) == [27, 18, 9, 1]
  expect levels.filter_map(slime => Kind.roman.toll(:soil, slime)) == [5, 4, 3, 2]
  expect levels.filter_map(slime => Kind.roman.toll(:copper, slime)) == [8, 6, 4, 2]
}
