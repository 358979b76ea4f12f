import ./layout { Grounds, Patrol }
import ./snails { Basket, Wave }

test "a film shows the snails, their slime, the ducks and how each snail ended" {
  var ground: Grounds = [:soil; 77]
  for cell in [22, 44] { ground[cell] = :edging }
  ground[34] = :copper
  bed = Layout(ground, [Patrol { from: 35, to: 36 }])
  waves = [Wave { kind: :garden, count: 2, start: 0 }, Wave { kind: :grove, count: 1, start: 10 }]
  expect film(bed, night.play(bed, Basket(waves))) == """
    g garden, v grove, r roman, 2-9 a crowd, D duck, ~ slime, + slimed copper

    tick 0       tick 5       tick 10      tick 15      tick 20
    ...........  ...........  ...........  ...........  ...........
    ...........  ...........  ...........  ...........  ...........
    #..........  #..........  #..........  #..........  #..........
    g=D.......L  g+D.......L  v+.D......L  Gv.D......L  G+D.......L
    #..........  #..........  #..........  #..........  #..........
    ...........  ...........  ...........  ...........  ...........
    ...........  ...........  ...........  ...........  ...........

    tick 5: the garden snail of tick 0 is stung by copper and gives up at x 1, y 3
    tick 6: the garden snail of tick 1 is stung by copper and gives up at x 1, y 3
    tick 20: the grove snail of tick 10 is swallowed by a duck at x 2, y 3
    0 of 3 reached the lettuce.

    """
}
