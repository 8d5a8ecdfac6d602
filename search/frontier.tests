import vectors { vec2 }

fn candidate(clearance: F64) -> Candidate {
  Candidate { polygon: 0, anchor: vec2(0.0, 0.0), clearance }
}

fn square(ceiling: F64) -> Square {
  Square { region: 0, bounds: Rect.empty(), angles: Angles.only(0), ceiling }
}

test "a square at the tolerance is discarded but still counts, and one just past it is kept" {
  var frontier = Frontier.new(Angles.only(0), candidate(1), 0.5)
  frontier.add(square(1.5))
  expect frontier.most_promising() is none and frontier.gap() == 0.5
  frontier.add(square(1.5 + F64.epsilon()))
  expect frontier.most_promising() is not none
}

test "the highest ceiling comes first, until a better candidate catches up with it" {
  var frontier = Frontier.new(Angles.only(0), candidate(1), 0.5)
  for ceiling in [3.0, 5.0, 2.0] { frontier.add(square(ceiling)) }
  expect frontier.most_promising() == square(5) and frontier.gap() == 4.0

  frontier.split([square(2.5), square(0)])
  expect frontier.most_promising() == square(3) and frontier.gap() == 2.0

  frontier.offer(candidate(2.75))
  frontier.offer(candidate(2))
  expect frontier.most_promising() is none and frontier.gap() == 0.25
}

test "squares with the same ceiling come out oldest first" {
  var frontier = Frontier.new(Angles.only(0), candidate(1), 0)
  for region in 0..9 { frontier.add(Square { ..square(2), region }) }
  for region in 0..9 {
    expect frontier.most_promising()?.region == region
    frontier.split([Square { ..square(2), region: 99 }])
  }
}
