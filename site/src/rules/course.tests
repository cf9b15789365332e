const twining = Course([
  Bay {
    left: Branch { bow: 3.0, hangings: [(10.0, :muslin)] },
    right: Branch { bow: 2.0, lobes: 2 },
    beyond: :sleeve,
  },
])

expect twining.length() == 44.0

expect [13.9, 14.0, 33.9, 34.0, 43.0].map(depth => twining.bay_at(depth))
  == [none, some(0), some(0), none, none]

test "each branch sets off to its own side, and one with two lobes crosses over" {
  expect twining.across(14.5, :left) < 0.0 and twining.across(14.5, :right) > 0.0
  expect twining.across(24.0, :left).is_near(-3.0, 1e-9)
  expect twining.across(19.0, :right).is_near(2.0, 1e-9)
  expect twining.across(29.0, :right).is_near(-2.0, 1e-9)
  expect twining.across(35.0, :right) == 0.0
}

test "a curve throws the cup outward" {
  expect twining.bend(24.0, :left) < 0.0 and twining.bend(19.0, :right) > 0.0
}

test "a hanging past the join is on every route, and one on a branch only on its own" {
  expect twining.fixtures.filter(it => it.is_on([:left])).map(it => it.depth) == [24.0, 36.0]
  expect twining.fixtures.filter(it => it.is_on([:right])).map(it => it.depth) == [36.0]
}

test "hangings are too close only if one route has both, as it may by changing sides between bays" {
  first = Fixture { kind: :muslin, depth: 41.0, bay: 0, branch: :left }
  expect are_apart(first, Fixture { ..first, branch: :right })
  expect are_apart(first, Fixture { ..first, depth: 44.0 })
  expect not are_apart(first, Fixture { ..first, depth: 43.9 })
  expect not are_apart(first, Fixture { ..first, depth: 39.0, branch: none })
  expect not are_apart(first, Fixture { ..first, depth: 43.0, bay: 1, branch: :right })
}
