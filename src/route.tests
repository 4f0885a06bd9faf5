import ./cistern { Cistern }

fn paces_to(goal: Spot) -> List<Heading>? {
  from = Pose { spot: Spot { x: 0, y: 0 }, facing: :east }
  found = try to_nearest(from, spot => spot == goal, spot => Cistern {}.tile(spot, 0).is_walkable())
  found.paces
}

test "a route goes round the pillars, and turns as late as it can" {
  expect paces_to(Spot { x: 2, y: 2 }) is some([:east, :east, :south, :south])
  expect paces_to(Spot { x: 0, y: 0 }) is some([])
  expect paces_to(Spot { x: 1, y: 1 }) is none
}
