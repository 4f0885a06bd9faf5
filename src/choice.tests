fn turning(heading: Heading, view: View) -> Reading {
  Reading { meaning: :turn(heading), assumes: Conventions { view } }
}

test "two lefts are a tie, until one of them is a habit" {
  readings = [turning(:east, :hers), turning(:west, :plan)]
  expect meanings(best_readings(readings, Conventions {})) is [:turn(:east), :turn(:west)]
  expect meanings(best_readings(readings, Conventions { view: :plan })) is [:turn(:west)]
}

test "two lefts that agree leave nothing to ask, and assume nothing" {
  readings = [turning(:west, :hers), turning(:west, :plan)]
  expect meanings(best_readings(readings, Conventions {})) is [:turn(:west)]
  expect shared_conventions(readings) == Conventions {}
}
