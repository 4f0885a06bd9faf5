const start = Pose { spot: Spot { x: 4, y: 4 }, facing: :north }

test "retracing each walk in turn puts her back as she stood before it" (
  routes: List<List<Heading>>,
) {
  var walker = Walker.new(start), poses = List<Pose>()
  for route in routes.first_items(5) {
    (pose, footprints) = (walker.pose, walker.trail.size)
    _ = walker.walk(Cistern {}, route.first_items(9), :brisk)  // There and back is under 100 cm.
    if walker.trail.size > footprints { poses.push(pose) }
    walker.face(:west)
  }

  for pose in poses.reversed() {
    expect walker.retrace(Cistern {}, walker.last_walk_length()) is none
    expect walker.pose == pose
  }

  expect walker.track == walker.track.reversed()
}

test "she stops retracing at the edge of an aisle that has flooded since" {
  var place = Cistern {}, walker = Walker.new(start)
  place.features[Spot { x: 5, y: 4 }] = :floor(:sunken)
  expect walker.walk(place, List.filled(4, Heading.east), :groping) is none
  walker.wait(11)
  expect walker.retrace(place, 4) == Spot { x: 5, y: 4 }
  expect (walker.pose.spot.x, walker.gauge) == (6, 25)
}

test "she stops short of water and of anything solid" {
  var place = Cistern {}, walker = Walker.new(start)
  place.features[Spot { x: 6, y: 4 }] = each(Tile.water, Tile.rubble, Tile.wall, Tile.pillar(:bare))
  expect walker.walk(place, List.filled(4, Heading.east), each(Gait.all)) == :east
  expect walker.pose.spot.x == 5
}
