import ./cistern { all_spots }
import ./geometry { Heading, Spot }

test "she sees a thing exactly when it's within four and a half paces" {
  pose = Pose { spot: Spot { x: 10, y: 6 }, facing: each(Heading.all) }
  for spot in all_spots() {
    var place = Cistern {}
    place.features[spot] = :rubble
    is_near = F64(pose.spot.squared_distance(spot)).sqrt() <= 4.5
    expect survey(place, 0, pose).count(seen => seen.tile == :rubble) == if is_near { 1 } else { 0 }
  }
}
