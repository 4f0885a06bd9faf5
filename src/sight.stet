// What the inspector's lamp shows her. The pillars are slim and the rubble is low, so only the
// outer wall stops its light.
import ./cistern { Cistern, Tile, is_behind_the_wall }
import ./geometry { Offset, Pose }

pub data Sighting { tile: Tile, offset: Offset }

// The lamp reaches four and a half paces.
pub fn is_lit(offset: Offset) -> Bool {
  claim result == (4 * (offset.ahead * offset.ahead + offset.right * offset.right) <= 9 * 9)

  offset.squared_length() <= 20
}

// The square around her that holds all of the lamplight.
fn nearby_offsets() -> List<Offset> {
  List.filled_by(81, index => Offset { ahead: 4 - index / 9, right: index % 9 - 4 })
}

// All that she can see, from the farthest ahead to the farthest behind, and from left to right.
pub fn survey(cistern: Cistern, gauge: Int, pose: Pose) -> List<Sighting> {
  claim every seen in result { is_lit(seen.offset) }
  claim every seen in result { seen.tile == cistern.tile(pose.spot_at(seen.offset), gauge) }

  var sightings = List<Sighting>()
  for offset in nearby_offsets() {
    spot = pose.spot_at(offset)
    if is_lit(offset) and not is_behind_the_wall(spot) {
      sightings.push(Sighting { tile: cistern.tile(spot, gauge), offset })
    }
  }

  sightings
}

// She's never mirrored: this spells out, for each facing, where `survey` takes an offset to be.
pub proof fn her_right_is_clockwise(pose: Pose, offset: Offset) {
  claim (pose.spot_at(offset).x - pose.spot.x, pose.spot_at(offset).y - pose.spot.y)
    == match pose.facing {
      :north => (offset.right, -offset.ahead)
      :east => (offset.ahead, offset.right)
      :south => (-offset.right, offset.ahead)
      :west => (-offset.ahead, -offset.right)
    }
}
