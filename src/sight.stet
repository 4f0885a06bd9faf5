// What the inspector's lamp shows her. The pillars are slim and the rubble is low, so only the
// outer wall stops its light.
import ./cistern { Cistern, Tile, is_behind_the_wall }
import ./geometry { Offset, Pose }

pub data Sighting { tile: Tile, offset: Offset }

// The lamp reaches four and a half paces.
pub spec fn is_within_reach(offset: Offset) -> Bool {
  4 * (offset.ahead * offset.ahead + offset.right * offset.right) <= 9 * 9
}

pub fn is_lit(offset: Offset) -> Bool {
  claim result == is_within_reach(offset)

  offset.squared_length() <= 20
}

// The square around her that holds all of the lamplight.
fn nearby_offsets() -> List<Offset> {
  claim every offset: Offset {
    if is_within_reach(offset) {
      result.get(9 * (4 - offset.ahead) + offset.right + 4) == offset
    }
  }

  claim every i in 0..result.size {
    every j in 0..i { result[i] != result[j] }
  }

  List.filled_by(81, index => Offset { ahead: 4 - index / 9, right: index % 9 - 4 })
}

// All that she can see, from the farthest ahead to the farthest behind, and from left to right.
pub fn survey(cistern: Cistern, gauge: Int, pose: Pose) -> List<Sighting> {
  claim every seen in result { is_lit(seen.offset) }
  claim every seen in result { seen.tile == cistern.tile(pose.spot_at(seen.offset), gauge) }

  // She misses nothing that the lamp reaches, sees nothing through the wall, and nothing twice.
  claim every offset: Offset {
    if is_within_reach(offset) and not is_behind_the_wall(pose.spot_at(offset)) {
      result.any(seen => seen.offset == offset)
    }
  }

  claim every seen in result { not is_behind_the_wall(pose.spot_at(seen.offset)) }
  claim every i in 0..result.size {
    every j in 0..i { result[i].offset != result[j].offset }
  }

  var sightings = List<Sighting>()
  offsets = nearby_offsets()
  for at, offset in offsets {
    invariant every seen in sightings { offsets[..at].has(seen.offset) }
    invariant every done in offsets[..at] {
      if is_within_reach(done) and not is_behind_the_wall(pose.spot_at(done)) {
        sightings.any(seen => seen.offset == done)
      }
    }

    spot = pose.spot_at(offset)
    if is_lit(offset) and not is_behind_the_wall(spot) {
      sightings.push(Sighting { tile: cistern.tile(spot, gauge), offset })
    }
  }

  sightings
}

// She's never mirrored: this spells out, for each facing, where `survey` takes an offset to be.
pub proof fn her_right_is_clockwise(pose: Pose, offset: Offset) {
  claim (pose.spot_at(offset).x - pose.spot.x, pose.spot_at(offset).y - pose.spot.y)
    == match pose.facing {
      :north => (offset.right, -offset.ahead)
      :east => (offset.ahead, offset.right)
      :south => (-offset.right, offset.ahead)
      :west => (-offset.ahead, -offset.right)
    }
}
