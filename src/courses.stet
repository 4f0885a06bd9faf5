// Works out the paces that a walk will take, over the floor as it really is. The ways that she
// plans from what she has seen are in places.stet.
import ./cistern { Cistern, Tile, is_behind_the_wall, is_crossing }
import ./geometry { Heading, Offset, Pose, Spot }
import ./lookout { Lookout }
import ./orders { Distance }
import ./places
import ./route
import ./scene { Scene }
import ./sight

// The cistern with the water at one height.
pub data Floor { cistern: read Cistern, gauge: Int }

fn Floor.tile(self, spot: Spot) -> Tile { @cistern.tile(spot, @gauge) }

// The paces straight on that bring her level with a spot.
pub fn level_with(start: Pose, spot: Spot) -> List<Heading> {
  List.filled(start.offset_of(spot).ahead, start.facing)
}

// Whether a route is this many paces straight on, or fewer only because it ends in an obstacle.
spec fn Floor.runs_straight(
  self,
  from: Spot,
  paces: [Heading],
  heading: Heading,
  length: Int,
) -> Bool {
  paces.all(pace => pace == heading)
    and 1 <= paces.size <= length
    and (paces.size == length or not @tile(from.moved(heading, paces.size)).is_walkable())
}

// The paces that cover a distance. If an obstacle cuts it short, the last pace runs into that.
pub fn Floor.straight_route(
  self,
  from: Spot,
  heading: Heading,
  distance: Distance,
) -> List<Heading> {
  claim if distance is :pillars(count) and count > 0 {
    @runs_straight(from, result, heading, 2 * count)
  }

  claim if distance is :past_pillars(count) and count > 0 and is_crossing(from) {
    @runs_straight(from, result, heading, 2 * count)
  }

  // From beside a pillar, her first pace along the aisle only brings her to a crossing.
  claim if distance is :past_pillars(count) and count > 0 and is_crossing(from.moved(heading)) {
    @runs_straight(from, result, heading, 2 * count + 1)
  }

  if distance == :up_to_the_wall and @tile(from.moved(heading)) == :wall { return [] }

  var paces = List<Heading>(), crossings = 0, pillars = 0
  loop {
    invariant paces.all(pace => pace == heading)
    invariant if is_crossing(from) { pillars == (paces.size + 1) / 2 }
    invariant if is_crossing(from.moved(heading)) { pillars == paces.size / 2 }
    invariant if distance is :past_pillars(count) and count > 0 {
      (if is_crossing(from) { paces.size < 2 * count })
        and (if is_crossing(from.moved(heading)) { paces.size <= 2 * count })
    }

    paces.push(heading)
    spot = from.moved(heading, paces.size)

    // Along an aisle, each pace brings her either to a crossing or level with a pillar.
    if is_crossing(spot) { crossings += 1 } else { pillars += 1 }
    is_far_enough = match distance {
      :paces(count) => paces.size == count
      :crossings(count) => crossings == count
      :pillars(count) => paces.size / 2 == count  // The count may be too large to double.
      :past_pillars(count) => pillars == count and is_crossing(spot)
      :to_the_wall | :up_to_the_wall => @tile(spot.moved(heading)) == :wall
      :all_the_way => not @tile(spot.moved(heading)).is_walkable()
    }

    if is_far_enough or not @tile(spot).is_walkable() { return paces }
  }
}

// Whether it's true of what's at an offset from her after this many paces, and wasn't as she set
// off.
spec fn Floor.is_cue(self, start: Pose, lookout: Lookout, paces: Int, offset: Offset) -> Bool {
  there = Pose { ..start, spot: start.spot.moved(start.facing, paces) }
  sight.is_within_reach(offset)
    and not is_behind_the_wall(there.spot_at(offset))
    and lookout.holds(there, there.spot_at(offset), @tile(there.spot_at(offset)))
    and not lookout.holds(start, there.spot_at(offset), @tile(there.spot_at(offset)))
}

spec fn Floor.comes_true(self, start: Pose, lookout: Lookout, paces: Int) -> Bool {
  any offset: Offset { @is_cue(start, lookout, paces, offset) }
}

// What would stop her after this many paces, if she set off like this.
pub fn Floor.cues_after(self, start: Pose, lookout: Lookout, paces: Int) -> List<Spot> {
  claim result.is_empty() == not @comes_true(start, lookout, paces)

  pose = Pose { ..start, spot: start.spot.moved(start.facing, paces) }
  sightings = sight.survey(@cistern, @gauge, pose)
  var cues = List<Spot>()
  for at, seen in sightings {
    invariant cues.is_empty()
      == not sightings[..at].any(done => @is_cue(start, lookout, paces, done.offset))

    spot = pose.spot_at(seen.offset)
    if lookout.holds(pose, spot, seen.tile) and not lookout.holds(start, spot, seen.tile) {
      cues.push(spot)
    }
  }

  cues
}

// How many paces it is to the first spot where the cue comes true, or else into an obstacle.
pub fn Floor.paces_until(self, start: Pose, lookout: Lookout) -> Int {
  claim result >= 1
  claim every sooner in 1..result { not @comes_true(start, lookout, sooner) }
  claim @comes_true(start, lookout, result)
    or not @tile(start.spot.moved(start.facing, result)).is_walkable()

  var paces = 1
  while @tile(start.spot.moved(start.facing, paces)).is_walkable()
      and @cues_after(start, lookout, paces).is_empty() {
    invariant paces >= 1
    invariant every sooner in 1..paces { not @comes_true(start, lookout, sooner) }

    paces += 1
  }

  paces
}

pub fn Floor.has_way_out(self, from: Pose) -> Bool {
  route.to_nearest(from, spot => @tile(spot) == :stairs, spot => @tile(spot).is_walkable())
    is not none
}

// The paces through water to the nearest dry floor, and if she can, not to one that she sees is a
// dead end.
pub fn Floor.escape_route(self, scene: Scene) -> List<Heading> {
  escapes = route.to_all_nearest(
    scene.pose,
    spot => @tile(spot).is_walkable(),
    spot => not @tile(spot).is_solid(),
  )
  escape = escapes.first_where(way => not places.is_dead_end(scene, way.end))
    else escapes.first()
    else panic("she came from high floor, which is still dry")
  escape.paces
}
