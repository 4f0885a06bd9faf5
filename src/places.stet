// Finds every spot that a phrase such as "behind the red ring" could mean, from one point of view,
// and the way that she'd try to get there.
import ./cistern { is_crossing, is_pillar_site }
import ./geometry { Heading, Pose, Spot }
import ./landmarks
import ./phrases { Counting, Place, Relation }
import ./route { Route }
import ./scene { Scene }
import ./viewpoint { Viewpoint }
import ./words { Timing }

// `anchors` are the landmarks that she'd steer by.
pub data Destination { spot: Spot, anchors: List<Spot>, counting: Counting? = none }

pub fn destinations(scene: Scene, viewpoint: Viewpoint, place: Place) -> List<Destination> {
  var found = List<Destination>()
  match place {
    :near(relation, landmark) => for thing in landmarks.referents(scene, viewpoint, landmark) {
      for spot in spots_near(scene, viewpoint, relation, thing.spot) {
        found.push(Destination { spot, anchors: [thing.spot], counting: thing.counting })
      }
    }
    :between(first, second) => for one in landmarks.referents(scene, viewpoint, first) {
      for other in landmarks.referents(scene, viewpoint, second) {
        is_counted_two_ways = (one.counting, other.counting) is (some(a), some(b)) and a != b
        if one.spot == other.spot or is_counted_two_ways { continue }
        for spot in midway(one.spot, other.spot) {
          found.push(Destination {
            spot,
            anchors: [one.spot, other.spot],
            counting: one.counting else other.counting,
          })
        }
      }
    }
    :side_aisle(count, bearing) => if into_side_aisle(scene, count, viewpoint.heading(bearing))
        is some(spot) {
      found.push(Destination { spot, anchors: [] })
    }
  }

  found
}

fn spots_near(scene: Scene, viewpoint: Viewpoint, relation: Relation, anchor: Spot) -> List<Spot> {
  here = scene.pose.spot
  match relation {
    :beside => beside(scene, anchor)
    :behind => viewpoint.lines_of_sight(here, anchor).map(way => anchor.moved(way))
    :in_front => viewpoint.lines_of_sight(here, anchor).map(way => anchor.moved(way, -1))
    :side(bearing) => [anchor.moved(viewpoint.heading(bearing))]
    :past => {
      offset = scene.pose.offset_of(anchor)
      lines_her_aisle = offset.ahead >= 0 and offset.right.abs() <= 1
      ways: List<Heading> = if lines_her_aisle {
        [scene.pose.facing]
      } else {
        here.headings_to(anchor)
      }

      ways.map(way => here.moved(way, here.paces_along(way, anchor) + 1))
    }
  }
}

// "Go to the ladder" names one place, the ladder, so any side will do: the first that she comes to.
fn beside(scene: Scene, anchor: Spot) -> List<Spot> {
  if scene.known.get(anchor) == :stairs { return [anchor] }
  if find_way(scene, anchor, 1) is some(way) { return [way.end] }

  // She can't get there, and will say so of the side that faces her.
  [anchor.moved(scene.pose.spot.headings_to(anchor)[0], -1)]
}

// The spots nearest the middle of two others. There are several if a pillar stands there.
fn midway(one: Spot, other: Spot) -> List<Spot> {
  var spots = List<Spot>()
  for y in min(one.y, other.y)..=max(one.y, other.y) {
    for x in min(one.x, other.x)..=max(one.x, other.x) {
      if not is_pillar_site(Spot { x, y }) { spots.push(Spot { x, y }) }
    }
  }

  least = spots.map(spot => spot.squared_distance(one) + spot.squared_distance(other)).min()
  spots.filter(spot => least == spot.squared_distance(one) + spot.squared_distance(other))
}

// One pace into the `count`th aisle that leads off this way from the one that she's looking down.
fn into_side_aisle(scene: Scene, count: Int, way: Heading) -> Spot? {
  (here, facing) = (scene.pose.spot, scene.pose.facing)
  mouth = here.moved(facing, if is_crossing(here) { 2 * count } else { 2 * count - 1 })
  if is_crossing(mouth) and facing.crosses(way) { mouth.moved(way) } else { none }
}

spec fn crosses_at(pose: Pose, paces: Int) -> Bool {
  (pose.spot.x + paces * pose.facing.east_by) % 2 == 0
    and (pose.spot.y + paces * pose.facing.south_by) % 2 == 0
}

// Whether it's the crossing that's meant, for a landmark that's `level` paces on.
spec fn is_landmark_turn(pose: Pose, timing: Timing, level: Int, paces: Int) -> Bool {
  is_last_before = paces < level and every other in paces + 1..level { not crosses_at(pose, other) }
  is_first_after = paces > level and every other in level + 1..paces { not crosses_at(pose, other) }
  crosses_at(pose, paces) and match timing {
    :before => is_last_before
    :after => is_first_after
    :at => if crosses_at(pose, level) { paces == level } else { is_last_before or is_first_after }
  }
}

// How many paces straight on it is to each crossing that's before, at or after a landmark.
pub fn paces_to_landmark_turns(pose: Pose, timing: Timing, anchor: Spot) -> List<Int> {
  spec reach = pose.offset_of(anchor).ahead
  claim every paces: Int {
    result.has(paces) == (paces >= 0 and is_landmark_turn(pose, timing, reach, paces))
  }

  level = pose.offset_of(anchor).ahead
  is_abreast = is_crossing(pose.spot.moved(pose.facing, level))
  gap = if is_abreast { 2 } else { 1 }
  candidates: List<Int> = match timing {
    :before => [level - gap]
    :after => [level + gap]
    :at => if is_abreast { [level] } else { [level - gap, level + gap] }
  }

  candidates.filter(paces => paces >= 0 and is_crossing(pose.spot.moved(pose.facing, paces)))
}

// A way to within `reach` paces of a target. She keeps to floor that she has seen if she can. If
// not, she hopes that the dark between here and there is clear, but doesn't go exploring beyond it.
pub fn find_way(scene: Scene, target: Spot, reach: Int = 0) -> Route? {
  for is_hopeful in [false, true] {
    way = route.to_nearest(
      scene.pose,
      spot => spot.squared_distance(target) <= reach * reach,
      spot => match scene.known.get(spot) {
        some(tile) => tile.is_walkable()
        none =>
          is_hopeful and not is_pillar_site(spot) and is_on_the_way(scene.pose.spot, spot, target)
      },
    )
    if way is not none { return way }
  }

  none
}

fn is_on_the_way(from: Spot, spot: Spot, to: Spot) -> Bool {
  min(from.x, to.x) - 1 <= spot.x <= max(from.x, to.x) + 1
    and min(from.y, to.y) - 1 <= spot.y <= max(from.y, to.y) + 1
}

// Whether her lamp now shows all round the floor that a dry spot leads to, and no stairs on it.
pub fn is_dead_end(scene: Scene, spot: Spot) -> Bool {
  joined = route.explore(
    Pose { ..scene.pose, spot },
    next => scene.lit(next) is some(tile) and tile.is_walkable(),
  )
  joined.all((dry, _) => {
    scene.lit(dry) is some(:floor(_))
      and Heading.all.all(way => scene.lit(dry.moved(way)) is not none)
  })
}
