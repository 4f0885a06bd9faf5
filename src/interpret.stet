// Finds every reading that she could give a direction.
import ./choice { Conventions, Meaning, Reading }
import ./geometry { Pose, View }
import ./landmarks
import ./lookout { Lookout }
import ./orders { Cue, Direction }
import ./phrases { Landmark, Place }
import ./places
import ./scene { Scene }
import ./viewpoint { NeedsFacing, Viewpoint }
import ./words { Bearing, Timing }

// `stated` is the point of view that the player spelled out. Without one, she tries both.
pub fn readings(scene: Scene, direction: Direction, stated: View?) -> List<Reading> {
  found = readings_from_either_side(scene, direction, stated)
  if found.is_empty() and direction is :seek(_, otherwise) {
    return readings(scene, otherwise, stated)
  }

  // There's such a landmark, but no crossing to turn at.
  if found.is_empty() and direction is :turn_by_landmark(_, _, landmark) {
    return if readings_from_either_side(scene, :face(landmark), stated).is_empty() {
      []
    } else {
      only(:cannot_steer)
    }
  }

  // She doesn't ask whose left is meant if she'd refuse both.
  is_futile = not found.is_empty() and found.all(reading => is_hopeless(scene, reading.meaning))
  if is_futile { only(:cannot_steer) } else { found }
}

fn is_hopeless(scene: Scene, meaning: Meaning) -> Bool {
  meaning is :steer(facing, lookout) and lookout.is_hopeless(Pose { ..scene.pose, facing })
}

fn readings_from_either_side(scene: Scene, direction: Direction, stated: View?) -> List<Reading> {
  if stated is some(view) {
    return attempt(scene, scene.viewpoint(view, is_stated: true), direction)
  }

  hers = attempt(scene, scene.viewpoint(:hers), direction)
  the_players = attempt(scene, scene.viewpoint(:plan), direction)

  // That nothing fits from her side is more use to the player than a plea for a compass.
  if hers == the_players or (hers.is_empty() and the_players == only(:needs_facing)) { return hers }
  hers.map(reading => assuming(reading, :hers))
    + the_players.map(reading => assuming(reading, :plan))
}

fn assuming(reading: Reading, view: View) -> Reading {
  Reading { ..reading, assumes: Conventions { ..reading.assumes, view } }
}

fn attempt(scene: Scene, viewpoint: Viewpoint, direction: Direction) -> List<Reading> {
  read_from(scene, viewpoint, direction) catch NeedsFacing(_) { only(:needs_facing) }
}

fn only(meaning: Meaning) -> List<Reading> { [Reading { meaning, assumes: Conventions {} }] }

fn read_from(scene: Scene, viewpoint: Viewpoint, direction: Direction) -> List<Reading> {
  match direction {
    :turn(bearing) => only(:turn(viewpoint.heading(bearing)))
    :turn_by_landmark(bearing, timing, landmark) =>
      turns_by_landmark(scene, viewpoint, bearing, timing, landmark)
    :march(bearing, distance) => only(:march(viewpoint.heading(bearing), distance))
    :steer(bearing, cue) => {
      facing = viewpoint.heading(bearing)
      lookout = Lookout.for_cue(scene, Viewpoint { ..viewpoint, facing }, cue) else return []
      only(:steer(facing, lookout))
    }
    :retrace_until(cue) => retracing(scene, viewpoint, cue)
    :face(landmark) => landmarks.referents(scene, viewpoint, landmark).flat_map(thing => {
      scene.pose.spot.headings_to(thing.spot).map(heading => Reading {
        meaning: :turn(heading),
        assumes: Conventions { counting: thing.counting },
        anchors: [thing.spot],
      })
    })
    :call(landmark, name) => landmarks.referents(scene, viewpoint, landmark).map(thing => Reading {
      meaning: :call(if scene.lit(thing.spot) is none { none } else { some(thing.spot) }, name),
      assumes: Conventions { counting: thing.counting },
      anchors: [thing.spot],
    })
    :call_this_spot(name) => only(:call(none, name))
    :seek(landmark, _) => going(scene, viewpoint, :near(:beside, landmark))
    :go(place) => going(scene, viewpoint, place)
  }
}

fn going(scene: Scene, viewpoint: Viewpoint, place: Place) -> List<Reading> {
  places.destinations(scene, viewpoint, place).map(end => Reading {
    meaning: match place {
      :side_aisle(_, bearing) =>
        :enter_side_aisle(Pose { spot: end.spot, facing: viewpoint.heading(bearing) })
      :near(_, _) | :between(_, _) => :reach(end.spot)
    },
    assumes: Conventions { counting: end.counting },
    anchors: end.anchors,
  })
}

fn turns_by_landmark(
  scene: Scene,
  viewpoint: Viewpoint,
  bearing: Bearing,
  timing: Timing,
  landmark: Landmark,
) -> List<Reading> {
  var found = List<Reading>()
  for thing in landmarks.referents(scene, viewpoint, landmark) {
    for paces in places.paces_to_landmark_turns(scene.pose, timing, thing.spot) {
      spot = scene.pose.spot.moved(scene.pose.facing, paces)
      if not landmarks.may_be_inside(scene, spot) { continue }

      found.push(Reading {
        meaning: :turn_by_landmark(Pose { spot, facing: viewpoint.heading(bearing) }),
        assumes: Conventions { counting: thing.counting },
        anchors: [thing.spot],
      })
    }
  }

  found
}

// She has seen all that can be seen from her own footprints, so she knows where she'll stop.
fn retracing(scene: Scene, viewpoint: Viewpoint, cue: Cue) -> List<Reading> {
  start = scene.way_back.last() else return only(:tread_back(0, scene.pose.spot))
  at_first = Lookout.for_cue(scene, viewpoint, cue) else return []
  for index, pose in scene.way_back {
    turned = Viewpoint { ..viewpoint, facing: pose.facing }
    lookout = Lookout.for_cue(scene, turned, cue) else panic("her facing only changes its side")
    anchors = scene.known
      .filter((spot, tile) => {
        lookout.holds(pose, spot, tile) and not at_first.holds(scene.pose, spot, tile)
      })
      .keys()
    if not anchors.is_empty() {
      return [
        Reading { meaning: :tread_back(index + 1, pose.spot), assumes: Conventions {}, anchors },
      ]
    }
  }

  only(
    if cue.landmark is :described(_) {
      :tread_back(scene.way_back.size, start.spot)
    } else {
      :cannot_steer
    }
  )
}
