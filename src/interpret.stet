// Finds every reading that she could give a direction.
import ./choice { Conventions, Meaning, Reading }
import ./geometry { Pose, View }
import ./landmarks
import ./lookout { Lookout }
import ./orders { Direction }
import ./places
import ./scene { Scene }
import ./viewpoint { NeedsFacing, Viewpoint }

// `stated` is the point of view that the player spelled out. Without one, she tries both.
pub fn readings(scene: Scene, direction: Direction, stated: View?) -> List<Reading> {
  found = from_each_view(scene, direction, stated)

  // She doesn't ask whose left is meant if she'd refuse both.
  is_futile = not found.is_empty() and found.all(reading => is_hopeless(scene, reading.meaning))
  if is_futile { only(:cannot_steer) } else { found }
}

fn is_hopeless(scene: Scene, meaning: Meaning) -> Bool {
  meaning is :steer(facing, lookout) and lookout.is_hopeless(Pose { ..scene.pose, facing })
}

fn from_each_view(scene: Scene, direction: Direction, stated: View?) -> List<Reading> {
  if stated is some(view) {
    return attempt(scene, scene.viewpoint(view, is_stated: true), direction)
  }

  hers = attempt(scene, scene.viewpoint(:hers), direction)
  the_players = attempt(scene, scene.viewpoint(:plan), direction)

  // That nothing fits from her side is more use to the player than a plea for a compass.
  if hers == the_players or (hers.is_empty() and the_players == only(:needs_facing)) { return hers }
  hers.map(reading => assuming(reading, :hers))
    + the_players.map(reading => assuming(reading, :plan))
}

fn assuming(reading: Reading, view: View) -> Reading {
  Reading { ..reading, assumes: Conventions { ..reading.assumes, view } }
}

fn attempt(scene: Scene, viewpoint: Viewpoint, direction: Direction) -> List<Reading> {
  read_from(scene, viewpoint, direction) catch NeedsFacing(_) { only(:needs_facing) }
}

fn only(meaning: Meaning) -> List<Reading> { [Reading { meaning, assumes: Conventions {} }] }

fn read_from(scene: Scene, viewpoint: Viewpoint, direction: Direction) -> List<Reading> {
  match direction {
    :turn(bearing) => only(:turn(viewpoint.heading(bearing)))
    :march(bearing, distance) => only(:march(viewpoint.heading(bearing), distance))
    :steer(bearing, cue) => {
      facing = viewpoint.heading(bearing)
      lookout = Lookout.for_cue(scene, Viewpoint { ..viewpoint, facing }, cue) else return []
      only(:steer(facing, lookout))
    }
    :face(landmark) => landmarks.referents(scene, viewpoint, landmark).flat_map(thing => {
      scene.pose.spot.headings_to(thing.spot).map(heading => Reading {
        meaning: :turn(heading),
        assumes: Conventions { counting: thing.counting },
        anchors: [thing.spot],
      })
    })
    :call(landmark, name) => landmarks.referents(scene, viewpoint, landmark).map(thing => Reading {
      meaning: :call(if scene.lit(thing.spot) is none { none } else { some(thing.spot) }, name),
      assumes: Conventions { counting: thing.counting },
      anchors: [thing.spot],
    })
    :go(place) => places.destinations(scene, viewpoint, place).map(end => Reading {
      meaning: :reach(end.spot),
      assumes: Conventions { counting: end.counting },
      anchors: end.anchors,
    })
  }
}
