// Finds every reading that she could give a direction.
import ./choice { Conventions, Meaning, Reading }
import ./geometry { View }
import ./orders { Direction }
import ./scene { Scene }
import ./viewpoint { NeedsFacing, Viewpoint }

// `stated` is the point of view that the player spelled out. Without one, she tries both.
pub fn readings(scene: Scene, direction: Direction, stated: View?) -> List<Reading> {
  var found = List<Reading>()
  for view in View.all {
    if stated is not none and stated != view { continue }

    from_here = read_from(
      scene.viewpoint(view, is_stated: stated is not none),
      direction,
    ) catch NeedsFacing(_) {
      only(:needs_facing)
    }

    assumed: View? = if stated is none { view } else { none }
    for reading in from_here {
      found.push(Reading { ..reading, assumes: Conventions { ..reading.assumes, view: assumed } })
    }
  }

  found
}

fn only(meaning: Meaning) -> List<Reading> { [Reading { meaning, assumes: Conventions {} }] }

fn read_from(viewpoint: Viewpoint, direction: Direction) -> List<Reading> {
  match direction {
    :turn(bearing) => only(:turn(viewpoint.heading(bearing)))
    :march(bearing, distance) => only(:march(viewpoint.heading(bearing), distance))
  }
}
