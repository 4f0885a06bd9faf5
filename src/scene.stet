// All that the inspector has to go on when she's given a direction. It holds nothing that her lamp
// hasn't shown her.
import ./cistern { Cistern, Tile }
import ./geometry { Heading, Pose, Spot, View }
import ./names { Names }
import ./sight
import ./viewpoint { Viewpoint }
import ./walker { Walker }

// What she and the player have established so far.
pub data CommonGround {
  north: Heading? = none,
  names: Names = Names.new(),
  topic: Spot? = none,  // The landmark that they last spoke of.
}

// Makes "it" the one landmark that they're speaking of, or nothing if there are none or several.
pub fn CommonGround.speak_of(edit self, landmarks: [Spot]) {
  @topic = if landmarks is [only] { only } else { none }
}

pub type Scene {
  pub readonly pose: Pose,
  pub readonly way_back: List<Pose>,  // How retracing would leave her after each pace.
  pub readonly ground: CommonGround,
  pub readonly known: Map<Spot, Tile>,
}

// The water is level, so she can tell which of the aisles that she remembers have closed.
pub fn Scene.new(cistern: Cistern, walker: Walker, ground: CommonGround) -> Scene {
  var known = Map<Spot, Tile>()
  for spot in reverse walker.track {
    pose = Pose { spot, facing: walker.pose.facing }
    for seen in sight.survey(cistern, walker.gauge, pose) {
      known[pose.spot_at(seen.offset)] = seen.tile
    }
  }

  way_back = walker.trail.reversed().map(footprint => footprint.pose)
  Scene { pose: walker.pose, way_back, ground, known }
}

// It has only how she stands and what they've agreed, which is far quicker to gather.
pub fn Scene.with_eyes_shut(pose: Pose, ground: CommonGround) -> Scene {
  Scene { pose, way_back: [], ground, known: Map() }
}

// What she can see at a spot now, if her lamp reaches it.
pub fn Scene.lit(self, spot: Spot) -> Tile? {
  if sight.is_lit(@pose.offset_of(spot)) { @known.get(spot) } else { none }
}

pub fn Scene.viewpoint(self, view: View, is_stated: Bool = false) -> Viewpoint {
  Viewpoint { view, is_stated, facing: @pose.facing, north: @ground.north }
}
