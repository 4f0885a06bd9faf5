// What she keeps an eye out for on a walk "until you see a ladder", and when that has come true.
import ./cistern { Tile }
import ./geometry { Offset, Pose, Side, Spot }
import ./landmarks
import ./orders { Cue }
import ./phrases { Description }
import ./scene { Scene }
import ./sight
import ./viewpoint { Viewpoint }
import ./words { Sign }

// Anything of a kind, or the one landmark that a name or "it" stands for.
pub type Quarry = like(Description) | named(Spot) | mentioned(Spot)

// A cue from one point of view. `side` is the side of her that the landmark has to be on.
pub data Lookout { sign: Sign, quarry: Quarry, side: Side? }

// The viewpoint's facing is the one that she'll have as she looks. There's none if "it" is nothing.
pub fn Lookout.for_cue(scene: Scene, viewpoint: Viewpoint, cue: Cue) -> Lookout? {
  var side: Side? = none
  quarry: Quarry = match cue.landmark {
    :named(name) => :named(try scene.ground.names.spot_of(name))
    :last_mentioned => :mentioned(try scene.ground.topic)
    :described(description) => {
      if description.clues is [clue] {
        side = viewpoint.facing.side_of(viewpoint.heading(clue.bearing))
      }

      :like(description)
    }
  }

  Lookout { sign: cue.sign, quarry, side }
}

fn Lookout.is_in_place(self, offset: Offset) -> Bool {
  is_on_its_side = match @side {
    none => true
    some(:ahead) => offset.ahead > 0
    some(:behind) => offset.ahead < 0
    some(:right) => offset.right > 0
    some(:left) => offset.right < 0
  }

  sight.is_lit(offset)
    and is_on_its_side
    and (@sign == :in_sight or offset.straight_side() is some(:left | :right))
}

// Whether it's true of what's at a spot, when she stands like this.
pub fn Lookout.holds(self, pose: Pose, spot: Spot, tile: Tile) -> Bool {
  is_quarry = match @quarry {
    :like(description) => landmarks.has_looks(tile, description)
    :named(only) | :mentioned(only) => spot == only
  }

  is_quarry and @is_in_place(pose.offset_of(spot))
}

// Whether she can tell, from where a landmark is, that walking straight on would never do.
pub fn Lookout.is_hopeless(self, start: Pose) -> Bool {
  :named(spot) | :mentioned(spot) = @quarry else return false
  offset = start.offset_of(spot)
  if @is_in_place(offset) { return true }

  for ahead in 0..offset.ahead {
    if @is_in_place(Offset { ..offset, ahead }) { return false }
  }

  true
}
