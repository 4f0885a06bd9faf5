// What she keeps an eye out for on a walk "until you see a ladder", and when that has come true.
import ./cistern { Tile }
import ./geometry { Offset, Pose, Side, Spot }
import ./landmarks
import ./orders { Cue }
import ./phrases { Description }
import ./scene { Scene }
import ./sight
import ./viewpoint { Viewpoint }
import ./words { Sign }

// Anything of a kind, or the one landmark that a name or "it" stands for.
pub type Quarry = like(Description) | one(Spot)

// A cue from one point of view. `side` is the side of her that the landmark has to be on.
pub data Lookout { sign: Sign, quarry: Quarry, side: Side? }

// The viewpoint's facing is the one that she'll have as she looks. There's none if "it" is nothing.
pub fn Lookout.for_cue(scene: Scene, viewpoint: Viewpoint, cue: Cue) -> Lookout? {
  var side: Side? = none
  quarry: Quarry = match cue.landmark {
    :named(name) => :one(try scene.ground.names.spot_of(name))
    :last_mentioned => :one(try scene.ground.topic)
    :described(description) => {
      if description.clues is [clue] {
        side = viewpoint.facing.side_of(viewpoint.heading(clue.bearing))
      }

      :like(description)
    }
  }

  Lookout { sign: cue.sign, quarry, side }
}

// "Level" is straight out to either side of her, and nothing beyond her lamp ever counts.
spec fn Lookout.accepts(self, offset: Offset) -> Bool {
  sight.is_within_reach(offset)
    and (if @sign == :level { offset.ahead == 0 and offset.right != 0 })
    and (if @side == :left { offset.right < 0 })
    and (if @side == :right { offset.right > 0 })
    and (if @side == :ahead { offset.ahead > 0 })
    and (if @side == :behind { offset.ahead < 0 })
}

fn Lookout.is_in_place(self, offset: Offset) -> Bool {
  claim result == @accepts(offset)

  is_on_its_side = match @side {
    none => true
    some(:ahead) => offset.ahead > 0
    some(:behind) => offset.ahead < 0
    some(:right) => offset.right > 0
    some(:left) => offset.right < 0
  }

  sight.is_lit(offset)
    and is_on_its_side
    and (@sign == :in_sight or offset.straight_side() is some(:left | :right))
}

// Whether it's true of what's at a spot, when she stands like this.
pub fn Lookout.holds(self, pose: Pose, spot: Spot, tile: Tile) -> Bool {
  is_quarry = match @quarry {
    :like(description) => landmarks.has_looks(tile, description)
    :one(only) => spot == only
  }

  is_quarry and @is_in_place(pose.offset_of(spot))
}

// Whether any number of paces straight on would bring something at this offset into place.
spec fn Lookout.comes_into_place(self, offset: Offset) -> Bool {
  any ahead: Int {
    ahead < offset.ahead and @accepts(Offset { ..offset, ahead })
  }
}

// Whether she can tell, from where a landmark is, that walking straight on would never do.
pub fn Lookout.is_hopeless(self, start: Pose) -> Bool {
  claim if @quarry is :like(_) { not result }
  claim if @quarry is :one(target) {
    result == (@accepts(start.offset_of(target)) or not @comes_into_place(start.offset_of(target)))
  }

  :one(spot) = @quarry else return false
  offset = start.offset_of(spot)
  if @is_in_place(offset) { return true }

  // Her lamp reaches no more than 4 paces back.
  for ahead in -4..offset.ahead {
    if @is_in_place(Offset { ..offset, ahead }) { return false }
  }

  true
}
