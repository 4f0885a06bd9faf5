// The inspector's feet, and the gauge that rises as she uses them. Only this module can move her.
import ./cistern { Cistern, Tile }
import ./geometry { Heading, Pose, Spot }

// The surer she is of where she's going, the fewer centimetres the water rises with each pace.
pub table Gait | rise: Int {
  scrambling   | 0
  brisk        | 1
  steady       | 2
  groping      | 3
}

// How she stood just before a pace. A walk is all the paces that came of one direction.
pub data Footprint { pose: Pose, begins_walk: Bool }

pub type Walker {
  pub readonly pose: Pose,
  pub readonly gauge: Int,
  pub readonly trail: List<Footprint>,  // The paces that she hasn't retraced, oldest first.
  pub readonly track: List<Spot>,       // Everywhere that she has stood, in order.
}
  claim @track.size > 0 and @track[@track.size - 1] == @pose.spot
  // Her trail leads from where she rang to where she is, a pace at a time.
  claim (@trail.first()?.pose.spot else @pose.spot) == @track[0]
  claim every i in 0..@trail.size {
    are_adjacent(@trail[i].pose.spot, @trail.get(i + 1)?.pose.spot else @pose.spot)
  }
  claim every i in 1..@track.size { are_adjacent(@track[i - 1], @track[i]) }
  claim every method { @gauge >= old @gauge }

spec fn are_adjacent(one: Spot, other: Spot) -> Bool {
  (one.x - other.x).abs() + (one.y - other.y).abs() == 1
}

// Whether she has never stood in anything solid. What's solid doesn't depend on the gauge.
pub spec fn Walker.has_kept_clear(self, cistern: Cistern) -> Bool {
  (every spot in @track { not cistern.tile(spot, 0).is_solid() })
    and every footprint in @trail { not cistern.tile(footprint.pose.spot, 0).is_solid() }
}

// How she stood when her trail was this long.
pub spec fn Walker.pose_at(self, paces: Int) -> Pose {
  if 0 <= paces < @trail.size { @trail[paces].pose } else { @pose }
}

pub fn Walker.new(pose: Pose) -> Walker { Walker { pose, gauge: 0, trail: [], track: [pose.spot] } }

pub fn Walker.underfoot(self, cistern: Cistern) -> Tile { cistern.tile(@pose.spot, @gauge) }

pub fn Walker.face(edit self, heading: Heading) { @pose.facing = heading }

pub fn Walker.wait(edit self, rise: Size) { @gauge += rise }

fn can_step(from: Tile, onto: Tile, gait: Gait) -> Bool {
  claim if result { not onto.is_solid() and (onto != :water or from == :water) }
  claim if from is :floor(_) | :water and onto is :floor(_) | :stairs { result }
  claim if from == :water and onto == :water { result == (gait == :scrambling) }
  claim if from == :stairs { not result }

  if from == :stairs { return false }
  onto.is_walkable() or (gait == :scrambling and from == :water and onto == :water)
}

// Takes one pace, and leaves a footprint. Returns false, and does nothing, if the way is blocked.
fn Walker.pace(
  edit self,
  cistern: Cistern,
  heading: Heading,
  gait: Gait,
  begins_walk: Bool,
) -> Bool {
  claim result == can_step(
    cistern.tile((old @pose).spot, old @gauge),
    cistern.tile((old @pose).spot.moved(heading), old @gauge),
    gait,
  )
  claim if result {
    @pose == Pose { spot: (old @pose).spot.moved(heading), facing: heading }
      and @gauge == old @gauge + gait.rise
      and @track == old @track + [@pose.spot]
      and @trail == old @trail + [Footprint { pose: old @pose, begins_walk }]
  } else {
    identical(self, old self)
  }

  claim if (old self).has_kept_clear(cistern) { @has_kept_clear(cistern) }

  next = @pose.spot.moved(heading)
  if not can_step(@underfoot(cistern), cistern.tile(next, @gauge), gait) { return false }

  @trail.push(Footprint { pose: @pose, begins_walk })
  @pose = Pose { spot: next, facing: heading }
  @track.push(next)
  @gauge += gait.rise
  true
}

// Whether one pace this way leads from one pose to the other, and is safe to take.
pub spec fn is_pace(cistern: Cistern, gauge: Int, from: Pose, heading: Heading, to: Pose) -> Bool {
  onto = cistern.tile(to.spot, gauge)
  to.facing == heading
    and to.spot.x == from.spot.x + heading.east_by
    and to.spot.y == from.spot.y + heading.south_by
    and not onto.is_solid()
    and (onto != :water or cistern.tile(from.spot, gauge) == :water)
}

// Follows a route as far as she can. Returns the heading of the pace that she couldn't take.
pub fn Walker.walk(edit self, cistern: Cistern, route: [Heading], gait: Gait) -> Heading? {
  spec start = (old @trail).size

  // She takes the first paces of the route, and the water rises for just those.
  claim start <= @trail.size <= start + route.size and result == route.get(@trail.size - start)
  claim @gauge == old @gauge + (@trail.size - start) * gait.rise
  claim @trail[..start] == old @trail and @pose_at(start) == old @pose

  // Each goes the way that it should, over floor that she can cross as the water then stands.
  claim every i in 0..@trail.size - start {
    is_pace(
      cistern,
      old @gauge + i * gait.rise,
      @pose_at(start + i),
      route[i],
      @pose_at(start + i + 1),
    )
  }

  // She only stops short if the next one is blocked.
  claim if result is some(heading) {
    not can_step(@underfoot(cistern), cistern.tile(@pose.spot.moved(heading), @gauge), gait)
  }

  // Whatever her gait, they make one walk, which is apart from the one before.
  claim every i in start..@trail.size { @trail[i].begins_walk == (i == start) }
  claim if (old self).has_kept_clear(cistern) { @has_kept_clear(cistern) }

  for index, heading in route {
    invariant @trail.size == start + index and @gauge == old @gauge + index * gait.rise

    if not @pace(cistern, heading, gait, index == 0) { return heading }
  }

  none
}

// Undoes her latest paces, last first. Returns the flooded spot that stopped her, if one did.
pub fn Walker.retrace(edit self, cistern: Cistern, paces: Int) -> Spot? {
  require 0 <= paces <= @trail.size

  // She uses up footprints from the end, and no more than she was told to.
  claim (old @trail).size - paces <= @trail.size <= (old @trail).size
  claim @trail == (old @trail)[..@trail.size]

  // She treads on each of them in reverse, on nothing else, and never in water.
  claim @track.size - (old @track).size == (old @trail).size - @trail.size
  claim every i in 0..(old @trail).size - @trail.size {
    @track[(old @track).size + i] == (old @trail)[(old @trail).size - 1 - i].pose.spot
      and cistern.tile(@track[(old @track).size + i], old @gauge + i) != :water
  }

  // She ends up standing and facing as she did then.
  claim @pose
    == if @trail.size < (old @trail).size { (old @trail)[@trail.size].pose } else { old @pose }

  // Nothing stops her short but water over the next footprint.
  claim (result is none) == (@trail.size == (old @trail).size - paces)
  claim if result is some(spot) {
    spot == @trail[@trail.size - 1].pose.spot and cistern.tile(spot, @gauge) == :water
  }

  claim @gauge == old @gauge + (old @trail).size - @trail.size
  claim if (old self).has_kept_clear(cistern) { @has_kept_clear(cistern) }

  for _ in 0..paces {
    before = @trail[@trail.size - 1].pose
    if cistern.tile(before.spot, @gauge) == :water { return before.spot }

    @trail.truncate(@trail.size - 1)
    @pose = before
    @track.push(before.spot)
    @gauge += Gait.brisk.rise
  }

  none
}

// How many paces are left of her latest walk.
pub fn Walker.last_walk_length(self) -> Int {
  claim 0 <= result <= @trail.size
  claim every i in @trail.size - result..@trail.size {
    @trail[i].begins_walk == (i == @trail.size - result)
  }

  claim if @trail.any(footprint => footprint.begins_walk) { result > 0 }

  start = @trail.find_last_where(footprint => footprint.begins_walk) else return 0
  @trail.size - start
}
