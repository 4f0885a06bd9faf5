// Finds shortest ways across the floor. `can_cross` has to allow only finitely many spots.
import ./geometry { Heading, Pose, Side, Spot }

// A shortest route to each spot that can be reached, nearest first. Of equally short routes, it
// has the one that keeps straight on for longest, as a person would.
pub fn explore(from: Pose, can_cross: fn(Spot) -> Bool) -> Map<Spot, List<Heading>> {
  var routes = Map<Spot, List<Heading>>(), queue = Deque<Pose>()
  routes[from.spot] = []
  queue.push_back(from)
  while queue.pop_front() is some(pose) {
    for side in [Side.ahead, :left, :right, :behind] {
      facing = pose.facing.turned(side)
      spot = pose.spot.moved(facing)
      if routes.has(spot) or not can_cross(spot) { continue }

      so_far = routes.get(pose.spot) else panic("a spot gets its route before it's queued")
      routes[spot] = so_far + [facing]
      queue.push_back(Pose { spot, facing })
    }
  }

  routes
}

pub data Route { end: Spot, paces: List<Heading> }

// A route to each of the goals that tie for nearest, in the order that `explore` finds them.
pub fn to_all_nearest(
  from: Pose,
  is_goal: fn(Spot) -> Bool,
  can_cross: fn(Spot) -> Bool,
) -> List<Route> {
  var found = List<Route>()
  for end, paces in explore(from, can_cross) {
    if found.first() is some(nearest) and paces.size > nearest.paces.size { break }
    if is_goal(end) { found.push(Route { end, paces }) }
  }

  found
}

pub fn to_nearest(from: Pose, is_goal: fn(Spot) -> Bool, can_cross: fn(Spot) -> Bool) -> Route? {
  to_all_nearest(from, is_goal, can_cross).first()
}
