// Taking the next left or the second right, into a side aisle.
import random { Rng }
import ../cistern { all_spots }
import ../game { Game }
import ../geometry { Heading, Pose }
import ../layout { Layout }
import ./helpers/fixtures { game_at, pose, tell }
import ./models/desk { rotated, stepped }

test "with rubble short of a turning, she stops, and doesn't come at it from its far end" {
  var call = Game.new(layout.generate(9))
  expect tell(edit call, "take your second left, then go 2").starts_with(
    "Imrie: I went 1 pace straight on. I can't go on: there's a heap of rubble ahead. I'll leave the rest of what you said. I'm"
  )
  expect call.walker.gauge == 3
}

// How she'd stand after each pace, if nothing were in the way.
fn path_into(start: Pose, count: Int, way: Heading) -> List<Pose> {
  var path = List<Pose>(), here = start
  while path.count(each => each.spot.x % 2 == 0 and each.spot.y % 2 == 0) < count {
    here.spot = stepped(here.spot, here.facing)
    path.push(here)
  }

  path + [Pose { spot: stepped(here.spot, way), facing: way }]
}

fn enter_a_side_aisle(plan: Layout, edit rng: Rng) {
  floor = all_spots().filter(spot => plan.cistern.tile(spot, 0) is :floor(_))
  start = Pose { spot: floor[rng.below(floor.size)], facing: Heading.all[rng.below(4)] }
  is_in_aisle = (if start.facing is :north | :south { start.spot.x } else { start.spot.y }) % 2 == 0
  if not is_in_aisle { return }

  (count, is_left) = (rng.between(1, 3), rng.below(2) == 0)
  path = path_into(start, count, rotated(start.facing, if is_left { 3 } else { 1 }))
  if path.any(each => plan.cistern.tile(each.spot, 0) == :stairs) { return }

  var call = Game.new(Layout { ..plan, start })
  line =
    "take your {["next", "second", "third"][count - 1]} {if is_left { "left" } else { "right" }}"
  reply = tell(edit call, "{line}, then plan")
  Log.line("from {start}: {line} {reply}")  // A failure shows this.
  if call.ending is not none { return }     // She was put where there's no way out.

  clear = path.find_where(each => plan.cistern.tile(each.spot, 0) is not :floor(_)) else path.size
  expect call.walker.track[1..] == path[..clear].map(each => each.spot)
  expect call.walker.pose == (path.get(clear - 1) else start) and call.walker.gauge == 3 * clear
  expect reply.contains("I can't go on") == (clear < path.size)
  expect reply.contains(" NORTH ") == (clear == path.size)
}

test "she goes straight to a turning and ends facing down it, or stops at what's in the way" (
  seed: u32,
) {
  set_time_limit(120s)
  var rng = random.new(seed)
  plan = layout.generate(seed)
  for _ in 0..40 { enter_a_side_aisle(plan, edit rng) }
}

test "asked whose left a turning is, she takes it as she would have if she'd been told" {
  (answer, end) = each(("yours", pose(7, 6, :east)), ("my left", pose(5, 6, :west)))
  var call = game_at(pose(6, 4, :south))
  expect tell(edit call, "you are facing south, take the next left").ends_with(
    "From your side or mine? 1. as I see it: the spot 2 paces ahead and 1 to my left 2. as you see it on the plan: the spot 2 paces ahead and 1 to my right"
  )
  _ = tell(edit call, answer)
  expect call.walker.pose == end
}
