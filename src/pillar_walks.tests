// Walks that are measured in pillars, from the typed line to where she ends up.
import ./fixtures { pose, tell }
import ./game { Game }
import ./geometry { Pose }
import ./layout

fn cistern_7_after(line: Str) -> Game {
  var call = Game.new(layout.generate(7))
  _ = tell(edit call, line)
  call
}

fn pose_and_gauge(call: Game) -> (Pose, Int) { (call.walker.pose, call.walker.gauge) }

test "a pillar that she starts level with isn't counted" {
  (line, paces, x, gauge) = each(
    ("go past two pillars", 5, 8, 18),
    ("ahead 2 pillars", 4, 7, 15),
    ("ahead 1 pillar, retrace your steps", 2, 3, 11),
  )
  var call = cistern_7_after("turn round, go 1")
  expect tell(edit call, line).contains("I went {paces} paces straight on.")
  expect pose_and_gauge(call) == (pose(x, 6, :east), gauge)
}

test "from a crossing each pillar is two paces, and a count of crossings ends at a crossing" {
  call = cistern_7_after("turn round, ahead 1 pillar, go past one pillar, go 1, ahead 2 crossings")
  expect pose_and_gauge(call) == (pose(10, 6, :east), 24)
}

test "she counts pillars by the compass, and back the way that she came" {
  var call = cistern_7_after("you are facing west, go east 5")
  expect tell(edit call, "go west 2 pillars, go back 1 pillar")
    .contains("I turned round and went 4 paces. I turned round and went 2 paces.")
  expect pose_and_gauge(call) == (pose(5, 6, :east), 33)
}

test "she counts pillars along a wall" {
  var call = cistern_7_after("you are facing west, go west 2, go north 1")
  expect tell(edit call, "go north past 2 pillars").contains("I went 5 paces straight on.")
  expect pose_and_gauge(call) == (pose(0, 0, :north), 24)
}

test "the wall stops her if the pillars run out" {
  var call = cistern_7_after("turn round, go 1, turn round")
  expect tell(edit call, "go past two pillars, then turn round")
    .contains("I went 3 paces straight on. I can't go on: there's the wall ahead. I'll leave")
  expect pose_and_gauge(call) == (pose(0, 6, :west), 12)
}
