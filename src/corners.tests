// Turning before, at or after a landmark.
import ./cistern { Level, Tile }
import ./fixtures { cistern_7_after, game_at, pose, tell }

const ladder: Tile = :pillar(:ladder)
const refusal = "Imrie: I can't steer by that from here."

test "she turns after the landmark that stopped her, and the walk there is one of its own" {
  var call = cistern_7_after("turn round")
  expect tell(edit call, "go ahead until you see a red ring, then turn to your right after it")
    .starts_with(
      "Imrie: I went 5 paces straight on. There's a red ring, 4 paces ahead and 1 to my right. I went 5 paces straight on. I've turned to my right. I'm"
    )
  expect (call.walker.pose, call.walker.gauge) == (pose(12, 6, :south), 20)
  expect tell(edit call, "retrace your steps").starts_with("Imrie: I retraced 5 paces")
  expect (call.walker.pose, call.walker.gauge) == (pose(7, 6, :east), 25)
}

test "a pace costs what it would in going to the landmark" {
  (place, y, gauge) = each(
    ("before Jacob", 8, 4),
    ("after it", 6, 6),
    ("after the ring", 8, 8),
    ("before the fourth pillar ahead on your left", 6, 18),
  )
  var call = game_at(pose(4, 14, :north), [(5, 7, ladder), (3, 9, :pillar(:paint(:red, :ring)))])
  _ = tell(edit call, "go 3, call the ladder Jacob, go back 1, turn round")
  _ = tell(edit call, "turn to your right {place}")
  expect (call.walker.pose, call.walker.gauge) == (pose(4, y, :east), 12 + gauge)
}

test "she turns before a name that she has come back to" {
  var call = cistern_7_after("call the blue cross Bertie. turn round, go 6")
  _ = tell(edit call, "go back until you see Bertie")
  expect tell(edit call, "turn to your right before Bertie")
    .starts_with("Imrie: I went 3 paces straight on. I've turned to my right. I'm")
  expect (call.walker.pose, call.walker.gauge) == (pose(2, 6, :north), 24)
}

test "\"at\" is the crossing level with the landmark, and the others are either side of that" {
  (timing, y) = each(("before", 8), ("at", 6), ("after", 4))
  var call = game_at(pose(4, 9, :north), [(5, 6, :rubble)])
  _ = tell(edit call, "turn to your left {timing} the rubble")
  expect call.walker.pose == pose(4, y, :west)
}

test "a crossing under her feet is only a turn" {
  var call = game_at(pose(4, 8, :north), [(5, 9, ladder)])
  expect tell(edit call, "turn to your left {each("at", "after")} the ladder")
    .starts_with("Imrie: I've turned to my left. I'm")
  expect (call.walker.pose, call.walker.gauge) == (pose(4, 8, :west), 0)
}

test "she refuses a crossing that's behind her, off her line or beyond the wall" {
  (start, place) = each(
    (pose(4, 4, :north), "before the ladder"),
    (pose(4, 2, :north), "after the ladder"),
    (pose(5, 8, :north), "at the ladder"),
    (pose(4, 2, :north), "after the wall"),
  )
  var call = game_at(start, [(3, 5, ladder)])
  expect tell(edit call, "turn {each("left", "west")} {place}") == refusal
  expect (call.walker.pose, call.walker.gauge) == (start, 0)
}

test "she refuses to turn before a cross that she has passed, or a ladder that she can't see" {
  var call = cistern_7_after("turn round")
  expect tell(edit call, "turn to your left before the red cross") == refusal
  expect tell(edit call, "turn left at the ladder") == "Imrie: I can't see anything that fits that."
}

test "if she's stopped, has to scramble or reaches the stairs, she doesn't turn" {
  (y, tile, words) = each(
    (5, Tile.rubble, "I can't go on"),
    (4, Tile.floor(Level.sunken), "over my waders"),
    (4, Tile.stairs, "You got her out"),
  )
  var call = game_at(pose(4, 7, :north), [(5, 5, ladder), (4, y, tile)])
  reply = tell(edit call, "wait, wait, wait, wait, turn round after the ladder")
  expect reply.contains(words) and not reply.contains("I've turned")
}

test "she asks between the same spot with different facings" {
  (facing, theirs) =
    each(("south", "turning to my right"), ("west", "not turning"), ("east", "turning round"))
  var call = game_at(pose(4, 8, :north), [(5, 7, ladder)])
  going_by = "(going by a ladder 1 pace ahead and 1 to my right)"
  expect tell(edit call, "you are facing {facing}, turn left before the ladder").ends_with(
    "From your side or mine? 1. as I see it: the spot where I'm standing, then turning to my left {going_by} 2. as you see it on the plan: the spot where I'm standing, then {theirs} {going_by}"
  )
  expect call.walker.pose == pose(4, 8, :north)
}

test "two landmarks by the same crossing are one place" {
  var call = game_at(pose(4, 8, :north), [(5, 5, ladder), (3, 5, ladder)])
  _ = tell(edit call, "turn to your left before the ladder")
  expect call.walker.pose == pose(4, 6, :west)
}
