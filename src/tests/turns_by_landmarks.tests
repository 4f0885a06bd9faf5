// Turning before, at or after a landmark.
import ../cistern { Level, Tile }
import ../geometry { Heading }
import ../hearing { parse }
import ../orders { Order }
import ../words { Bearing, Timing }
import ./helpers/fixtures { cistern_7_after, game_at, ladder, pose, red_ring, tell }
import ./helpers/parsing { direction, order }
import ./helpers/refusals { cannot_steer, nothing_fits }

test "she turns after the landmark that stopped her, and the walk there is one of its own" {
  var call = cistern_7_after("turn round")
  expect tell(edit call, "go ahead until you see a red ring, then turn to your right after it")
    .starts_with(
      "Imrie: I went 5 paces straight on. There's a red ring, 4 paces ahead and 1 to my right. I went 5 paces straight on. I've turned to my right. I'm"
    )
  expect (call.walker.pose, call.walker.gauge) == (pose(12, 6, :south), 20)
  expect tell(edit call, "retrace your steps").starts_with("Imrie: I retraced 5 paces")
  expect (call.walker.pose, call.walker.gauge) == (pose(7, 6, :east), 25)
}

test "a pace costs what it would in going to the landmark" {
  (place, y, gauge) = each(
    ("before Jacob", 8, 4),
    ("after it", 6, 6),
    ("after the ring", 8, 8),
    ("before the fourth pillar ahead on your left", 6, 18),
  )
  var call = game_at(pose(4, 14, :north), [(5, 7, ladder), (3, 9, red_ring)])
  _ = tell(edit call, "go 3, call the ladder Jacob, go back 1, turn round")
  _ = tell(edit call, "turn to your right {place}")
  expect (call.walker.pose, call.walker.gauge) == (pose(4, y, :east), 12 + gauge)
}

test "she turns before a name that she has come back to" {
  var call = cistern_7_after("call the blue cross Bertie. turn round, go 6")
  _ = tell(edit call, "go back until you see Bertie")
  expect tell(edit call, "turn to your right before Bertie")
    .starts_with("Imrie: I went 3 paces straight on. I've turned to my right. I'm")
  expect (call.walker.pose, call.walker.gauge) == (pose(2, 6, :north), 24)
}

test "\"at\" is the crossing level with the landmark, and the others are either side of that" {
  (timing, y) = each(("before", 8), ("at", 6), ("after", 4))
  var call = game_at(pose(4, 9, :north), [(5, 6, :rubble)])
  _ = tell(edit call, "turn to your left {timing} the rubble")
  expect call.walker.pose == pose(4, y, :west)
}

test "a crossing under her feet is only a turn" {
  var call = game_at(pose(4, 8, :north), [(5, 9, ladder)])
  expect tell(edit call, "turn to your left {each("at", "after")} the ladder")
    .starts_with("Imrie: I've turned to my left. I'm")
  expect (call.walker.pose, call.walker.gauge) == (pose(4, 8, :west), 0)
}

test "she refuses a crossing that's behind her, off her line or beyond the wall" {
  (start, place) = each(
    (pose(4, 4, :north), "before the ladder"),
    (pose(4, 2, :north), "after the ladder"),
    (pose(5, 8, :north), "at the ladder"),
    (pose(4, 2, :north), "after the wall"),
  )
  var call = game_at(start, [(3, 5, ladder)])
  expect tell(edit call, "turn {each("left", "west")} {place}") == cannot_steer
  expect (call.walker.pose, call.walker.gauge) == (start, 0)
}

test "she refuses to turn before a cross that she has passed, or a ladder that she can't see" {
  var call = cistern_7_after("turn round")
  expect tell(edit call, "turn to your left before the red cross") == cannot_steer
  expect tell(edit call, "turn left at the ladder") == nothing_fits
}

test "if she's stopped, has to scramble or reaches the stairs, she doesn't turn" {
  (y, tile, words) = each(
    (5, Tile.rubble, "I can't go on"),
    (4, Tile.floor(Level.sunken), "over my waders"),
    (4, Tile.stairs, "You got her out"),
  )
  var call = game_at(pose(4, 7, :north), [(5, 5, ladder), (4, y, tile)])
  reply = tell(edit call, "wait, wait, wait, wait, turn round after the ladder")
  expect reply.contains(words) and not reply.contains("I've turned")
}

test "she asks between the same spot with different facings" {
  (facing, theirs) =
    each(("south", "turning to my right"), ("west", "not turning"), ("east", "turning round"))
  var call = game_at(pose(4, 8, :north), [(5, 7, ladder)])
  going_by = "(going by a ladder 1 pace ahead and 1 to my right)"
  expect tell(edit call, "you are facing {facing}, turn left before the ladder").ends_with(
    "From your side or mine? 1. as I see it: the spot where I'm standing, then turning to my left {going_by} 2. as you see it on the plan: the spot where I'm standing, then {theirs} {going_by}"
  )
  expect call.walker.pose == pose(4, 8, :north)
}

test "two landmarks by the same crossing are one place" {
  var call = game_at(pose(4, 8, :north), [(5, 5, ladder), (3, 5, ladder)])
  _ = tell(edit call, "turn to your left before the ladder")
  expect call.walker.pose == pose(4, 6, :west)
}

test "\"at\" a pillar fits both before and after, and she asks each time" {
  var call = cistern_7_after("turn round, go 3")
  going_by = "then turning to my right (going by a yellow ring 2 paces ahead and 3 to my right)"
  expect tell(edit call, "turn to your right at the yellow ring, then go 2")
    == "Imrie: Which do you mean? 1. the spot 1 pace ahead, {going_by} 2. the spot 3 paces ahead, {going_by}"
  expect tell(edit call, "after").starts_with(
    "Imrie: I went 3 paces straight on. I've turned to my right. I went 2 paces straight on. I'm"
  )
  expect (call.walker.pose, call.walker.gauge) == (pose(8, 8, :south), 23)
  expect tell(edit call, "turn to your right at the blue ring").contains("Which do you mean?")
}

test "an answer can say which crossing, and which way to turn there" {
  (crossing, y) = each(
    ("before", 6),
    ("just before it", 6),
    ("the nearer one", 6),
    ("after", 4),
    ("the one after", 4),
    ("the farther one", 4),
  )
  (way, facing) = each(("yours", Heading.west), ("your left", Heading.west), ("mine", Heading.east))
  var call = game_at(pose(4, 8, :north), [(5, 5, ladder)])
  _ = tell(edit call, "you are facing south, turn left at the ladder")
  (first, second) = each((crossing, way), (way, crossing))
  expect tell(edit call, first).contains(" 2. ") and call.walker.pose == pose(4, 8, :north)
  _ = tell(edit call, second)
  expect call.walker.pose == pose(4, y, facing)
}

test "a compass point picks the option that turns that way" {
  var call = game_at(pose(4, 2, :south), [(5, 5, ladder)])
  _ = tell(edit call, "you are facing south, turn left before the ladder")
  _ = tell(edit call, "west")
  expect call.walker.pose == pose(4, 4, :west)
}

test "\"after\" doesn't settle whose left is meant, even if she hasn't been told her facing" {
  var call = game_at(pose(4, 8, :north), [(5, 5, ladder)])
  _ = tell(edit call, "turn left at the ladder")
  reply = tell(edit call, "after")
  expect reply.starts_with("Imrie: From your side or mine? 1. as I see it: the spot 4 paces ahead")
  expect reply.ends_with("2. as you see it on the plan: you'd have to tell me which way I'm facing")
}

test "\"before\" settles nothing if no option is before a landmark, or all of them are" {
  line = each("turn left", "go left of the ladder", "turn left before the ladder")
  var call = game_at(pose(4, 8, :north), [(5, 5, ladder)])
  _ = tell(edit call, line)
  expect tell(edit call, "before").contains("That doesn't settle it.") and call.walker.gauge == 0
}

test "she turns at the rubble that she has reached, and a distance may come before its way" {
  var call = cistern_7_after("turn round. keep going until you reach the rubble")
  expect tell(edit call, "at the rubble, turn to your right")
    .starts_with("Imrie: I've turned to my right. I'm")
  expect tell(edit call, "go 2 paces, to your left")
    .starts_with("Imrie: I turned to my left and went 2 paces. I'm")
  expect (call.walker.pose, call.walker.gauge) == (pose(10, 6, :east), 18)
}

test "she walks to the wall and turns there" {
  var call = cistern_7_after("you are facing west. go north until you see a ladder")
  expect tell(edit call, "face west, then turn south at the wall").starts_with(
    "Imrie: I've turned to my left. I went 2 paces straight on. I've turned to my left. I'm"
  )
  expect (call.walker.pose, call.walker.gauge) == (pose(0, 0, :south), 18)
}

test "with the wall right in front of her, she just turns there" {
  var call = cistern_7_after("you are facing west. go 2")
  expect tell(edit call, "{each("turn north at the wall", "at the wall, go north")}, then go 1")
    .starts_with("Imrie: I've turned to my right. I went 1 pace straight on. I'm")
  expect (call.walker.pose, call.walker.gauge) == (pose(0, 5, :north), 9)
}

test "anywhere else, a turn at the wall is the walk there and then the turn" {
  (start, obstacle) = (pose(each(0, 4, 5), each(0, 2, 6), each(Heading.all)), each(1, 3))
  var call = game_at(start, [(4, obstacle, :rubble)])
  var in_full = copy call
  walked = tell(edit in_full, "go ahead to the wall, then turn left")
  if walked.starts_with("Imrie: I can't go on: there's the wall ahead.") {
    expect tell(edit call, "turn left at the wall").starts_with("Imrie: Your left or mine?")
    expect (call.walker.pose, call.walker.gauge) == (start, 0)
  } else {
    expect tell(edit call, "turn left at the wall") == walked
  }
}

test "\"go ahead to the wall\" is still stopped by a wall that's right in front of her" {
  var call = game_at(pose(4, 0, :north))
  expect tell(edit call, "go ahead to the wall, then turn round")
    == "Imrie: I can't go on: there's the wall ahead. I'll leave the rest of what you said."
}

test "she can turn before, at or after any landmark that she can go to" {
  (way, bearing) = each(
    ("turn left", Bearing.bare(:left)),
    ("turn to your right", Bearing.owned(:hers, :right)),
    ("turn north", Bearing.compass(:north)),
    ("turn round", Bearing.bare(:behind)),
  )
  thing = each(
    "it",
    "Old Rose",
    "the next pillar",
    "the second pillar on the left",
    "the ladder, 3 paces ahead and 1 to your left",
  )
  :go(:near(:beside, landmark)) = direction("go to {thing}") else panic("not a landmark")
  timing = each(Timing.all)
  expect direction("{way} {timing.name} {thing}") == :turn_by_landmark(bearing, timing, landmark)
}

expect order("{each("go left", "take a left", "left")} at Rose") == order("turn left at Rose")

test "a turn by a landmark needs just a way and a landmark" {
  line = each(
    "turn left at",
    "turn at the ladder",
    "go at the ladder",
    "at the ladder",
    "go left 2 at the ladder",
    "face the ring after the ladder",
    "turn left before after the ladder",
    "turn left at the ladder until you see a ring",
  )
  expect parse(line) fails :muddled([])
}

test "the landmark that she's to turn at may come first" {
  thing = each("it", "Old Rose", "the wall", "the ladder, 3 paces ahead and 1 to your left")
  (turn, is_asked) = (each("turn right", "go north"), each(false, true))
  (before, after) = each(("", ""), ("go 2, ", ", then look"), ("turn round and ", ", go 2"))
  expect parse("{before}at {thing}{each(",", "")} {turn}{after}", is_asked)
    == parse("{before}{turn} at {thing}{after}", is_asked)
}

expect parse("at the ladder, turn left, 3 paces") == parse("turn left at the ladder, then 3 paces")

expect parse("go 2, after that, turn left") fails :muddled([])

test "a turn at the wall is two directions, and a \"my\" belongs to the turn" {
  (way, after) = (each("left", "to my left", "south", "round"), each("", ", 3 paces", ", left 2"))
  expect parse("{each("turn", "go")} {way} at the wall{after}")
    == [Order.direct(:march(:bare(:ahead), :up_to_the_wall), none)] + parse("turn {way}{after}")
}
