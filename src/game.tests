import ./tests/helpers/fixtures { cistern_7, cistern_7_after, game_at, ladder, pose, tell }

test "each direction starts from where the last one left her" {
  var call = game_at(pose(4, 5, :north))
  expect tell(edit call, "go two pillars, turn to your right then go 3 to your right")
    .contains("I went 4 paces straight on. I've turned to my right.")
  expect (call.walker.pose, call.walker.gauge) == (pose(4, 4, :south), 21)
}

test "an obstacle stops her, and she drops the rest of the line" {
  var call = game_at(pose(4, 4, :north), [(4, 1, :rubble)])
  expect tell(edit call, "go 9223372036854775807 then turn round")
    .contains("there's a heap of rubble ahead. I'll leave the rest")
  expect call.walker.pose == pose(4, 2, :north)
}

test "she places an obstacle by how she's facing once it has stopped her" {
  (x, account) = each(
    (7, "I turned to my right and went 2 paces. I can't go on: there's a heap of rubble ahead."),
    (5, "I can't go on: there's a heap of rubble to my right."),
  )
  var call = game_at(pose(4, 4, :north), [(x, 4, :rubble)])
  expect tell(edit call, "go 5 to your right").starts_with("Imrie: {account}")
}

test "going as far as she can is meant to end at an obstacle, so she carries on with the line" {
  var call = game_at(pose(4, 4, :north))
  _ = tell(edit call, "go as far as you can then turn round")
  expect call.walker.pose == pose(4, 0, :south)
}

test "she does none of a line unless she understands all of it" {
  var call = game_at(pose(4, 4, :north))
  expect tell(edit call, "go 2 then pirouette").contains("\"Pirouette\"")
  expect call.walker.pose == pose(4, 4, :north)
}

test "she retraces a walk, some paces, or everything" {
  (line, expected) = each(
    ("retrace your steps", pose(4, 2, :north)),
    ("go back then go back", pose(4, 4, :north)),
    ("retrace 1 step", pose(6, 2, :east)),
    ("retrace 99 steps", pose(4, 4, :north)),
    ("retrace all your steps", pose(4, 4, :north)),
  )
  var call = game_at(pose(4, 4, :north))
  _ = tell(edit call, "go 2, go 3 to your right, turn round")
  _ = tell(edit call, line)
  expect call.walker.pose == expected
}

test "she says so when water blocks the way that she came" {
  var call = game_at(pose(4, 10, :north), [(4, 8, :floor(:sunken))])
  _ = tell(edit call, "go 8")
  expect tell(edit call, "retrace").contains(
    "I retraced 5 paces, and I'm facing the way I was then. Deep water now blocks the way I came, 1 pace behind me."
  )
  expect call.walker.pose == pose(4, 7, :north)
}

test "caught in an aisle as it closes, she scrambles to the nearest dry floor" {
  var call = game_at(pose(4, 5, :north), [(4, 4, :floor(:sunken)), (4, 5, :floor(:sunken))])
  expect tell(edit call, "wait, ".repeat(6)).contains("over my waders")
  expect (call.walker.pose, call.walker.gauge) == (pose(4, 6, :south), 25)
}

test "a scramble is a walk of its own, so it's all that \"retrace\" then asks of her" {
  var call = game_at(pose(4, 8, :north), [(4, 5, :floor(:sunken))])
  expect tell(edit call, "go 3, wait, wait, wait, wait").contains("over my waders")
  expect (call.walker.trail.size, call.walker.last_walk_length()) == (4, 1)
  expect tell(edit call, "retrace")
    == "Imrie: Deep water now blocks the way I came, 1 pace behind me."
}

test "reaching the stairs wins, even if she was told to walk on" {
  var call = game_at(pose(20, 14, :east))
  expect tell(edit call, "go 5 then go back").contains("You got her out, with the gauge at 6 cm.")
  expect call.ending == :rescued
}

test "the game is lost as soon as no way to the stairs is left" {
  (level, gauge) = each((Level.low, 50), (Level.high, 100))
  var call = game_at(pose(4, 4, :east), [(21, 14, :floor(level)), (22, 13, :rubble)])
  _ = tell(edit call, "wait, ".repeat(30))
  expect call.ending == :cut_off and call.walker.gauge == gauge
}

test "stopped by the stairs, she doesn't make up an obstacle" {
  var call = game_at(pose(4, 4, :east), [(6, 4, :stairs)])
  expect tell(edit call, "go 5").starts_with("Imrie: I went 2 paces straight on. The stairs!")
}

test "whatever stops her, she drops the rest of the line" {
  (line, reason) = each(
    ("go 8, retrace", "Deep water now blocks"),
    ("go 1, retrace 2 steps", "That's all of them."),
    ("retrace", "nothing to retrace"),
    ("go to the red ring", "I can't see anything"),
    ("go to your left of the ladder", "I can't stand there"),
    ("go 1 to your left, go past the wall", "I don't know a way"),
    ("go to Rose", "We haven't called anything"),
  )
  var call =
    game_at(pose(4, 10, :north), [(4, 8, :floor(:sunken)), (3, 9, ladder), (2, 9, :rubble)])
  reply = tell(edit call, "{line}, then quit")
  expect reply.contains(reason) and reply.contains("I'll leave the rest")
  expect call.ending is none
}

test "an aisle that has flooded is shown on the plan, and she goes round it" {
  var call = game_at(pose(4, 4, :north), [(4, 3, :floor(:sunken)), (5, 1, ladder)])
  expect tell(edit call, "{"wait, ".repeat(5)} plan").contains("]~~[")
  _ = tell(edit call, "go to the ladder")
  expect call.walker.pose == pose(6, 1, :north)
}

test "one pace is one pace, and not a pillar or an answer" {
  (before, line) = each(("look", "go to the right one pace"), ("go to the ladder", "right 1"))
  var call = game_at(pose(4, 4, :north), [(3, 1, ladder), (7, 7, ladder)])
  _ = tell(edit call, "yours, {before}")
  expect tell(edit call, line).contains("I turned to my right and went 1 pace.")
}

test "told to retrace one step, she takes back one pace and not the whole walk" {
  var call = game_at(pose(4, 8, :north))
  _ = tell(edit call, "go 4, {each("retrace your last step", "retrace a step")}")
  expect call.walker.pose == pose(4, 5, :north)
}

test "a line that gives no way and no place doesn't set her walking" {
  line = each("go to her", "stand by", "go to the steps", "take the steps", "all right")
  var call = game_at(pose(4, 8, :north))
  _ = tell(edit call, "yours, {line}")
  expect call.walker.track.size == 1
}

test "sent to where she started, she goes there" {
  var call = game_at(pose(4, 8, :north))
  _ = tell(edit call, "go 2, {each("go to where you started", "go to the start")}")
  expect call.walker.pose == pose(4, 8, :north)
}

test "sent back to the end of the aisle, she walks there, and doesn't retrace" {
  var call = game_at(pose(4, 8, :north))
  _ = tell(edit call, "go 2, go 2 to your right, go back to the end of the aisle")
  expect call.walker.pose == pose(0, 6, :west)
}

test "stopped on her way to the wall, she says so, and drops the rest of the line" {
  var call = game_at(pose(4, 8, :north), [(4, 5, :rubble)])
  expect tell(edit call, "go ahead to the wall, then go 2 to your right")
    .contains("I can't go on: there's a heap of rubble ahead. I'll leave the rest")
  expect call.walker.pose == pose(4, 6, :north)
}

test "she goes on with a line only if its walk ended where it would have on open floor" {
  walk = each("go 7", "go 3 crossings", "go 3 pillars", "go past 3 pillars", "go ahead to the wall")
  (start, gap) = (pose(4, each(8, 9), :north), each(1..=8))
  var unhindered = game_at(start)
  _ = tell(edit unhindered, walk)

  var call = game_at(start, [(4, start.spot.y - gap, each(Tile.rubble, Tile.water))])
  reply = tell(edit call, "{walk}, then turn round")
  has_arrived = call.walker.pose.spot == unhindered.walker.pose.spot
  expect reply.contains("I've turned round.") == has_arrived
  expect reply.contains("I can't go on") == not has_arrived
}

test "a step toward a landmark is refused, though \"step\" as a verb goes all the way" {
  var call = cistern_7()
  expect tell(edit call, "take a step toward the blue ring")
    == "Imrie: I heard the words, but they don't make a direction. I'm staying put."
  expect tell(edit call, "take a step back").starts_with("Imrie: I turned round and went 1 pace.")
  expect tell(edit call, "step toward the blue ring")
    .starts_with("Imrie: I went 1 pace straight on, then turned to my right and went 3 paces.")
  expect (call.walker.pose, call.walker.gauge) == (pose(4, 9, :south), 11)
}

test "a comma before the distance doesn't make her walk twice" {
  var call = cistern_7_after("turn round")
  for (line, account) in [
    ("go ahead, 3 paces", "I went 3 paces straight on. I'm"),
    ("go back, 2 paces", "I turned round and went 2 paces. I'm"),
    ("retrace your steps, 1 pace", "I retraced 1 pace, and I'm facing the way I was then. I'm"),
  ] {
    expect tell(edit call, line).starts_with("Imrie: {account}")
  }

  expect (call.walker.pose, call.walker.gauge) == (pose(4, 6, :west), 16)
}

test "after a comma, a distance is a walk of its own only if it has a way of its own" {
  var call = cistern_7_after("you are facing west. yours")
  for (line, account) in [
    ("east, 2", "I turned round and went 2 paces. I'm"),
    ("go left, 3 ahead", "I turned to my left and went 2 paces. I went 3 paces straight on. I'm"),
    ("retrace your steps", "I retraced 3 paces"),
    ("go ahead, to the wall", "Imrie: I went 4 paces straight on. I'm"),
  ] {
    expect tell(edit call, line).contains(account)
  }

  expect (call.walker.pose, call.walker.gauge) == (pose(4, 0, :north), 36)
}

test "\"back\" as far as she can retraces everything, and \"backward\" is a straight walk" {
  (way, end) = each(("back", pose(4, 8, :north)), ("backward", pose(0, 6, :west)))
  var call = game_at(pose(4, 8, :north))
  _ = tell(edit call, "go 2, go 2 to your right, go {way}{each("", ",")} as far as you can")
  expect call.walker.pose == end
}

test "a pillar in front of her stops a walk past 2 pillars" {
  var call = game_at(pose(5, 8, :north))
  expect tell(edit call, "go past 2 pillars")
    == "Imrie: I can't go on: there's a bare pillar ahead."
}

test "\"right\" alone is a way, and not agreement" {
  var call = game_at(pose(4, 8, :north))
  _ = tell(edit call, "yours. Right, go 1")
  expect call.walker.pose == pose(7, 8, :east)
}
