// A line of several directions, and when she drops the rest of it.
import ../cistern { Tile }
import ../hearing { parse }
import ./helpers/fixtures { game_at, ladder, pose, tell }

expect parse("turn left, go 2 and then look") is [:direct(_, _), :direct(_, _), :aside(:look(_))]
expect parse("go 2 then don't go left") fails :muddled(["Don't"])

test "a word of agreement changes nothing" {
  (word, line) =
    (each("ok", "okay", "yes", "good", "all right"), each("go 2", "turn left", "2 to your right"))
  expect parse("{word}{each(",", ".")} {line}") == parse(line)
}

test "each direction starts from where the last one left her" {
  var call = game_at(pose(4, 5, :north))
  expect tell(edit call, "go two pillars, turn to your right then go 3 to your right")
    .contains("I went 4 paces straight on. I've turned to my right.")
  expect (call.walker.pose, call.walker.gauge) == (pose(4, 4, :south), 21)
}

test "an obstacle stops her, and she drops the rest of the line" {
  var call = game_at(pose(4, 4, :north), [(4, 1, :rubble)])
  expect tell(edit call, "go 9223372036854775807 then turn round")
    .contains("there's a heap of rubble ahead. I'll leave the rest")
  expect call.walker.pose == pose(4, 2, :north)
}

test "going as far as she can is meant to end at an obstacle, so she carries on with the line" {
  var call = game_at(pose(4, 4, :north))
  _ = tell(edit call, "go as far as you can then turn round")
  expect call.walker.pose == pose(4, 0, :south)
}

test "she does none of a line unless she understands all of it" {
  var call = game_at(pose(4, 4, :north))
  expect tell(edit call, "go 2 then pirouette").contains("\"Pirouette\"")
  expect call.walker.pose == pose(4, 4, :north)
}

test "whatever stops her, she drops the rest of the line" {
  (line, reason) = each(
    ("go 8, retrace", "Deep water now blocks"),
    ("go 1, retrace 2 steps", "That's all of them."),
    ("retrace", "nothing to retrace"),
    ("go to the red ring", "I can't see anything"),
    ("go to your left of the ladder", "I can't stand there"),
    ("go 1 to your left, go past the wall", "I don't know a way"),
    ("go to Rose", "We haven't called anything"),
  )
  var call =
    game_at(pose(4, 10, :north), [(4, 8, :floor(:sunken)), (3, 9, ladder), (2, 9, :rubble)])
  reply = tell(edit call, "{line}, then quit")
  expect reply.contains(reason) and reply.contains("I'll leave the rest")
  expect call.ending is none
}

test "stopped on her way to the wall, she says so, and drops the rest of the line" {
  var call = game_at(pose(4, 8, :north), [(4, 5, :rubble)])
  expect tell(edit call, "go ahead to the wall, then go 2 to your right")
    .contains("I can't go on: there's a heap of rubble ahead. I'll leave the rest")
  expect call.walker.pose == pose(4, 6, :north)
}

test "she goes on with a line only if its walk ended where it would have on open floor" {
  walk = each("go 7", "go 3 crossings", "go 3 pillars", "go past 3 pillars", "go ahead to the wall")
  (start, gap) = (pose(4, each(8, 9), :north), each(1..=8))
  var unhindered = game_at(start)
  _ = tell(edit unhindered, walk)

  var call = game_at(start, [(4, start.spot.y - gap, each(Tile.rubble, Tile.water))])
  reply = tell(edit call, "{walk}, then turn round")
  has_arrived = call.walker.pose.spot == unhindered.walker.pose.spot
  expect reply.contains("I've turned round.") == has_arrived
  expect reply.contains("I can't go on") == not has_arrived
}
