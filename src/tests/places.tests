// Going to a place that's given by a landmark, such as behind it or between two.
import ../game { Game }
import ../geometry { Heading, Spot }
import ./helpers/fixtures { cistern_7_after, game_at, ladder, pose, red_ring, tell }
import ./helpers/parsing { order }
import ./helpers/refusals { nothing_fits }

test "she goes behind the second pillar on her left, whichever way she faces" {
  (facing, end) = each(
    (Heading.north, pose(5, 2, :west)),
    (Heading.east, pose(10, 5, :north)),
    (Heading.south, pose(7, 10, :east)),
    (Heading.west, pose(2, 7, :south)),
  )
  var call = game_at(pose(6, 6, facing))
  _ = tell(edit call, "Go behind the second pillar on your left.")
  expect (call.walker.pose, call.walker.gauge) == (end, 10)
}

test "each way of standing to a landmark, as she faces south" {
  (line, x, y) = each(
    ("go to the ladder", 6, 9),
    ("go to the ladder, 3 paces ahead and one to your left", 6, 9),
    ("go behind the ladder from your side", 7, 10),
    ("go behind the ladder from my side", 7, 8),
    ("step behind the ladder from your side", 7, 10),
    ("stand in front of the ladder, as you see it", 7, 8),
    ("go to your left of the ladder", 8, 9),
    ("go to my left of the ladder", 6, 9),
    ("go east of the ladder", 8, 9),
    ("go past the ladder", 6, 10),
    ("go past two pillars", 6, 10),
    ("go between the ladder and the red ring, then look", 7, 8),
    ("face the ladder, and go to the south side of it", 7, 10),
    ("take the second left as you see it", 7, 10),
    ("go west to the wall", 0, 6),
  )
  var call = game_at(pose(6, 6, :south), [(7, 9, ladder), (7, 7, red_ring)])
  _ = tell(edit call, "you are facing south. {line}")
  expect call.undecided.is_empty() and call.walker.pose.spot == Spot { x, y }
}

test "she asks, and stays put, when a direction fits two places" {
  (line, answer, x, y) = each(
    ("go to the red ring", "the nearer one", 6, 5),
    ("go to the red ring", "the one on your right", 9, 6),
    ("go behind the nearest red ring as you see it", "1", 5, 4),
    ("go behind the nearest red ring as you see it", "2", 4, 5),
    ("go between the ladder and the nearest red ring", "the further one", 5, 8),
  )
  var call = game_at(pose(6, 6, :north), [(5, 5, red_ring), (9, 7, red_ring), (5, 9, ladder)])
  expect tell(edit call, line).contains("Which do you mean? 1. ")
  expect call.walker.track.size == 1
  _ = tell(edit call, answer)
  expect call.walker.pose.spot == Spot { x, y }
}

test "two pillars that lead to the same spot aren't worth a question" {
  var call = game_at(pose(6, 6, :north))
  _ = tell(edit call, "go to the second pillar ahead")
  expect call.walker.pose == pose(6, 3, :north)
}

test "she asks how to count, and then counts that way" {
  var call = game_at(pose(10, 5, :north))
  expect tell(edit call, "go to the second pillar on your left").contains("2. counting outward")
  _ = tell(edit call, "along")
  expect tell(edit call, "turn round, go to the second pillar on your left")
    .contains("I take it that's counting along")
  expect call.walker.pose == pose(10, 5, :south)
}

test "she gropes toward a pillar in the dark, and learns of an obstacle only when she meets it" {
  var call = game_at(pose(6, 12, :north), [(6, 6, :rubble)])
  expect tell(edit call, "go to the fifth pillar on your left").contains("I can't go on")
  expect (call.walker.pose, call.walker.gauge) == (pose(6, 7, :north), 15)
}

test "she goes round what she can see, but won't stand in it" {
  var call = game_at(pose(6, 6, :north), [(7, 3, ladder), (6, 5, :water), (8, 3, :water)])
  expect tell(edit call, "go to your right of the ladder")
    == "Imrie: I can't stand there: there's deep water 3 paces ahead and 2 to my right."
  _ = tell(edit call, "go to the ladder")
  expect call.walker.pose == pose(7, 4, :west)
}

test "behind the wall is a place, which in a corner fits two, and not a walk backward" {
  var call = game_at(pose(20, 2, :east))
  expect tell(edit call, "go behind the wall, as you see it").contains("Which do you mean?")
  expect call.walker.track.size == 1
  _ = tell(edit call, each("go backward to the wall", "go behind you until you hit the wall"))
  expect call.walker.pose == pose(0, 2, :west)
}

test "she goes round rubble that she remembers, though it's now beyond her lamp" {
  var call = game_at(pose(6, 12, :north), [(5, 13, ladder), (6, 11, :rubble)])
  _ = tell(edit call, "call the ladder Jacob, go 2 to your right, 6 to your left, 2 to your left")
  expect call.walker.pose == pose(6, 6, :west)
  expect not tell(edit call, "go to Jacob").contains("I can't")
  expect call.walker.pose.spot.squared_distance(Spot { x: 5, y: 13 }) == 1
}

test "she says how she counted, even for the second of two landmarks" {
  var call = game_at(pose(10, 5, :north), [(7, 3, ladder)])
  expect tell(edit call, "go between the ladder and the second pillar on your left")
    .contains("counting outward: the spot 1 pace ahead and 3 to my left")
}

fn between_a_ladder_and_rings() -> Game {
  game_at(pose(6, 6, :north), [
    (5, 3, ladder),
    (7, 3, red_ring),
    (5, 5, :pillar(:paint(:blue, :ring))),
  ])
}

test "between two landmarks, neither is \"it\", and a name for either makes her brisk" {
  var call = between_a_ladder_and_rings()
  _ = tell(edit call, "call the red ring Rose, go between the ladder and Rose")
  expect tell(edit call, "call it Bob") == nothing_fits
  expect (call.walker.pose, call.walker.gauge) == (pose(6, 3, :north), 3)
}

test "an answer can say which the second of two landmarks is" {
  var call = between_a_ladder_and_rings()
  expect tell(edit call, "go between the ladder and the ring").contains("Which do you mean?")
  _ = tell(edit call, "the blue one")
  expect call.walker.pose.spot == Spot { x: 5, y: 4 }
}

test "she counts two pillars in one direction the same way" {
  var call = game_at(pose(10, 5, :north))
  _ = tell(edit call, "go between the first pillar on your left and the second pillar on your left")
  _ = tell(edit call, "outward")
  expect call.walker.pose.spot == Spot { x: 8, y: 5 }
}

test "\"the next pillar\" is the way that she faces, however the other one is counted" {
  var call = game_at(pose(10, 5, :north))
  _ = tell(edit call, "go between the next pillar on your left and the first pillar on your left")
  expect call.walker.pose.spot == Spot { x: 9, y: 4 }
}

test "a pace costs 2 cm if she can see either landmark of a \"between\", and 3 if neither" {
  (one, other, rise) = each(
    ("first", "second", 2),
    ("first", "fourth", 2),
    ("fourth", "first", 2),
    ("third", "fourth", 3),
  )
  var call = game_at(pose(4, 12, :north))
  _ = tell(
    edit call,
    "go between the {one} pillar on your left and the {other} pillar on your left",
  )
  paces = call.walker.trail.size
  expect paces > 0 and call.walker.gauge == rise * paces
}

test "a \"between\" with one pillar in the dark costs 2 cm a pace after a question too" {
  var call = cistern_7_after("turn round, go 4")
  expect tell(
    edit call,
    "go between the first pillar on your left and the fifth pillar on your left",
  ).contains("and by one that's beyond my lamp) 2. ")
  _ = tell(edit call, "1")
  expect (call.walker.pose, call.walker.gauge) == (pose(10, 5, :north), 12 + 2 + 5 * 2)
}

test "other ways to say the same thing" {
  (loose, plain) = each(
    ("go to the pillar with the blue cross on it", "go to the blue cross"),
    ("go to the other side of the ladder", "go behind the ladder"),
    ("go to the left one", "go to the pillar to the left of you"),
    ("walk forward until you reach the wall", "go ahead to the wall"),
    ("go to the end of the aisle", "go as far as you can"),
    ("go back to where you started", "retrace all your steps exactly"),
    ("Can you see a ladder?", "look for a ladder"),
    ("What can you see?", "look"),
  )
  expect order(loose) == order(plain)
}
