// When she asks which is meant, how she's answered, and the habits that she learns from it.
import ../cistern { Tile }
import ../geometry { Heading, Spot }
import ../hearing { parse }
import ./helpers/fixtures { game_at, ladder, pose, red_ring, tell }
import ./helpers/parsing { order }

test "facing south, she asks whose left is meant, and goes by the answer" {
  (answer, x) =
    each(("yours", 5), ("your left", 5), ("1", 5), ("mine", 3), ("my left", 3), ("west", 3))
  var call = game_at(pose(4, 4, :south))
  expect tell(edit call, "you're facing south, go left 1").ends_with(
    "Your left or mine? 1. as I see it: to my left 2. as you see it on the plan: to my right"
  )
  expect call.walker.pose == pose(4, 4, :south)
  _ = tell(edit call, answer)
  expect (call.walker.pose.spot, call.walker.gauge) == (Spot { x, y: 4 }, 5)
}

test "facing north, both lefts are the same, so she just goes" {
  var call = game_at(pose(4, 4, :north))
  expect not tell(edit call, "you're facing north, go left 1").contains("I take it")
  expect call.walker.pose == pose(3, 4, :west)
}

test "an answer becomes a habit, until the player changes sides" {
  var call = game_at(pose(4, 4, :south))
  _ = tell(edit call, "you're facing south, turn left")
  _ = tell(edit call, "mine")
  expect tell(edit call, "turn right").contains("I take it that's as you see it on the plan.")
  expect call.walker.pose.facing == :east
  expect tell(edit call, "turn to your right, turn right").contains("Your right or mine?")
}

test "she believes a wrong facing, and can be corrected" {
  var call = game_at(pose(4, 4, :south))
  _ = tell(edit call, "you are facing north, go north 2")
  expect call.walker.pose == pose(4, 6, :south)
  _ = tell(edit call, "you are facing south, go north 4")
  expect call.walker.pose == pose(4, 2, :north)
}

test "the plan's directions mean nothing until she's told her facing" {
  var call = game_at(pose(4, 4, :south))
  expect tell(edit call, each("go west", "go to my left")).contains("Which way am I facing?")
  expect call.walker.pose == pose(4, 4, :south)
}

test "her question stays open until it's settled, and then she finishes the line" {
  var call = game_at(pose(4, 4, :south))
  _ = tell(edit call, "{each("", "you're facing south,")} turn left then go 2")
  expect tell(edit call, each("left", "3", "nearer", "plan", "look", "", "eh")).contains("or mine?")
  expect (call.walker.pose, call.walker.gauge) == (pose(4, 4, :south), 0)
  _ = tell(edit call, "yours, then turn round")
  expect call.walker.pose == pose(6, 4, :west)
}

test "a new direction drops her question, and what was to follow it" {
  var call = game_at(pose(4, 4, :south))
  _ = tell(edit call, "turn left then go 2")
  _ = tell(edit call, "turn round")
  expect call.undecided.is_empty() and call.walker.pose == pose(4, 4, :north)
}

test "if the water moves her while they talk, she doesn't act on the old direction" {
  var call = game_at(pose(4, 5, :north), [(4, 4, :floor(:sunken))])
  _ = tell(edit call, "go 1, wait, wait, wait, wait, go left 2")
  expect tell(edit call, "yours").contains("over my waders")
  expect call.walker.pose == pose(4, 3, :north)
}

test "she can be answered with a landmark's name or its look" {
  var call = game_at(pose(6, 6, :north), [(5, 3, red_ring), (9, 7, :pillar(:paint(:blue, :ring)))])
  expect tell(edit call, "call the red ring Rose, go behind the ring as you see it").contains("?")
  _ = tell(edit call, each("the red one", "Rose"))
  expect call.walker.pose == pose(5, 2, :west)
}

test "once she has a question she stays put, whatever comes later in the line" {
  later = each("go 2", "turn round", "retrace", "wait", "go to the pillar ahead", "yours", "quit")
  var call = game_at(pose(4, 4, :south))
  expect tell(edit call, "go 2, then turn left, then {later}").contains("Your left or mine?")
  expect (call.walker.pose, call.walker.gauge) == (pose(4, 6, :south), 6)
}

test "a blocked reading fits as well as an open one" {
  var call = game_at(pose(6, 6, :north), [(5, 5, ladder), (4, 5, each(Tile.water, Tile.rubble))])
  expect tell(edit call, "go behind the ladder as you see it").contains(
    "2. the spot 1 pace ahead and 2 to my left (going by a ladder 1 pace ahead and 1 to my left)"
  )
}

test "an answer that still leaves two places brings another question" {
  (first, second, x, y) =
    each(("yours", "along", 10, 9), ("outward", "yours", 13, 6), ("mine", "outward", 7, 6))
  var call = game_at(pose(10, 5, :south))
  _ = tell(edit call, "you are facing south, go to the second pillar on the left")
  expect tell(edit call, first).contains("? 1. ")
  expect call.walker.track.size == 1
  _ = tell(edit call, second)
  expect call.walker.pose.spot == Spot { x, y }
}

test "\"the left one\" settles a question only if they agree whose left it is" {
  (habit, x) = each(("", 6), ("yours,", 9), ("mine,", 3))
  var call = game_at(pose(6, 6, :south), [(3, 7, ladder), (9, 7, ladder)])
  _ = tell(edit call, "{habit} you are facing south, go to the ladder")
  _ = tell(edit call, "the left one")
  expect call.walker.pose.spot == Spot { x, y: 6 }
}

test "an answer doesn't make her forget a habit that it says nothing of" {
  var call = game_at(pose(10, 5, :south), [(11, 9, ladder)])
  _ = tell(edit call, "you are facing south, go to the second pillar on the left")
  for answer in each(["yours", "along"], ["along", "yours"]) { _ = tell(edit call, answer) }
  expect tell(edit call, "call the pillar Bob").contains("Which do you mean?")
  _ = tell(edit call, "1")  // This teaches neither.
  expect tell(edit call, "go behind the second pillar on the left")
    .contains("I take it that's as I see it, counting along the aisle.")
}

test "if two of three are equally near, \"the nearer one\" leaves both" {
  var call = game_at(pose(6, 6, :north), [(3, 6, :rubble), (9, 6, :rubble), (8, 9, :rubble)])
  expect tell(edit call, "go to the rubble").count("the spot") == 3
  expect tell(edit call, "the nearer one").count("the spot") == 2
}

test "an option names no landmark if either of two would lead there" {
  var call = game_at(pose(6, 6, :north), [(5, 3, ladder), (7, 3, ladder), (5, 9, ladder)])
  expect tell(edit call, "go to the ladder").contains("1. the spot 3 paces ahead 2. ")
}

test "her question doesn't describe a landmark that she only remembers" {
  var call = game_at(pose(6, 10, :north), [(5, 9, ladder)])
  expect tell(edit call, "call the ladder Jacob, go 7, go behind Jacob")
    .contains("the spot 7 paces behind me and 1 to my left (going by one that's beyond my lamp)")
}

test "what follows an answer that doesn't settle her question is dropped, so it can be retyped" {
  var call = game_at(pose(4, 4, :south))
  _ = tell(edit call, "turn left")
  expect tell(edit call, "3, then go 2").contains("That doesn't settle it.")
  expect call.walker.pose == pose(4, 4, :south)
  _ = tell(edit call, "1, then go 2")
  expect call.walker.pose == pose(6, 4, :east)
}

test "told to turn left, and answered with \"your right\", she turns to her right" {
  (answer, facing) = each(("to your right", Heading.west), ("my right", Heading.east))
  var call = game_at(pose(4, 4, :south))
  expect tell(edit call, "you're facing south, turn left").contains("on the plan: to my right")
  _ = tell(edit call, answer)
  expect call.walker.pose.facing == facing
}

test "\"your left\" says whose left the direction meant, wherever on her the spot lies" {
  (answer, x) = each(("your left", 4), ("my left", 2))
  var call = game_at(pose(6, 6, :south), [(3, 9, ladder)])
  _ = tell(edit call, "you are facing south, go left of the ladder")
  _ = tell(edit call, answer)
  expect call.walker.pose.spot == Spot { x, y: 9 }
}

test "an answer may say where the landmark is, and isn't taken for a walk to it" {
  answer = each(
    "the ladder on your left",
    "the ladder on the left, as you see it",
    "the ladder 3 paces ahead and 1 to your left",
    "the left one, as you see it",
  )
  var call = game_at(pose(6, 6, :north), [(5, 3, ladder), (9, 7, ladder)])
  expect tell(edit call, "call the ladder Jacob").contains("Which do you mean?")
  expect tell(edit call, answer) == "Imrie: Jacob it is: a ladder, 3 paces ahead and 1 to my left."
}

test "\"left, as you see it\" is an answer, and not a walk to the left" {
  var call = game_at(pose(4, 4, :south))
  _ = tell(edit call, "turn left")
  _ = tell(edit call, "left, as you see it")
  expect call.walker.pose == pose(4, 4, :east)
}

test "an answer that fits a landmark that every option goes by settles nothing" {
  var call = game_at(pose(6, 6, :north), [
    (5, 5, :pillar(:paint(:red, :cross))),
    (7, 5, red_ring),
    (5, 7, :pillar(:paint(:blue, :ring))),
  ])
  _ = tell(edit call, "go between the cross and the ring")
  expect tell(edit call, "the red one").contains("That doesn't settle it.")
}

test "whatever follows an answer that leaves her asking, the call goes on as if it hadn't" {
  answer = each("9", "the ladder", "yours", "outward")  // The last two settle half of it.
  rest = each("go 2", "turn round", "wait", "retrace", "the nearer one", "quit")
  var plain = game_at(pose(10, 5, :south))
  _ = tell(edit plain, "you are facing south, go to the second pillar on the left, then go 1")
  var wordy = copy plain

  expect not tell(edit plain, answer).contains("I'll leave")
  reply = tell(edit wordy, "{answer}, then {rest}")
  expect tell(edit wordy, "1") == tell(edit plain, "1")
  expect reply.contains("I'll leave the rest of that line.")
}

test "she asks about places to go even if all of them are blocked" {
  var call = game_at(pose(6, 6, :north), [(5, 5, ladder), (4, 5, :rubble), (5, 4, :rubble)])
  expect tell(edit call, "go behind the ladder as you see it")
    .starts_with("Imrie: Which do you mean?")
}

test "the player's \"your\" is her view, and \"my\" is the plan's" {
  expect order("turn to your left") == :direct(:turn(:owned(:hers, :left)), :hers)
  expect order("turn left, as I see it") == :direct(:turn(:bare(:left)), :plan)
}

expect parse("the second one, then look", is_asked: true) is [:answer(:option(2)), :aside(:look(_))]

test "\"one\" is still a pronoun when it counts nothing" {
  line = each("the left one", "left one", "the one on the left", "the one pillar on the left")
  expect parse(line, is_asked: true) is [:answer(:bearing(:bare(:left)))]
}

test "a direction with no verb is still a direction while she's asking" {
  line = each(
    "behind the ladder",
    "left of the ladder",
    "left to the wall",
    "next pillar",
    "left 1, as you see it",
  )
  expect parse(line, is_asked: true) == parse(line)
}
