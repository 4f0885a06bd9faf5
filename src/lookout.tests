import ./cistern { Level }
import ./tests/helpers/fixtures { cistern_7_after, game_at, ladder, pose, tell }
import ./tests/helpers/refusals { cannot_steer, nothing_fits }

test "she stops level with a ladder, and then for one that she hasn't seen yet" {
  var call = cistern_7_after("you are facing west")
  expect tell(edit call, "go east, until you're level with a ladder").starts_with(
    "Imrie: I turned round and went 7 paces. There's a ladder, 3 paces to my right. I'm"
  )
  expect tell(edit call, "keep going until you see a ladder").starts_with(
    "Imrie: I went 6 paces straight on. There's a ladder, 4 paces ahead and 1 to my left. I'm"
  )
  expect (call.walker.pose, call.walker.gauge) == (pose(15, 6, :east), 26)
}

test "she watches just the side that she's told to" {
  var call = cistern_7_after("turn round")
  expect tell(edit call, "go ahead until you see a cross on your left").starts_with(
    "Imrie: I went 6 paces straight on. There's a red cross, 3 paces ahead and 3 to my left. I'm"
  )
  expect call.walker.gauge == 12
}

test "she announces each landmark that stopped her, and \"it\" is then none of them" {
  var call = cistern_7_after("turn round, go 4")
  expect tell(edit call, "go to your right until you see a ring").starts_with(
    "Imrie: I turned to my right and went 1 pace. There's a blue ring, 4 paces ahead and 1 to my left. There's a red ring, 4 paces ahead and 1 to my right. I'm"
  )
  expect tell(edit call, "call it Bob") == nothing_fits
}

test "\"it\" is the one landmark that stopped her" {
  var call = game_at(pose(4, 12, :north), [(3, 11, ladder), (5, 3, ladder)])
  expect tell(edit call, "go until you see a ladder, then call it Jacob")
    .contains("Jacob it is: a ladder, 4 paces ahead and 1 to my right.")
}

test "an obstacle stops an \"until\" like any walk, and \"it\" is then nothing" {
  var call = cistern_7_after("you are facing west, do you see the blue cross?")
  expect tell(edit call, "go north until you see a ladder, then turn round").starts_with(
    "Imrie: I turned to my right and went 6 paces. I can't go on: there's the wall ahead. I'll leave the rest of what you said. I'm"
  )
  expect call.walker.gauge == 12
  expect tell(edit call, "face it") == nothing_fits
}

test "she doesn't announce what she'd only have seen from the spot that's blocked" {
  obstacle = each(Tile.rubble, Tile.floor(Level.sunken))
  var call = game_at(pose(4, 12, :north), [(4, 7, obstacle), (5, 3, ladder)])
  reply = tell(edit call, "wait, wait, wait, wait, go until you see a ladder")
  expect reply.contains("I can't go on") and not reply.contains("ladder")
}

test "she announces a landmark before she scrambles from where it stopped her" {
  var call = game_at(pose(4, 10, :north), [(4, 7, :floor(:sunken)), (5, 3, ladder)])
  expect tell(edit call, "wait, wait, wait, wait, go until you see a ladder")
    .contains("There's a ladder, 4 paces ahead and 1 to my right. The water came over my waders")
}

test "she steers by a name at 1 cm a pace, unless that way could never bring it into sight" {
  var call = cistern_7_after("call the blue cross Bertie. turn round, go 6")
  expect tell(edit call, "go ahead until you see Bertie") == cannot_steer
  expect call.walker.gauge == 18
  expect tell(edit call, "go back until you see Bertie").starts_with(
    "Imrie: I turned round and went 3 paces. There's Bertie (a blue cross), 4 paces ahead and 1 to my left. I'm"
  )
  expect call.walker.gauge == 21
}

test "\"it\" costs 1 cm a pace if it has a name, and a description costs 2 even then" {
  (before, thing, gauge) = each(
    ("call the ladder Jacob", "it", 3),
    ("where is the ladder", "it", 6),
    ("call the rubble Barney, where is the ladder", "it", 6),
    ("call the ladder Jacob", "a ladder", 6),
  )
  var call = game_at(pose(4, 8, :north), [(5, 5, ladder), (5, 8, :rubble)])
  _ = tell(edit call, "{before}, go until you're level with {thing}")
  expect (call.walker.pose, call.walker.gauge) == (pose(4, 5, :north), gauge)
}

test "she goes back until she sees \"it\" at the rate for its name" {
  var call = cistern_7_after("call the blue cross Bertie. turn round, go 6")
  expect tell(edit call, "go back until you see it").starts_with(
    "Imrie: I turned round and went 3 paces. There's Bertie (a blue cross), 4 paces ahead and 1 to my left. I'm"
  )
  expect call.walker.gauge == 21
}

test "she refuses what's true already, and to be level with what lies in her path" {
  var call = game_at(pose(4, 8, :north), [(4, 5, :rubble)])
  _ = tell(edit call, "call the rubble Barney")
  line = "go until {each("you see", "you're level with")} {each("Barney", "it")}, then quit"
  expect tell(edit call, line) == "{cannot_steer} I'll leave the rest of what you said."
  expect (call.walker.pose, call.walker.gauge) == (pose(4, 8, :north), 0)
}

test "she can't watch for a name that nothing has, or an \"it\" that's nothing" {
  var call = game_at(pose(4, 8, :north))
  expect tell(edit call, "go until you see Bob") == "Imrie: We haven't called anything \"Bob\"."
  expect tell(edit call, "go until you see it") == nothing_fits
}

test "she asks whose left the way is, or the landmark's side" {
  (line, asked, mine) = each(
    (
      "go left until you see a ladder",
      "Your left or mine? 1. as I see it: to my left 2. as you see it on the plan: to my right",
      pose(7, 2, :west),
    ),
    (
      "go until you see a ladder on the right",
      "Your right or mine? 1. as I see it: ahead, watching to my right 2. as you see it on the plan: ahead, watching to my left",
      pose(10, 7, :south),
    ),
  )
  var call = game_at(pose(10, 2, :south), [(3, 3, ladder), (9, 9, ladder), (11, 11, ladder)])
  expect tell(edit call, "you are facing south, {line}").ends_with(asked)
  expect (call.walker.pose, call.walker.gauge) == (pose(10, 2, :south), 0)
  _ = tell(edit call, "mine")
  expect call.walker.pose == mine
}

test "she asks whose left leads to a name, unless neither could, and keeps to a habit" {
  var call = game_at(pose(10, 2, :south), [(13, 3, ladder)])
  _ = tell(edit call, "you are facing south, call the ladder Jacob")
  expect tell(edit call, "go left until you see Jacob") == cannot_steer
  expect tell(edit call, "go left until you're level with Jacob").contains("Your left or mine?")
  expect tell(edit call, "mine. go left until you're level with Jacob").contains("can't steer")
  expect tell(edit call, "go left until you're level with Jacob").contains("can't steer")
  expect call.walker.pose == pose(10, 2, :south)
}

test "she retraces across walks until it comes true, at 1 cm a pace" {
  var call = cistern_7_after("turn round, go 4. go to your right until you see a ring")
  expect tell(edit call, "retrace your steps until you see a blue cross").starts_with(
    "Imrie: I retraced 2 paces, and I'm facing the way I was then. There's a blue cross, 4 paces behind me and 1 to my right. I'm"
  )
  expect (call.walker.pose, call.walker.gauge) == (pose(5, 6, :east), 16)
  expect tell(edit call, "call it Bob").contains("Bob it is: a blue cross, 4 paces behind me")
}

test "if it comes true at her last footprint she goes on with the line, and otherwise says so" {
  (thing, account) = each(
    ("a ladder", "There's a ladder, 1 pace to my right. I've turned round."),
    ("a ring", "That's all of them. I'm where I was when I rang you. I'll leave the rest"),
  )
  var call = game_at(pose(4, 9, :north), [(5, 9, ladder)])
  expect tell(edit call, "go 3, retrace until you're level with {thing}, then turn round")
    .contains("I retraced 3 paces, and I'm facing the way I was then. {account}")
  expect tell(edit call, "retrace until you see {thing} on the left")
    .contains("There's nothing to retrace.")
}

test "water stops her retracing short of a landmark, and \"it\" is then nothing" {
  var call = game_at(pose(4, 11, :north), [(4, 8, :floor(:sunken)), (5, 11, ladder)])
  _ = tell(edit call, "call the ladder Jacob, go 9")
  reply = tell(edit call, "retrace until you're level with Jacob")
  expect reply.contains("Deep water now blocks") and not reply.contains("There's Jacob")
  expect tell(edit call, "face it") == nothing_fits
}

test "she won't retrace for a name that's in sight already, even if it would leave and come back" {
  var call = game_at(pose(4, 10, :north), [(5, 11, ladder)])
  _ = tell(edit call, "call the ladder Jacob, go 6, go back 6")
  expect tell(edit call, "retrace until you see Jacob") == cannot_steer
  expect call.walker.gauge == 36
}

test "retracing, her left turns with her, and she asks whose is meant if they end apart" {
  var call = game_at(pose(4, 4, :south), [(5, 5, ladder), (3, 7, ladder)])
  _ = tell(edit call, "you are facing south, go 4, go east 2")
  expect tell(edit call, "retrace until you're level with a ladder on the right").contains(
    "1. as I see it: retracing 3 paces (going by a ladder 3 paces behind me and 1 to my left) 2. as you see it on the plan: retracing 5 paces (going by"
  )
  expect tell(edit call, "yours").contains("There's a ladder, 1 pace to my right.")
  expect call.walker.pose == pose(4, 7, :south)
}

test "told to reach what she can't see, she walks until she's level with it" {
  var call = cistern_7_after("turn round")
  expect tell(edit call, "keep going until you reach the rubble")
    .starts_with("Imrie: I went 6 paces straight on. There's a heap of rubble, 1 pace to my left.")
  expect call.walker.gauge == 12
}

test "told to reach a wall that she can't see, she goes ahead to it" {
  var call = game_at(pose(10, 8, :north))
  _ = tell(edit call, "keep going{each("", ",")} until you reach the wall")
  expect (call.walker.pose, call.walker.gauge) == (pose(10, 0, :north), 24)
}

test "told to reach what she can see, she goes to it wherever it is" {
  var call = game_at(pose(10, 10, :north), [(13, 11, ladder), (11, 3, ladder)])
  var sent = copy call
  thing = each("the ladder", "the second ladder")
  expect tell(edit call, "keep going until you reach {thing}") == tell(edit sent, "go to {thing}")
}

test "a way before \"until you reach\" is the one that she walks" {
  var call = game_at(pose(10, 8, :south), [(17, 7, ladder)])
  expect tell(edit call, "go left{each("", ",")} until you reach the ladder")
    .contains("Your left or mine?")
  _ = tell(edit call, "your left")
  expect (call.walker.pose, call.walker.gauge) == (pose(17, 8, :east), 16)
}

test "a comma before \"until you reach\" doesn't make her walk twice" {
  var call = cistern_7_after("you are facing west")
  expect tell(edit call, "go east, until you reach the rubble").starts_with(
    "Imrie: I turned round and went 6 paces. There's a heap of rubble, 1 pace to my left. I'm"
  )
  expect call.walker.gauge == 12
}
