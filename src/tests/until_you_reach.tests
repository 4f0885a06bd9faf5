// "Until you reach" a landmark or the wall: how she hears it, and then where she goes.
import ../geometry { Heading }
import ../hearing { parse }
import ../orders { Direction }
import ./helpers/fixtures { cistern_7, cistern_7_after, game_at, ladder, pose, tell }
import ./helpers/parsing { direction, understood }
import ./models/desk { rotated, stepped }

test "\"until you reach\" is heard as \"to\", and as \"level with\" in case nothing fits" {
  way = each("", "keep going", "go left", "go back", "go up", "go down", "go straight", "go east")
  thing = each("the rubble", "a red ring on your left")
  :seek(landmark, otherwise) = direction(
    "{way} {each("until you reach", "until you get to", "until you hit")} {thing}"
  ) else panic("it has no second meaning")
  expect Direction.go(:near(:beside, landmark)) == direction("{way} to {thing}")
  expect otherwise == direction("{way} until you're level with {thing}")
}

test "\"until you reach\" is only \"to\" if she couldn't watch for what follows" {
  way = each("", "go", "go up", "go back", "go back,", "go all the way", "retrace", "turn", "go 3")
  thing = each("", "the end", "the start", "where you started", "the next crossing", "the pillar")
  is_asked = each(false, true)
  plain = if way == "go back," and thing == "the pillar" { "go back" } else { way }
  expect understood("{way} until you reach {thing}", is_asked)
    == understood("{plain} to {thing}", is_asked)
}

expect parse("until you reach the ladder", is_asked: true) is [:answer(:landmark(_, _))]

test "told to reach what she can't see, she walks until she's level with it" {
  var call = cistern_7_after("turn round")
  expect tell(edit call, "keep going until you reach the rubble")
    .starts_with("Imrie: I went 6 paces straight on. There's a heap of rubble, 1 pace to my left.")
  expect call.walker.gauge == 12
}

test "told to reach a wall that she can't see, she goes ahead to it" {
  var call = game_at(pose(10, 8, :north))
  _ = tell(edit call, "keep going{each("", ",")} until you reach the wall")
  expect (call.walker.pose, call.walker.gauge) == (pose(10, 0, :north), 24)
}

test "told to reach what she can see, she goes to it wherever it is" {
  var call = game_at(pose(10, 10, :north), [(13, 11, ladder), (11, 3, ladder)])
  var sent = copy call
  thing = each("the ladder", "the second ladder")
  expect tell(edit call, "keep going until you reach {thing}") == tell(edit sent, "go to {thing}")
}

test "a way before \"until you reach\" is the one that she walks" {
  var call = game_at(pose(10, 8, :south), [(17, 7, ladder)])
  expect tell(edit call, "go left{each("", ",")} until you reach the ladder")
    .contains("Your left or mine?")
  _ = tell(edit call, "your left")
  expect (call.walker.pose, call.walker.gauge) == (pose(17, 8, :east), 16)
}

test "a comma before \"until you reach\" doesn't make her walk twice" {
  var call = cistern_7_after("you are facing west")
  expect tell(edit call, "go east, until you reach the rubble").starts_with(
    "Imrie: I turned round and went 6 paces. There's a heap of rubble, 1 pace to my left. I'm"
  )
  expect call.walker.gauge == 12
}

test "sent straight on or up until she reaches the wall, she doesn't make for the nearest one" {
  var call = cistern_7()
  expect tell(edit call, "go up until you reach the wall").starts_with("Imrie: I've no compass")
  _ = tell(edit call, "you are facing west")
  expect tell(edit call, "go up until you reach the wall")
    .starts_with("Imrie: I turned to my right and went 6 paces. I'm")
  _ = tell(edit call, "turn to your right")
  expect tell(edit call, "go straight until you reach the wall").starts_with(
    "Imrie: I went 4 paces straight on. I can't go on: there's a heap of rubble ahead."
  )
  expect tell(edit call, "keep going until you reach the wall")
    == "Imrie: I can't go on: there's a heap of rubble ahead."
  expect (call.walker.pose, call.walker.gauge) == (pose(6, 0, :east), 30)
}

test "whatever walls she can see, a way takes her straight to the wall that way, at 3 cm a pace" {
  start = pose(each(2, 10, 20), each(2, 12), each(Heading.all))
  (way, heading) = each(
    ("go ahead", start.facing),
    ("go straight", start.facing),
    ("straight", start.facing),
    ("go straight on", start.facing),
    ("keep going", start.facing),
    ("keep going straight", start.facing),
    ("keep going down the aisle", start.facing),
    ("carry on", start.facing),
    ("carry on please", start.facing),
    ("keep going to your left", rotated(start.facing, 3)),
    ("go back", rotated(start.facing, 2)),
    ("go north", Heading.north),
    ("go up", Heading.north),
    ("go straight up", Heading.north),
    ("down", Heading.south),
    ("carry on down", Heading.south),
  )
  var call = game_at(start), end = start.spot
  while desk.on_plan(call.cistern, stepped(end, heading), 0) != :wall {
    end = stepped(end, heading)
  }

  _ = tell(edit call, "you are facing {start.facing.name}")
  until = each(" until you reach the wall", ", until you hit a wall", " until you get to the wall")

  // "Go straight up" is no direction by itself, so she has always refused it before a comma.
  if way == "go straight up" and until.starts_with(",") { return }

  // None of these may pass for an answer, though a way before a comma would be one.
  if not until.starts_with(",") { _ = tell(edit call, "face the pillar") }
  _ = tell(edit call, "{way}{until}")
  expect call.walker.pose == pose(end.x, end.y, heading)
  expect call.walker.gauge == 3 * start.spot.paces_along(heading, end)
}

test "with no way, a plain \"to\" or any other landmark, she still goes to what she can see" {
  (line, thing) = each(
    ("go until you reach", "the wall"),
    ("go straight to", "the wall"),
    ("go up to", "the wall"),
    ("go down to", "the wall"),
    ("keep going to", "the wall"),
    ("keep going until you reach", "the nearest wall"),
    ("go up until you reach", "the wall behind you"),
    ("keep going until you reach", "the wall, on your left"),
    ("go straight until you reach", "the red cross"),
  )
  var call =
    cistern_7_after(if thing.ends_with("left") { "turn to your right" } else { "turn round" })
  var sent = copy call
  expect tell(edit call, "{line} {thing}") == tell(edit sent, "go to {thing}")
  expect call.walker.gauge > 0
}

test "a way still counts before a wall that she's to turn at, whatever commas come between" {
  expect parse("at straight until you reach{each("", ",")} the wall, turn left")
    == parse("at the wall ahead, turn left")
}
