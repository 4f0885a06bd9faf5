// When a comma is only a pause between a way and its distance, and when it parts two directions.
import ../hearing { parse }
import ../orders { Order }
import ./helpers/fixtures { cistern_7_after, pose, tell }
import ./helpers/parsing { order, understood }

// With a comma or without, some of these make an idiom with a distance, as "back to the end" is.
const ways: List<Text> = [
  "go ahead",
  "go straight",
  "go up",
  "go back",
  "back",
  "go backward",
  "left",
  "east",
  "walk to the left",
  "go to my right",
  "go left, as you see it",
  "step back",
  "keep going",
  "retrace",
  "retrace your steps",
  "go back the way you came",
]

const distances: List<Text> = [
  "3",
  "one",
  "2 paces",
  "a step",
  "for two pillars",
  "past two pillars",
  "one crossing",
  "to the next crossing",
  "to the wall",
  "until you hit the wall",
  "until you reach the ladder",
  "until you get to the second pillar on your right",
  "until you reach the ring, 3 paces ahead and 1 to your left",
  "until you reach Rose",
  "all the way",
  "as far as you can",
  "to the end of the aisle",
  "all the way to the end",
  "2 paces, as I see it",
]

test "a comma between a way and its distance changes nothing" {
  (before, after) =
    each(("", ""), ("turn round, go 1, ", ", then look"), ("east, 2 and ", ", 2 paces"))
  for way in ways {
    for distance in distances {
      for (pause, plain) in [(", ", " "), (",", " "), (", please, ", " please ")] {
        line = "{before}{way}{pause}{distance}{after}"
        Log.line("{line}")  // A failure shows this.
        expect understood(line, is_asked: false)
          == understood("{before}{way}{plain}{distance}{after}", is_asked: false)
      }
    }
  }
}

test "any other two directions stay two" {
  (first, link, second) = each(
    ("go left", ",", "3 ahead"),
    ("go left", ",", "back 2"),
    ("go left", ",", "go 3"),
    ("go left", ",", "step 3"),
    ("go left", ",", "past the second pillar"),
    ("go left", ",", "to the ladder"),
    ("go left", ",", "go until you reach the ladder"),
    ("go left", " and", "until you reach the ladder"),
    ("go left 2", ",", "until you reach the ladder"),
    ("turn left", ",", "until you reach the ladder"),
    ("right", ",", "go 2"),
    ("turn left", ",", "3 paces"),
    ("you are facing west", ",", "3 paces"),
    ("go ahead", ", then", "3 paces"),
    ("go ahead", ".", "3 paces"),
    ("go ahead", " and", "3 paces"),
    ("go ahead", ", and", "3 paces"),
    ("go 2", ",", "3 paces"),
    ("take a step back", ",", "3 paces"),
    ("go left to the next crossing", ",", "3 paces"),
    ("go ahead to the wall", ",", "3 paces"),
    ("retrace your last step", ",", "3 paces"),
  )
  expect parse("{first}{link} {second}") == [order(first), order(second)]
}

test "while she's asking, a way before a comma is an answer if it can be one" {
  expect parse("{each("left", "your left", "west")}, 3 paces", is_asked: true)
    is [:answer(:bearing(_)), :direct(:march(:bare(:ahead), :paces(3)), _)]
  expect parse("left, until you reach the ladder", is_asked: true)
    is [:answer(:bearing(_)), :direct(:seek(_, _), _)]
  expect parse("go left, 3 paces", is_asked: true) == parse("go left 3 paces")
  expect parse("yours, left, 3", is_asked: true) == [Order.answer(:view(:hers)), order("left 3")]
}

test "a comma between a distance and a way with no verb changes nothing" {
  distance = each(
    "go 3 paces",
    "go 2",
    "go one",
    "2 paces",
    "step 3",
    "take a step",
    "walk past two pillars",
    "go to the next crossing",
    "go as far as you can",
  )
  way = each("to your left", "left", "north", "back", "straight on", "right, as I see it")
  (before, after) = each(("", ""), ("turn round, ", ", go 2"), ("go east, 2, ", ", 2 ahead"))
  (pause, is_asked) = (each(", ", ", please, "), each(false, true))
  expect parse("{before}{distance}{pause}{way}{after}", is_asked)
    == parse("{before}{distance} {way}{after}", is_asked)
  expect order("{distance}{pause}{way}") is :direct(:march(_, _), _)
}

test "a distance doesn't take a way that has a verb or a distance, or a second way" {
  (first, link, second) = each(
    ("go 3", ",", "go left"),
    ("go 3", ",", "step left"),
    ("go 3", ",", "turn left"),
    ("go 3", ",", "retrace"),
    ("go 3", ",", "left 2"),
    ("go 3", ",", "left, 2"),
    ("go 3", ",", "left, until you reach the ladder"),
    ("go until you reach the ladder", ",", "back"),
    ("go 3", ",", "to your left, please, to the wall"),
    ("go 3", ",", "left of the ladder"),
    ("go 3", " and", "left"),
    ("go 3", ", then", "left"),
    ("go ahead 3", ",", "left"),
    ("go ahead, 3", ",", "left"),
    ("go 3, left", ",", "right"),
    ("retrace 2", ",", "left"),
    ("go to the wall", ",", "back"),
  )
  expect parse("{first}{link} {second}") == [order(first), order(second)]
}

expect parse("2, left", is_asked: true) == [Order.answer(:option(2)), order("left")]

test "a comma before the distance doesn't make her walk twice" {
  var call = cistern_7_after("turn round")
  for (line, account) in [
    ("go ahead, 3 paces", "I went 3 paces straight on. I'm"),
    ("go back, 2 paces", "I turned round and went 2 paces. I'm"),
    ("retrace your steps, 1 pace", "I retraced 1 pace, and I'm facing the way I was then. I'm"),
  ] {
    expect tell(edit call, line).starts_with("Imrie: {account}")
  }

  expect (call.walker.pose, call.walker.gauge) == (pose(4, 6, :west), 16)
}

test "after a comma, a distance is a walk of its own only if it has a way of its own" {
  var call = cistern_7_after("you are facing west. yours")
  for (line, account) in [
    ("east, 2", "I turned round and went 2 paces. I'm"),
    ("go left, 3 ahead", "I turned to my left and went 2 paces. I went 3 paces straight on. I'm"),
    ("retrace your steps", "I retraced 3 paces"),
    ("go ahead, to the wall", "Imrie: I went 4 paces straight on. I'm"),
  ] {
    expect tell(edit call, line).contains(account)
  }

  expect (call.walker.pose, call.walker.gauge) == (pose(4, 0, :north), 36)
}
