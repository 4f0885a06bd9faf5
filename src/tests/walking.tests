// Walking a given way or distance: how she hears it, and then what she does.
import ../hearing { parse }
import ../orders { Distance }
import ../words { Bearing }
import ./helpers/fixtures { cistern_7, game_at, ladder, pose, tell }
import ./helpers/parsing { direction, understood }
import ./helpers/refusals { no_direction }

test "walking and turning" {
  expect direction("walk three paces to the left") == :march(:bare(:left), :paces(3))
  expect direction("step back") == :march(:bare(:behind), :paces(1))
  expect direction("right") == :march(:bare(:right), :crossings(1))
  expect direction("go straight on for 2 pillars") == :march(:bare(:ahead), :pillars(2))
  expect direction("go left past two columns") == :march(:bare(:left), :past_pillars(2))
  expect direction(each("go 2 crossings", "go past 2 crossings"))
    == :march(:bare(:ahead), :crossings(2))
  expect direction("keep going as far as you can") == :march(:bare(:ahead), :all_the_way)
  expect direction("turn round") == :turn(:bare(:behind))
}

expect parse("go left right") fails :muddled([])
expect parse(each("2", "to", "along")) fails :muddled([])

test "a count is a walk, however it's put and whether or not she has asked something" {
  (way, bearing) = each(
    ("", Bearing.bare(:ahead)),
    ("ahead", Bearing.bare(:ahead)),
    ("along", Bearing.bare(:ahead)),
    ("back", Bearing.bare(:behind)),
    ("left", Bearing.bare(:left)),
    ("to the left", Bearing.bare(:left)),
    ("to the right", Bearing.bare(:right)),
    ("to your right", Bearing.owned(:hers, :right)),
    ("north", Bearing.compass(:north)),
  )
  (number, count) = each(("1", 1), ("one", 1), ("two", 2))
  (amount, distance) = each(
    ("{count}", Distance.paces(count)),
    ("{number} pace", Distance.paces(count)),
    ("{number} steps", Distance.paces(count)),
    ("{number} crossing", Distance.crossings(count)),
    ("{number} pillar", Distance.pillars(count)),
    ("{number} pillars", Distance.pillars(count)),
    ("{number} column", Distance.pillars(count)),
    ("past {number} pillar", Distance.past_pillars(count)),
    ("past {number} pillars", Distance.past_pillars(count)),
    ("past {number} column", Distance.past_pillars(count)),
  )
  line = "{each("", "go")} {each("{way} {amount}", "{amount} {way}")}"
  if line.trim() == "{count}" { return }  // A number alone picks an option.

  heard = parse(line, is_asked: each(false, true))
  expect heard is [:direct(said, _)] and said == :march(bearing, distance)
}

test "\"to\" with no way or place after it is refused, whatever walk comes before it" {
  walk = each("go", "stand", "left", "go ahead 3", "take two paces", "go one", "step one")
  to = each("to", "toward", "until", "beside", "by", "near", "next to", "up to")
  nowhere = each("", "the", "her", "you", "my side", "the aisle", "the steps")
  expect parse("{walk} {to} {nowhere}") fails :muddled(_)
}

test "wherever it comes, \"a step\" or \"a pace\" means what \"one step\" does" {
  before = each("", "take", "go left", "to the right", "retrace", "go to the ladder", "go 2, then")
  after = each("", "back", "to your left", "toward the ring", "to Rose", "behind it", "to the wall")
  (amount, is_asked) = (each("a step", "a pace", "A Step"), each(false, true))
  expect understood("{before} {amount} {after}", is_asked)
    == understood("{before} one step {after}", is_asked)
}

test "she places an obstacle by how she's facing once it has stopped her" {
  (x, account) = each(
    (7, "I turned to my right and went 2 paces. I can't go on: there's a heap of rubble ahead."),
    (5, "I can't go on: there's a heap of rubble to my right."),
  )
  var call = game_at(pose(4, 4, :north), [(x, 4, :rubble)])
  expect tell(edit call, "go 5 to your right").starts_with("Imrie: {account}")
}

test "one pace is one pace, and not a pillar or an answer" {
  (before, line) = each(("look", "go to the right one pace"), ("go to the ladder", "right 1"))
  var call = game_at(pose(4, 4, :north), [(3, 1, ladder), (7, 7, ladder)])
  _ = tell(edit call, "yours, {before}")
  expect tell(edit call, line).contains("I turned to my right and went 1 pace.")
}

test "a line that gives no way and no place doesn't set her walking" {
  line = each("go to her", "stand by", "go to the steps", "take the steps", "all right")
  var call = game_at(pose(4, 8, :north))
  _ = tell(edit call, "yours, {line}")
  expect call.walker.track.size == 1
}

test "a step toward a landmark is refused, though \"step\" as a verb goes all the way" {
  var call = cistern_7()
  expect tell(edit call, "take a step toward the blue ring") == no_direction
  expect tell(edit call, "take a step back").starts_with("Imrie: I turned round and went 1 pace.")
  expect tell(edit call, "step toward the blue ring")
    .starts_with("Imrie: I went 1 pace straight on, then turned to my right and went 3 paces.")
  expect (call.walker.pose, call.walker.gauge) == (pose(4, 9, :south), 11)
}

test "\"right\" alone is a way, and not agreement" {
  var call = game_at(pose(4, 8, :north))
  _ = tell(edit call, "yours. Right, go 1")
  expect call.walker.pose == pose(7, 8, :east)
}
