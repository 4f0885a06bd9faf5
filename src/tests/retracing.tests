// Retracing her steps. Retracing until something is in until.tests.
import ../hearing { parse }
import ./helpers/fixtures { game_at, pose, tell }
import ./helpers/parsing { direction, order }

test "retracing" {
  expect order(each("Retrace your steps.", "go back")) == :retrace(:last_walk)
  expect order("retrace your last four steps") == :retrace(:paces(4))
  expect order(each("retrace all your steps", "go all the way back")) == :retrace(:all_the_way)
}

test "one pace is retraced if the word is singular, however it's put" {
  (verb, unit) = (each("retrace", "undo", "backtrack"), each("step", "pace"))
  expect order("{verb} {each("a", "one", "1", "your last", "your last one")} {unit}")
    == :retrace(:paces(1))
  expect order("{verb} your last {unit}s") == :retrace(:last_walk)
}

test "the start is where she rang, and the end is straight on, whatever the verb" {
  verb = each(
    "go",
    "walk",
    "head",
    "get",
    "go back",
    "walk back",
    "back",
    "go all the way",
    "go all the way back",
  )
  expect order("{verb} to {each("the start", "where you started")}") == :retrace(:all_the_way)
  expect direction("{verb} to the end{each("", " of the aisle")}")
    == :march(:bare(if verb.ends_with("back") { :behind } else { :ahead }), :all_the_way)
}

expect order(each("return to the start", "retrace your steps to the start"))
  == :retrace(:all_the_way)

expect parse("go {each("left", "north", "3")} to the start") fails :muddled(_)

test "a retrace can be told its distance after \"your steps\"" {
  (distance, count) = each(("2 paces", 2), ("2", 2), ("one", 1), ("a step", 1))
  expect order("retrace your steps{each(",", "")} {distance}") == :retrace(:paces(count))
}

test "she retraces a walk, some paces, or everything" {
  (line, expected) = each(
    ("retrace your steps", pose(4, 2, :north)),
    ("go back then go back", pose(4, 4, :north)),
    ("retrace 1 step", pose(6, 2, :east)),
    ("retrace 99 steps", pose(4, 4, :north)),
    ("retrace all your steps", pose(4, 4, :north)),
  )
  var call = game_at(pose(4, 4, :north))
  _ = tell(edit call, "go 2, go 3 to your right, turn round")
  _ = tell(edit call, line)
  expect call.walker.pose == expected
}

test "she says so when water blocks the way that she came" {
  var call = game_at(pose(4, 10, :north), [(4, 8, :floor(:sunken))])
  _ = tell(edit call, "go 8")
  expect tell(edit call, "retrace").contains(
    "I retraced 5 paces, and I'm facing the way I was then. Deep water now blocks the way I came, 1 pace behind me."
  )
  expect call.walker.pose == pose(4, 7, :north)
}

test "a scramble is a walk of its own, so it's all that \"retrace\" then asks of her" {
  var call = game_at(pose(4, 8, :north), [(4, 5, :floor(:sunken))])
  expect tell(edit call, "go 3, wait, wait, wait, wait").contains("over my waders")
  expect (call.walker.trail.size, call.walker.last_walk_length()) == (4, 1)
  expect tell(edit call, "retrace")
    == "Imrie: Deep water now blocks the way I came, 1 pace behind me."
}

test "told to retrace one step, she takes back one pace and not the whole walk" {
  var call = game_at(pose(4, 8, :north))
  _ = tell(edit call, "go 4, {each("retrace your last step", "retrace a step")}")
  expect call.walker.pose == pose(4, 5, :north)
}

test "sent to where she started, she goes there" {
  var call = game_at(pose(4, 8, :north))
  _ = tell(edit call, "go 2, {each("go to where you started", "go to the start")}")
  expect call.walker.pose == pose(4, 8, :north)
}

test "sent back to the end of the aisle, she walks there, and doesn't retrace" {
  var call = game_at(pose(4, 8, :north))
  _ = tell(edit call, "go 2, go 2 to your right, go back to the end of the aisle")
  expect call.walker.pose == pose(0, 6, :west)
}

test "\"back\" as far as she can retraces everything, and \"backward\" is a straight walk" {
  (way, end) = each(("back", pose(4, 8, :north)), ("backward", pose(0, 6, :west)))
  var call = game_at(pose(4, 8, :north))
  _ = tell(edit call, "go 2, go 2 to your right, go {way}{each("", ",")} as far as you can")
  expect call.walker.pose == end
}
