import ./tests/helpers/parsing { direction, order, understood }

test "walking and turning" {
  expect direction("walk three paces to the left") == :march(:bare(:left), :paces(3))
  expect direction("step back") == :march(:bare(:behind), :paces(1))
  expect direction("right") == :march(:bare(:right), :crossings(1))
  expect direction("go straight on for 2 pillars") == :march(:bare(:ahead), :pillars(2))
  expect direction("go left past two columns") == :march(:bare(:left), :past_pillars(2))
  expect direction(each("go 2 crossings", "go past 2 crossings"))
    == :march(:bare(:ahead), :crossings(2))
  expect direction("keep going as far as you can") == :march(:bare(:ahead), :all_the_way)
  expect direction("turn round") == :turn(:bare(:behind))
}

test "retracing" {
  expect order(each("Retrace your steps.", "go back")) == :retrace(:last_walk)
  expect order("retrace your last four steps") == :retrace(:paces(4))
  expect order(each("retrace all your steps", "go all the way back")) == :retrace(:all_the_way)
}

expect parse("turn left, go 2 and then look") is [:direct(_, _), :direct(_, _), :look(_)]
expect parse("go 2 then don't go left") fails :muddled(["Don't"])
expect parse("go left right") fails :muddled([])

test "the player's \"your\" is her view, and \"my\" is the plan's" {
  expect order("turn to your left") == :direct(:turn(:owned(:hers, :left)), :hers)
  expect order("turn left, as I see it") == :direct(:turn(:bare(:left)), :plan)
}

expect parse("the second one, then look", is_asked: true) is [:answer(:option(2)), :look(_)]
expect parse(each("2", "to", "along")) fails :muddled([])

test "other ways to say the same thing" {
  (loose, plain) = each(
    ("go to the pillar with the blue cross on it", "go to the blue cross"),
    ("go to the other side of the ladder", "go behind the ladder"),
    ("go to the left one", "go to the pillar to the left of you"),
    ("walk forward until you reach the wall", "go ahead to the wall"),
    ("go to the end of the aisle", "go as far as you can"),
    ("go back to where you started", "retrace all your steps exactly"),
    ("Can you see a ladder?", "look for a ladder"),
    ("What can you see?", "look"),
  )
  expect order(loose) == order(plain)
}

test "a count is a walk, however it's put and whether or not she has asked something" {
  (way, bearing) = each(
    ("", Bearing.bare(:ahead)),
    ("ahead", Bearing.bare(:ahead)),
    ("along", Bearing.bare(:ahead)),
    ("back", Bearing.bare(:behind)),
    ("left", Bearing.bare(:left)),
    ("to the left", Bearing.bare(:left)),
    ("to the right", Bearing.bare(:right)),
    ("to your right", Bearing.owned(:hers, :right)),
    ("north", Bearing.compass(:north)),
  )
  (number, count) = each(("1", 1), ("one", 1), ("two", 2))
  (amount, distance) = each(
    ("{count}", Distance.paces(count)),
    ("{number} pace", Distance.paces(count)),
    ("{number} steps", Distance.paces(count)),
    ("{number} crossing", Distance.crossings(count)),
    ("{number} pillar", Distance.pillars(count)),
    ("{number} pillars", Distance.pillars(count)),
    ("{number} column", Distance.pillars(count)),
    ("past {number} pillar", Distance.past_pillars(count)),
    ("past {number} pillars", Distance.past_pillars(count)),
    ("past {number} column", Distance.past_pillars(count)),
  )
  line = "{each("", "go")} {each("{way} {amount}", "{amount} {way}")}"
  if line.trim() == "{count}" { return }  // A number alone picks an option.

  heard = parse(line, is_asked: each(false, true))
  expect heard is [:direct(said, _)] and said == :march(bearing, distance)
}

test "\"one\" is still a pronoun when it counts nothing" {
  line = each("the left one", "left one", "the one on the left", "the one pillar on the left")
  expect parse(line, is_asked: true) is [:answer(:bearing(:bare(:left)))]
}

test "a direction with no verb is still a direction while she's asking" {
  line = each(
    "behind the ladder",
    "left of the ladder",
    "left to the wall",
    "next pillar",
    "left 1, as you see it",
  )
  expect parse(line, is_asked: true) == parse(line)
}

test "one pace is retraced if the word is singular, however it's put" {
  (verb, unit) = (each("retrace", "undo", "backtrack"), each("step", "pace"))
  expect order("{verb} {each("a", "one", "1", "your last", "your last one")} {unit}")
    == :retrace(:paces(1))
  expect order("{verb} your last {unit}s") == :retrace(:last_walk)
}

test "\"to\" with no way or place after it is refused, whatever walk comes before it" {
  walk = each("go", "stand", "left", "go ahead 3", "take two paces", "go one", "step one")
  to = each("to", "toward", "until", "beside", "by", "near", "next to", "up to")
  nowhere = each("", "the", "her", "you", "my side", "the aisle", "the steps")
  expect parse("{walk} {to} {nowhere}") fails :muddled(_)
}

test "a word of agreement changes nothing" {
  (word, line) =
    (each("ok", "okay", "yes", "good", "all right"), each("go 2", "turn left", "2 to your right"))
  expect parse("{word}{each(",", ".")} {line}") == parse(line)
}

test "the start is where she rang, and the end is straight on, whatever the verb" {
  verb = each(
    "go",
    "walk",
    "head",
    "get",
    "go back",
    "walk back",
    "back",
    "go all the way",
    "go all the way back",
  )
  expect order("{verb} to {each("the start", "where you started")}") == :retrace(:all_the_way)
  expect direction("{verb} to the end{each("", " of the aisle")}")
    == :march(:bare(if verb.ends_with("back") { :behind } else { :ahead }), :all_the_way)
}

expect order(each("return to the start", "retrace your steps to the start"))
  == :retrace(:all_the_way)

expect parse("go {each("left", "north", "3")} to the start") fails :muddled(_)

test "wherever it comes, \"a step\" or \"a pace\" means what \"one step\" does" {
  before = each("", "take", "go left", "to the right", "retrace", "go to the ladder", "go 2, then")
  after = each("", "back", "to your left", "toward the ring", "to Rose", "behind it", "to the wall")
  (amount, is_asked) = (each("a step", "a pace", "A Step"), each(false, true))
  expect understood("{before} {amount} {after}", is_asked)
    == understood("{before} one step {after}", is_asked)
}

// With a comma or without, some of these make an idiom with a distance, as "back to the end" is.
const ways: List<Text> = [
  "go ahead",
  "go straight",
  "go up",
  "go back",
  "back",
  "go backward",
  "left",
  "east",
  "walk to the left",
  "go to my right",
  "go left, as you see it",
  "step back",
  "keep going",
  "retrace",
  "retrace your steps",
  "go back the way you came",
]

const distances: List<Text> = [
  "3",
  "one",
  "2 paces",
  "a step",
  "for two pillars",
  "past two pillars",
  "one crossing",
  "to the next crossing",
  "to the wall",
  "until you hit the wall",
  "until you reach the ladder",
  "until you get to the second pillar on your right",
  "until you reach the ring, 3 paces ahead and 1 to your left",
  "until you reach Rose",
  "all the way",
  "as far as you can",
  "to the end of the aisle",
  "all the way to the end",
  "2 paces, as I see it",
]

test "a comma between a way and its distance changes nothing" {
  (before, after) =
    each(("", ""), ("turn round, go 1, ", ", then look"), ("east, 2 and ", ", 2 paces"))
  for way in ways {
    for distance in distances {
      for (pause, plain) in [(", ", " "), (",", " "), (", please, ", " please ")] {
        line = "{before}{way}{pause}{distance}{after}"
        Log.line("{line}")  // A failure shows this.
        expect understood(line, is_asked: false)
          == understood("{before}{way}{plain}{distance}{after}", is_asked: false)
      }
    }
  }
}

test "a retrace can be told its distance after \"your steps\"" {
  (distance, count) = each(("2 paces", 2), ("2", 2), ("one", 1), ("a step", 1))
  expect order("retrace your steps{each(",", "")} {distance}") == :retrace(:paces(count))
}

test "any other two directions stay two" {
  (first, link, second) = each(
    ("go left", ",", "3 ahead"),
    ("go left", ",", "back 2"),
    ("go left", ",", "go 3"),
    ("go left", ",", "step 3"),
    ("go left", ",", "past the second pillar"),
    ("go left", ",", "to the ladder"),
    ("go left", ",", "go until you reach the ladder"),
    ("go left", " and", "until you reach the ladder"),
    ("go left 2", ",", "until you reach the ladder"),
    ("turn left", ",", "until you reach the ladder"),
    ("right", ",", "go 2"),
    ("turn left", ",", "3 paces"),
    ("you are facing west", ",", "3 paces"),
    ("go ahead", ", then", "3 paces"),
    ("go ahead", ".", "3 paces"),
    ("go ahead", " and", "3 paces"),
    ("go ahead", ", and", "3 paces"),
    ("go 2", ",", "3 paces"),
    ("take a step back", ",", "3 paces"),
    ("go left to the next crossing", ",", "3 paces"),
    ("go ahead to the wall", ",", "3 paces"),
    ("retrace your last step", ",", "3 paces"),
  )
  expect parse("{first}{link} {second}") == [order(first), order(second)]
}

test "while she's asking, a way before a comma is an answer if it can be one" {
  expect parse("{each("left", "your left", "west")}, 3 paces", is_asked: true)
    is [:answer(:bearing(_)), :direct(:march(:bare(:ahead), :paces(3)), _)]
  expect parse("left, until you reach the ladder", is_asked: true)
    is [:answer(:bearing(_)), :direct(:seek(_, _), _)]
  expect parse("go left, 3 paces", is_asked: true) == parse("go left 3 paces")
  expect parse("yours, left, 3", is_asked: true) == [Order.answer(:view(:hers)), order("left 3")]
}

test "a comma between a distance and a way with no verb changes nothing" {
  distance = each(
    "go 3 paces",
    "go 2",
    "go one",
    "2 paces",
    "step 3",
    "take a step",
    "walk past two pillars",
    "go to the next crossing",
    "go as far as you can",
  )
  way = each("to your left", "left", "north", "back", "straight on", "right, as I see it")
  (before, after) = each(("", ""), ("turn round, ", ", go 2"), ("go east, 2, ", ", 2 ahead"))
  (pause, is_asked) = (each(", ", ", please, "), each(false, true))
  expect parse("{before}{distance}{pause}{way}{after}", is_asked)
    == parse("{before}{distance} {way}{after}", is_asked)
  expect order("{distance}{pause}{way}") is :direct(:march(_, _), _)
}

test "a distance doesn't take a way that has a verb or a distance, or a second way" {
  (first, link, second) = each(
    ("go 3", ",", "go left"),
    ("go 3", ",", "step left"),
    ("go 3", ",", "turn left"),
    ("go 3", ",", "retrace"),
    ("go 3", ",", "left 2"),
    ("go 3", ",", "left, 2"),
    ("go 3", ",", "left, until you reach the ladder"),
    ("go until you reach the ladder", ",", "back"),
    ("go 3", ",", "to your left, please, to the wall"),
    ("go 3", ",", "left of the ladder"),
    ("go 3", " and", "left"),
    ("go 3", ", then", "left"),
    ("go ahead 3", ",", "left"),
    ("go ahead, 3", ",", "left"),
    ("go 3, left", ",", "right"),
    ("retrace 2", ",", "left"),
    ("go to the wall", ",", "back"),
  )
  expect parse("{first}{link} {second}") == [order(first), order(second)]
}

expect parse("2, left", is_asked: true) == [Order.answer(:option(2)), order("left")]
expect direction("name the ladder as {each("Level", "Seeing")}") is :call(_, _)

test "she can turn before, at or after any landmark that she can go to" {
  (way, bearing) = each(
    ("turn left", Bearing.bare(:left)),
    ("turn to your right", Bearing.owned(:hers, :right)),
    ("turn north", Bearing.compass(:north)),
    ("turn round", Bearing.bare(:behind)),
  )
  thing = each(
    "it",
    "Old Rose",
    "the next pillar",
    "the second pillar on the left",
    "the ladder, 3 paces ahead and 1 to your left",
  )
  :go(:near(:beside, landmark)) = direction("go to {thing}") else panic("not a landmark")
  timing = each(Timing.all)
  expect direction("{way} {timing.name} {thing}") == :turn_by(bearing, timing, landmark)
}

expect order("{each("go left", "take a left", "left")} at Rose") == order("turn left at Rose")

test "a turn by a landmark needs just a way and a landmark" {
  line = each(
    "turn left at",
    "turn at the ladder",
    "go at the ladder",
    "at the ladder",
    "go left 2 at the ladder",
    "face the ring after the ladder",
    "turn left before after the ladder",
    "turn left at the ladder until you see a ring",
  )
  expect parse(line) fails :muddled([])
}

test "the landmark that she's to turn at may come first" {
  thing = each("it", "Old Rose", "the wall", "the ladder, 3 paces ahead and 1 to your left")
  (turn, is_asked) = (each("turn right", "go north"), each(false, true))
  (before, after) = each(("", ""), ("go 2, ", ", then look"), ("turn round and ", ", go 2"))
  expect parse("{before}at {thing}{each(",", "")} {turn}{after}", is_asked)
    == parse("{before}{turn} at {thing}{after}", is_asked)
}

expect parse("at the ladder, turn left, 3 paces") == parse("turn left at the ladder, then 3 paces")
expect parse("go 2, after that, turn left") fails :muddled([])

test "a turn at the wall is two directions, and a \"my\" belongs to the turn" {
  (way, after) = (each("left", "to my left", "south", "round"), each("", ", 3 paces", ", left 2"))
  expect parse("{each("turn", "go")} {way} at the wall{after}")
    == [Order.get_to_the_wall] + parse("turn {way}{after}")
}

test "\"where is\" takes any landmark that she can go to, commas and all" {
  thing = each(
    "it",
    "Old Rose",
    "the next pillar",
    "the second pillar on the left, as I see it",
    "the ladder, to your left",
    "the ladder, 3 paces ahead and 1 to your left",
  )
  :direct(:go(:near(:beside, landmark)), stated) =
    order("go to {thing}") else panic("not a landmark")
  expect parse("where is {thing}, then wait", is_asked: each(false, true))
    == [Order.look(:whereabouts(landmark, stated)), :wait]
}

test "a list of landmarks is one question, and sends her to none of them" {
  list = each(
    "the ladder and the ring",
    "the ladder and the red one",
    "the ladder and the left wall",
    "the ladder and the next pillar",
    "the ladder, Rose, and the second pillar on your left",
    "the ladder, 3 paces ahead, and the ring, 1 pace behind you",
  )
  expect parse("where are {list}, go 2") == [Order.look(:unclear), order("go 2")]
}

test "a direction after a \"where is\" is one only if it has a verb or follows \"then\"" {
  (thing, link) = (each("the ladder", "Rose", "north"), each(",", " and", ", and", "?"))
  next = each("left 2", "left, 2", "to the ring", "behind it", "back")
  question = order("where is {thing}")
  expect parse("where is {thing}{link} {next}") == [question]
  expect parse("where is {thing}{link} then {next}") == [question, order(next)]
  for with_a_verb in ["go 3", "go to the ring", "go {next}"] {
    expect parse("where is {thing}{link} {with_a_verb}") == [question, order(with_a_verb)]
  }
}

test "one that could be read as a landmark is left over too, and doesn't make a list" {
  next = each("2 pillars ahead", "left to the wall", "left to the ring")
  expect parse("where is Rose, {next}") == [order("where is Rose")]
  expect parse("where is Rose, then {next}") == [order("where is Rose"), order(next)]
}
