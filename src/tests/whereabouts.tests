// Asking her where something is.
import random
import ../geometry { Heading, Pose, Spot, View }
import ../hearing { parse }
import ../orders { Order }
import ./helpers/drawing { pick }
import ./helpers/drawn_directions { briefed_call, draw_thing, draw_viewer, sentence }
import ./helpers/fixtures { cistern_7, cistern_7_after, game_at, ladder, pose, tell }
import ./helpers/parsing { order }
import ./helpers/refusals { no_compass, nothing_fits }
import ./models/desk { is_in_lamplight, rotated }
import ./models/directions { Direction, best_senses }

const red_cross = "There's a red cross, 1 pace ahead and 3 to my left."
const blue_cross = "There's a blue cross, 1 pace ahead and 1 to my left."
const blue_ring = "There's a blue ring, 1 pace behind me and 3 to my left."
const bare_pillar = "There's a bare pillar, 1 pace ahead and 1 to my right."

test "she says where each one is, in place of her report" {
  var call = cistern_7()
  asking = each("where is", "Where's", "where’s", "where are")
  expect tell(edit call, "{asking} the blue ring") == "Imrie: {blue_ring}"
  expect tell(edit call, "{asking} the cross?") == "Imrie: {red_cross} {blue_cross}"
  expect tell(edit call, "{asking} the wall") == "Imrie: There's the wall, 3 paces ahead."
  expect tell(edit call, "{asking} the stairs") == nothing_fits
  expect (call.walker.pose, call.walker.gauge) == (pose(2, 6, :west), 0)
}

test "she places a name, a counted pillar and \"it\", and can then go to it" {
  var call = cistern_7_after("call the blue cross Bertie. turn round")
  expect tell(edit call, "where is Bertie")
    == "Imrie: There's Bertie (a blue cross), 1 pace behind me and 1 to my right."
  for thing in ["the second pillar on your left", "it"] {
    expect tell(edit call, "where is {thing}")
      == "Imrie: There's a bare pillar, 3 paces ahead and 1 to my left."
  }

  expect tell(edit call, "where is the blue ring, then go to it").starts_with(
    "Imrie: There's a blue ring, 1 pace ahead and 3 to my right. I turned to my right and went 3 paces. I'm"
  )
  expect call.walker.gauge == 6
}

test "she tells of both lefts until she has a habit, which she doesn't mention or change" {
  var call = cistern_7_after("you are facing west")
  line = "where is the first pillar on the left"
  expect tell(edit call, line) == "Imrie: {blue_cross} {bare_pillar}"
  _ = tell(edit call, "yours")
  expect tell(edit call, line) == "Imrie: {blue_cross}"
  expect tell(edit call, "{line}, as I see it") == "Imrie: {blue_cross} {bare_pillar}"
  expect tell(edit call, line) == "Imrie: {blue_cross}"
}

test "she counts both ways until she has a habit of counting" {
  var call = game_at(pose(10, 9, :north))
  along = "There's a bare pillar, 4 paces ahead and 1 to my left."
  outward = "There's a bare pillar, 3 paces to my left."
  expect tell(edit call, "where is the second pillar on your left") == "Imrie: {along} {outward}"
  for line in ["face the second pillar on your left", "outward", "turn to your right"] {
    _ = tell(edit call, line)
  }

  expect tell(edit call, "where is the second pillar on your left") == "Imrie: {outward}"
}

test "in a corner, she gives the walls in the order of her report" {
  var call = game_at(pose(each(0, 2), each(0, 1, 2), each(Heading.all)))
  report = tell(edit call, "look").cut_text(" [Water").0.split_text(" - ").list()
  walls = report[1..].map(item => "There's {item}.")
  expect walls.size == 2 and tell(edit call, "where is the wall") == "Imrie: {walls.join(" ")}"
}

test "she keeps her question, and the line that waits on it" {
  var call = cistern_7_after("you are facing west. turn left, then go 2")
  asked = "Your left or mine? 1. as I see it: to my left 2. as you see it on the plan: ahead"
  expect tell(edit call, "where is the blue ring") == "Imrie: {blue_ring} {asked}"
  expect tell(edit call, "where is the ladder") == "{nothing_fits} {asked}"
  expect tell(edit call, "yours").starts_with(
    "Imrie: Understood: as I see it, from now on. I've turned to my left. I went 2 paces"
  )
  expect (call.walker.pose, call.walker.gauge) == (pose(2, 8, :south), 8)
}

test "she asks for her facing only if going there would do nothing else" {
  (before, thing, reply): (Text, Text, Text) = each(
    ("look", "the cross on my left", no_compass),
    ("yours", "the cross to the south", no_compass),
    ("mine", "the cross on the left", no_compass),
    ("look", "the ring on the left", "Imrie: {blue_ring}"),
    ("mine", "the ring on the right", nothing_fits),
    ("look", "the ninth pillar behind you on the left", nothing_fits),
  )
  var call = cistern_7_after(before)
  expect tell(edit call, "where is {thing}") == reply
  expect tell(edit call, "go to {thing}").ends_with(no_compass[7..]) == (reply == no_compass)
}

test "whatever she answers, she goes on with the line" {
  (thing, reply) = each(("the ladder", nothing_fits), ("the cross on my left", no_compass))
  var call = cistern_7()
  expect tell(edit call, "where is {thing}, then turn round")
    .starts_with("{reply} I've turned round. I'm where")
}

test "she doesn't place what's beyond her lamp, though it becomes \"it\"" {
  var call = game_at(pose(4, 10, :north), [(5, 11, ladder)])
  _ = tell(edit call, "call the ladder Jacob, go 6, where is the pillar")
  for thing in ["it", "the fourth pillar behind you on your left", "Jacob", "it"] {
    expect tell(edit call, "where is {thing}") == nothing_fits
  }

  _ = tell(edit call, "go to it")
  expect call.walker.pose.spot.squared_distance(pose(5, 11, :north).spot) == 1
}

test "\"it\" is nothing after several, or none" {
  var call = cistern_7_after("where is the blue ring")
  _ = tell(edit call, "where is {each("the cross", "the ladder", "Bob", "left of the ring")}")
  expect tell(edit call, "where is it") == nothing_fits
}

test "the other looks, and what isn't a landmark, still get her report" {
  line = each(
    "where are you",
    "where are we?",
    "do you see the blue ring?",
    "look at the cross",
    "where is",
    "where is Bob",
    "where's north",
    "where is the next crossing",
    "where is the second left",
    "where is the pillar behind the ring",
  )
  var call = cistern_7()
  report = tell(edit call, "look")
  expect tell(edit call, line) == report
}

// Where a spot comes in her reports, which run from ahead to behind and from left to right.
fn place_in_report(pose: Pose, spot: Spot) -> (Int, Int) {
  (-pose.spot.paces_along(pose.facing, spot), pose.spot.paces_along(rotated(pose.facing, 1), spot))
}

test "asked where something is, she tells of each best fit in sight, and changes only \"it\"" (
  seed: u32,
) {
  set_time_limit(120s)
  var rng = random.new(seed)
  for _ in 0..60 {
    (viewer, thing) = (draw_viewer(edit rng), draw_thing(edit rng))
    views: List<View?> = [none, none, :hers, :plan]
    (stated, habit) = (pick(edit rng, views), pick(edit rng, views))
    going = Direction.go(:beside, thing)
    senses = best_senses(viewer, going, stated, habit)
    lit = Set.of(senses.flat_map(sense => sense.anchors))
      .keys()
      .filter(spot => is_in_lamplight(viewer.pose.spot, spot))

    var (call, tracker) = briefed_call(viewer, habit)
    var (looked, sent) = (copy call, copy call)
    line = sentence(going, stated)
    reply = tracker.tell(edit call, line.replace("go to", "where is"))
    Log.line("from {viewer.pose}: {line} {reply}")
    expect (call.walker.pose, call.walker.gauge) == (viewer.pose, 0)

    sent_reply = tell(edit sent, line)
    if sent_reply.contains("I've no compass") {
      expect sent_reply.ends_with(reply.trim_prefix("Imrie: ")) and lit.is_empty()
      expect reply.starts_with("Imrie: I've no compass")
    } else if lit.is_empty() {
      expect reply == nothing_fits
    } else {
      expect reply.count(".") == lit.size and Set.of(tracker.announced) == Set.of(lit)
      if thing is not :described(_, :wall, _) {
        expect tracker.announced == lit.sorted_by(spot => place_in_report(viewer.pose, spot))
      }
    }

    // What follows shows both "it" and her habit.
    _ = tell(edit looked, line.replace("go to", "do you see"))
    expect tell(edit call, "go behind it. turn left")
      == tell(edit looked, "go behind it. turn left")
  }
}

test "\"where is\" takes any landmark that she can go to, commas and all" {
  thing = each(
    "it",
    "Old Rose",
    "the next pillar",
    "the second pillar on the left, as I see it",
    "the ladder, to your left",
    "the ladder, 3 paces ahead and 1 to your left",
  )
  :direct(:go(:near(:beside, landmark)), stated) =
    order("go to {thing}") else panic("not a landmark")
  expect parse("where is {thing}, then wait", is_asked: each(false, true))
    == [Order.aside(:look(:whereabouts(landmark, stated))), :wait]
}

test "a list of landmarks is one question, and sends her to none of them" {
  list = each(
    "the ladder and the ring",
    "the ladder and the red one",
    "the ladder and the left wall",
    "the ladder and the next pillar",
    "the ladder, Rose, and the second pillar on your left",
    "the ladder, 3 paces ahead, and the ring, 1 pace behind you",
  )
  expect parse("where are {list}, go 2") == [Order.aside(:look(:unclear)), order("go 2")]
}
