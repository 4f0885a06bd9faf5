// Walking or retracing "until you see" a landmark or "until you're level with" it. How she hears it
// comes first, then examples of what she does, and last drawn directions against a plain model.
import random { Rng }
import ../cistern { Level, Tile, all_spots }
import ../game { Game }
import ../geometry { Heading, Pose, Spot }
import ../hearing { parse }
import ../layout { Layout }
import ../orders { Cue }
import ../speech
import ../words { Bearing, Sign }
import ./helpers/drawing { pick }
import ./helpers/fixtures { cistern_7_after, game_at, ladder, pose, tell }
import ./helpers/parsing { direction, order }
import ./helpers/refusals { cannot_steer, nothing_fits }
import ./models/desk { rotated, stepped }
import ./models/steering { Thing, Until, sides }
import ./models/tracker { Tracker }

test "an \"until\" is a distance, for any way and with or without a comma" {
  (way, bearing) = each(
    ("", Bearing.bare(:ahead)),
    ("keep going", Bearing.bare(:ahead)),
    ("go back", Bearing.bare(:behind)),
    ("step back", Bearing.bare(:behind)),
    ("left", Bearing.bare(:left)),
    ("walk to your right", Bearing.owned(:hers, :right)),
    ("go up", Bearing.compass(:north)),
  )
  (until, sign) = each(
    ("until you see", Sign.in_sight),
    ("until you can see", Sign.in_sight),
    ("until you're level with", Sign.level),
    ("until you are level with", Sign.level),
  )
  thing = each("a red ring", "a mark", "the stairs", "a heap of rubble on the left", "Rose", "it")
  :face(landmark) = direction("face {thing}") else panic("not a landmark")
  expect direction("{way}{each("", ",")} {until} {thing}")
    == :steer(bearing, Cue { sign, landmark })
}

test "after an \"until\" and a comma, a bare way is the walk's, and \"to your left\" the landmark's" {
  (loose, plain) = each(
    ("go until you see a ladder, on your left", "go ahead until you see a ladder on your left"),
    ("go until you see a ladder, to your left", "go ahead until you see a ladder on your left"),
    ("go until you see a ladder, north", "go north until you see a ladder"),
    ("go until you see a ladder, left", "go left until you see a ladder"),
    ("go until you see Rose, back", "go back until you see Rose"),
  )
  expect order(loose) == order(plain)
}

test "she won't watch for what she couldn't pick out as she goes, or take two distances" {
  line = each(
    "go until you see",
    "go until you see a pillar",
    "go until you see a bare pillar",
    "go until you see the wall",
    "go until you see the second ladder",
    "go until you see a ladder behind you",
    "go until you see a ladder to the north",
    "go until you see a ladder 2 paces to your left",
    "go until you see a ladder until you see a ring",
    "go 3 until you see a ladder",
    "go left right until you see a ladder",
    "turn left until you see a ladder",
  )
  expect parse(line) fails :muddled([])
}

expect parse("go until you see Rose on your left") fails :muddled(["Rose"])

test "a retrace takes an \"until\" as its distance" {
  way = each("retrace", "retrace your steps", "go back the way you came")
  expect direction("{way}{each("", ",")} until you're level with it")
    == :retrace_until(Cue { sign: :level, landmark: :last_mentioned })
}

expect parse("retrace {each("2 paces", "all", "left")} until you see it") fails :muddled([])

test "she stops level with a ladder, and then for one that she hasn't seen yet" {
  var call = cistern_7_after("you are facing west")
  expect tell(edit call, "go east, until you're level with a ladder").starts_with(
    "Imrie: I turned round and went 7 paces. There's a ladder, 3 paces to my right. I'm"
  )
  expect tell(edit call, "keep going until you see a ladder").starts_with(
    "Imrie: I went 6 paces straight on. There's a ladder, 4 paces ahead and 1 to my left. I'm"
  )
  expect (call.walker.pose, call.walker.gauge) == (pose(15, 6, :east), 26)
}

test "she watches just the side that she's told to" {
  var call = cistern_7_after("turn round")
  expect tell(edit call, "go ahead until you see a cross on your left").starts_with(
    "Imrie: I went 6 paces straight on. There's a red cross, 3 paces ahead and 3 to my left. I'm"
  )
  expect call.walker.gauge == 12
}

test "she announces each landmark that stopped her, and \"it\" is then none of them" {
  var call = cistern_7_after("turn round, go 4")
  expect tell(edit call, "go to your right until you see a ring").starts_with(
    "Imrie: I turned to my right and went 1 pace. There's a blue ring, 4 paces ahead and 1 to my left. There's a red ring, 4 paces ahead and 1 to my right. I'm"
  )
  expect tell(edit call, "call it Bob") == nothing_fits
}

test "\"it\" is the one landmark that stopped her" {
  var call = game_at(pose(4, 12, :north), [(3, 11, ladder), (5, 3, ladder)])
  expect tell(edit call, "go until you see a ladder, then call it Jacob")
    .contains("Jacob it is: a ladder, 4 paces ahead and 1 to my right.")
}

test "an obstacle stops an \"until\" like any walk, and \"it\" is then nothing" {
  var call = cistern_7_after("you are facing west, do you see the blue cross?")
  expect tell(edit call, "go north until you see a ladder, then turn round").starts_with(
    "Imrie: I turned to my right and went 6 paces. I can't go on: there's the wall ahead. I'll leave the rest of what you said. I'm"
  )
  expect call.walker.gauge == 12
  expect tell(edit call, "face it") == nothing_fits
}

test "she doesn't announce what she'd only have seen from the spot that's blocked" {
  obstacle = each(Tile.rubble, Tile.floor(Level.sunken))
  var call = game_at(pose(4, 12, :north), [(4, 7, obstacle), (5, 3, ladder)])
  reply = tell(edit call, "wait, wait, wait, wait, go until you see a ladder")
  expect reply.contains("I can't go on") and not reply.contains("ladder")
}

test "she announces a landmark before she scrambles from where it stopped her" {
  var call = game_at(pose(4, 10, :north), [(4, 7, :floor(:sunken)), (5, 3, ladder)])
  expect tell(edit call, "wait, wait, wait, wait, go until you see a ladder")
    .contains("There's a ladder, 4 paces ahead and 1 to my right. The water came over my waders")
}

test "she steers by a name at 1 cm a pace, unless that way could never bring it into sight" {
  var call = cistern_7_after("call the blue cross Bertie. turn round, go 6")
  expect tell(edit call, "go ahead until you see Bertie") == cannot_steer
  expect call.walker.gauge == 18
  expect tell(edit call, "go back until you see Bertie").starts_with(
    "Imrie: I turned round and went 3 paces. There's Bertie (a blue cross), 4 paces ahead and 1 to my left. I'm"
  )
  expect call.walker.gauge == 21
}

test "\"it\" costs 1 cm a pace if it has a name, and a description costs 2 even then" {
  (before, thing, gauge) = each(
    ("call the ladder Jacob", "it", 3),
    ("where is the ladder", "it", 6),
    ("call the rubble Barney, where is the ladder", "it", 6),
    ("call the ladder Jacob", "a ladder", 6),
  )
  var call = game_at(pose(4, 8, :north), [(5, 5, ladder), (5, 8, :rubble)])
  _ = tell(edit call, "{before}, go until you're level with {thing}")
  expect (call.walker.pose, call.walker.gauge) == (pose(4, 5, :north), gauge)
}

test "she goes back until she sees \"it\" at the rate for its name" {
  var call = cistern_7_after("call the blue cross Bertie. turn round, go 6")
  expect tell(edit call, "go back until you see it").starts_with(
    "Imrie: I turned round and went 3 paces. There's Bertie (a blue cross), 4 paces ahead and 1 to my left. I'm"
  )
  expect call.walker.gauge == 21
}

test "she refuses what's true already, and to be level with what lies in her path" {
  var call = game_at(pose(4, 8, :north), [(4, 5, :rubble)])
  _ = tell(edit call, "call the rubble Barney")
  line = "go until {each("you see", "you're level with")} {each("Barney", "it")}, then quit"
  expect tell(edit call, line) == "{cannot_steer} I'll leave the rest of what you said."
  expect (call.walker.pose, call.walker.gauge) == (pose(4, 8, :north), 0)
}

test "she can't watch for a name that nothing has, or an \"it\" that's nothing" {
  var call = game_at(pose(4, 8, :north))
  expect tell(edit call, "go until you see Bob") == "Imrie: We haven't called anything \"Bob\"."
  expect tell(edit call, "go until you see it") == nothing_fits
}

test "she asks whose left the way is, or the landmark's side" {
  (line, asked, mine) = each(
    (
      "go left until you see a ladder",
      "Your left or mine? 1. as I see it: to my left 2. as you see it on the plan: to my right",
      pose(7, 2, :west),
    ),
    (
      "go until you see a ladder on the right",
      "Your right or mine? 1. as I see it: ahead, watching to my right 2. as you see it on the plan: ahead, watching to my left",
      pose(10, 7, :south),
    ),
  )
  var call = game_at(pose(10, 2, :south), [(3, 3, ladder), (9, 9, ladder), (11, 11, ladder)])
  expect tell(edit call, "you are facing south, {line}").ends_with(asked)
  expect (call.walker.pose, call.walker.gauge) == (pose(10, 2, :south), 0)
  _ = tell(edit call, "mine")
  expect call.walker.pose == mine
}

test "she asks whose left leads to a name, unless neither could, and keeps to a habit" {
  var call = game_at(pose(10, 2, :south), [(13, 3, ladder)])
  _ = tell(edit call, "you are facing south, call the ladder Jacob")
  expect tell(edit call, "go left until you see Jacob") == cannot_steer
  expect tell(edit call, "go left until you're level with Jacob").contains("Your left or mine?")
  expect tell(edit call, "mine. go left until you're level with Jacob").contains("can't steer")
  expect tell(edit call, "go left until you're level with Jacob").contains("can't steer")
  expect call.walker.pose == pose(10, 2, :south)
}

test "she retraces across walks until it comes true, at 1 cm a pace" {
  var call = cistern_7_after("turn round, go 4. go to your right until you see a ring")
  expect tell(edit call, "retrace your steps until you see a blue cross").starts_with(
    "Imrie: I retraced 2 paces, and I'm facing the way I was then. There's a blue cross, 4 paces behind me and 1 to my right. I'm"
  )
  expect (call.walker.pose, call.walker.gauge) == (pose(5, 6, :east), 16)
  expect tell(edit call, "call it Bob").contains("Bob it is: a blue cross, 4 paces behind me")
}

test "if it comes true at her last footprint she goes on with the line, and otherwise says so" {
  (thing, account) = each(
    ("a ladder", "There's a ladder, 1 pace to my right. I've turned round."),
    ("a ring", "That's all of them. I'm where I was when I rang you. I'll leave the rest"),
  )
  var call = game_at(pose(4, 9, :north), [(5, 9, ladder)])
  expect tell(edit call, "go 3, retrace until you're level with {thing}, then turn round")
    .contains("I retraced 3 paces, and I'm facing the way I was then. {account}")
  expect tell(edit call, "retrace until you see {thing} on the left")
    .contains("There's nothing to retrace.")
}

test "water stops her retracing short of a landmark, and \"it\" is then nothing" {
  var call = game_at(pose(4, 11, :north), [(4, 8, :floor(:sunken)), (5, 11, ladder)])
  _ = tell(edit call, "call the ladder Jacob, go 9")
  reply = tell(edit call, "retrace until you're level with Jacob")
  expect reply.contains("Deep water now blocks") and not reply.contains("There's Jacob")
  expect tell(edit call, "face it") == nothing_fits
}

test "she won't retrace for a name that's in sight already, even if it would leave and come back" {
  var call = game_at(pose(4, 10, :north), [(5, 11, ladder)])
  _ = tell(edit call, "call the ladder Jacob, go 6, go back 6")
  expect tell(edit call, "retrace until you see Jacob") == cannot_steer
  expect call.walker.gauge == 36
}

test "retracing, her left turns with her, and she asks whose is meant if they end apart" {
  var call = game_at(pose(4, 4, :south), [(5, 5, ladder), (3, 7, ladder)])
  _ = tell(edit call, "you are facing south, go 4, go east 2")
  expect tell(edit call, "retrace until you're level with a ladder on the right").contains(
    "1. as I see it: retracing 3 paces (going by a ladder 3 paces behind me and 1 to my left) 2. as you see it on the plan: retracing 5 paces (going by"
  )
  expect tell(edit call, "yours").contains("There's a ladder, 1 pace to my right.")
  expect call.walker.pose == pose(4, 7, :south)
}

// Puts her somewhere with a landmark in sight, which she names, and has her wander from there.
fn set_out(plan: Layout, edit rng: Rng) -> (Game, Tracker, Spot) {
  floor = plan.cistern
  rose = pick(
    edit rng,
    all_spots().filter(spot => floor.tile(spot, 0) is :pillar(:paint(_, _)) | :rubble),
  )
  here = pick(edit rng, desk.lamplight(rose).filter(spot => floor.tile(spot, 0) is :floor(_)))
  start = Pose { spot: here, facing: pick(edit rng, Heading.all) }
  var call = Game.new(Layout { ..plan, start })
  var tracker = Tracker.new(call)
  looks = if floor.tile(rose, 0) == :rubble { "rubble" } else { "mark" }
  place = speech.whereabouts(start.offset_of(rose)).replace("my", "your").replace(" me", " you")
  _ = tracker.tell(edit call, "yours. call the {looks} {place.replace(" and", "")} as Rose")

  // "3 paces ahead" may fit others that are off to a side.
  if tracker.offers.find_where(offer => offer.outcome == :name(rose)) is some(index) {
    _ = tracker.tell(edit call, "{index + 1}", is_answer: true)
  }

  expect tracker.her.names.get(rose) == "Rose"

  for _ in 0..4 {
    if call.ending is none {
      _ = tracker.tell(edit call, "go {pick(edit rng, sides)} {rng.between(1, 5)}")
    }
  }

  if call.ending is none { _ = tracker.tell(edit call, "turn {pick(edit rng, sides)}") }
  (call, tracker, rose)
}

type Upshot = found | stopped | refused | skipped

fn try_an_until(plan: Layout, edit rng: Rng) -> Upshot {
  var (call, tracker, rose) = set_out(plan, edit rng)
  footprints = tracker.footprints()
  if call.ending is not none or footprints.is_empty() { return :skipped }

  thing = pick(edit rng, Thing.all)
  is_known = thing is :rose | :it
  ways: List<Int?> = [none, none, 0, 1, 2, 3]
  hands: List<Int?> = [none, none, 1, 3]
  hand = if is_known { none } else { pick(edit rng, hands) }
  until = Until { way: pick(edit rng, ways), is_level: rng.below(2) == 0, thing, hand, rose }
  _ = tracker.tell(edit call, "where is Rose")

  (gauge, trodden) = (tracker.her.gauge, tracker.track.size)
  start = Pose { ..tracker.her.pose, facing: rotated(tracker.her.pose.facing, until.way else 0) }
  path = if until.way is none {
    footprints
  } else {
    List.filled_by(30, index => Pose {
      ..start,
      spot: stepped(start.spot, start.facing, index + 1),
    })
  }

  already = until.true_of(tracker, start)
  news = path.map(pose => until.true_of(tracker, pose).filter(spot => not already.has(spot)))
  first = news.find_where(spots => not spots.is_empty())
  rise = if until.way is none or is_known { 1 } else { 2 }

  // She goes as far as the floor and the cue allow.
  var paces = 0
  while paces < (first else path.size - 1) + 1
      and desk.on_plan(plan.cistern, path[paces].spot, gauge + paces * rise)
        is some(:floor(_) | :stairs)
      and (paces == 0 or tracker.her.tile(path[paces - 1].spot) != :stairs) {
    paces += 1
  }

  reply = tracker.tell(edit call, until.sentence())
  Log.line("from {start}: {until.sentence()} {reply}")  // A failure shows this.
  if is_known and first is none {
    expect reply == cannot_steer and tracker.her.gauge == gauge
    return :refused
  }

  expect tracker.her.gauge == gauge + paces * rise
  expect tracker.track[trodden..].first_items(paces) == path[..paces].map(pose => pose.spot)
  expect (tracker.track.size > trodden + paces) == reply.contains("over my waders")

  cues: List<Spot> = if first == paces - 1 { news[paces - 1] } else { [] }
  expect Set.of(tracker.announced) == Set.of(cues)
  if call.ending is none {
    asked = tracker.tell(edit call, "face it")
    expect asked.contains("anything that fits") == (cues.size != 1)
  }

  if cues.is_empty() { :stopped } else { :found }
}

test "an \"until\" ends at the first spot where it comes true, unless she's stopped" (seed: u32) {
  set_time_limit(120s)
  var rng = random.new(seed)
  plan = layout.generate(seed)
  for _ in 0..20 { _ = try_an_until(plan, edit rng) }
}

test "the drawn directions end in each way" {
  var rng = random.new(7)
  plan = layout.generate(7)
  upshots = List.filled_by(100, _ => try_an_until(plan, edit rng))
  for upshot in [Upshot.found, :stopped, :refused] {
    expect upshots.count(each => each == upshot) >= 5
  }
}
