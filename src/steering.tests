// Types drawn "until" directions in generated cisterns, and compares what she does with a plain
// model that tries one pace after another.
import random { Rng }
import ./cistern { Tile, all_spots }
import ./game { Game }
import ./geometry { Heading, Pose, Spot }
import ./layout { Layout }
import ./speech
import ./tests/helpers/drawing { pick }
import ./tests/helpers/refusals { cannot_steer }
import ./tests/models/desk { rotated, stepped }
import ./tests/models/tracker { Tracker }

type Thing = mark | ring | blue_cross | red_one | ladder | rubble | stairs | rose | it

// `way` is in quarter turns, or none for retracing. `hand` is too, and `rose` is also "it".
data Until { way: Int?, is_level: Bool, thing: Thing, hand: Int?, rose: Spot }

const sides: List<Text> = ["ahead", "to your right", "back", "to your left"]

fn Until.sentence(self) -> Text {
  way: Text = if @way is some(turns) { "go {sides[turns]}" } else { "retrace your steps" }
  sign = if @is_level { "you're level with" } else { "you see" }
  hand: Text = if @hand is some(turns) { sides[turns].replace("to ", "on ") } else { "" }
  "{way} until {sign} {@thing.name.replace("_", " ")} {hand}"
}

fn Until.is_about(self, spot: Spot, tile: Tile?) -> Bool {
  match @thing {
    :mark => tile is some(:pillar(:paint(_, _)))
    :ring => tile is some(:pillar(:paint(_, :ring)))
    :blue_cross => tile is some(:pillar(:paint(:blue, :cross)))
    :red_one => tile is some(:pillar(:paint(:red, _)))
    :ladder => tile is some(:pillar(:ladder))
    :rubble => tile is some(:rubble)
    :stairs => tile is some(:stairs)
    :rose | :it => spot == @rose
  }
}

// Whether a pace that way would bring her nearer to a spot.
fn lies_toward(pose: Pose, turns: Int, spot: Spot) -> Bool {
  nearer = stepped(pose.spot, rotated(pose.facing, turns))
  desk.distance(nearer, spot) < desk.distance(pose.spot, spot)
}

// The landmarks that it's true of, when she stands like this.
fn Until.true_of(self, tracker: Tracker, pose: Pose) -> List<Spot> {
  desk.lamplight(pose.spot).filter(spot => {
    is_level =
      spot != pose.spot and not lies_toward(pose, 0, spot) and not lies_toward(pose, 2, spot)
    @is_about(spot, tracker.her.tile(spot))
      and (is_level or not @is_level)
      and (@hand is none or (@hand is some(turns) and lies_toward(pose, turns, spot)))
  })
}

// Puts her somewhere with a landmark in sight, which she names, and has her wander from there.
fn set_out(plan: Layout, edit rng: Rng) -> (Game, Tracker, Spot) {
  floor = plan.cistern
  rose = pick(
    edit rng,
    all_spots().filter(spot => floor.tile(spot, 0) is :pillar(:paint(_, _)) | :rubble),
  )
  here = pick(edit rng, desk.lamplight(rose).filter(spot => floor.tile(spot, 0) is :floor(_)))
  start = Pose { spot: here, facing: pick(edit rng, Heading.all) }
  var call = Game.new(Layout { ..plan, start })
  var tracker = Tracker.new(call)
  looks = if floor.tile(rose, 0) == :rubble { "rubble" } else { "mark" }
  place = speech.whereabouts(start.offset_of(rose)).replace("my", "your").replace(" me", " you")
  _ = tracker.tell(edit call, "yours. call the {looks} {place.replace(" and", "")} as Rose")

  // "3 paces ahead" may fit others that are off to a side.
  if tracker.offers.find_where(offer => offer.outcome == :name(rose)) is some(index) {
    _ = tracker.tell(edit call, "{index + 1}", is_answer: true)
  }

  expect tracker.her.names.get(rose) == "Rose"

  for _ in 0..4 {
    if call.ending is none {
      _ = tracker.tell(edit call, "go {pick(edit rng, sides)} {rng.between(1, 5)}")
    }
  }

  if call.ending is none { _ = tracker.tell(edit call, "turn {pick(edit rng, sides)}") }
  (call, tracker, rose)
}

type Upshot = found | stopped | refused | skipped

fn try_an_until(plan: Layout, edit rng: Rng) -> Upshot {
  var (call, tracker, rose) = set_out(plan, edit rng)
  footprints = tracker.footprints()
  if call.ending is not none or footprints.is_empty() { return :skipped }

  thing = pick(edit rng, Thing.all)
  is_known = thing is :rose | :it
  ways: List<Int?> = [none, none, 0, 1, 2, 3]
  hands: List<Int?> = [none, none, 1, 3]
  hand = if is_known { none } else { pick(edit rng, hands) }
  until = Until { way: pick(edit rng, ways), is_level: rng.below(2) == 0, thing, hand, rose }
  _ = tracker.tell(edit call, "where is Rose")

  (gauge, trodden) = (tracker.her.gauge, tracker.track.size)
  start = Pose { ..tracker.her.pose, facing: rotated(tracker.her.pose.facing, until.way else 0) }
  path = if until.way is none {
    footprints
  } else {
    List.filled_by(30, index => Pose {
      ..start,
      spot: stepped(start.spot, start.facing, index + 1),
    })
  }

  already = until.true_of(tracker, start)
  news = path.map(pose => until.true_of(tracker, pose).filter(spot => not already.has(spot)))
  first = news.find_where(spots => not spots.is_empty())
  rise = if until.way is none or is_known { 1 } else { 2 }

  // She goes as far as the floor and the cue allow.
  var paces = 0
  while paces < (first else path.size - 1) + 1
      and desk.on_plan(plan.cistern, path[paces].spot, gauge + paces * rise)
        is some(:floor(_) | :stairs)
      and (paces == 0 or tracker.her.tile(path[paces - 1].spot) != :stairs) {
    paces += 1
  }

  reply = tracker.tell(edit call, until.sentence())
  Log.line("from {start}: {until.sentence()} {reply}")  // A failure shows this.
  if is_known and first is none {
    expect reply == cannot_steer and tracker.her.gauge == gauge
    return :refused
  }

  expect tracker.her.gauge == gauge + paces * rise
  expect tracker.track[trodden..].first_items(paces) == path[..paces].map(pose => pose.spot)
  expect (tracker.track.size > trodden + paces) == reply.contains("over my waders")

  cues: List<Spot> = if first == paces - 1 { news[paces - 1] } else { [] }
  expect Set.of(tracker.announced) == Set.of(cues)
  if call.ending is none {
    asked = tracker.tell(edit call, "face it")
    expect asked.contains("anything that fits") == (cues.size != 1)
  }

  if cues.is_empty() { :stopped } else { :found }
}

test "an \"until\" ends at the first spot where it comes true, unless she's stopped" (seed: u32) {
  set_time_limit(120s)
  var rng = random.new(seed)
  plan = layout.generate(seed)
  for _ in 0..20 { _ = try_an_until(plan, edit rng) }
}

test "the drawn directions end in each way" {
  var rng = random.new(7)
  plan = layout.generate(7)
  upshots = List.filled_by(100, _ => try_an_until(plan, edit rng))
  for upshot in [Upshot.found, :stopped, :refused] {
    expect upshots.count(each => each == upshot) >= 5
  }
}
