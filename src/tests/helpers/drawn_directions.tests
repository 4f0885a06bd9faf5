// Draws the model's directions and viewers at random, and puts them into words for her.
import random { Rng }
import ../../cistern { Cistern, Marking, all_spots, is_pillar_site }
import ../../game { Game }
import ../../geometry { Heading, Pose, Spot, View }
import ../../layout { Layout }
import ../models/desk { rotated }
import ../models/directions { Direction, Look, Rank, Relation, Thing, Viewer, Way, When }
import ../models/tracker { Tracker }
import ./drawing { pick }

const ordinals: List<Text> = ["first", "second", "third", "fourth"]

pub fn phrase(thing: Thing) -> Text {
  match thing {
    :described(rank, look, way) =>
      "the {rank.name.replace("unranked", "")} {look.name.replace("_", " ")} {way?.phrase else ""}"
    :counted(count, way) => "the {ordinals[count - 1]} pillar {way?.phrase else ""}"
    :counted_in_row(count, :ahead, hand) => "the {ordinals[count - 1]} pillar ahead {hand.phrase}"
    :counted_in_row(count, run, hand) =>
      "the {ordinals[count - 1]} pillar {hand.phrase} {run.phrase}"
    :pillars_away(look, count, way) =>
      "the {look.name.replace("_", " ")} {count.with_noun("pillar", "pillars")} {way.phrase}"
    :rose => "Rose"
    :it => "it"
  }
}

pub fn sentence(direction: Direction, stated: View?) -> Text {
  words: Text = match direction {
    :go(:beside, thing) => "go to {phrase(thing)}"
    :go(:behind, thing) => "go behind {phrase(thing)}"
    :go(:in_front, thing) => "go in front of {phrase(thing)}"
    :go(:past, thing) => "go past {phrase(thing)}"
    :go(:side(way), thing) => "go {way.word} of {phrase(thing)}"
    :between(first, second) => "go between {phrase(first)} and {phrase(second)}"
    :face(thing) => "face {phrase(thing)}"
    :call(thing) => "name {phrase(thing)} as Bertie"
    :side_aisle(count, way) => "take the {ordinals[count - 1]} {way.word}"
    :turn(way) => "turn {way.word}"
    :turn_by_landmark(way, when, thing) => "turn {way.word} {when.name} {phrase(thing)}"
    :step(way) => "step {way.word}"
  }

  match stated {
    none => words
    some(:hers) => "{words}, as you see it"
    some(:plan) => "{words}, as I see it"
  }
}

pub fn draw_thing(edit rng: Rng) -> Thing {
  way: Way? = if rng.below(2) == 0 { none } else { pick(edit rng, Way.all) }
  count = rng.between(1, 4)
  match rng.below(14) {
    0 => :rose
    1 => :it
    2 => :described(:next, :pillar, way)
    3 => :counted_in_row(
      count,
      pick(edit rng, [Way.ahead, :behind]),
      pick(edit rng, [Way.left, :right]),
    )
    4 => :counted(count, pick(edit rng, [Way.left, :right]))
    5 => :counted(count, way)
    6 => :pillars_away(:pillar, count, way else :ahead)
    7 => :pillars_away(pick(edit rng, Look.all), rng.between(1, 2), way else :ahead)
    else => :described(pick(edit rng, Rank.all), pick(edit rng, Look.all), way)
  }
}

pub fn draw_direction(edit rng: Rng) -> Direction {
  (thing, way) = (draw_thing(edit rng), pick(edit rng, Way.all))
  match rng.below(15) {
    0 => pick(edit rng, [Direction.turn(way), :step(way)])
    1 => :side_aisle(rng.between(1, 4), way)
    2 => :face(thing)
    3 => :call(thing)
    4 | 5 => :between(thing, draw_thing(edit rng))
    6..=8 => :turn_by_landmark(way, pick(edit rng, When.all), thing)
    else => :go(pick(edit rng, [Relation.beside, :behind, :in_front, :past, :side(way)]), thing)
  }
}

const markings: List<Marking> = [
  :bare,
  :bare,
  :ladder,
  :paint(:red, :ring),
  :paint(:red, :cross),
  :paint(:blue, :ring),
]

// The floor is open, and the stairs are too far away to stop her. What she's told may be wrong.
pub fn draw_viewer(edit rng: Rng) -> Viewer {
  here = pick(edit rng, all_spots().filter(spot => not is_pillar_site(spot)))
  pillars = all_spots().filter(is_pillar_site)
  rose = pick(edit rng, pillars.filter(spot => desk.distance(here, spot) <= 3.0))

  var place = Cistern {}
  for spot in pillars { place.features[spot] = :pillar(pick(edit rng, markings)) }
  place.features[rose] = :pillar(:paint(:yellow, :ring))
  place.features[Spot { x: if here.x < 11 { 22 } else { 0 }, y: if here.y < 7 { 14 } else { 0 } }] =
    :stairs

  north: Heading? = if rng.below(5) == 0 { none } else { pick(edit rng, Heading.all) }
  Viewer { place, pose: Pose { spot: here, facing: pick(edit rng, Heading.all) }, north, rose }
}

// The line that tells her what the viewer knows, and gives her a habit.
fn briefing(viewer: Viewer, habit: View?) -> Text {
  var line = "call the yellow ring Rose"
  for turns, point in ["north", "east", "south", "west"] {
    if viewer.north is some(top) and rotated(top, turns) == viewer.pose.facing {
      line.add("; you are facing {point}")
    }
  }

  if habit is some(view) {
    line.add(if view == :hers { "; yours" } else { "; mine" })
  }

  line
}

// Starts a call where the viewer stands, and briefs her.
pub fn briefed_call(viewer: Viewer, habit: View?) -> (Game, Tracker) {
  var call = Game.new(Layout { cistern: viewer.place, start: viewer.pose })
  var tracker = Tracker.new(call)
  _ = tracker.tell(edit call, briefing(viewer, habit))
  (call, tracker)
}
