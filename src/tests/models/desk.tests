// What a player can work out at the desk, with the plan and a pencil. It calls none of the game's
// own geometry, flooding or wording, so that a slip there isn't made here too.
import ../../cistern { Cistern, Tile }
import ../../geometry { Heading, Pose, Spot }

pub fn rotated(facing: Heading, quarter_turns: Int) -> Heading {
  clockwise = [Heading.north, :east, :south, :west]
  start = clockwise.find(facing) else panic("every heading is listed")
  clockwise[(start + quarter_turns) % 4]
}

pub fn stepped(spot: Spot, way: Heading, paces: Int = 1) -> Spot {
  match way {
    :north => Spot { ..spot, y: spot.y - paces }
    :east => Spot { ..spot, x: spot.x + paces }
    :south => Spot { ..spot, y: spot.y + paces }
    :west => Spot { ..spot, x: spot.x - paces }
  }
}

pub fn distance(one: Spot, other: Spot) -> F64 {
  F64((one.x - other.x).pow(2) + (one.y - other.y).pow(2)).sqrt()
}

// There's nothing at all beyond the wall.
pub fn on_plan(place: Cistern, spot: Spot, gauge: Int) -> Tile? {
  if not (-1 <= spot.x <= 23 and -1 <= spot.y <= 15) { return none }
  if spot.x is -1 | 23 or spot.y is -1 | 15 { return :wall }

  match place.features.get(spot) {
    some(:floor(:sunken)) if gauge >= 25 => :water
    some(:floor(:low)) if gauge >= 50 => :water
    some(feature) if feature != :floor(:high) => feature
    none if spot.x % 2 == 1 and spot.y % 2 == 1 => :pillar(:bare)
    else => if gauge >= 100 { :water } else { :floor(:high) }
  }
}

pub fn is_in_lamplight(here: Spot, spot: Spot) -> Bool { distance(here, spot) <= 4.5 }

pub fn lamplight(here: Spot) -> List<Spot> {
  List
    .filled_by(81, index => Spot { x: here.x - 4 + index % 9, y: here.y - 4 + index / 9 })
    .filter(spot => is_in_lamplight(here, spot))
}

// The heading that she means by words that end as "to my left" does.
pub fn way_called(words: Str, facing: Heading) -> Heading {
  endings = ["ahead", "to my right", "behind me", "to my left"]
  turns = endings.find_where(ending => words.ends_with(ending)) else panic("no way in {words}")
  rotated(facing, turns)
}

pub fn leading_number(words: Str) -> Int {
  words.cut(' ').0.to_int() else panic("no number in {words}")
}

// The spot that she means by "3 paces ahead and 1 to my left".
pub fn spot_called(words: Str, pose: Pose) -> Spot {
  var spot = pose.spot
  if words == "where I'm standing" { return spot }
  for part in words.split_text(" and ") {
    spot = stepped(spot, way_called(part, pose.facing), leading_number(part))
  }

  spot
}

pub table tile_called(words: Str) -> Tile? {
  "a red ring"       => :pillar(:paint(:red, :ring))
  "a red cross"      => :pillar(:paint(:red, :cross))
  "a blue ring"      => :pillar(:paint(:blue, :ring))
  "a blue cross"     => :pillar(:paint(:blue, :cross))
  "a yellow ring"    => :pillar(:paint(:yellow, :ring))
  "a yellow cross"   => :pillar(:paint(:yellow, :cross))
  "a ladder"         => :pillar(:ladder)
  "a bare pillar"    => :pillar(:bare)
  "a heap of rubble" => :rubble
  "the stairs"       => :stairs
  "the wall"         => :wall
  "deep water"       => :water
  "a low aisle"      => :floor(:low)
  "a sunken aisle"   => :floor(:sunken)
  else               => none
}
