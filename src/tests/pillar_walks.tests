// Walks that are measured in pillars, from the typed line to where she ends up.
import ../cistern { Cistern, Tile, height, is_crossing, is_pillar_site, width }
import ../game { Game }
import ../geometry { Heading, Pose, Side, Spot }
import ../layout { Layout }
import ./helpers/fixtures { cistern_7_after, game_at, pose, tell }

fn pose_and_gauge(call: Game) -> (Pose, Int) { (call.walker.pose, call.walker.gauge) }

test "a pillar that she starts level with isn't counted" {
  (line, paces, x, gauge) = each(
    ("go past two pillars", 5, 8, 18),
    ("ahead 2 pillars", 4, 7, 15),
    ("ahead 1 pillar, retrace your steps", 2, 3, 11),
  )
  var call = cistern_7_after("turn round, go 1")
  expect tell(edit call, line).contains("I went {paces} paces straight on.")
  expect pose_and_gauge(call) == (pose(x, 6, :east), gauge)
}

test "from a crossing each pillar is two paces, and a count of crossings ends at a crossing" {
  call = cistern_7_after("turn round, ahead 1 pillar, go past one pillar, go 1, ahead 2 crossings")
  expect pose_and_gauge(call) == (pose(10, 6, :east), 24)
}

test "she counts pillars by the compass, and back the way that she came" {
  var call = cistern_7_after("you are facing west, go east 5")
  expect tell(edit call, "go west 2 pillars, go back 1 pillar")
    .contains("I turned round and went 4 paces. I turned round and went 2 paces.")
  expect pose_and_gauge(call) == (pose(5, 6, :east), 33)
}

test "she counts pillars along a wall" {
  var call = cistern_7_after("you are facing west, go west 2, go north 1")
  expect tell(edit call, "go north past 2 pillars").contains("I went 5 paces straight on.")
  expect pose_and_gauge(call) == (pose(0, 0, :north), 24)
}

test "the wall stops her if the pillars run out" {
  var call = cistern_7_after("turn round, go 1, turn round")
  expect tell(edit call, "go past two pillars, then turn round")
    .contains("I went 3 paces straight on. I can't go on: there's the wall ahead. I'll leave")
  expect pose_and_gauge(call) == (pose(0, 6, :west), 12)
}

type Column = Int where 0 <= it < width

type Row = Int where 0 <= it < height

// Where she stands, and which way she's sent.
data Errand { x: Column, y: Row, facing: Heading, way: Heading, is_by_compass: Bool }
  where not is_pillar_site(Spot { x, y })

fn Errand.start(self) -> Pose { pose(@x, @y, @facing) }

fn Errand.go(self, distance: Str) -> Text {
  if @is_by_compass {
    return "you are facing {@facing.name}, go {@way.name} {distance}"
  }

  match @facing.side_of(@way) {
    :ahead => "ahead {distance}"
    :behind => "go back {distance}"
    hand => "{distance} to your {hand.name}"
  }
}

// The stairs would stop her, so they're in a corner that she isn't in line with.
fn Errand.on_open_floor(self) -> Game {
  var place = Cistern {}
  corner = Spot { x: if @x == 0 { width - 1 } else { 0 }, y: if @y == 0 { height - 1 } else { 0 } }
  place.features[corner] = :stairs
  Game.new(Layout { cistern: place, start: @start() })
}

// Each spot down the aisle that has a pillar beside it, as a player would count them on the plan.
fn level_with_pillars(call: Game, way: Heading) -> List<Spot> {
  var found = List<Spot>(), spot = call.walker.pose.spot.moved(way)
  while call.cistern.tile(spot, 0).is_walkable() {
    sides = [Side.left, :right].map(hand => call.cistern.tile(spot.moved(way.turned(hand)), 0))
    if sides.any(tile => tile is :pillar(_)) { found.push(spot) }
    spot = spot.moved(way)
  }

  found
}

fn spot_after(take call: Game, line: Str) -> Spot {
  _ = tell(edit call, line)
  call.walker.pose.spot
}

test "from anywhere and any way, she reaches the last pillar counted, and not the next" (
  errand: Errand,
) {
  call = errand.on_open_floor()
  for index, level in level_with_pillars(call, errand.way) {
    beyond = level.moved(errand.way)
    expect spot_after(call, errand.go("past {index + 1} pillars")) == beyond
    expect spot_after(call, errand.go("{index + 1} pillars"))
      == if is_crossing(errand.start().spot) { beyond } else { level }
  }
}

const ordinals: List<Text> = [
  "1st", "2nd", "3rd", "4th", "5th", "6th", "7th", "8th", "9th", "10th", "11th",
]

test "on open floor, past N pillars is the same spot as past the Nth pillar" (errand: Errand) {
  call = errand.on_open_floor()
  for index in 0..level_with_pillars(call, errand.facing).size {
    expect spot_after(call, "go past {index + 1} pillars")
      == spot_after(call, "go past the {ordinals[index]} pillar")
  }
}

fn reply_to(take call: Game, line: Str) -> Text { tell(edit call, "{line}, then turn round") }

test "whatever is in her way, a walk of pillars goes just as one of that many paces does" {
  tile = each(Tile.floor(:high), Tile.floor(:sunken), Tile.rubble, Tile.water, Tile.stairs)
  (pillars, paces) = each(
    ("4 pillars", 8),
    ("past 4 pillars", 9),
    ("5 pillars", 10),
    ("past 5 pillars", 11),
    ("4611686018427387904 pillars", Int.max_value()),
    ("past 9223372036854775807 pillars", Int.max_value()),
  )
  call = game_at(pose(1, 4, :east), [(11, 4, tile)])
  expect reply_to(call, "go {pillars}") == reply_to(call, "go {paces} paces")
}

test "told to go one pillar, she drops her question and goes just that far" {
  var call = cistern_7_after("turn round, go 1, go to the second pillar on your left")
  expect not call.undecided.is_empty()
  expect tell(edit call, "ahead 1 pillar").starts_with("Imrie: I went 2 paces straight on.")
  expect call.undecided.is_empty() and pose_and_gauge(call) == (pose(5, 6, :east), 9)
}

test "in a description, \"N pillars\" counts pillars and not paces" {
  var call = cistern_7_after("turn round, go 3")
  expect tell(edit call, "where is the blue cross 2 pillars behind you")
    == "Imrie: There's a blue cross, 4 paces behind me and 1 to my right."
  expect tell(edit call, "go to the pillar two pillars ahead")
    .starts_with("Imrie: I went 4 paces straight on. I'm")
  _ = tell(edit call, "go 1")
  expect tell(edit call, "where is the red ring 1 pillar ahead")
    == "Imrie: There's a red ring, 1 pace ahead and 1 to my right."
  expect pose_and_gauge(call) == (pose(10, 6, :east), 20)
}

test "a pillar in front of her stops a walk past 2 pillars" {
  var call = game_at(pose(5, 8, :north))
  expect tell(edit call, "go past 2 pillars")
    == "Imrie: I can't go on: there's a bare pillar ahead."
}
