// The cistern: a walled floor with a pillar every second pace, and the water that covers it.
import ./geometry { Spot }

// In paces. That makes 11 pillars by 7, with an aisle along each wall.
pub const width = 23
pub const height = 15

// A floor is closed once the gauge, in centimetres, reaches its level.
pub table Level | closes_at: Int {
  sunken        | 25
  low           | 50
  high          | 100
}

pub type Colour = red | blue | yellow
pub type Shape = ring | cross
pub type Marking = bare | ladder | paint(Colour, Shape)
pub type Tile = floor(Level) | water | pillar(Marking) | rubble | stairs | wall

pub fn Tile.is_walkable(self) -> Bool { self is :floor(_) | :stairs }

pub fn Tile.is_solid(self) -> Bool {
  // The claims about obstacles rest on this, so no kind of tile may be left out of both.
  claim result == (not @is_walkable() and self != :water)

  self is :pillar(_) | :rubble | :wall
}

// Whether it stands out from the bare pillars and the floor, so that she'd know it again.
pub fn Tile.is_landmark(self) -> Bool {
  match self {
    :pillar(marking) => marking != :bare
    :rubble | :stairs => true
    :floor(_) | :water | :wall => false
  }
}

// `features` has whatever differs from bare pillars on a high floor.
pub data Cistern { features: Map<Spot, Tile> = Map() }

pub fn is_inside(spot: Spot) -> Bool { 0 <= spot.x < width and 0 <= spot.y < height }

pub fn is_behind_the_wall(spot: Spot) -> Bool {
  // The wall itself is the ring of spots that touch the floor.
  claim result == not is_inside(Spot { x: spot.x - spot.x.sign(), y: spot.y - spot.y.sign() })

  not (-1 <= spot.x <= width and -1 <= spot.y <= height)
}

// The pattern of pillars and crossings ignores the walls, as it does in the mind of someone who
// hasn't seen them.
pub fn is_pillar_site(spot: Spot) -> Bool { spot.x % 2 != 0 and spot.y % 2 != 0 }

pub fn is_crossing(spot: Spot) -> Bool { spot.x % 2 == 0 and spot.y % 2 == 0 }

pub fn all_spots() -> List<Spot> {
  List.filled_by(width * height, index => Spot { x: index % width, y: index / width })
}

fn Cistern.as_built(self, spot: Spot) -> Tile {
  if not is_inside(spot) { return :wall }
  if @features.get(spot) is some(feature) { return feature }
  if is_pillar_site(spot) { :pillar(:bare) } else { :floor(:high) }
}

// What is at a spot when the water stands at `gauge`.
pub fn Cistern.tile(self, spot: Spot, gauge: Int) -> Tile {
  built = @as_built(spot)
  if built is :floor(level) and gauge >= level.closes_at { :water } else { built }
}

// Rising water turns floor into water, and changes nothing else. So no aisle ever reopens.
pub proof fn water_only_closes(cistern: Cistern, spot: Spot, earlier: Int, later: Int) {
  require earlier <= later

  claim cistern.tile(spot, later) == cistern.tile(spot, earlier)
    or (cistern.tile(spot, earlier) is :floor(_) and cistern.tile(spot, later) == :water)
}

test "each floor closes when the gauge reaches it" {
  (level, gauge) = each((Level.sunken, 25), (Level.low, 50), (Level.high, 100))
  spot = Spot { x: 2, y: 3 }
  var cistern = Cistern {}
  cistern.features[spot] = :floor(level)
  expect cistern.tile(spot, gauge - 1) == :floor(level)
  expect cistern.tile(spot, gauge) == :water
}

test "77 pillars stand inside the walls" {
  expect all_spots().count(spot => Cistern {}.tile(spot, 0) == :pillar(:bare)) == 77
  expect Cistern {}.tile(Spot { x: each(-1, 23), y: 1 }, 0) == :wall
}
