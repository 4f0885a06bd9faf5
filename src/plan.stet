// Draws the plan on the player's desk.
import ./cistern { Cistern, Colour, Level, Shape, Tile, height, width }
import ./geometry { Spot }

const legend = """
  [Ro] paint: Red, Blue or Yellow, o ring or x cross   [||] ladder   [  ] bare
  SS stairs   %% rubble   :: sunken aisle   .. low aisle   ~~ water
  """

table colour_symbol(colour: Colour) -> Str {
  :red    => "R"
  :blue   => "B"
  :yellow => "Y"
}

table shape_symbol(shape: Shape) -> Str {
  :ring  => "o"
  :cross => "x"
}

fn symbol(tile: Tile, columns: Size) -> Text {
  match tile {
    :pillar(:bare) => "[  ]"
    :pillar(:ladder) => "[||]"
    :pillar(:paint(colour, shape)) => "[{colour_symbol(colour)}{shape_symbol(shape)}]"
    :floor(:high) => " ".repeat(columns)
    :floor(:low) => ".".repeat(columns)
    :floor(:sunken) => ":".repeat(columns)
    :water => "~".repeat(columns)
    :rubble => "%".repeat(columns)
    :stairs => "S".repeat(columns)
    :wall => "#".repeat(columns)
  }
}

fn track_symbol(track: [Spot], spot: Spot) -> Str? {
  if track.last() == spot { return "@" }
  if track.first() == spot { return "A" }
  if track.has(spot) { "*" } else { none }
}

// `track` is where she has been, which is only revealed once the game is over.
pub fn draw(cistern: Cistern, gauge: Int, track: [Spot] = []) -> List<Text> {
  var lines: List<Text> = ["  +{"-".repeat(30)} NORTH {"-".repeat(31)}+"]
  for y in 0..height {
    var row = ""
    for x in 0..width {
      columns: Size = if x % 2 == 0 { 2 } else { 4 }
      spot = Spot { x, y }
      row.add(match track_symbol(track, spot) {
        some(mark) => mark.pad_start(columns / 2).pad_end(columns)
        none => symbol(cistern.tile(spot, gauge), columns)
      })
    }

    lines.push(if y == height / 2 { "W |{row}| E" } else { "  |{row}|" })
  }

  lines.push("  +{"-".repeat(30)} SOUTH {"-".repeat(31)}+")
  for line in legend.lines() { lines.push("  {line}") }
  lines
}

table closing_notice(level: Level) -> Str {
  :sunken => "sunken aisles"
  :low    => "low aisles"
  :high   => "everything"
}

pub fn gauge_reading(gauge: Int) -> Text {
  still_open = Level.all.filter(level => gauge < level.closes_at)
  notices = still_open.map(level => "{closing_notice(level)} {level.closes_at}")
  "[Water {gauge} cm. Closing: {notices.join(", ")}]"
}

expect gauge_reading(25) == "[Water 25 cm. Closing: low aisles 50, everything 100]"

test "her track is drawn over the floor" {
  track = List.filled_by(3, x => Spot { x, y: 0 })
  expect draw(Cistern {}, 0, track)[1].starts_with("  |A  *  @   ")
}

test "the plan shows marks, ladders and the water as it stands" {
  var cistern = Cistern {}
  cistern.features[Spot { x: 0, y: 1 }] = :floor(:sunken)
  cistern.features[Spot { x: 1, y: 1 }] = :pillar(:paint(:red, :cross))
  cistern.features[Spot { x: 2, y: 1 }] = :floor(:low)
  cistern.features[Spot { x: 3, y: 1 }] = :pillar(:ladder)
  cistern.features[Spot { x: 4, y: 1 }] = :rubble
  expect draw(cistern, 0)[2].starts_with("  |::[Rx]..[||]%%[  ]  [  ]")
  expect draw(cistern, 25)[2].starts_with("  |~~[Rx]..[||]%%[  ]  [  ]")
  expect draw(cistern, 0).all(line => line.size < 80)
}
