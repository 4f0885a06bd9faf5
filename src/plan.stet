// Draws the plan on the player's desk.
import ./cistern { Cistern, Colour, Shape, Tile, height, width }
import ./geometry { Spot }

const legend = """
  [Ro] paint: Red, Blue or Yellow, o ring or x cross   [||] ladder   [  ] bare
  SS stairs   %% rubble   :: sunken aisle   .. low aisle   ~~ water
  """

table colour_symbol(colour: Colour) -> Str {
  :red    => "R"
  :blue   => "B"
  :yellow => "Y"
}

table shape_symbol(shape: Shape) -> Str {
  :ring  => "o"
  :cross => "x"
}

fn symbol(tile: Tile, columns: Size) -> Text {
  match tile {
    :pillar(:bare) => "[  ]"
    :pillar(:ladder) => "[||]"
    :pillar(:paint(colour, shape)) => "[{colour_symbol(colour)}{shape_symbol(shape)}]"
    :floor(:high) => " ".repeat(columns)
    :floor(:low) => ".".repeat(columns)
    :floor(:sunken) => ":".repeat(columns)
    :water => "~".repeat(columns)
    :rubble => "%".repeat(columns)
    :stairs => "S".repeat(columns)
    :wall => "#".repeat(columns)
  }
}

pub fn draw(cistern: Cistern, gauge: Int) -> List<Text> {
  var lines: List<Text> = ["  +{"-".repeat(30)} NORTH {"-".repeat(31)}+"]
  for y in 0..height {
    var row = ""
    for x in 0..width {
      columns: Size = if x % 2 == 0 { 2 } else { 4 }
      row.add(symbol(cistern.tile(Spot { x, y }, gauge), columns))
    }

    lines.push(if y == height / 2 { "W |{row}| E" } else { "  |{row}|" })
  }

  lines.push("  +{"-".repeat(30)} SOUTH {"-".repeat(31)}+")
  for line in legend.lines() { lines.push("  {line}") }
  lines
}

test "the plan shows marks, ladders and the water as it stands" {
  var cistern = Cistern {}
  cistern.features[Spot { x: 0, y: 1 }] = :floor(:sunken)
  cistern.features[Spot { x: 1, y: 1 }] = :pillar(:paint(:red, :cross))
  cistern.features[Spot { x: 2, y: 1 }] = :floor(:low)
  cistern.features[Spot { x: 3, y: 1 }] = :pillar(:ladder)
  cistern.features[Spot { x: 4, y: 1 }] = :rubble
  expect draw(cistern, 0)[2].starts_with("  |::[Rx]..[||]%%[  ]  [  ]")
  expect draw(cistern, 25)[2].starts_with("  |~~[Rx]..[||]%%[  ]  [  ]")
  expect draw(cistern, 0).all(line => line.size < 80)
}
