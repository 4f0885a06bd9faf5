// What the player is given at the start, read from the printed words alone.
import ../cistern { Cistern, Tile, all_spots }
import ../game { Game }
import ../geometry { Heading, Pose, Spot }
import ../layout
import ../lines { Line }
import ./models/desk { on_plan, spot_called, tile_called }

table tile_drawn(symbol: Str) -> Tile? {
  "  " or "    " => :floor(:high)
  ".." or "...." => :floor(:low)
  "::" or "::::" => :floor(:sunken)
  "%%" or "%%%%" => :rubble
  "SS"           => :stairs
  "[  ]"         => :pillar(:bare)
  "[||]"         => :pillar(:ladder)
  "[Ro]"         => :pillar(:paint(:red, :ring))
  "[Rx]"         => :pillar(:paint(:red, :cross))
  "[Bo]"         => :pillar(:paint(:blue, :ring))
  "[Bx]"         => :pillar(:paint(:blue, :cross))
  "[Yo]"         => :pillar(:paint(:yellow, :ring))
  "[Yx]"         => :pillar(:paint(:yellow, :cross))
  else           => none
}

fn read_plan(opening: [Line]) -> Cistern {
  var place = Cistern {}
  for y, row in lines.render(opening)
      .filter(each => each.starts_with("  |") or each.starts_with("W |")) {
    for x in 0..23 {
      (start, columns) = if x % 2 == 0 { (3 + 3 * x, 2) } else { (2 + 3 * x, 4) }
      place.features[Spot { x, y }] =
        tile_drawn(row[start..start + columns]) else panic("can't read {row}")
    }
  }

  place
}

test "her first report fits just one position and facing on the printed plan, and it's hers" (
  number: u32,
) {
  set_time_limit(120s)
  var call = Game.new(layout.generate(number))
  opening = call.open()
  place = read_plan(opening)
  expect all_spots().all(spot => on_plan(place, spot, 0) == call.cistern.tile(spot, 0))

  var candidates = all_spots()
    .filter(spot => on_plan(place, spot, 0) is some(:floor(_)))
    .flat_map(spot => Heading.all.map(facing => Pose { spot, facing }))
  for line in opening {
    :item(text) = line else continue
    (looks, some(rest)) = text.trim_prefix("- ").cut_text(", ") else panic("no place in {text}")
    candidates.retain(
      pose => on_plan(place, spot_called(rest.cut_text(" (").0, pose), 0) == tile_called(looks)
    )
  }

  expect candidates == [call.walker.pose]
}
