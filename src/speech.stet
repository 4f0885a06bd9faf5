// Puts what the inspector sees and does into her words. It's given her sightings and never the
// cistern, so it can't mention anything beyond her lamp.
import ./cistern { Tile }
import ./geometry { Heading, Offset, Side }
import ./lines { Line }
import ./sight { Sighting }

pub table toward(side: Side) -> Str {
  :ahead  => "ahead"
  :right  => "to my right"
  :behind => "behind me"
  :left   => "to my left"
}

pub fn thing(tile: Tile) -> Text {
  match tile {
    :pillar(:bare) => "a bare pillar"
    :pillar(:ladder) => "a ladder"
    :pillar(:paint(colour, shape)) => "a {colour.name} {shape.name}"
    :floor(:high) => "high floor"
    :floor(level) => "a {level.name} aisle"
    :water => "deep water"
    :rubble => "a heap of rubble"
    :stairs => "the stairs"
    :wall => "the wall"
  }
}

pub fn paces(count: Int) -> Text { count.with_noun("pace", "paces") }

pub fn whereabouts(offset: Offset) -> Text {
  along = toward(if offset.ahead > 0 { :ahead } else { :behind })
  across = toward(if offset.right > 0 { :right } else { :left })
  match (offset.ahead.abs(), offset.right.abs()) {
    (0, 0) => "where I'm standing"
    (far, 0) => "{paces(far)} {along}"
    (0, wide) => "{paces(wide)} {across}"
    (far, wide) => "{paces(far)} {along} and {wide} {across}"
  }
}

// Joins phrases as in "a, b and c".
fn listed(phrases: [Text]) -> Text {
  last = phrases.last() else return ""
  if phrases.size == 1 { last } else { "{phrases[..phrases.size - 1].join(", ")} and {last}" }
}

// Says how she walked a route that she began facing this way, turn by turn.
pub fn walked(facing: Heading, route: [Heading]) -> Text {
  var legs = List<Text>(), current = facing
  for leg in route.chunks_by(heading => heading) {
    legs.push(match current.side_of(leg[0]) {
      :ahead => "went {paces(leg.size)} straight on"
      :behind => "turned round and went {paces(leg.size)}"
      side => "turned to my {side.name} and went {paces(leg.size)}"
    })

    current = leg[0]
  }

  "I {legs.join(", then ")}."
}

// What she sees straight out to one side, nearest first.
fn line_of_sight(sightings: [Sighting], side: Side) -> List<Sighting> {
  sightings
    .filter(seen => seen.offset.straight_side() == side)
    .sorted_by(seen => seen.offset.squared_length())
}

fn stance(sightings: [Sighting]) -> Text {
  var pillars = List<Text>(), clear = List<Text>()
  for side in [Side.ahead, :behind, :left, :right] {
    line = line_of_sight(sightings, side)
    if line[0].tile is :pillar(_) { pillars.push(toward(side)) }
    if line.all(seen => seen.tile.is_walkable()) { clear.push(toward(side)) }
  }

  place = match pillars {
    [] => "I'm where two aisles meet."
    [side] => "I'm right by a pillar, which is {side}."
    else => "I'm between two pillars, {listed(pillars)}."
  }

  match clear.size {
    0 => place
    4 => "{place} It's open every way, as far as my lamp goes."
    else => "{place} It's open {listed(clear)}, as far as my lamp goes."
  }
}

// A wall or an aisle covers many spots. She gives the nearest, and those where it crosses a
// straight line from her.
fn telling_spots(sightings: [Sighting], tile: Tile) -> List<Sighting> {
  alike = sightings.filter(seen => seen.tile == tile)
  nearest = alike.min_by(seen => seen.offset.squared_length()) else return []
  var spots: List<Sighting> = [nearest]
  for side in Side.all {
    first = line_of_sight(alike, side).first() else continue
    continues_from_her = nearest.offset.squared_length() == 0 and first.offset.squared_length() == 1
    if not continues_from_her { spots.push_unique(first) }
  }

  spots
}

// Which way an aisle of low floor or water runs through one of its spots.
fn course(sightings: [Sighting], through: Sighting) -> Str {
  var runs_along = false, runs_across = false
  for seen in sightings.filter(other => other.tile == through.tile) {
    gap = (seen.offset.ahead - through.offset.ahead, seen.offset.right - through.offset.right)
    if gap is (-1 | 1, 0) { runs_along = true }
    if gap is (0, -1 | 1) { runs_across = true }
  }

  match (runs_along, runs_across) {
    (true, true) => " (runs both ways)"
    (true, false) => " (runs front to back)"
    (false, true) => " (runs side to side)"
    (false, false) => ""
  }
}

// As in "Rose (a red ring), 2 paces ahead".
pub fn placed(seen: Sighting, name: Text?) -> Text {
  looks = thing(seen.tile)
  what = if name is some(known) { "{known} ({looks})" } else { looks }
  "{what}, {whereabouts(seen.offset)}"
}

// Takes part of a survey. A report keeps that order too, but for the walls, which come last.
pub fn in_report_order(sightings: [Sighting]) -> List<Sighting> {
  sightings.filter(seen => seen.tile != :wall) + telling_spots(sightings, :wall)
}

// Her account of a whole survey.
pub fn report(sightings: [Sighting], name_at: fn(Offset) -> Text?) -> List<Line> {
  var items = List<Line>()
  for seen in sightings {
    if not seen.tile.is_landmark() { continue }
    items.push(:item("- {placed(seen, name_at(seen.offset))}"))
  }

  for tile in [Tile.water, :floor(:sunken), :floor(:low), :wall] {
    for seen in telling_spots(sightings, tile) {
      detail = if tile == :wall { "" } else { course(sightings, seen) }
      items.push(:item("- {thing(tile)}, {whereabouts(seen.offset)}{detail}"))
    }
  }

  lead = if items.is_empty() { "There's nothing but bare pillars." } else { "I can see:" }
  items.insert(0, :said("{stance(sightings)} {lead}"))
  items
}
