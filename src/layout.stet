// Makes a cistern from its number, by drawing layouts at random until one makes a fair game.
import random { Rng }
import ./cistern {
  Cistern, Colour, Level, Marking, Shape, all_spots, height, is_crossing, is_inside, is_pillar_site,
  width,
}
import ./geometry { Heading, Pose, Spot }
import ./route
import ./sight

pub data Layout { cistern: Cistern, start: Pose }

// Every mark is repeated, so that no single one gives her position away.
const copies_of_each_marking = 4
const heaps_of_rubble = 5
const aisles_at_each_level = 5

// The way over high floor is this many paces long. She can walk it before the flood from pillar to
// pillar, but not by counting paces.
const shortest_dry_way = 35
const longest_dry_way = 40

// No shortcut through the low aisles is shorter than this, so taking one is a race.
const shortest_shortcut = 22

pub fn generate(number: u32) -> Layout {
  var rng = random.new(number)
  loop {
    if attempt(edit rng) is some(layout) { return layout }
  }
}

fn attempt(edit rng: Rng) -> Layout? {
  var cistern = Cistern {}
  for level in [Level.low, :sunken] {
    for _ in 0..aisles_at_each_level { lower_an_aisle(edit cistern, edit rng, level) }
  }

  gaps = all_spots().filter(spot => not is_pillar_site(spot) and not is_crossing(spot))
  for spot in rng.sample(gaps, heaps_of_rubble) { cistern.features[spot] = :rubble }
  mark_pillars(edit cistern, edit rng)

  // The stairs are away from the walls, so that following a wall doesn't lead to them.
  stairs = Spot { x: 2 * rng.between(1, width / 2 - 1), y: 2 * rng.between(1, height / 2 - 1) }
  cistern.features[stairs] = :stairs

  dry_ways = route.explore(
    Pose { spot: stairs, facing: :north },
    spot => cistern.tile(spot, 0) == :floor(:high),
  )
  starts = dry_ways
    .filter((_, way) => shortest_dry_way <= way.size <= longest_dry_way)
    .keys()
    .filter(spot => (spot.x - stairs.x).abs() + (spot.y - stairs.y).abs() >= shortest_shortcut)
  start = Pose { spot: try rng.choice(starts), facing: Heading.all[rng.below(4)] }
  if is_recognizable(cistern, start) { Layout { cistern, start } } else { none }
}

fn lower_an_aisle(edit cistern: Cistern, edit rng: Rng, level: Level) {
  middle = Spot { x: 2 * rng.between(0, width / 2), y: 2 * rng.between(0, height / 2) }
  heading = Heading.all[rng.below(4)]
  reach = 2 * rng.between(1, 2) + 1
  for paces in -reach..=reach {
    spot = middle.moved(heading, paces)
    if is_inside(spot) { cistern.features[spot] = :floor(level) }
  }
}

fn mark_pillars(edit cistern: Cistern, edit rng: Rng) {
  var markings: List<Marking> = [:ladder]
  for colour in Colour.all {
    for shape in Shape.all { markings.push(:paint(colour, shape)) }
  }

  pillars = all_spots().filter(is_pillar_site)
  for index, spot in rng.sample(pillars, markings.size * copies_of_each_marking) {
    cistern.features[spot] = :pillar(markings[index % markings.size])
  }
}

// Whether the landmarks that she sees from `start` lie that way from nowhere else that she could
// be.
fn is_recognizable(cistern: Cistern, start: Pose) -> Bool {
  landmarks = sight.survey(cistern, 0, start).filter(seen => seen.tile.is_landmark())
  for spot in all_spots() {
    if not cistern.tile(spot, 0).is_walkable() { continue }
    for facing in Heading.all {
      pose = Pose { spot, facing }
      looks_alike = landmarks.all(seen => cistern.tile(pose.spot_at(seen.offset), 0) == seen.tile)
      if looks_alike and pose != start { return false }
    }
  }

  true
}

test "a number always gives the same cistern, and another gives another" {
  expect generate(1) == generate(1) and generate(1) != generate(2)
}

test "she starts on high floor, with a way to the stairs that outlasts the low aisles" {
  layout = generate(each(0, 7, 4_294_967_295))
  place = layout.cistern
  expect place.tile(layout.start.spot, 99) == :floor(:high)
  way = route.to_nearest(
    layout.start,
    spot => place.tile(spot, 99) == :stairs,
    spot => place.tile(spot, 99).is_walkable(),
  )
  expect way is some(found) and 35 <= found.paces.size <= 40

  shortcut = route.to_nearest(
    layout.start,
    spot => place.tile(spot, 0) == :stairs,
    spot => place.tile(spot, 0).is_walkable(),
  )
  expect shortcut is some(quickest) and quickest.paces.size >= 22
}

test "one mark looks the same from four sides, but two fix her position" {
  start = Pose { spot: Spot { x: 4, y: 4 }, facing: :north }
  var place = Cistern {}
  place.features[Spot { x: 3, y: 3 }] = :pillar(:ladder)
  expect not is_recognizable(place, start)
  place.features[Spot { x: 5, y: 1 }] = :pillar(:paint(:red, :ring))
  expect is_recognizable(place, start)
}
