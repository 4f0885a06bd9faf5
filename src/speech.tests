import ./cistern { Cistern, all_spots }
import ./geometry { Pose, Spot }
import ./layout

test "a report says how she stands, and then lists what's around her" {
  var place = Cistern {}
  place.features[Spot { x: 1, y: 3 }] = :pillar(:paint(:red, :ring))
  place.features[Spot { x: 5, y: 9 }] = :pillar(:ladder)  // This is too far away.
  for x in 0..9 { place.features[Spot { x, y: 4 }] = :floor(:low) }
  sightings = sight.survey(place, 0, Pose { spot: Spot { x: 2, y: 1 }, facing: :south })
  expect lines.render(report(sightings, _ => none)).join("\n") == """
    Imrie: I'm between two pillars, to my left and to my right. It's open ahead,
           as far as my lamp goes. I can see:
           - a red ring, 2 paces ahead and 1 to my right
           - a low aisle, 3 paces ahead (runs side to side)
           - the wall, 2 paces behind me
           - the wall, 3 paces to my right
    """
}

expect walked(:north, [:north, :north, :west, :east])
  == "I went 2 paces straight on, then turned to my left and went 1 pace, then turned round and went 1 pace."

// Reads "3 paces ahead and 1 to my left" as a player would, with none of the game's geometry.
fn read_back(words: Str, pose: Pose) -> Spot {
  compass = [(0, -1), (1, 0), (0, 1), (-1, 0)]
  var x = pose.spot.x, y = pose.spot.y
  if words == "where I'm standing" { return pose.spot }
  for part in words.split_text(" and ") {
    count = part.cut(' ').0.to_int() else panic("no distance in {part}")
    turns = ["ahead", "right", "behind me", "left"].find_where(ending => part.ends_with(ending))
      else panic("no direction in {part}")
    (east, south) = compass[(Int(pose.facing) + turns) % 4]
    x += east * count
    y += south * count
  }

  Spot { x, y }
}

table tile_called(words: Str) -> Tile? {
  "a red ring"       => :pillar(:paint(:red, :ring))
  "a red cross"      => :pillar(:paint(:red, :cross))
  "a blue ring"      => :pillar(:paint(:blue, :ring))
  "a blue cross"     => :pillar(:paint(:blue, :cross))
  "a yellow ring"    => :pillar(:paint(:yellow, :ring))
  "a yellow cross"   => :pillar(:paint(:yellow, :cross))
  "a ladder"         => :pillar(:ladder)
  "a heap of rubble" => :rubble
  "the stairs"       => :stairs
  "the wall"         => :wall
  "deep water"       => :water
  "a low aisle"      => :floor(:low)
  "a sunken aisle"   => :floor(:sunken)
  else               => none
}

test "wherever she stands, each thing that she lists is there, and within reach of her lamp" (
  number: u32,
  facing: Heading,
  is_later: Bool,
) {
  set_time_limit(120s)
  place = layout.generate(number).cistern
  gauge = if is_later { 30 } else { 0 }
  for spot in all_spots() {
    if not place.tile(spot, gauge).is_walkable() { continue }
    pose = Pose { spot, facing }
    for line in report(sight.survey(place, gauge, pose), _ => none) {
      :item(text) = line else continue
      (what, some(rest)) = text.trim_prefix("- ").cut_text(", ") else panic("no place in {text}")
      meant = read_back(rest.cut_text(" (").0, pose)
      expect place.tile(meant, gauge) == tile_called(what)
      expect F64((meant.x - spot.x).pow(2) + (meant.y - spot.y).pow(2)).sqrt() <= 4.5
    }
  }
}
