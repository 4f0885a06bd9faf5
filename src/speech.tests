import ./cistern { Cistern, all_spots }
import ./geometry { Pose, Spot }
import ./layout
import ./tests/models/listener { Listener }

test "a report says how she stands, and then lists what's around her" {
  var place = Cistern {}
  place.features[Spot { x: 1, y: 3 }] = :pillar(:paint(:red, :ring))
  place.features[Spot { x: 5, y: 9 }] = :pillar(:ladder)  // This is too far away.
  for x in 0..9 { place.features[Spot { x, y: 4 }] = :floor(:low) }
  sightings = sight.survey(place, 0, Pose { spot: Spot { x: 2, y: 1 }, facing: :south })
  expect lines.render(report(sightings, _ => none)).join("\n") == """
    Imrie: I'm between two pillars, to my left and to my right. It's open ahead,
           as far as my lamp goes. I can see:
           - a red ring, 2 paces ahead and 1 to my right
           - a low aisle, 3 paces ahead (runs side to side)
           - the wall, 2 paces behind me
           - the wall, 3 paces to my right
    """
}

expect walked(:north, [:north, :north, :west, :east])
  == "I went 2 paces straight on, then turned to my left and went 1 pace, then turned round and went 1 pace."

test "an aisle stops being open once it has flooded" {
  (gauge, open, aisle) = each(
    (24, "every way", "a sunken aisle"),
    (25, "behind me, to my left and to my right", "deep water"),
  )
  var place = Cistern {}
  for y in 2..=4 { place.features[Spot { x: 10, y }] = :floor(:sunken) }
  sightings = sight.survey(place, gauge, Pose { spot: Spot { x: 10, y: 6 }, facing: :north })
  expect report(sightings, _ => none) == [
    :said("I'm where two aisles meet. It's open {open}, as far as my lamp goes. I can see:"),
    :item("- {aisle}, 2 paces ahead (runs front to back)"),
  ]
}

test "wherever she stands and however high the water, her report is true and complete" (
  number: u32,
  facing: Heading,
) {
  set_time_limit(120s)
  place = layout.generate(number).cistern
  for gauge in [0, 30, 50] {
    for spot in all_spots() {
      if not place.tile(spot, gauge).is_walkable() { continue }
      pose = Pose { spot, facing }
      account = report(sight.survey(place, gauge, pose), _ => none)
      Listener { place, pose, gauge }.check_report(account)
    }
  }
}
