// Aisles that close, and which way she scrambles out when one closes round her.
import random { Rng }
import ../cistern { Cistern, all_spots, is_crossing, is_pillar_site }
import ../game { Game }
import ../geometry { Heading, Pose }
import ../layout { Layout }
import ./helpers/drawing { pick }
import ./helpers/fixtures { game_at, ladder, pose, tell }
import ./models/desk { rotated, stepped }
import ./models/tracker { Tracker }

test "an aisle that has flooded is shown on the plan, and she goes round it" {
  var call = game_at(pose(4, 4, :north), [(4, 3, :floor(:sunken)), (5, 1, ladder)])
  expect tell(edit call, "{"wait, ".repeat(5)} plan").contains("]~~[")
  _ = tell(edit call, "go to the ladder")
  expect call.walker.pose == pose(6, 1, :north)
}

test "caught in an aisle as it closes, she scrambles to the nearest dry floor" {
  var call = game_at(pose(4, 5, :north), [(4, 4, :floor(:sunken)), (4, 5, :floor(:sunken))])
  expect tell(edit call, "wait, ".repeat(6)).contains("over my waders")
  expect (call.walker.pose, call.walker.gauge) == (pose(4, 6, :south), 25)
}

test "she scrambles to the side that leads on, and not into a pocket that's as near" {
  var call = Game.new(layout.generate(18))
  _ = tell(edit call, "go past the fourth pillar")
  expect tell(edit call, "wait").starts_with(
    "Imrie: Waiting. The water isn't. The water came over my waders, and I had to get out! I turned to my right and went 1 pace. I'm between"
  )
  expect call.ending is none and call.walker.gauge == 29
}

// She stands in a sunken aisle, on a floor so broken that much of it is about to be cut off.
// There's one way out for sure until then, since all of the rubble is off her own row and column.
fn draw_a_marsh(edit rng: Rng) -> Layout {
  floor = all_spots().filter(spot => not is_pillar_site(spot))
  here = pick(edit rng, floor)
  var place = Cistern {}
  for spot in floor {
    match rng.below(10) {
      0..=2 => place.features[spot] = :floor(:sunken)
      3 if not is_crossing(spot) and spot.x != here.x and spot.y != here.y =>
        place.features[spot] = :rubble
      else => {}
    }
  }

  place.features[here] = :floor(:sunken)
  in_line = floor.filter(spot => {
    is_crossing(spot) and spot != here and (spot.x == here.x or spot.y == here.y)
  })

  place.features[pick(edit rng, in_line)] = :stairs
  Layout { cistern: place, start: Pose { spot: here, facing: pick(edit rng, Heading.all) } }
}

// How she could end up after the fewest paces through water. Those that keep straight on come
// first, then those that go left, right and back.
fn nearest_dry(tracker: Tracker, start: Pose) -> List<Pose> {
  var ends: List<Pose> = [start]
  while ends.all(end => tracker.her.tile(end.spot) == :water) {
    ends = ends
      .flat_map(end => [0, 3, 1, 2].map(turns => {
        facing = rotated(end.facing, turns)
        Pose { spot: stepped(end.spot, facing), facing }
      }))
      .filter(end => tracker.her.tile(end.spot) is some(:water | :floor(_) | :stairs))
    ends = Set.of(ends).keys()
  }

  ends.filter(end => tracker.her.tile(end.spot) != :water)
}

type Choice = took_the_first | passed_one_over | had_only_dead_ends | cut_off_in_the_dark

fn flood(edit rng: Rng) -> Choice {
  marsh = draw_a_marsh(edit rng)
  var call = Game.new(marsh)
  var tracker = Tracker.new(call)
  for _ in 0..5 { _ = tracker.tell(edit call, "wait") }

  ends = nearest_dry(tracker, marsh.start)
  way_on = ends.first_where(end => not tracker.sees_dead_end(marsh.start.spot, end.spot))
  expect call.walker.pose == (way_on else ends[0])

  if way_on is none { return :had_only_dead_ends }
  if call.ending == :cut_off { return :cut_off_in_the_dark }
  if way_on == ends[0] { :took_the_first } else { :passed_one_over }
}

test "of the nearest dry spots, she takes the first that she can't see to be a dead end" {
  set_time_limit(120s)
  var rng = random.new(1)
  choices = List.filled_by(1000, _ => flood(edit rng))
  for choice in Choice.all { expect choices.count(each => each == choice) >= 10 }
}
