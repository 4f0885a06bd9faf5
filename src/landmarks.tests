import ./geometry { Pose, View }
import ./scene { CommonGround }
import ./tests/helpers/fixtures { game_at, pose, red_ring }

// What a phrase picks out, among three red rings and a blue one, when she knows where north is.
fn picks(start: Pose, phrase: Str, view: View = :hers, topic: Spot? = none) -> Text {
  call = game_at(start, [
    (5, 5, red_ring),
    (7, 3, red_ring),
    (11, 5, red_ring),
    (7, 7, :pillar(:paint(:blue, :ring))),
  ])
  around = Scene.new(call.cistern, call.walker, CommonGround { north: :north, topic })
  landmark = phrases.parse_landmark(words.read(phrase)) else panic("not a landmark")
  found = referents(around, around.viewpoint(view), landmark)
  found.map(each => "{each.spot.x},{each.spot.y}").sorted().join(" ")
}

test "at a crossing, she counts pillars along the aisle, even into the dark" {
  start = pose(6, 6, :south)
  expect picks(start, "second pillar on the left") == "7,9"
  expect picks(start, "second pillar on the left", :plan) == "5,9"
  expect picks(start, "fourth pillar on the right") == "5,13"
  expect picks(start, "second pillar ahead") == "5,9 7,9"
  expect picks(start, "second pillar behind you on the left") == "7,3"
}

test "between two pillars, she may count outward as well" {
  start = pose(6, 5, :north)
  expect picks(start, "second pillar on the left") == "3,5 5,1"
  expect picks(start, "second pillar along on the left") == "5,1"
  expect picks(start, "second pillar straight out to the left") == "3,5"
  expect picks(start, "next pillar on the left") == "5,3"
  expect picks(start, "pillar on the left") == "5,5"
}

expect picks(pose(6, 2, :north), each("second pillar on the left", "fifth pillar")) == ""
expect picks(pose(0, 8, :north), "fourth pillar on the left") == ""

test "next is the way that she faces, or the way that the plan is read" {
  (start, topic) = (pose(6, 5, :north), Spot { x: 5, y: 5 })
  expect picks(start, "next pillar", :hers, topic) == "5,3"
  expect picks(start, "next pillar", :plan, topic) == "7,5"
  expect picks(start, "next pillar") == "5,3 7,3"
  expect picks(start, "next red ring", :hers, topic) == "7,3"
}

test "a description fits all that her lamp shows of that kind, and nothing beyond it" {
  start = pose(6, 6, :north)
  expect picks(start, "red ring") == "5,5 7,3"
  expect picks(start, "ring on the right") == "7,3 7,7"
  expect picks(start, "nearest ring") == "5,5 7,7"
  expect picks(start, each("second red one", "farthest ring", "pillar 3 ahead 1 right")) == "7,3"
  expect picks(start, each("third red ring", "ladder")) == ""
}

expect picks(pose(0, 2, :north), "wall") == "-1,2 0,-1"

test "a count of pillars goes with a side, a count of paces or a second count" {
  start = pose(6, 6, :north)
  expect picks(start, "pillar 2 pillars ahead on the left") == "5,3"
  expect picks(start, "pillar 2 pillars along on the left") == "5,3"
  expect picks(start, "pillar 2 pillars ahead 3 paces right") == "9,3"
  expect picks(start, "ring 1 pace ahead one pillar to the left") == "5,5"
  expect picks(start, "ring 2 pillars ahead 1 pillar right") == "7,3"
  expect picks(start, "pillar 4 pillars right 2 pillars behind you") == "13,9"
  expect picks(start, "pillar 1 pillar ahead 1 pillar behind you") == ""
}

test "no count is too large" {
  thing = each("pillar", "ring")
  expect picks(pose(6, 6, :south), "{thing} {each(13, Int.max_value())} pillars ahead") == ""
}
