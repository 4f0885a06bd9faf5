// Walking until she reaches the wall.
import ./fixtures { cistern_7_after, pose, tell }

test "sent straight on or up until she reaches the wall, she doesn't make for the nearest one" {
  var call = cistern_7_after("look")
  expect tell(edit call, "go up until you reach the wall").starts_with("Imrie: I've no compass")
  _ = tell(edit call, "you are facing west")
  expect tell(edit call, "go up until you reach the wall")
    .starts_with("Imrie: I turned to my right and went 6 paces. I'm")
  _ = tell(edit call, "turn to your right")
  expect tell(edit call, "go straight until you reach the wall").starts_with(
    "Imrie: I went 4 paces straight on. I can't go on: there's a heap of rubble ahead."
  )
  expect tell(edit call, "keep going until you reach the wall")
    == "Imrie: I can't go on: there's a heap of rubble ahead."
  expect (call.walker.pose, call.walker.gauge) == (pose(6, 0, :east), 30)
}
