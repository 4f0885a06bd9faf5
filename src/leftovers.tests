// What follows a question or a look, and isn't an order.
import ./fixtures { cistern_7_after, pose, tell }

test "the words that trail a question don't set her walking or hang up" {
  var call = cistern_7_after("call the blue ring Bob")
  report = tell(edit call, "look")
  nothing = "Imrie: I can't see anything that fits that."
  bob = "Imrie: There's Bob (a blue ring), 1 pace behind me and 3 to my left."
  for (line, reply) in [
    ("Do you see a red cross and a blue ring?", report[..]),
    ("do you see a blue ring, to your left?", report),
    ("Where is the rubble? Behind you?", nothing),
    ("where are the stairs and the exit?", nothing),
    ("where is Bob, to your left?", bob),
    ("where is Bob, left 2", bob),
  ] {
    expect tell(edit call, line) == reply
  }

  expect (call.walker.pose, call.walker.gauge) == (pose(2, 6, :west), 0)
  expect tell(edit call, "where is Bob? Go to it")
    .starts_with("{bob} I turned to my left and went 3 paces. I'm")
}
