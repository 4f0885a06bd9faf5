// An answer that isn't the first thing on its line.
import ./fixtures { cistern_7_after, pose, tell }

test "an answer that follows her facing settles her question, and she keeps the waiting line" {
  var call = cistern_7_after("turn left, then go 2")
  expect tell(edit call, "you are facing west. Mine.").starts_with(
    "Imrie: If you say so. I'll call this way west, and keep track as I turn. Understood: as you see it on the plan, from now on. I'm facing that way already. I went 2 paces straight on. I'm"
  )
  expect (call.walker.pose, call.walker.gauge) == (pose(0, 6, :west), 8)
}

test "so does \"yours\" after a question, though a guess at where the thing is doesn't" {
  var call = cistern_7_after("turn left, then go 2")
  ring = "Imrie: There's a blue ring, 1 pace behind me and 3 to my left."
  expect tell(edit call, "where is the blue ring? To your left?")
    .starts_with("{ring} Your left or mine?")
  expect tell(edit call, "Where is the blue ring? Yours").starts_with(
    "{ring} Understood: as I see it, from now on. I've turned to my left. I went 2 paces straight on. I'm"
  )
  expect (call.walker.pose, call.walker.gauge) == (pose(2, 8, :south), 8)
}
