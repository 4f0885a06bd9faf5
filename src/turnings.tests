// Taking the next left or the second right.
import ./fixtures { tell }
import ./game { Game }
import ./layout

test "with rubble short of a turning, she stops, and doesn't come at it from its far end" {
  var call = Game.new(layout.generate(9))
  expect tell(edit call, "take your second left, then go 2").starts_with(
    "Imrie: I went 1 pace straight on. I can't go on: there's a heap of rubble ahead. I'll leave the rest of what you said. I'm"
  )
  expect call.walker.gauge == 3
}
