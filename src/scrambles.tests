// Which way she gets out when an aisle closes round her.
import ./fixtures { tell }
import ./game { Game }
import ./layout

test "she scrambles to the side that leads on, and not into a pocket that's as near" {
  var call = Game.new(layout.generate(18))
  _ = tell(edit call, "go past the fourth pillar")
  expect tell(edit call, "wait").starts_with(
    "Imrie: Waiting. The water isn't. The water came over my waders, and I had to get out! I turned to my right and went 1 pace. I'm between"
  )
  expect call.ending is none and call.walker.gauge == 29
}
