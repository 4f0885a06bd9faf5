// How a game is won and lost.
import ../cistern { Level }
import ./helpers/fixtures { game_at, pose, tell }

test "reaching the stairs wins, even if she was told to walk on" {
  var call = game_at(pose(20, 14, :east))
  expect tell(edit call, "go 5 then go back").contains("You got her out, with the gauge at 6 cm.")
  expect call.ending == :rescued
}

test "stopped by the stairs, she doesn't make up an obstacle" {
  var call = game_at(pose(4, 4, :east), [(6, 4, :stairs)])
  expect tell(edit call, "go 5").starts_with("Imrie: I went 2 paces straight on. The stairs!")
}

test "the game is lost as soon as no way to the stairs is left" {
  (level, gauge) = each((Level.low, 50), (Level.high, 100))
  var call = game_at(pose(4, 4, :east), [(21, 14, :floor(level)), (22, 13, :rubble)])
  _ = tell(edit call, "wait, ".repeat(30))
  expect call.ending == :cut_off and call.walker.gauge == gauge
}
