// Small, known cisterns to play in.
import ../../cistern { Cistern, Tile }
import ../../game { Game }
import ../../geometry { Heading, Pose, Spot }
import ../../layout { Layout }
import ../../lines

pub fn pose(x: Int, y: Int, facing: Heading) -> Pose { Pose { spot: Spot { x, y }, facing } }

// The stairs are in the south-east corner, and the rest is bare but for the features.
pub fn game_at(start: Pose, features: [(Int, Int, Tile)] = []) -> Game {
  var place = Cistern {}
  place.features[Spot { x: 22, y: 14 }] = :stairs
  for (x, y, tile) in features { place.features[Spot { x, y }] = tile }
  Game.new(Layout { cistern: place, start })
}

// The whole reply, on one line.
pub fn tell(edit call: Game, line: Str) -> Text {
  lines.render(call.respond(line)).join(" ").words().list().join(" ")
}

pub fn cistern_7_after(line: Str) -> Game {
  var call = Game.new(layout.generate(7))
  _ = tell(edit call, line)
  call
}
