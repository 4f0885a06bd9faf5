// Small, known cisterns to play in.
import ../../cistern { Cistern, Tile }
import ../../game { Game }
import ../../geometry { Heading, Pose, Spot }
import ../../layout { Layout }
import ../../lines { Line }

pub const ladder = Tile.pillar(:ladder)
pub const red_ring = Tile.pillar(:paint(:red, :ring))

pub fn pose(x: Int, y: Int, facing: Heading) -> Pose { Pose { spot: Spot { x, y }, facing } }

// The stairs are in the south-east corner, and the rest is bare but for the features.
pub fn game_at(start: Pose, features: [(Int, Int, Tile)] = []) -> Game {
  var place = Cistern {}
  place.features[Spot { x: 22, y: 14 }] = :stairs
  for (x, y, tile) in features { place.features[Spot { x, y }] = tile }
  Game.new(Layout { cistern: place, start })
}

pub fn on_one_line(reply: [Line]) -> Text { lines.render(reply).join(" ").words().list().join(" ") }

pub fn tell(edit call: Game, line: Str) -> Text { on_one_line(call.respond(line)) }

// She starts at 2,6, facing west.
pub fn cistern_7() -> Game { Game.new(layout.generate(7)) }

pub fn cistern_7_after(line: Str) -> Game {
  var call = cistern_7()
  _ = tell(edit call, line)
  call
}
