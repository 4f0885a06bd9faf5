// A plain model of an "until": how it's typed, and which landmarks it's true of from a pose.
import ../../cistern { Tile }
import ../../geometry { Pose, Spot }
import ../helpers/fixtures { ladder }
import ./desk { rotated, stepped }
import ./tracker { Tracker }

pub type Thing = mark | ring | blue_cross | red_one | ladder | rubble | stairs | rose | it

// `way` is in quarter turns, or none for retracing. `hand` is too, and `rose` is also "it".
pub data Until { way: Int?, is_level: Bool, thing: Thing, hand: Int?, rose: Spot }

pub const sides: List<Text> = ["ahead", "to your right", "back", "to your left"]

pub fn Until.sentence(self) -> Text {
  way: Text = if @way is some(turns) { "go {sides[turns]}" } else { "retrace your steps" }
  sign = if @is_level { "you're level with" } else { "you see" }
  hand: Text = if @hand is some(turns) { sides[turns].replace("to ", "on ") } else { "" }
  "{way} until {sign} {@thing.name.replace("_", " ")} {hand}"
}

fn Until.is_about(self, spot: Spot, tile: Tile?) -> Bool {
  match @thing {
    :mark => tile is some(:pillar(:paint(_, _)))
    :ring => tile is some(:pillar(:paint(_, :ring)))
    :blue_cross => tile is some(:pillar(:paint(:blue, :cross)))
    :red_one => tile is some(:pillar(:paint(:red, _)))
    :ladder => tile is some(:pillar(:ladder))
    :rubble => tile is some(:rubble)
    :stairs => tile is some(:stairs)
    :rose | :it => spot == @rose
  }
}

// Whether a pace that way would bring her nearer to a spot.
fn lies_toward(pose: Pose, turns: Int, spot: Spot) -> Bool {
  nearer = stepped(pose.spot, rotated(pose.facing, turns))
  desk.distance(nearer, spot) < desk.distance(pose.spot, spot)
}

// The landmarks that it's true of, when she stands like this.
pub fn Until.true_of(self, tracker: Tracker, pose: Pose) -> List<Spot> {
  desk.lamplight(pose.spot).filter(spot => {
    is_level =
      spot != pose.spot and not lies_toward(pose, 0, spot) and not lies_toward(pose, 2, spot)
    @is_about(spot, tracker.her.tile(spot))
      and (is_level or not @is_level)
      and (@hand is none or (@hand is some(turns) and lies_toward(pose, turns, spot)))
  })
}
