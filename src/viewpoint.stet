// What the words for directions mean from one point of view, hers or the player's.
import ./geometry { Heading, Spot, View }
import ./words { Bearing }

pub type NeedsFacing {}

// She has no compass. `north` is the heading that she takes for the top of the plan, going by what
// the player has told her, so it may be wrong.
pub data Viewpoint { view: View, is_stated: Bool, facing: Heading, north: Heading? }

// The way that this viewer looks.
fn Viewpoint.gaze(self, view: View) -> Heading {
  match view {
    :hers => @facing
    :plan => @north else fail NeedsFacing {}
  }
}

pub fn Viewpoint.heading(self, bearing: Bearing) -> Heading {
  match bearing {
    :compass(point) => @gaze(:plan).turned(Heading.north.side_of(point))
    :owned(view, side) => @gaze(view).turned(side)
    // "Ahead" and "back" are her own unless the player says otherwise.
    :bare(side) if side is :ahead | :behind and not @is_stated => @facing.turned(side)
    :bare(side) => @gaze(@view).turned(side)
  }
}

// Where "next" lies. She goes by her feet, and someone with a plan reads it from left to right.
pub fn Viewpoint.onward(self) -> Heading {
  match @view {
    :hers => @facing
    :plan => @gaze(:plan).turned(:right)
  }
}

// Which way the viewer looks through a thing. "Behind" it is further on, and "in front" is short of
// it.
pub fn Viewpoint.lines_of_sight(self, here: Spot, thing: Spot) -> List<Heading> {
  match @view {
    :hers => here.headings_to(thing)
    :plan => [@gaze(:plan)]
  }
}

// If she's been told the truth, then west is west, and so is the player's left.
pub proof fn the_truth_aligns_her_with_the_plan(viewpoint: Viewpoint, point: Heading) {
  require viewpoint.north == :north

  claim viewpoint.heading(:compass(point)) == point
  claim viewpoint.heading(:owned(:plan, :left)) == :west
}
