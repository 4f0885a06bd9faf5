// What the player can tell her. An order is what was said, and leaves open what she'll take it to
// mean.
import ./geometry { Heading, View }
import ./phrases { Landmark, Place }
import ./words { Bearing, Sign, Timing }

pub type Distance =
  | paces(Int)
  | crossings(Int)
  | pillars(Int)
  | past_pillars(Int)
  | to_the_wall
  | up_to_the_wall  // The same, but it's no walk at all if the wall is right in front of her.
  | all_the_way

// What ends a walk "until you see a ladder".
pub data Cue { sign: Sign, landmark: Landmark }

pub type Extent = last_walk | paces(Int) | all_the_way

// An order that depends on a point of view, and so may have several readings.
pub type Direction =
  | turn(Bearing)
  | turn_by_landmark(Bearing, Timing, Landmark)  // As in "turn left before the ladder".
  | march(Bearing, Distance)
  | steer(Bearing, Cue)
  | retrace_until(Cue)
  | face(Landmark)
  | go(Place)
  | seek(Landmark, otherwise: Direction)  // She goes to it, unless nothing fits.
  | call(Landmark, Text)
  | call_this_spot(Text)

pub type Answer =
  | option(Int)
  | view(View)
  | bearing(Bearing)
  | landmark(Landmark, stated: View?)
  | along
  | outward
  | nearest
  | farthest
  | before
  | after

// What she's told to look at. It's unclear if it seems to be a landmark, but can't be parsed.
pub type Subject =
  | surroundings
  | landmark(Landmark, stated: View?)
  | whereabouts(Landmark, stated: View?)  // She's asked where it is.
  | unclear

// It only consults the desk or her eyes, or gives her facing. So her question stays open, and an
// answer may still follow.
pub type Aside = look(Subject) | plan | help | orient(Heading)

pub type Order =
  | direct(Direction, stated: View?)
  | answer(Answer)
  | aside(Aside)
  | agree(View)
  | retrace(Extent)
  | wait
  | quit

pub fn Direction.landmarks(self) -> List<Landmark> {
  match self {
    :face(landmark) | :call(landmark, _) | :go(:near(_, landmark)) | :seek(landmark, _) => [
      landmark,
    ]
    :turn_by_landmark(_, _, landmark) => [landmark]
    :steer(_, cue) | :retrace_until(cue) => [cue.landmark]
    :go(:between(first, second)) => [first, second]
    :turn(_) | :march(_, _) | :go(:side_aisle(_, _)) | :call_this_spot(_) => []
  }
}

// The names that a direction expects her to know.
pub fn Direction.names_used(self) -> List<Text> {
  @landmarks().filter_map(landmark => if landmark is :named(name) { some(name) } else { none })
}

// Each "left", "west" or other such word in a direction.
pub fn Direction.bearings(self) -> List<Bearing> {
  var found = List<Bearing>()
  if self is :turn(way)
      | :march(way, _)
      | :steer(way, _)
      | :go(:side_aisle(_, way))
      | :go(:near(:side(way), _)) {
    found.push(way)
  }

  if self is :turn_by_landmark(way, _, _) { found.push(way) }

  for landmark in @landmarks() {
    if landmark is :described(description) {
      found.append(description.clues.map(clue => clue.bearing))
    }
  }

  found
}
