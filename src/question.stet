// How she asks which of several equally good readings is meant, and what an answer leaves of them.
import ./choice { Conventions, Meaning, Reading }
import ./geometry { Heading, Pose, Side, Spot, View }
import ./landmarks
import ./lines { Line }
import ./lookout { Lookout }
import ./orders { Answer }
import ./phrases { Counting }
import ./scene { Scene }
import ./speech
import ./viewpoint { NeedsFacing, Viewpoint }
import ./words { Bearing }

table view_phrase(view: View) -> Str {
  :hers => "as I see it"
  :plan => "as you see it on the plan"
}

table counting_phrase(counting: Counting) -> Str {
  :along   => "counting along the aisle"
  :outward => "counting outward"
}

table turn_phrase(side: Side) -> Str {
  :ahead  => "not turning"
  :right  => "turning to my right"
  :behind => "turning round"
  :left   => "turning to my left"
}

pub fn spell_out(conventions: Conventions) -> Text {
  var phrases = List<Text>()
  if conventions.view is some(view) { phrases.push(view_phrase(view)) }
  if conventions.counting is some(counting) { phrases.push(counting_phrase(counting)) }
  phrases.join(", ")
}

fn turns_on_view(readings: [Reading]) -> Bool {
  View.all.all(view => readings.any(reading => reading.assumes.view == view))
}

// She only says what a landmark looks like if she can see it.
fn describe_anchor(scene: Scene, anchor: Spot?) -> Text {
  if anchor is some(spot) and scene.lit(spot) is some(tile) {
    return "{speech.thing(tile)} {speech.whereabouts(scene.pose.offset_of(spot))}"
  }

  "one that's beyond my lamp"
}

// Describes what some readings agree on.
fn describe(scene: Scene, backers: [Reading]) -> Text {
  pose = scene.pose
  text: Text = match backers[0].meaning {
    :turn(heading) | :march(heading, _) => speech.toward(pose.facing.side_of(heading))
    :steer(heading, lookout) => {
      way = speech.toward(pose.facing.side_of(heading))
      if lookout.side is some(side) { "{way}, watching {speech.toward(side)}" } else { way }
    }
    :tread_back(paces, _) => "retracing {speech.paces(paces)}"
    :reach(spot) | :enter_side_aisle(Pose { spot, .. }) =>
      "the spot {speech.whereabouts(pose.offset_of(spot))}"
    :turn_by_landmark(end) => {
      turn = turn_phrase(pose.facing.side_of(end.facing))
      "the spot {speech.whereabouts(pose.offset_of(end.spot))}, then {turn}"
    }
    :call(spot, _) => return describe_anchor(scene, spot)
    :cannot_steer => "I couldn't steer by that"
    :needs_facing => "you'd have to tell me which way I'm facing"
  }

  var things = choice.shared_anchors(backers).map(anchor => describe_anchor(scene, anchor))
  things.dedup()  // Two that are in the dark read the same.
  if things.is_empty() { text } else { "{text} (going by {things.join(", and by ")})" }
}

// Throws the player's own word back, if it was "left" or "right".
fn whose_view(pose: Pose, readings: [Reading]) -> Text {
  for reading in readings.filter(each => each.assumes.view == :hers and each.anchors.is_empty()) {
    // In "until you see a ladder on the left", the way itself may not be in doubt.
    if reading.meaning is :steer(way, Lookout { side: some(hand), .. }) {
      is_agreed = readings.all(other => other.meaning is :steer(heading, _) and heading == way)
      if is_agreed or not pose.facing.crosses(way) { return "Your {hand.name} or mine?" }
    }

    if reading.meaning is :turn(heading) | :march(heading, _) | :steer(heading, _) {
      return "Your {pose.facing.side_of(heading).name} or mine?"
    }
  }

  "From your side or mine?"
}

pub fn ask(scene: Scene, readings: [Reading]) -> List<Line> {
  opening = if turns_on_view(readings) {
    whose_view(scene.pose, readings)
  } else {
    "Which do you mean?"
  }

  var asked: List<Line> = [:said(opening)]
  for index, meaning in choice.meanings(readings) {
    backers = readings.filter(reading => reading.meaning == meaning)
    basis = spell_out(choice.shared_conventions(backers))
    lead = if basis.is_empty() { "" } else { "{basis}: " }
    asked.push(:item("{index + 1}. {lead}{describe(scene, backers)}"))
  }

  asked
}

// A spot that stands for a meaning, when an answer compares them.
fn where_it_points(pose: Pose, meaning: Meaning) -> Spot? {
  match meaning {
    :turn(heading) | :march(heading, _) | :steer(heading, _) => pose.spot.moved(heading)
    :reach(spot) | :tread_back(_, spot) => spot
    :turn_by_landmark(end) | :enter_side_aisle(end) => end.spot
    :call(spot, _) => spot
    :cannot_steer | :needs_facing => none
  }
}

// The readings whose meanings get the highest score. One with no score is out of the running.
fn highest(readings: [Reading], score: fn(Meaning) -> Int?) -> List<Reading> {
  scored = readings.filter_map(reading => some((try score(reading.meaning), reading)))
  top = scored.map(entry => entry.0).max()
  scored.filter(entry => entry.0 == top).map(entry => entry.1)
}

// A comparison such as "the nearer one" only picks something out if another spot loses by it.
fn compare(pose: Pose, readings: [Reading], score: fn(Spot) -> Int) -> List<Reading> {
  winners = highest(readings, meaning => score(try where_it_points(pose, meaning)))
  contenders = readings.count(reading => where_it_points(pose, reading.meaning) is not none)
  if winners.size < contenders { winners } else { [] }
}

// An answer such as "the left one" is as open as any other left, so it may leave several.
fn picked_from_either_side(
  scene: Scene,
  readings: [Reading],
  stated: View?,
  habit: Conventions,
  pick: fn(Viewpoint) -> List<Reading> fails NeedsFacing,
) -> List<Reading> {
  var kept = List<Reading>()
  expected = stated else habit.view
  for view in View.all.filter(each => expected is none or expected == each) {
    kept.append(pick(scene.viewpoint(view, is_stated: stated is not none)) catch NeedsFacing(_) {
      readings.filter(reading => reading.meaning == :needs_facing)
    })
  }

  readings.filter(reading => kept.has(reading))
}

fn furthest_toward(pose: Pose, readings: [Reading], heading: Heading) -> List<Reading> {
  highest(readings, meaning => {
    // A turn at a crossing points down the aisle that she'd turn into.
    spot = if meaning is :turn_by_landmark(end) {
      end.spot.moved(end.facing)
    } else {
      try where_it_points(pose, meaning)
    }

    paces = pose.spot.paces_along(heading, spot)
    if paces > 0 { paces } else { none }
  })
}

// The turns whose crossing is short of its landmark, if `sign` is -1, or beyond it, if it's 1. That
// doesn't say whose left was meant, so an option that waits on her facing stays open with them.
fn landmark_turns_on_side(pose: Pose, readings: [Reading], sign: Int) -> List<Reading> {
  turns = readings.filter(reading => {
    reading.meaning is :turn_by_landmark(end)
      and reading.anchors.any(anchor => anchor.paces_along(pose.facing, end.spot).sign() == sign)
  })

  if turns.is_empty() { return [] }
  turns + readings.filter(reading => reading.meaning == :needs_facing)
}

// The readings that agree with an answer. `bearings` are those of the direction that she's asking
// about.
pub fn narrow(
  scene: Scene,
  readings: [Reading],
  bearings: [Bearing],
  answer: Answer,
  habit: Conventions,
) -> List<Reading> {
  here = scene.pose.spot
  match answer {
    :option(number) => {
      chosen = choice.meanings(readings).get(number - 1) else return []
      readings.filter(reading => reading.meaning == chosen)
    }
    // "Your left" says whose left was meant, if the direction had one. Otherwise it points.
    :bearing(:owned(view, side)) if turns_on_view(readings) and bearings.has(:bare(side)) =>
      narrow(scene, readings, bearings, :view(view), habit)
    :bearing(bearing) => picked_from_either_side(scene, readings, none, habit, viewpoint => {
      furthest_toward(scene.pose, readings, viewpoint.heading(bearing))
    })
    :view(view) => readings.filter(reading => reading.assumes.view == view)
    :landmark(landmark, stated) => picked_from_either_side(
      scene,
      readings,
      stated,
      habit,
      viewpoint => {
        meant = landmarks.referents(scene, viewpoint, landmark)
        readings.filter(reading => meant.any(thing => reading.anchors.has(thing.spot)))
      },
    )
    :along => readings.filter(reading => reading.assumes.counting == :along)
    :outward => readings.filter(reading => reading.assumes.counting == :outward)
    :before => landmark_turns_on_side(scene.pose, readings, -1)
    :after => landmark_turns_on_side(scene.pose, readings, 1)
    :nearest => compare(scene.pose, readings, spot => -here.squared_distance(spot))
    :farthest => compare(scene.pose, readings, spot => here.squared_distance(spot))
  }
}
