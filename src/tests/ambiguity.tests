// Types drawn directions from drawn places, and compares what she asks and does with the model.
import random { Rng }
import ../cistern { all_spots }
import ../game { Game }
import ../geometry { Heading, Pose, Spot, View }
import ../speech
import ./helpers/drawing { pick }
import ./helpers/drawn_directions {
  briefed_call, draw_direction, draw_thing, draw_viewer, sentence,
}
import ./helpers/fixtures { game_at, pose, tell }
import ./models/desk { is_in_lamplight, rotated, stepped }
import ./models/directions { Sense, Viewer, Way, best_senses, refusal }
import ./models/listener { Listener, Offer, Outcome }
import ./models/tracker { Tracker }

// Whether she has done this, or has said what stops her.
fn has_done(tracker: Tracker, reply: Str, outcome: Outcome) -> Bool {
  her = tracker.her
  match outcome {
    :stand(spot) if her.tile(spot) is some(:floor(_)) => her.pose.spot == spot
    :stand(_) =>
      ["can't stand there", "can't go on", "don't know a way"].any(words => reply.contains(words))
    :turn_by_landmark(end) if her.tile(end.spot) is some(:floor(_)) => her.pose == end
    :turn_by_landmark(_) => reply.contains("can't go on") and not reply.contains("I've turned")
    :head(way) if reply.contains("can't go on") =>
      desk.way_called(reply.trim_suffix("."), her.pose.facing) == way
    :head(way) => her.pose.facing == way
    :name(some(spot)) if her.tile(spot) is not some(:pillar(:bare) | :wall) =>
      her.names.get(spot) == "Bertie"
    :name(_) => reply.contains("I can only name")
    :ask_facing => reply.contains("Which way am I facing?")
    :watch(_, _) | :retrace(_) => panic("no \"until\" is drawn here")
  }
}

fn check_offers(offers: [Offer], senses: [Sense], here: Spot) {
  expect senses.all(sense => offers.any(offer => sense.outcomes.has(offer.outcome)))
  expect offers.size <= Set.of(senses.map(sense => (sense.outcomes, sense.anchors))).size
  for offer in offers {
    backers = senses.filter(sense => sense.outcomes.has(offer.outcome))
    expect backers.any(sense => {
      offer.basis.split_text(", ").all(words => sense.basis.contains(words))
        and offer.anchors.all(anchor => sense.anchors.has(anchor))
    })

    for anchor in backers[0].anchors.filter(each => backers.all(sense => sense.anchors.has(each))) {
      expect offer.anchors.has(anchor) == is_in_lamplight(here, anchor)
    }
  }
}

// How far an option lies this way from her, if it lies anywhere.
fn paces_toward(offer: Offer, here: Spot, way: Heading) -> Int {
  match offer.outcome {
    :head(heading) => here.paces_along(way, stepped(here, heading))
    :stand(spot) | :name(some(spot)) => here.paces_along(way, spot)
    :turn_by_landmark(end) => here.paces_along(way, stepped(end.spot, end.facing))
    :name(none) | :ask_facing => 0
    :watch(_, _) | :retrace(_) => panic("no \"until\" is drawn here")
  }
}

// Whether there's no point in asking among these, since she can name none of them.
fn are_unnameable(her: Listener, outcomes: [Outcome]) -> Bool {
  not outcomes.is_empty() and outcomes.all(outcome => refusal(her, outcome, "Bertie") is not none)
}

// Gives her an answer, in a copy of the call. She has to act if it leaves one of her options, or
// only ones that she can't name. Otherwise she has to stay put and offer those that are left, or
// all of them again if there are none.
fn check_answer(call: Game, tracker: Tracker, answer: Str, left: [Offer]) {
  var answered = copy call, follower = copy tracker
  account = follower.tell(edit answered, answer, is_answer: true)
  Log.line("{answer}: {account}")
  if left.size == 1 or are_unnameable(tracker.her, left.map(offer => offer.outcome)) {
    expect follower.offers.is_empty() and has_done(follower, account, left[0].outcome)
  } else {
    still_open = if left.is_empty() { tracker.offers[..] } else { left }
    expect answered.walker.pose == call.walker.pose
    expect Set.of(follower.offers.map(offer => offer.outcome))
      == Set.of(still_open.map(offer => offer.outcome))
  }
}

// "To your right" picks what lies furthest that way, unless it's the direction's own "right" again.
fn check_pointing(call: Game, tracker: Tracker, line: Str) {
  pose = call.walker.pose
  for hand in [Way.left, :right].filter(each => not line.contains(each.word)) {
    way = rotated(pose.facing, hand.turns)
    that_way = tracker.offers.filter(offer => paces_toward(offer, pose.spot, way) > 0)
    most = that_way.map(offer => paces_toward(offer, pose.spot, way)).max()
    furthest = that_way.filter(offer => most == paces_toward(offer, pose.spot, way))
    check_answer(call, tracker, "to your {hand.word}", furthest)
  }
}

// Says a landmark's look and place, as she would.
fn in_her_words(her: Listener, spot: Spot) -> Text {
  looks = speech.thing(her.tile(spot) else panic("she has seen it"))
  place = speech.whereabouts(her.pose.offset_of(spot)).replace("my", "your").replace(" me", " you")
  "{looks} {place}"
}

// If a landmark is repeated back to her, each option that goes by it is carried out or offered
// again.
fn check_repeating(call: Game, tracker: Tracker) {
  for anchor in Set.of(tracker.offers.flat_map(offer => offer.anchors)) {
    var answered = copy call, follower = copy tracker
    answer = in_her_words(tracker.her, anchor)
    account = follower.tell(edit answered, answer, is_answer: true)
    Log.line("{answer}: {account}")
    for offer in tracker.offers.filter(each => each.anchors.has(anchor)) {
      expect follower.offers.any(kept => kept.outcome == offer.outcome)
        or has_done(follower, account, offer.outcome)
    }
  }
}

// Returns how many options she offered.
fn try_a_direction(edit rng: Rng) -> Int {
  (viewer, direction) = (draw_viewer(edit rng), draw_direction(edit rng))
  views: List<View?> = [none, none, none, :hers, :plan]
  (stated, habit) = (pick(edit rng, views), pick(edit rng, views))
  senses = best_senses(viewer, direction, stated, habit)

  var (call, tracker) = briefed_call(viewer, habit)
  if direction is :turn_by_landmark(way, :at, :described(:unranked, :wall, none)) {
    var in_full = copy call
    is_there = tracker.her.tile(stepped(viewer.pose.spot, viewer.pose.facing)) == :wall
    walk = if is_there { "" } else { "go ahead to the wall, then " }
    expect tell(edit call, sentence(direction, stated))
      == tell(edit in_full, "{walk}{sentence(:turn(way), stated)}")
    return 0
  }

  reply = tracker.tell(edit call, sentence(direction, stated))
  Log.line("from {viewer.pose}: {sentence(direction, stated)} {reply}")  // A failure shows this.
  is_still = call.walker.pose == viewer.pose and call.walker.gauge == 0

  if senses.is_empty() {
    has_landmark = direction is :turn_by_landmark(_, _, thing)
      and not best_senses(viewer, :face(thing), stated, none).is_empty()
    expect is_still
    expect reply.ends_with(
      if has_landmark {
        "I can't steer by that from here."
      } else {
        "I can't see anything that fits that."
      }
    )
  } else if are_unnameable(tracker.her, senses.flat_map(sense => sense.outcomes)) {
    expect is_still and tracker.offers.is_empty() and reply.contains("I can only name")
  } else if tracker.offers.is_empty() {
    expect senses[0].outcomes.any(outcome => {
      senses.all(sense => sense.outcomes.has(outcome)) and has_done(tracker, reply, outcome)
    })
  } else {
    expect is_still
    check_offers(tracker.offers, senses, viewer.pose.spot)
    check_pointing(call, tracker, sentence(direction, stated))
    check_repeating(call, tracker)
  }

  for index, offer in tracker.offers { check_answer(call, tracker, "{index + 1}", [offer]) }

  tracker.offers.size
}

test "she offers every place that a direction fits, and goes to the one chosen" (seed: u32) {
  set_time_limit(120s)
  var rng = random.new(seed), questions = 0
  for _ in 0..100 {
    if try_a_direction(edit rng) > 0 { questions += 1 }
  }

  expect 0 < questions < 100
}

// All that a player could tell of where some lines leave her, but for the order of her options.
fn upshot(viewer: Viewer, lines: [Text]) -> (Pose, Int, Set<(Outcome, Text)>) {
  var (call, tracker) = briefed_call(viewer, :hers)
  for line in lines {
    if line is "outward" and tracker.offers.is_empty() { continue }
    is_answer = not tracker.offers.is_empty() and line is not "face it" | "look"
    _ = tracker.tell(edit call, line, is_answer)
  }

  offers = Set.of(tracker.offers.map(offer => (offer.outcome, offer.basis)))
  (call.walker.pose, call.walker.gauge, offers)
}

test "it makes no difference which of two landmarks is said first" (seed: u32) {
  set_time_limit(120s)
  var rng = random.new(seed)
  for _ in 0..30 {
    viewer = draw_viewer(edit rng)
    (one, other) = (draw_thing(edit rng), draw_thing(edit rng))
    next: Text = pick(edit rng, ["face it", "the red one", "the ladder", "outward", "look"])
    said = sentence(:between(one, other), none)
    Log.line("from {viewer.pose}: {said}; {next}")
    expect upshot(viewer, [said, next])
      == upshot(viewer, [sentence(:between(other, one), none), next])
  }
}

// The far side of a pillar is worked out here by distance, which isn't how the game does it.
test "sent behind any ladder in sight, she asks exactly when more than one spot is behind it" {
  start = pose(each(10, 11), 6, each(Heading.all))
  for ladder in all_spots() {
    if ladder.x % 2 == 0 or ladder.y % 2 == 0 or start.spot.squared_distance(ladder) > 20 {
      continue
    }

    sides = all_spots().filter(spot => spot.squared_distance(ladder) == 1)
    farthest = sides.map(spot => spot.squared_distance(start.spot)).max()
    behind =
      sides.filter(spot => farthest == spot.squared_distance(start.spot) or spot.y < ladder.y)

    var asked = game_at(start, [(ladder.x, ladder.y, :pillar(:ladder))])
    reply = tell(edit asked, "you are facing {start.facing.name}, go behind the ladder")
    expect reply.contains("?") == (behind.size > 1)
    expect asked.walker.pose.spot == if behind.size > 1 { start.spot } else { behind[0] }
    if behind.size == 1 { continue }

    var reached = Set<Spot>()
    for option in 1..=behind.size {
      var answered = copy asked
      _ = tell(edit answered, "{option}")
      reached.add(answered.walker.pose.spot)
    }

    expect reached == Set.of(behind)
  }
}
