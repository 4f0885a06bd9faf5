// Types drawn directions from drawn places, and compares what she asks and does with the model.
import random { Rng }
import ../cistern { Cistern, Marking, all_spots, is_pillar_site }
import ../game { Game }
import ../geometry { Heading, Pose, Spot, View }
import ../layout { Layout }
import ../speech
import ./helpers/drawing { pick }
import ./helpers/fixtures { tell }
import ./helpers/refusals { nothing_fits }
import ./models/desk { is_in_lamplight, rotated, stepped }
import ./models/directions {
  Direction, Look, NeedsNorth, Rank, Relation, Sense, Thing, Viewer, Way, When,
}
import ./models/listener { Listener, Offer, Outcome }
import ./models/tracker { Tracker }

const ordinals: List<Text> = ["first", "second", "third", "fourth"]

fn phrase(thing: Thing) -> Text {
  match thing {
    :described(rank, look, way) =>
      "the {rank.name.replace("unranked", "")} {look.name.replace("_", " ")} {way?.phrase else ""}"
    :counted(count, way) => "the {ordinals[count - 1]} pillar {way?.phrase else ""}"
    :counted_in_row(count, :ahead, hand) => "the {ordinals[count - 1]} pillar ahead {hand.phrase}"
    :counted_in_row(count, run, hand) =>
      "the {ordinals[count - 1]} pillar {hand.phrase} {run.phrase}"
    :pillars_away(look, count, way) =>
      "the {look.name.replace("_", " ")} {count.with_noun("pillar", "pillars")} {way.phrase}"
    :rose => "Rose"
    :it => "it"
  }
}

fn sentence(direction: Direction, stated: View?) -> Text {
  words: Text = match direction {
    :go(:beside, thing) => "go to {phrase(thing)}"
    :go(:behind, thing) => "go behind {phrase(thing)}"
    :go(:in_front, thing) => "go in front of {phrase(thing)}"
    :go(:past, thing) => "go past {phrase(thing)}"
    :go(:side(way), thing) => "go {way.word} of {phrase(thing)}"
    :between(first, second) => "go between {phrase(first)} and {phrase(second)}"
    :face(thing) => "face {phrase(thing)}"
    :call(thing) => "name {phrase(thing)} as Bertie"
    :turning(count, way) => "take the {ordinals[count - 1]} {way.word}"
    :turn(way) => "turn {way.word}"
    :turn_by(way, when, thing) => "turn {way.word} {when.name} {phrase(thing)}"
    :step(way) => "step {way.word}"
  }

  match stated {
    none => words
    some(:hers) => "{words}, as you see it"
    some(:plan) => "{words}, as I see it"
  }
}

fn draw_thing(edit rng: Rng) -> Thing {
  way: Way? = if rng.below(2) == 0 { none } else { pick(edit rng, Way.all) }
  count = rng.between(1, 4)
  match rng.below(14) {
    0 => :rose
    1 => :it
    2 => :described(:next, :pillar, way)
    3 => :counted_in_row(
      count,
      pick(edit rng, [Way.ahead, :behind]),
      pick(edit rng, [Way.left, :right]),
    )
    4 => :counted(count, pick(edit rng, [Way.left, :right]))
    5 => :counted(count, way)
    6 => :pillars_away(:pillar, count, way else :ahead)
    7 => :pillars_away(pick(edit rng, Look.all), rng.between(1, 2), way else :ahead)
    else => :described(pick(edit rng, Rank.all), pick(edit rng, Look.all), way)
  }
}

fn draw_direction(edit rng: Rng) -> Direction {
  (thing, way) = (draw_thing(edit rng), pick(edit rng, Way.all))
  match rng.below(15) {
    0 => pick(edit rng, [Direction.turn(way), :step(way)])
    1 => :turning(rng.between(1, 4), way)
    2 => :face(thing)
    3 => :call(thing)
    4 | 5 => :between(thing, draw_thing(edit rng))
    6..=8 => :turn_by(way, pick(edit rng, When.all), thing)
    else => :go(pick(edit rng, [Relation.beside, :behind, :in_front, :past, :side(way)]), thing)
  }
}

const markings: List<Marking> = [
  :bare,
  :bare,
  :ladder,
  :paint(:red, :ring),
  :paint(:red, :cross),
  :paint(:blue, :ring),
]

// The floor is open, and the stairs are too far away to stop her. What she's told may be wrong.
fn draw_viewer(edit rng: Rng) -> Viewer {
  here = pick(edit rng, all_spots().filter(spot => not is_pillar_site(spot)))
  pillars = all_spots().filter(is_pillar_site)
  rose = pick(edit rng, pillars.filter(spot => desk.distance(here, spot) <= 3.0))

  var place = Cistern {}
  for spot in pillars { place.features[spot] = :pillar(pick(edit rng, markings)) }
  place.features[rose] = :pillar(:paint(:yellow, :ring))
  place.features[Spot { x: if here.x < 11 { 22 } else { 0 }, y: if here.y < 7 { 14 } else { 0 } }] =
    :stairs

  north: Heading? = if rng.below(5) == 0 { none } else { pick(edit rng, Heading.all) }
  Viewer { place, pose: Pose { spot: here, facing: pick(edit rng, Heading.all) }, north, rose }
}

// The line that tells her what the viewer knows, and gives her a habit.
fn briefing(viewer: Viewer, habit: View?) -> Text {
  var line = "call the yellow ring Rose"
  for turns, point in ["north", "east", "south", "west"] {
    if viewer.north is some(top) and rotated(top, turns) == viewer.pose.facing {
      line.add("; you are facing {point}")
    }
  }

  if habit is some(view) {
    line.add(if view == :hers { "; yours" } else { "; mine" })
  }

  line
}

// Starts a call where the viewer stands, and briefs her.
fn briefed_call(viewer: Viewer, habit: View?) -> (Game, Tracker) {
  var call = Game.new(Layout { cistern: viewer.place, start: viewer.pose })
  var tracker = Tracker.new(call)
  _ = tracker.tell(edit call, briefing(viewer, habit))
  (call, tracker)
}

fn senses_from(viewer: Viewer, view: View, direction: Direction) -> List<Sense> {
  senses = Viewer { ..viewer, view }.senses(direction) catch NeedsNorth(_) {
    [Sense { outcomes: [:ask_facing] }]
  }

  side = if view == :hers { "as I see it" } else { "as you see it on the plan" }
  senses.map(sense => Sense { ..sense, basis: "{side} {sense.basis}" })
}

fn best_senses(viewer: Viewer, direction: Direction, stated: View?, habit: View?) -> List<Sense> {
  if stated is some(view) {
    return senses_from(Viewer { ..viewer, is_stated: true }, view, direction)
  }

  (hers, players) = (senses_from(viewer, :hers, direction), senses_from(viewer, :plan, direction))
  match habit {
    _ if hers.is_empty() and viewer.north is none => []
    some(:hers) if not hers.is_empty() => hers
    some(:plan) if not players.is_empty() => players
    else => hers + players
  }
}

// How she'd refuse to give this name, if she would.
fn refusal(her: Listener, outcome: Outcome, name: Str) -> Text? {
  :name(seen) = outcome else return none
  match seen {
    some(spot) if her.tile(spot) is not some(:pillar(:bare) | :wall) => if her.names.any(
      (other, held) => held == name and other != spot
    ) {
      "We already have something called {name}."
    } else {
      none
    }
    else => "I can only name something in sight that I'd know again, like a mark or a ladder."
  }
}

// Whether she has done this, or has said what stops her.
fn has_done(tracker: Tracker, reply: Str, outcome: Outcome) -> Bool {
  her = tracker.her
  match outcome {
    :stand(spot) if her.tile(spot) is some(:floor(_)) => her.pose.spot == spot
    :stand(_) =>
      ["can't stand there", "can't go on", "don't know a way"].any(words => reply.contains(words))
    :corner(end) if her.tile(end.spot) is some(:floor(_)) => her.pose == end
    :corner(_) => reply.contains("can't go on") and not reply.contains("I've turned")
    :head(way) if reply.contains("can't go on") =>
      desk.way_called(reply.trim_suffix("."), her.pose.facing) == way
    :head(way) => her.pose.facing == way
    :name(some(spot)) if her.tile(spot) is not some(:pillar(:bare) | :wall) =>
      her.names.get(spot) == "Bertie"
    :name(_) => reply.contains("I can only name")
    :ask_facing => reply.contains("Which way am I facing?")
    :watch(_, _) | :retrace(_) => panic("no \"until\" is drawn here")
  }
}

fn check_offers(offers: [Offer], senses: [Sense], here: Spot) {
  expect senses.all(sense => offers.any(offer => sense.outcomes.has(offer.outcome)))
  expect offers.size <= Set.of(senses.map(sense => (sense.outcomes, sense.anchors))).size
  for offer in offers {
    backers = senses.filter(sense => sense.outcomes.has(offer.outcome))
    expect backers.any(sense => {
      offer.basis.split_text(", ").all(words => sense.basis.contains(words))
        and offer.anchors.all(anchor => sense.anchors.has(anchor))
    })

    for anchor in backers[0].anchors.filter(each => backers.all(sense => sense.anchors.has(each))) {
      expect offer.anchors.has(anchor) == is_in_lamplight(here, anchor)
    }
  }
}

// How far an option lies this way from her, if it lies anywhere.
fn paces_toward(offer: Offer, here: Spot, way: Heading) -> Int {
  match offer.outcome {
    :head(heading) => here.paces_along(way, stepped(here, heading))
    :stand(spot) | :name(some(spot)) => here.paces_along(way, spot)
    :corner(end) => here.paces_along(way, stepped(end.spot, end.facing))
    :name(none) | :ask_facing => 0
    :watch(_, _) | :retrace(_) => panic("no \"until\" is drawn here")
  }
}

// Whether there's no point in asking among these, since she can name none of them.
fn are_unnameable(her: Listener, outcomes: [Outcome]) -> Bool {
  not outcomes.is_empty() and outcomes.all(outcome => refusal(her, outcome, "Bertie") is not none)
}

// Gives her an answer, in a copy of the call. She has to act if it leaves one of her options, or
// only ones that she can't name. Otherwise she has to stay put and offer those that are left, or
// all of them again if there are none.
fn check_answer(call: Game, tracker: Tracker, answer: Str, left: [Offer]) {
  var answered = copy call, follower = copy tracker
  account = follower.tell(edit answered, answer, is_answer: true)
  Log.line("{answer}: {account}")
  if left.size == 1 or are_unnameable(tracker.her, left.map(offer => offer.outcome)) {
    expect follower.offers.is_empty() and has_done(follower, account, left[0].outcome)
  } else {
    still_open = if left.is_empty() { tracker.offers[..] } else { left }
    expect answered.walker.pose == call.walker.pose
    expect Set.of(follower.offers.map(offer => offer.outcome))
      == Set.of(still_open.map(offer => offer.outcome))
  }
}

// "To your right" picks what lies furthest that way, unless it's the direction's own "right" again.
fn check_pointing(call: Game, tracker: Tracker, line: Str) {
  pose = call.walker.pose
  for hand in [Way.left, :right].filter(each => not line.contains(each.word)) {
    way = rotated(pose.facing, hand.turns)
    that_way = tracker.offers.filter(offer => paces_toward(offer, pose.spot, way) > 0)
    most = that_way.map(offer => paces_toward(offer, pose.spot, way)).max()
    furthest = that_way.filter(offer => most == paces_toward(offer, pose.spot, way))
    check_answer(call, tracker, "to your {hand.word}", furthest)
  }
}

// Says a landmark's look and place, as she would.
fn in_her_words(her: Listener, spot: Spot) -> Text {
  looks = speech.thing(her.tile(spot) else panic("she has seen it"))
  place = speech.whereabouts(her.pose.offset_of(spot)).replace("my", "your").replace(" me", " you")
  "{looks} {place}"
}

// If a landmark is repeated back to her, each option that goes by it is carried out or offered
// again.
fn check_repeating(call: Game, tracker: Tracker) {
  for anchor in Set.of(tracker.offers.flat_map(offer => offer.anchors)) {
    var answered = copy call, follower = copy tracker
    answer = in_her_words(tracker.her, anchor)
    account = follower.tell(edit answered, answer, is_answer: true)
    Log.line("{answer}: {account}")
    for offer in tracker.offers.filter(each => each.anchors.has(anchor)) {
      expect follower.offers.any(kept => kept.outcome == offer.outcome)
        or has_done(follower, account, offer.outcome)
    }
  }
}

// Returns how many options she offered.
fn try_a_direction(edit rng: Rng) -> Int {
  (viewer, direction) = (draw_viewer(edit rng), draw_direction(edit rng))
  views: List<View?> = [none, none, none, :hers, :plan]
  (stated, habit) = (pick(edit rng, views), pick(edit rng, views))
  senses = best_senses(viewer, direction, stated, habit)

  var (call, tracker) = briefed_call(viewer, habit)
  if direction is :turn_by(way, :at, :described(:unranked, :wall, none)) {
    var in_full = copy call
    is_there = tracker.her.tile(stepped(viewer.pose.spot, viewer.pose.facing)) == :wall
    walk = if is_there { "" } else { "go ahead to the wall, then " }
    expect tell(edit call, sentence(direction, stated))
      == tell(edit in_full, "{walk}{sentence(:turn(way), stated)}")
    return 0
  }

  reply = tracker.tell(edit call, sentence(direction, stated))
  Log.line("from {viewer.pose}: {sentence(direction, stated)} {reply}")  // A failure shows this.
  is_still = call.walker.pose == viewer.pose and call.walker.gauge == 0

  if senses.is_empty() {
    has_landmark = direction is :turn_by(_, _, thing)
      and not best_senses(viewer, :face(thing), stated, none).is_empty()
    expect is_still
    expect reply.ends_with(
      if has_landmark {
        "I can't steer by that from here."
      } else {
        "I can't see anything that fits that."
      }
    )
  } else if are_unnameable(tracker.her, senses.flat_map(sense => sense.outcomes)) {
    expect is_still and tracker.offers.is_empty() and reply.contains("I can only name")
  } else if tracker.offers.is_empty() {
    expect senses[0].outcomes.any(outcome => {
      senses.all(sense => sense.outcomes.has(outcome)) and has_done(tracker, reply, outcome)
    })
  } else {
    expect is_still
    check_offers(tracker.offers, senses, viewer.pose.spot)
    check_pointing(call, tracker, sentence(direction, stated))
    check_repeating(call, tracker)
  }

  for index, offer in tracker.offers { check_answer(call, tracker, "{index + 1}", [offer]) }

  tracker.offers.size
}

test "she offers every place that a direction fits, and goes to the one chosen" (seed: u32) {
  set_time_limit(120s)
  var rng = random.new(seed), questions = 0
  for _ in 0..100 {
    if try_a_direction(edit rng) > 0 { questions += 1 }
  }

  expect 0 < questions < 100
}

// All that a player could tell of where some lines leave her, but for the order of her options.
fn upshot(viewer: Viewer, lines: [Text]) -> (Pose, Int, Set<(Outcome, Text)>) {
  var (call, tracker) = briefed_call(viewer, :hers)
  for line in lines {
    if line is "outward" and tracker.offers.is_empty() { continue }
    is_answer = not tracker.offers.is_empty() and line is not "face it" | "look"
    _ = tracker.tell(edit call, line, is_answer)
  }

  offers = Set.of(tracker.offers.map(offer => (offer.outcome, offer.basis)))
  (call.walker.pose, call.walker.gauge, offers)
}

test "it makes no difference which of two landmarks is said first" (seed: u32) {
  set_time_limit(120s)
  var rng = random.new(seed)
  for _ in 0..30 {
    viewer = draw_viewer(edit rng)
    (one, other) = (draw_thing(edit rng), draw_thing(edit rng))
    next: Text = pick(edit rng, ["face it", "the red one", "the ladder", "outward", "look"])
    said = sentence(:between(one, other), none)
    Log.line("from {viewer.pose}: {said}; {next}")
    expect upshot(viewer, [said, next])
      == upshot(viewer, [sentence(:between(other, one), none), next])
  }
}

test "however a landmark comes up, \"it\" is then that one, or nothing if she can't tell which" (
  seed: u32,
) {
  set_time_limit(120s)
  var rng = random.new(seed)
  for _ in 0..30 {
    (viewer, thing) = (draw_viewer(edit rng), draw_thing(edit rng))
    opening: Text = pick(edit rng, ["do you see", "where is", "look at", "face", "name"])
    line = "{opening} {phrase(thing)}{if opening == "name" { " as Rose" } else { "" }}"

    // The next one is reckoned from "it", which has to stay as it is until she acts.
    if thing is :described(:next, _, _) and opening is "face" | "name" { continue }

    var (call, tracker) = briefed_call(viewer, :hers)
    for said in ["{line}, as you see it", "call it Bertie"] {
      Log.line("from {viewer.pose}: {said} {tracker.tell(edit call, said)}")
    }

    senses = best_senses(viewer, :call(thing), :hers, none)
    nameable = senses.filter(sense => {
      senses.size == 1
        and sense.outcomes is [:name(some(spot))]
        and tracker.her.tile(spot) is not some(:pillar(:bare) | :wall)
    })

    expect tracker.her.names.filter((_, name) => name == "Bertie").keys()
      == nameable.flat_map(sense => sense.anchors)
  }
}

// Where a spot comes in her reports, which run from ahead to behind and from left to right.
fn place_in_report(pose: Pose, spot: Spot) -> (Int, Int) {
  (-pose.spot.paces_along(pose.facing, spot), pose.spot.paces_along(rotated(pose.facing, 1), spot))
}

test "asked where something is, she tells of each best fit in sight, and changes only \"it\"" (
  seed: u32,
) {
  set_time_limit(120s)
  var rng = random.new(seed)
  for _ in 0..60 {
    (viewer, thing) = (draw_viewer(edit rng), draw_thing(edit rng))
    views: List<View?> = [none, none, :hers, :plan]
    (stated, habit) = (pick(edit rng, views), pick(edit rng, views))
    going = Direction.go(:beside, thing)
    senses = best_senses(viewer, going, stated, habit)
    lit = Set.of(senses.flat_map(sense => sense.anchors))
      .keys()
      .filter(spot => is_in_lamplight(viewer.pose.spot, spot))

    var (call, tracker) = briefed_call(viewer, habit)
    var (looked, sent) = (copy call, copy call)
    line = sentence(going, stated)
    reply = tracker.tell(edit call, line.replace("go to", "where is"))
    Log.line("from {viewer.pose}: {line} {reply}")
    expect (call.walker.pose, call.walker.gauge) == (viewer.pose, 0)

    sent_reply = tell(edit sent, line)
    if sent_reply.contains("I've no compass") {
      expect sent_reply.ends_with(reply.trim_prefix("Imrie: ")) and lit.is_empty()
      expect reply.starts_with("Imrie: I've no compass")
    } else if lit.is_empty() {
      expect reply == nothing_fits
    } else {
      expect reply.count(".") == lit.size and Set.of(tracker.announced) == Set.of(lit)
      if thing is not :described(_, :wall, _) {
        expect tracker.announced == lit.sorted_by(spot => place_in_report(viewer.pose, spot))
      }
    }

    // What follows shows both "it" and her habit.
    _ = tell(edit looked, line.replace("go to", "do you see"))
    expect tell(edit call, "go behind it. turn left")
      == tell(edit looked, "go behind it. turn left")
  }
}

test "told her facing while she's asking, she goes on as if she'd known it all along" (seed: u32) {
  set_time_limit(120s)
  var rng = random.new(seed)
  for _ in 0..40 {
    viewer = draw_viewer(edit rng)
    views: List<View?> = [none, none, none, :hers, :plan]
    var direction = draw_direction(edit rng)

    // That's two directions, and she only asks about the second.
    if direction is :turn_by(way, :at, :described(:unranked, :wall, none)) {
      direction = :turn(way)
    }

    line = "{sentence(direction, pick(edit rng, views))}, then turn round"
    facing = "you are facing {pick(edit rng, Heading.all).name}"

    var late = briefed_call(viewer, pick(edit rng, views)).0
    var early = copy late
    _ = tell(edit late, line)
    if late.undecided.is_empty() { continue }

    // The first three change "it", though not the "it" of the direction.
    no_option = "{late.undecided.size + 1}"
    aside: Text = pick(edit rng, [
      "do you see the nearest ladder",
      "where is Bob",
      "where is the ring",
      "help",
      no_option,
    ])
    Log.line("from {viewer.pose}: {line}; {aside}; {facing}")
    _ = tell(edit late, aside)

    // She only remarks on a change of sides the first time that she hears the direction.
    remark = " You've changed sides on me. I won't take it for granted next time."
    expect tell(edit late, facing) == tell(edit early, "{facing}. {line}").replace(remark, "")
    expect tell(edit late, "1") == tell(edit early, "1")
    expect (late.walker.pose, late.walker.gauge) == (early.walker.pose, early.walker.gauge)
  }
}

test "she asks what to name only if some option could take the name" (seed: u32) {
  set_time_limit(120s)
  var rng = random.new(seed)
  for _ in 0..60 {
    (viewer, thing) = (draw_viewer(edit rng), draw_thing(edit rng))
    views: List<View?> = [none, :hers, :plan]
    (name, habit): (Text, View?) = (pick(edit rng, ["Rose", "Bertie"]), pick(edit rng, views))
    options =
      Set.of(best_senses(viewer, :call(thing), none, habit).flat_map(sense => sense.outcomes))
    if options.size < 2 { continue }

    var (call, tracker) = briefed_call(viewer, habit)
    refusals = options.keys().filter_map(option => refusal(tracker.her, option, name))
    reply = tracker.tell(edit call, "name {phrase(thing)} as {name}")
    Log.line("from {viewer.pose}: {phrase(thing)} as {name} {reply}")
    expect call.walker.gauge == 0
    if refusals.size == options.size {
      expect refusals.any(words => reply == "Imrie: {words}")
    } else {
      expect Set.of(tracker.offers.map(offer => offer.outcome)) == options
    }
  }
}
