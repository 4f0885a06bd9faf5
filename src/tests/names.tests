// Giving a landmark a name, and going by it.
import random
import ../game { Game }
import ../geometry { Spot, View }
import ../hearing { parse }
import ./helpers/drawing { pick }
import ./helpers/drawn_directions { briefed_call, draw_thing, draw_viewer, phrase }
import ./helpers/fixtures { cistern_7, cistern_7_after, game_at, ladder, pose, red_ring, tell }
import ./helpers/parsing { direction }
import ./helpers/refusals { bad_name, cannot_name, nothing_fits }
import ./models/directions { best_senses, refusal }

fn between_twins() -> Game {
  game_at(pose(6, 10, :north), [(5, 9, red_ring), (9, 11, red_ring)])
}

test "a name tells twins apart, in her reports and in the player's directions" {
  var call = between_twins()
  expect tell(edit call, "call the red ring \"old Éloïse\"").contains("Which do you mean?")
  expect tell(edit call, "the further one, then look")
    .contains("- Old Éloïse (a red ring), 1 pace behind me and 3 to my right")
  _ = tell(edit call, "go behind OLD ÉLOÏSE as you see it")
  expect (call.walker.pose.spot, call.walker.gauge) == (Spot { x: 10, y: 11 }, 2 + 5)
}

test "she finds her way back to a name that's out of sight, but doesn't report it" {
  var call = between_twins()
  reply = tell(edit call, "go to the nearest red ring, call it Rose, then go 8")
  expect reply.contains("I can see: - the wall, 2 paces ahead [Water")
  expect tell(edit call, "go to the red ring").contains("can't see")
  _ = tell(edit call, "go back to Rose")
  expect (call.walker.pose, call.walker.gauge) == (pose(6, 9, :south), 2 + 24 + 8)
}

test "a landmark can be renamed, but a name can't be shared" {
  var call = between_twins()
  expect tell(edit call, "call the nearest ring Rose, call the farthest ring Rose")
    .contains("already have")
  expect tell(edit call, "rename Rose as Ruby, go to Rose")
    .contains("We haven't called anything \"Rose\"")
  _ = tell(edit call, "go to Ruby")
  expect call.walker.pose == pose(6, 9, :north)
}

test "she refuses names that would be no use" {
  (line, reason) = each(
    ("call the pillar ahead on your right Bob", "know again"),
    ("call the fifth pillar on your right Bob", "know again"),
    ("call the nearest ring left", "a word that we don't already use"),
    ("call the nearest ring Big Red", "a word that we don't already use"),
  )
  var call = between_twins()
  expect tell(edit call, line).contains(reason)
}

test "she doesn't ask which of two pillars in the dark to name, since she can name neither" {
  var call = between_twins()
  expect tell(edit call, "call the fourth pillar ahead Bob") == cannot_name
}

test "she doesn't ask which is meant when she'd refuse to name either" {
  var call = cistern_7_after("turn round, go 3")
  expect tell(edit call, "call the pillar Bob") == cannot_name
  expect tell(edit call, "call the yellow ring Bob").starts_with("Imrie: Bob it is: a yellow ring")
  expect tell(edit call, "call the blue Bob") == "Imrie: We already have something called Bob."
  expect tell(edit call, "look").contains("- Bob (a yellow ring)")
  expect call.undecided.is_empty() and call.walker.gauge == 9
}

test "if she'd refuse the options for different reasons, she gives the first one's" {
  (x, first, reason) = each(
    (5, "1. a ladder", "We already have something called Rose."),
    (7, "1. a bare pillar", "I can only name something"),
  )
  var call = game_at(pose(6, 9, :north), [(x, 9, ladder), (5, 7, red_ring)])
  expect tell(edit call, "call the red ring Rose, call the pillar Bob").contains(first)
  reply = tell(edit call, "call the pillar Rose, then go 2")
  expect reply.starts_with("Imrie: {reason}") and reply.ends_with("the rest of what you said.")
  expect (call.walker.pose, call.walker.gauge) == (pose(6, 9, :north), 0)
}

test "she doesn't ask again if half an answer leaves only what she can't name" {
  var call = game_at(pose(6, 6, :north), [(5, 5, red_ring)])
  expect tell(edit call, "call the pillar Bob").contains("4. a bare pillar")
  expect tell(edit call, "the bare one").starts_with("Imrie: I can only name")
  expect call.undecided.is_empty() and call.walker.gauge == 2
}

test "she doesn't take half of a name, or give \"this spot\" to the last landmark" {
  var call = cistern_7()
  expect tell(edit call, "call the blue ring Sunny Side") == bad_name
  expect tell(edit call, "call the blue ring Sunny Jim")
    == "Imrie: Sunny Jim it is: a blue ring, 1 pace behind me and 3 to my left."
  expect tell(edit call, "call this spot Home") == cannot_name
  expect tell(edit call, "look").contains("- Sunny Jim (a blue ring)")
}

// She skips each of these somewhere, or hears it as a point of view.
const skipped: List<Text> = [
  "Side", "Hand", "Way", "Aisle", "Counting", "You", "For", "Good", "Yes", "Exactly", "Just",
  "Let's", "We'll", "My", "Mine", "Your", "Yours", "Her", "Hers", "Your Last", "Of The Aisle",
  "On It", "Point Of View", "The", "A", "An", "Now", "Ok", "Please", "As You See It",
]

test "wherever a word that she skips comes in a name, she takes the name whole or refuses it" {
  naming = each("call the blue ring", "call it", "name the ring as", "rename Bob to")
  word = skipped[each(0..skipped.size)]
  name = each("{word} Sunny", "Sunny {word} Jim", "Sunny {word}")

  // These may be about the landmark, or only be polite.
  is_outside_it = name is "The Sunny" | "A Sunny" | "An Sunny" | "Please Sunny"
    | "Of The Aisle Sunny" | "On It Sunny" | "Point Of View Sunny" | "As You See It Sunny"
    | "Sunny Now" | "Sunny Ok" | "Sunny Please" | "Sunny As You See It"

  var call = cistern_7_after("call the blue ring Bob")
  reply = tell(edit call, "{naming} {name}")
  if is_outside_it or "{naming} {name}".ends_with(" to You Sunny") {  // As in "next to you".
    expect reply.starts_with("Imrie: Sunny it is: a blue ring")
  } else {
    expect reply == bad_name and tell(edit call, "look").contains("- Bob (a blue ring)")
  }
}

test "a name doesn't lose a first word that says nothing of the landmark" {
  name = each("Near Miss", "By George", "With Love", "On Top", "Step Mother")
  var call = cistern_7()
  expect tell(edit call, "call the blue ring {name}") == bad_name
}

test "the words that place a landmark, or are only polite, aren't part of its name" {
  line = each(
    "please call the blue ring Bob",
    "ok, now just call the blue ring Bob, please",
    "call the blue ring Bob for now",
    "call the ring on your left hand side Bob",
    "call the ring behind you Bob",
    "call the ring nearest to you Bob",
    "call the ring near you Bob",
    "call the pillar with the ring on Bob",
    "call the pillar with the ring on it Bob",
    "call the ring on the left from your side Bob",
    "call the ring on the left Bob from your side",
    "call the ring on the left Bob, as you see it",
    "call the ring on the left Bob, yours",
  )
  var call = cistern_7()
  expect tell(edit call, line).starts_with("Imrie: Bob it is: a blue ring")
}

test "she refuses to name where she's standing just as she does the wall" {
  (verb, place) = (each("call", "rename"), each("this spot", "this place", "that spot"))
  name = each("Home", "as Home", "Old Home, then go 1", "Big Red", "Sunny Side", "")
  var call = cistern_7_after("call the blue ring Bob{each("", ", turn left")}")
  var by_the_wall = copy call
  expect tell(edit call, "{verb} {place} {name}")
    == tell(edit by_the_wall, "{verb} the wall {name}")
  expect tell(edit call, "look") == tell(edit by_the_wall, "look")
}

test "\"it\" is nothing after \"this spot\", though Spot is a good name" {
  var call = cistern_7_after("where is the blue ring")
  expect tell(edit call, "call it Spot").starts_with("Imrie: Spot it is: a blue ring")
  _ = tell(edit call, "call this place Home")
  expect tell(edit call, "call it Home") == nothing_fits
}

test "she asks what to name only if some option could take the name" (seed: u32) {
  set_time_limit(120s)
  var rng = random.new(seed)
  for _ in 0..60 {
    (viewer, thing) = (draw_viewer(edit rng), draw_thing(edit rng))
    views: List<View?> = [none, :hers, :plan]
    (name, habit): (Text, View?) = (pick(edit rng, ["Rose", "Bertie"]), pick(edit rng, views))
    options =
      Set.of(best_senses(viewer, :call(thing), none, habit).flat_map(sense => sense.outcomes))
    if options.size < 2 { continue }

    var (call, tracker) = briefed_call(viewer, habit)
    refusals = options.keys().filter_map(option => refusal(tracker.her, option, name))
    reply = tracker.tell(edit call, "name {phrase(thing)} as {name}")
    Log.line("from {viewer.pose}: {phrase(thing)} as {name} {reply}")
    expect call.walker.gauge == 0
    if refusals.size == options.size {
      expect refusals.any(words => reply == "Imrie: {words}")
    } else {
      expect Set.of(tracker.offers.map(offer => offer.outcome)) == options
    }
  }
}

expect direction("name the ladder as {each("Level", "Seeing")}") is :call(_, _)

test "a name that she'd only hear part of is what she complains of, wherever it comes in the line" {
  expect parse("pirouette, then call the ring Sunny Side") fails :bad_name
}
