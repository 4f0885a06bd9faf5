// Which landmark "it" is. The tests of "until", "where is" and names also check what they do to it.
import random
import ../game { Game }
import ../geometry { Spot }
import ./helpers/drawing { pick }
import ./helpers/drawn_directions { briefed_call, draw_thing, draw_viewer, phrase }
import ./helpers/fixtures { cistern_7_after, game_at, ladder, pose, red_ring, tell }
import ./helpers/refusals { nothing_fits }
import ./models/directions { best_senses }

fn by_a_ring_and_a_ladder() -> Game {
  var call = game_at(pose(6, 10, :north), [(5, 9, red_ring), (7, 7, ladder)])
  _ = tell(edit call, "call the red ring Rose")
  call
}

test "\"it\" is the landmark that she was just asked about" {
  var call = by_a_ring_and_a_ladder()
  expect tell(edit call, "Do you see the ladder? Call it Jacob.").contains("Jacob it is: a ladder")
}

test "\"it\" isn't an earlier landmark just because she couldn't find the last" {
  var call = by_a_ring_and_a_ladder()
  _ = tell(edit call, each("go to the blue cross", "go to Jacob", "do you see any rubble?"))
  expect tell(edit call, "call it Bob") == nothing_fits
}

test "\"it\" isn't the last thing named after a \"between\" that she couldn't follow" {
  var call = cistern_7_after("turn round, go 3, call the yellow ring Sunny")
  for line in ["go between the ladder and the blue cross", "call it Bob"] {
    expect tell(edit call, line) == nothing_fits
  }

  expect tell(edit call, "look").contains("- Sunny (a yellow ring)")
}

test "\"it\" is nothing after two landmarks, whether she goes, asks or refuses" {
  (pair, response) = each(
    ("Rose and the ladder", "I went"),
    ("the ladder and the pillar", "Which do you mean?"),
    ("the ladder and the blue cross", "I can't see"),
    ("the two ladders", "I can't see"),
    ("Rose and Jacob", "We haven't called"),
    ("the ladder and the north wall", "Which way am I facing?"),
  )
  var call = by_a_ring_and_a_ladder()
  expect tell(edit call, "go between {pair}").contains(response)
  expect tell(edit call, "call it Bob") == nothing_fits
}

test "after going by two pillars at once, she doesn't guess which is \"it\"" {
  var call = game_at(pose(6, 6, :north))
  _ = tell(edit call, "go to the second pillar ahead")
  expect tell(edit call, "face it") == nothing_fits
}

test "\"it\" in a waiting direction means what it did, though they've spoken of another since" {
  var call = game_at(pose(6, 6, :north), [(5, 5, ladder), (7, 9, :rubble)])
  _ = tell(edit call, "do you see the ladder? go left of it")
  _ = tell(edit call, "do you see the rubble?")
  _ = tell(edit call, "you are facing north")
  expect call.walker.pose.spot == Spot { x: 4, y: 5 }
}

test "however a landmark comes up, \"it\" is then that one, or nothing if she can't tell which" (
  seed: u32,
) {
  set_time_limit(120s)
  var rng = random.new(seed)
  for _ in 0..30 {
    (viewer, thing) = (draw_viewer(edit rng), draw_thing(edit rng))
    opening: Text = pick(edit rng, ["do you see", "where is", "look at", "face", "name"])
    line = "{opening} {phrase(thing)}{if opening == "name" { " as Rose" } else { "" }}"

    // The next one is reckoned from "it", which has to stay as it is until she acts.
    if thing is :described(:next, _, _) and opening is "face" | "name" { continue }

    var (call, tracker) = briefed_call(viewer, :hers)
    for said in ["{line}, as you see it", "call it Bertie"] {
      Log.line("from {viewer.pose}: {said} {tracker.tell(edit call, said)}")
    }

    senses = best_senses(viewer, :call(thing), :hers, none)
    nameable = senses.filter(sense => {
      senses.size == 1
        and sense.outcomes is [:name(some(spot))]
        and tracker.her.tile(spot) is not some(:pillar(:bare) | :wall)
    })

    expect tracker.her.names.filter((_, name) => name == "Bertie").keys()
      == nameable.flat_map(sense => sense.anchors)
  }
}
