import ./hearing

fn place(line: Str) -> Place? { parse_place(words.read(line)) }

const red_ring = Landmark.described(Description { kind: :shape(:ring), colour: :red })

test "a counted pillar" {
  expected = Description { rank: :nth(2), clues: [Clue { bearing: :owned(:hers, :left) }] }
  expect place(each("behind the second pillar on her left", "behind the 2nd one to your left"))
    == :near(:behind, :described(expected))
}

test "ways to stand to a landmark" {
  expect place(each("up to the red ring", "next to the pillar with the red circle"))
    == :near(:beside, red_ring)
  expect place(each("in front of the red ring", "on the near side of the red ring"))
    == :near(:in_front, red_ring)
  expect place("to the far side of the red ring") == :near(:behind, red_ring)
  expect place("to the left of the red ring") == :near(:side(:bare(:left)), red_ring)
  expect place("between it and the red ring") == :between(:last_mentioned, red_ring)
  expect place("between the two red rings") == :between(red_ring, red_ring)
}

test "a phrase that she can't follow is refused, and not guessed at" {
  expect place(
    each(
      "to the pillar behind the ladder",
      "to the pillar next to the ladder",
      "to the first pillar from the ladder",
      "to the red blue ring",
      "to the ladder 3",
      "behind the",
    )
  ) is none
}

test "a place that's reckoned from some other landmark is refused" {
  what = each("to the second pillar", "to the nearest ring", "left", "back", "2 paces north")
  link = each("from", "away from", "after", "before", "opposite")
  other = each("the ladder", "the red ring", "the wall", "the second pillar", "Rose", "it")
  expect hearing.parse("go {what} {link} {other}") fails :muddled(_)
}

expect place("to the second pillar from you") == place("to the second pillar")

test "whatever comes before \"behind the ladder\", it's that place or it's refused" {
  lead =
    each("", "go", "step", "take a step", "go 1 pace", "go 2", "go right", "go straight", "face")
  thing = each("the ladder", "the red one", "the nearest ring", "the second pillar on the left")
  heard = hearing.parse("{lead} behind {thing}") catch _ { return }
  expect heard == hearing.parse("go behind {thing}")
}

expect place("backward to the ladder") == place("to the ladder behind you")
