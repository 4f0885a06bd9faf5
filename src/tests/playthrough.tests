// Whole games in generated cisterns, played only by typing.
import ../game { Game }
import ../geometry { Heading, Spot }
import ../layout
import ../route
import ./helpers/fixtures { tell }
import ./helpers/parsing { direction }

// Sends her to a spot by way of a pillar beside it. There's none beside a crossing.
fn direction_to(call: Game, spot: Spot) -> Text? {
  if call.cistern.tile(spot, 0) == :stairs { return "go to the stairs" }

  side = try Heading.all.first_where(
    heading => call.cistern.tile(spot.moved(heading, -1), 0) is :pillar(_)
  )
  var line = "go {side.name} of the pillar"
  for heading in Heading.all {
    paces = call.walker.pose.spot.paces_along(heading, spot.moved(side, -1))
    if paces > 0 { line.add(" {paces} paces {heading.name}") }
  }

  line
}

test "any cistern can be won from pillar to pillar, with a fifth of the time to spare" (
  number: u32,
) {
  set_time_limit(120s)
  var call = Game.new(layout.generate(number)), spot = call.walker.pose.spot
  way = route.to_nearest(
    call.walker.pose,
    each => call.cistern.tile(each, 99) == :stairs,
    each => call.cistern.tile(each, 99).is_walkable(),
  ) else panic("there's no dry way")
  _ = tell(edit call, "you are facing {call.walker.pose.facing.name}")
  for heading in way.paces {
    spot = spot.moved(heading)
    if direction_to(call, spot) is some(line) { _ = tell(edit call, line) }
  }

  expect call.ending == :rescued and call.walker.gauge <= 80
}

table Opening | text: Str {
  go          | "go"
  go_to       | "go to"
  behind      | "go behind"
  in_front    | "go in front of"
  left_of     | "go left of"
  past        | "go past"
  between     | "go between it and"
  face        | "face"
}

table Thing | text: Str {
  left      | "left"
  my_right  | "my right"
  second    | "the second pillar on the left"
  fifth     | "the fifth pillar"
  next      | "the next pillar"
  mark      | "the mark"
  farthest  | "the farthest ring"
  rubble    | "the rubble"
  wall      | "the wall"
  pronoun   | "it"
  name      | "Rose"
}

table Remark | text: Str {
  first      | "1"
  second     | "2"
  yours      | "yours"
  mine       | "mine"
  nearer     | "the nearer one"
  orient     | "you are facing east"
  name       | "call the nearest mark Rose"
  march      | "go 5"
  turning    | "take the next right"
  retrace    | "retrace"
  wait       | "wait"
}

type Utterance = direction(Opening, Thing) | remark(Remark)

test "whatever she's told, she goes a pace at a time over open floor" (
  number: u32,
  script: [Utterance; 40],
) {
  set_time_limit(120s)
  var call = Game.new(layout.generate(number))
  for utterance in script {
    if call.ending is not none { break }
    _ = tell(edit call, match utterance {
      :direction(opening, thing) => "{opening.text} {thing.text}"
      :remark(remark) => "{remark.text}"
    })

    expect call.ending is not none or call.walker.underfoot(call.cistern) is :floor(_)
  }

  track = call.walker.track
  for i in 1..track.size {
    expect (track[i].x - track[i - 1].x).abs() + (track[i].y - track[i - 1].y).abs() == 1
    expect call.cistern.tile(track[i], 0) is :floor(_) | :stairs
  }
}
