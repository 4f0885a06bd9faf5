// Someone on the line who knows where she is, and checks each thing that she says against the plan.
// Words that it can't read fail the test, so that nothing new that she says goes unchecked.
import ../../cistern { Cistern, Tile }
import ./desk { distance, rotated, spot_called, stepped, tile_called, way_called }
import ../../geometry { Heading, Pose, Spot }
import ../../lines { Line }

pub data Listener { place: Cistern, pose: Pose, gauge: Int = 0, names: Map<Spot, Text> = Map() }

// What an option in her question would have her do. She doesn't place a thing to be named unless
// she can see it.
pub type Outcome =
  | head(Heading)
  | stand(Spot)
  | watch(way: Heading, side: Heading)
  | retrace(paces: Int)
  | turn_by_landmark(Pose)
  | name(Spot?)
  | ask_facing

// `anchors` are the landmarks that she says she's going by, of those that she can see.
pub data Offer { outcome: Outcome, basis: Text, anchors: List<Spot> }

pub fn Listener.tile(self, spot: Spot) -> Tile? { desk.on_plan(@place, spot, @gauge) }

fn Listener.lit(self, spot: Spot) -> Tile? {
  if desk.is_in_lamplight(@pose.spot, spot) { @tile(spot) } else { none }
}

// The rest of a sentence that begins and ends in these ways.
pub fn between(sentence: Str, beginning: Str, end: Str) -> Text? {
  try (try sentence.strip_prefix(beginning)).strip_suffix(end)
}

// Checks that something is at the spot, looks as she says, and is in her lamplight.
pub fn Listener.check_thing(self, looks: Str, spot: Spot) -> Tile {
  tile = tile_called(looks) else panic("nothing looks like {looks}")
  expect @lit(spot) == tile
  tile
}

pub fn Listener.check_report(self, report: [Line]) {
  [:said(opening), ..] = report else panic("a report begins with how she stands")
  @check_stance(opening, has_list: report.size > 1)

  listed = report[1..].map(line => {
    :item(text) = line else panic("the rest of a report is a list")
    @check_item(text)
  })

  expect Set.of(listed).size == listed.size
  @check_nothing_is_missing(listed)
}

fn Listener.ways_called(self, words: Str) -> Set<Heading> {
  Set.of(words.replace(" and ", ", ").split_text(", ").map(part => way_called(part, @pose.facing)))
}

fn Listener.check_stance(self, opening: Str, has_list: Bool) {
  sentences = opening.split_text(". ").list()
  by_pillars = @ways_to_pillars(sentences[0])
  open = match sentences {
    [_, _] => Set<Heading>()
    [_, middle, _]
      if between(middle, "It's open ", ", as far as my lamp goes") is some(ways) => if ways
          == "every way" {
            Set.of(Heading.all)
          } else {
            @ways_called(ways)
          }
    else => panic("can't read {opening}")
  }

  for way in Heading.all {
    line = List.filled_by(4, index => @tile(stepped(@pose.spot, way, index + 1)))
    expect by_pillars.has(way) == (line[0] is some(:pillar(_)))
    expect open.has(way) == line.all(tile => tile is some(:floor(_) | :stairs))
  }

  expect sentences.last()
    == if has_list { "I can see:" } else { "There's nothing but bare pillars." }
}

fn Listener.ways_to_pillars(self, sentence: Str) -> Set<Heading> {
  if sentence == "I'm where two aisles meet" { return Set() }
  if sentence.strip_prefix("I'm right by a pillar, which is ") is some(side) {
    return Set.of([way_called(side, @pose.facing)])
  }

  sides = sentence.strip_prefix("I'm between two pillars, ") else panic("can't read {sentence}")
  ways = @ways_called(sides)
  expect ways.size == 2
  ways
}

// Reads "- Rose (a red ring), 1 pace ahead" or "- deep water, 2 paces ahead (runs side to side)".
pub fn Listener.check_item(self, item: Str) -> Spot {
  (what, some(rest)) = item.trim_prefix("- ").cut_text(", ") else panic("no place in {item}")
  (whereabouts, course) = rest.trim_suffix(")").cut_text(" (runs ")
  spot = spot_called(whereabouts, @pose)
  looks: Text = match @names.get(spot) {
    some(name) => between(what, "{name} (", ")") else panic("{item} should be called {name}")
    none => what
  }

  if @check_thing(looks, spot) is :floor(_) | :water {
    expect (course is some("front to back" | "both ways")) == @runs(spot, @pose.facing)
    expect (course is some("side to side" | "both ways")) == @runs(spot, rotated(@pose.facing, 1))
  } else {
    expect course is none
  }

  spot
}

// Whether she can see an aisle go on from a spot, this way or the opposite.
fn Listener.runs(self, spot: Spot, way: Heading) -> Bool {
  [-1, 1].any(paces => @lit(stepped(spot, way, paces)) == @lit(spot))
}

// She lists every landmark. Of a wall, an aisle or water, she gives at least the nearest point, and
// where a straight line from her first runs into it.
fn Listener.check_nothing_is_missing(self, listed: [Spot]) {
  here = @pose.spot
  for spot in desk.lamplight(here) {
    tile = @tile(spot) else continue
    match tile {
      :floor(:high) | :pillar(:bare) => {}
      :pillar(_) | :rubble | :stairs => expect listed.has(spot)
      :floor(_) | :water | :wall => {
        alike = listed.filter(each => @tile(each) == tile)
        expect alike.any(each => distance(here, each) <= distance(here, spot))
        if (spot.x == here.x or spot.y == here.y) and @tile(here) != tile {
          expect alike.any(
            each => distance(here, each) + distance(each, spot) == distance(here, spot)
          )
        }
      }
    }
  }
}

// Reads "a red ring 2 paces ahead".
pub fn Listener.check_thing_at(self, words: Str) -> Spot {
  at = words.bytes.find_where(byte => byte.is_digit()) else panic("no place in {words}")
  spot = spot_called(words[at..], @pose)
  _ = @check_thing(words[..at].trim_chars(" ").trim_suffix(","), spot)
  spot
}

pub fn Listener.check_options(self, options: [Line]) -> List<Offer> {
  var offers = List<Offer>()
  for index, line in options {
    :item(text) = line else panic("the rest of a question is a list")
    offer = @check_option(text.strip_prefix("{index + 1}. ") else panic("misnumbered: {text}"))
    expect offers.all(earlier => earlier.outcome != offer.outcome)
    offers.push(offer)
  }

  expect offers.size >= 2
  offers
}

// By quarter turns clockwise.
const turnings: List<Text> = [
  "not turning",
  "turning to my right",
  "turning round",
  "turning to my left",
]

// Reads "as I see it: the spot 4 paces ahead (going by a ladder 3 paces ahead)".
fn Listener.check_option(self, option: Str) -> Offer {
  (basis, rest) = if option.cut_text(": ") is (lead, some(tail)) {
    (lead, tail)
  } else {
    ("", option)
  }

  (what, going_by) = rest.trim_suffix(")").cut_text(" (going by ")
  var anchors = List<Spot>()
  if going_by is some(things) {
    for words in things.split_text(", and by ") {
      if words != "one that's beyond my lamp" { anchors.push(@check_thing_at(words)) }
    }
  }

  outcome: Outcome = match what {
    "you'd have to tell me which way I'm facing" => :ask_facing
    "ahead" | "behind me" | "to my left" | "to my right" => :head(way_called(what, @pose.facing))
    _ if what.cut_text(", watching ") is (words, some(side)) => {
      way = way_called(words, @pose.facing)
      :watch(way, way_called(side, way))
    }
    _ if what.strip_prefix("retracing ") is some(paces) => :retrace(desk.leading_number(paces))
    _ if what.trim_prefix("the spot ").cut_text(", then ") is (words, some(turn)) =>
      :turn_by_landmark(Pose {
        spot: spot_called(words, @pose),
        facing: rotated(@pose.facing, turnings.find(turn) else panic("can't read {turn}")),
      })
    _ if what.strip_prefix("the spot ") is some(words) => :stand(spot_called(words, @pose))
    "one that's beyond my lamp" => :name(none)
    else => {
      spot = @check_thing_at(what)
      return Offer { outcome: :name(spot), basis, anchors: [spot] }
    }
  }

  Offer { outcome, basis, anchors }
}
