// Follows her through a call by her words alone, as a player would with a pencil, and has a
// listener check what she says from each place that they put her.
import ../../game { Game }
import ../../geometry { Heading, Pose, Spot }
import ../helpers/fixtures { on_one_line }
import ./desk { leading_number, rotated, spot_called, stepped, way_called }
import ./listener { Listener, Offer, between }

pub data Tracker {
  her: Listener,
  track: List<Spot>,
  told: List<Text> = [],
  walks: List<List<Pose>> = [],  // For each walk, how she stood before each pace not yet retraced.
  offers: List<Offer> = [],      // The options in her open question.
  announced: List<Spot> = [],    // The landmarks that her last reply pointed out.
}

pub fn Tracker.new(call: Game) -> Tracker {
  start = call.walker.pose
  Tracker { her: Listener { place: call.cistern, pose: start }, track: [start.spot] }
}

// Gives her a line that has at most one walk or wait in it, and checks her reply, which it returns.
pub fn Tracker.tell(edit self, edit call: Game, line: Str, is_answer: Bool = false) -> Text {
  @told.push(line)
  reply = call.respond(line)
  text = on_one_line(reply)
  if is_answer and not text.contains("That doesn't settle it.") { @her.gauge += 2 }

  @offers.clear()
  @announced.clear()
  for index, said in reply {
    rest = reply[index + 1..]
    items = rest[..rest.find_where(each => each is not :item(_)) else rest.size]
    match said {
      :said("Which do you mean?" | "From your side or mine?")
        | :said("Your left or mine?" | "Your right or mine?") => @offers = @her.check_options(items)
      :said(_) if rest.get(items.size) is some(:note(note)) => {
        @her.check_report(reply[index..index + 1 + items.size])
        expect note.starts_with("[Water {@her.gauge} cm.")
      }
      :said(sentence) => {
        // A turn at the wall is two directions, and she may drop the second.
        account = sentence.trim_suffix(" I'll leave the rest of what you said.")
        expect account == sentence or line.ends_with(" at the wall")
        @follow(account, call.walker.gauge - @her.gauge)
      }
      :item(_) | :note(_) | :verbatim(_) => {}
    }
  }

  expect (call.walker.pose, call.walker.gauge) == (@her.pose, @her.gauge)
  expect call.walker.track == @track
  expect call.walker.last_walk_length() == (@walks.last()?.size else 0)
  text
}

// How each sentence begins that tells the player nothing about the cistern or her place in it.
const small_talk: List<Text> = [
  "Agreed: ",
  "Understood: ",
  "I take it that's ",
  "If you say so. ",
  "You've changed sides on me. ",
  "That doesn't settle it. ",
  "I heard the words, ",
  "\"Rose\"? You've lost me, ",
  "I've no compass, ",
  "We haven't called ",
  "We already have ",
  "I can only name ",
  "I can't see anything that fits that.",
  "I can't steer by that from here.",
  "I don't know a way to get there.",
  "I'm there already.",
  "You've gone very quiet, ",
]

table quarter_turns(words: Str) -> Int? {
  "turned to my right" => 1
  "turned round"       => 2
  "turned to my left"  => 3
  else                 => none
}

// `rise` is how much of the gauge's rise is still to be accounted for.
fn Tracker.follow(edit self, sentence: Str, rise: Int) {
  if small_talk.any(opening => sentence.starts_with(opening)) { return }

  pose = @her.pose
  match sentence {
    "I'm facing that way already." => {}
    "Waiting. The water isn't." => @her.gauge += 5
    _ if sentence.strip_prefix("I retraced ") is some(rest) => @retrace(leading_number(rest))
    _ if sentence.contains("I'm where I was when I rang you.") => expect pose.spot == @track[0]
    _ if between(sentence, "Deep water now blocks the way I came, ", ".") is some(words) => {
      expect spot_called(words, pose) == @footprints()[0].spot
      _ = @her.check_thing("deep water", spot_called(words, pose))
    }
    _ if between(sentence, "There's ", ".") is some(words) =>
      @announced.push(@her.check_item(words))
    _ if sentence.starts_with("The stairs! ") => expect @her.tile(pose.spot) == :stairs
    _ if between(sentence, "I've ", ".") is some(turn) =>
      @her.pose.facing = rotated(pose.facing, quarter_turns(turn) else panic("can't read {turn}"))
    _ if between(sentence, "I can't go on: there's ", ".") is some(words) => {
      looks = words.cut_text(" to my ").0.trim_suffix(" ahead").trim_suffix(" behind me")
      obstacle = @her.check_thing(looks, stepped(pose.spot, way_called(words, pose.facing)))
      expect obstacle is not :floor(_) | :stairs
    }
    _ if between(sentence, "I can't stand there: there's ", ".") is some(words) =>
      expect not @is_dry(@her.check_thing_at(words))
    _ if sentence.trim_suffix(".").cut_text(" it is: ") is (name, some(words)) =>
      @her.names[@her.check_thing_at(words)] = name
    _
      if sentence.strip_prefix("The water came over my waders, and I had to get out! ")
        is some(rest) => @scramble(route_called(rest, pose.facing))
    else => @walk(route_called(sentence, pose.facing), rise)
  }
}

// Reads "I went 2 paces straight on, then turned to my left and went 1 pace."
fn route_called(sentence: Str, facing: Heading) -> List<Heading> {
  var route = List<Heading>()
  legs = between(sentence, "I ", ".") else panic("can't read {sentence}")
  for leg in legs.split_text(", then ") {
    (turn, some(paces)) = leg.cut_text("went ") else panic("can't read {sentence}")
    turns = if turn == "" and paces.ends_with(" straight on") {
      0
    } else {
      quarter_turns(turn.trim_suffix(" and ")) else panic("can't read {sentence}")
    }

    route.grow_by(leading_number(paces), rotated(route.last() else facing, turns))
  }

  route
}

fn Tracker.is_dry(self, spot: Spot) -> Bool { @her.tile(spot) is some(:floor(_) | :stairs) }

fn Tracker.can_wade(self, spot: Spot) -> Bool { @is_dry(spot) or @her.tile(spot) == :water }

fn Tracker.pace(edit self, way: Heading) {
  @walks[@walks.size - 1].push(@her.pose)
  @her.pose.spot = stepped(@her.pose.spot, way)
  @her.pose.facing = way
  @track.push(@her.pose.spot)
}

fn Tracker.walk(edit self, route: [Heading], rise: Int) {
  rise_per_pace = rise / route.size
  expect 1 <= rise_per_pace <= 3
  @walks.push([])
  for way in route {
    @pace(way)
    expect @is_dry(@her.pose.spot)
    @her.gauge += rise_per_pace
  }
}

// She wades to dry floor, and there was none nearer. It's only a dead end that she could see if
// all that was as near is too.
fn Tracker.scramble(edit self, route: [Heading]) {
  caught_at = @her.pose.spot
  var nearer = Set.of([caught_at])
  @walks.push([])
  for way in route {
    expect nearer.all(spot => @her.tile(spot) == :water)
    around = nearer.keys().flat_map(spot => Heading.all.map(side => stepped(spot, side)))
    nearer.extend(around.filter(spot => @can_wade(spot)))
    @pace(way)
    expect nearer.has(@her.pose.spot)
  }

  expect @is_dry(@her.pose.spot)
  if @sees_dead_end(caught_at, @her.pose.spot) {
    expect nearer.all(spot => not @is_dry(spot) or @sees_dead_end(caught_at, spot))
  }
}

// Whether she can see from `here` all round the floor that a dry spot leads to, and no stairs on
// it.
pub fn Tracker.sees_dead_end(self, here: Spot, spot: Spot) -> Bool {
  @floor_joined_to(spot).all(dry => {
    @her.tile(dry) != :stairs
      and Heading.all.all(way => desk.is_in_lamplight(here, stepped(dry, way)))
  })
}

// The latest comes first.
pub fn Tracker.footprints(self) -> List<Pose> { @walks.flat_map(walk => walk).reversed() }

fn Tracker.retrace(edit self, paces: Int) {
  for _ in 0..paces {
    @her.pose = @walks[@walks.size - 1].pop() else panic("no walk is empty")
    @walks.retain(walk => not walk.is_empty())
    @track.push(@her.pose.spot)
    @her.gauge += 1
  }
}

// Gives her a line that asks for this many paces back. She has to take all that the water allows,
// and to say why if that's fewer.
pub fn Tracker.tell_to_retrace(edit self, edit call: Game, line: Str, paces: Int) -> Text {
  footprints = @footprints()
  asked = footprints.first_items(paces)
  var dry = 0
  while dry < asked.size and desk.on_plan(@her.place, asked[dry].spot, @her.gauge + dry) != :water {
    dry += 1
  }

  expected = @track + asked[..dry].map(pose => pose.spot)
  reply = @tell(edit call, line)
  has_scrambled = reply.contains("over my waders")
  expect @track.first_items(expected.size) == expected
  expect (@track.size > expected.size) == has_scrambled
  expect reply.contains("I retraced {dry} pace") == (dry > 0)
  expect reply.contains("Deep water now blocks") == (dry < asked.size)
  expect reply.contains("when I rang you")
    == (footprints.is_empty() or dry == footprints.size < paces)
  reply
}

// Whether she could still walk to the stairs if the water stopped rising.
pub fn Tracker.has_way_out(self) -> Bool {
  @floor_joined_to(@her.pose.spot).any(spot => @her.tile(spot) == :stairs)
}

fn Tracker.floor_joined_to(self, start: Spot) -> Set<Spot> {
  var seen = Set<Spot>(), pending: List<Spot> = [start]
  while pending.pop() is some(spot) {
    if seen.has(spot) or not @is_dry(spot) { continue }
    seen.add(spot)
    pending.append(Heading.all.map(way => stepped(spot, way)))
  }

  seen
}
