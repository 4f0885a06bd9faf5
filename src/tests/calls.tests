// Whole calls, drawn at random, with a tracker checking every reply.
import random { Rng }
import ../cistern { Level, all_spots }
import ../game { Game }
import ../geometry { Heading }
import ../layout { Layout }
import ./helpers/drawing { pick }
import ./helpers/fixtures { tell }
import ./models/desk { is_in_lamplight }
import ./models/tracker { Tracker }

// A generated cistern with most of its floor lowered, so that aisles often close round her and
// behind her. Every third aisle stays high, as does one to the stairs, so that the game goes on.
fn swamped(take plan: Layout, edit rng: Rng) -> Layout {
  levels = List.filled_by(12, _ => if rng.below(2) == 0 { Level.sunken } else { Level.low })
  stairs = all_spots().first_where(spot => plan.cistern.tile(spot, 0) == :stairs)
    else panic("every cistern has stairs")
  for spot in all_spots() {
    if plan.cistern.tile(spot, 0) is not :floor(_) { continue }
    is_causeway = spot.x % 6 == 0 or spot.y % 6 == 0 or spot.y == stairs.y
    plan.cistern.features[spot] =
      :floor(if is_causeway { :high } else { levels[spot.x / 6 + 4 * (spot.y / 6)] })
  }

  plan
}

const walks: List<Text> = [
  "go 1",
  "go 2",
  "go 5",
  "go back 2",
  "go left",
  "go right 3",
  "go 2 to your left",
  "go 1 to your right",
  "go north",
  "go east 3",
  "ahead 1 pillar",
  "go past 2 pillars",
  "take the next right",
  "turn left",
  "turn round",
  "turn to your right",
  "face west",
]

const openings: List<Text> = [
  "go to", "go behind", "go in front of", "go left of", "go past", "go between it and", "face",
]

const turns: List<Text> = [
  "turn left before",
  "turn to your right after",
  "turn north at",
  "go left at",
]

const ways: List<Text> = ["keep going", "go left", "go to your right", "go back", "retrace"]
const untils: List<Text> = ["until you see", "until you're level with", "until you reach"]
const cues: List<Text> = ["a ladder", "a ring on the left", "rubble", "the stairs", "Rose", "it"]

const things: List<Text> = [
  "the pillar",
  "the second pillar on the left",
  "the fourth pillar",
  "the next pillar",
  "the mark",
  "the nearest mark",
  "the farthest ring",
  "the ladder",
  "the rubble",
  "the wall",
  "the stairs",
  "it",
  "Rose",
]

const remarks: List<Text> = [
  "wait",
  "look",
  "yours",
  "mine",
  "call the nearest mark Rose",
  "call the mark Old Bertie",
  "call it Bertie",
]

const answers: List<Text> = [
  "1", "2", "3", "yours", "mine", "the nearer one", "the left one", "before", "after",
]

fn retrace(edit tracker: Tracker, edit call: Game, edit rng: Rng) -> Text {
  count = rng.between(1, 6)
  (line, paces): (Text, Int) = match rng.below(6) {
    0 => ("retrace all your steps", tracker.walks.sum(walk => walk.size))
    1 | 2 => ("retrace {count} steps", count)
    else => (pick(edit rng, ["retrace your steps", "go back"]), tracker.walks.last()?.size else 0)
  }

  tracker.tell_to_retrace(edit call, line, paces)
}

fn ask_where(edit tracker: Tracker, edit call: Game, edit rng: Rng) -> Text {
  before = (call.walker.pose, call.walker.gauge, copy tracker.offers)
  reply = tracker.tell(edit call, "where is {pick(edit rng, things)}")
  expect (call.walker.pose, call.walker.gauge, tracker.offers) == before
  reply
}

fn take_a_turn(edit tracker: Tracker, edit call: Game, edit rng: Rng) -> Text {
  is_asked = not tracker.offers.is_empty()
  line: Text = match rng.below(20) {
    _ if is_asked and rng.below(4) > 0 => pick(edit rng, answers)
    0 => "you are facing {Heading.all[rng.below(4)].name}"
    1 | 2 => pick(edit rng, remarks)
    3 | 4 => return retrace(edit tracker, edit call, edit rng)
    5..=8 => pick(edit rng, walks)
    9 | 10 => "{pick(edit rng, ways)} {pick(edit rng, untils)} {pick(edit rng, cues)}"
    11 | 12 => "{pick(edit rng, turns)} {pick(edit rng, things)}"
    13 | 14 => return ask_where(edit tracker, edit call, edit rng)
    else => "{pick(edit rng, openings)} {pick(edit rng, things)}"
  }

  tracker.tell(edit call, line, is_answer: is_asked and answers.has(line))
}

// Plays to the end, and returns all that she said.
fn play(seed: u32, is_swamped: Bool) -> Text {
  var rng = random.new(seed), transcript = ""
  plan = layout.generate(seed)
  var call = Game.new(if is_swamped { swamped(plan, edit rng) } else { plan })
  var tracker = Tracker.new(call)
  while call.ending is none {
    transcript.add(take_a_turn(edit tracker, edit call, edit rng))
    expect (call.ending == :rescued) == (tracker.her.tile(tracker.her.pose.spot) == :stairs)
    expect (call.ending == :cut_off) == not tracker.has_way_out()
  }

  transcript
}

test "through a whole call, all that she says is true, and her words trace her track" (seed: u32) {
  set_time_limit(120s)
  for is_swamped in [false, true] { _ = play(seed, is_swamped) }
}

test "the drawn calls reach the rare things that she says" {
  set_time_limit(120s)
  said = List.filled_by(200, seed => play(u32(seed), is_swamped: true)).join(" ")
  for words in [
    "over my waders",
    "I can't go on: there's deep water",
    "I can't stand there",
    "- Rose (a ",
    "(going by a ",
    "beyond my lamp)",
    "Your left or mine?",
    "(runs both ways)",
    "cut her off",
    "facing the way I was then. Deep water now blocks",
    "Imrie: Deep water now blocks",
    "facing the way I was then. The water came over",
    "That's all of them.",
    "nothing to retrace",
    "There's Rose (a ",
    "I was then. There's ",
    "Imrie: There's a bare pillar, ",
    "Imrie: There's the wall, ",
    "I can't steer by that",
    ", watching ",
    ", then turning ",
  ] {
    expect said.contains(words)
  }
}

test "nothing that her lamp has never reached changes a word that she says" (seed: u32) {
  set_time_limit(120s)
  var rng = random.new(seed), plan = layout.generate(seed)
  var call = Game.new(plan)
  var tracker = Tracker.new(call), replies = List<Text>()
  while call.ending is none { replies.push(take_a_turn(edit tracker, edit call, edit rng)) }

  for spot in all_spots() {
    if tracker.track.any(stood => is_in_lamplight(stood, spot)) { continue }

    // There are more ways out than before, so the water can't end the game any sooner.
    plan.cistern.features[spot] = match plan.cistern.tile(spot, 0) {
      :pillar(:bare) => :pillar(if rng.below(2) == 0 { :ladder } else { :paint(:red, :ring) })
      :pillar(_) => :pillar(:bare)
      else => :stairs
    }
  }

  var again = Game.new(plan)
  for index in 0..replies.size - 1 {  // The last reply shows the whole plan.
    expect tell(edit again, tracker.told[index]) == replies[index]
  }
}
