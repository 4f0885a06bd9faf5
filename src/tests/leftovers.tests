// What follows a question or a look, and isn't an order.
import random { Rng }
import ../hearing { parse }
import ./helpers/drawing { pick }
import ./helpers/fixtures { cistern_7, cistern_7_after, pose, tell }
import ./helpers/parsing { order }
import ./helpers/refusals { nothing_fits }

test "the words that trail a question don't set her walking or hang up" {
  var call = cistern_7_after("call the blue ring Bob")
  report = tell(edit call, "look")
  bob = "Imrie: There's Bob (a blue ring), 1 pace behind me and 3 to my left."
  for (line, reply) in [
    ("Do you see a red cross and a blue ring?", report[..]),
    ("do you see a blue ring, to your left?", report),
    ("Where is the rubble? Behind you?", nothing_fits),
    ("where are the stairs and the exit?", nothing_fits),
    ("where is Bob, to your left?", bob),
    ("where is Bob, left 2", bob),
  ] {
    expect tell(edit call, line) == reply
  }

  expect (call.walker.pose, call.walker.gauge) == (pose(2, 6, :west), 0)
  expect tell(edit call, "where is Bob? Go to it")
    .starts_with("{bob} I turned to my left and went 3 paces. I'm")
}

const questions: List<Text> = [
  "look",
  "where are you",
  "which way are you facing",
  "do you see a ring",
  "look at the red cross",
  "where is the blue ring",
  "where's the cross",
  "where is Bob",
  "where is it",
  "where is north",
  "where are the cross and the ring",
]

// Each of these would be a direction, an answer or a puzzle on a line of its own.
const verbless: List<Text> = [
  "left",
  "left 2",
  "2",
  "3 paces",
  "a step back",
  "back",
  "behind you",
  "straight on",
  "to your right",
  "north",
  "2 pillars ahead",
  "the red cross",
  "the nearer one",
  "the second left",
  "the next crossing",
  "near the wall",
  "behind it",
  "between the two crosses",
  "at the wall",
  "until you see a ladder",
  "as far as you can",
  "to the start",
  "the exit",
  "the side exit",
  "the nearest exit",
  "the turn to your left",
  "a climb",
  "your last step",
  "I wonder",
]

const links: List<Text> = [",", " and", ", and", "?", ".", "!", ";", ", then?"]

fn draw_leftovers(edit rng: Rng) -> Text {
  pieces = List.filled_by(rng.between(1, 3), _ => pick(edit rng, verbless))
  pieces.map(piece => "{pick(edit rng, links)} {piece}").join("")
}

test "whatever trails a question without a verb, she stays put and keeps her own question" (
  seed: u32,
) {
  set_time_limit(120s)
  var rng = random.new(seed)
  var call = cistern_7_after("call the blue ring Bob{each("", ", turn left, then go 2")}")
  before = (copy call.walker, copy call.undecided)
  for _ in 0..50 {
    line = "{pick(edit rng, questions)}{draw_leftovers(edit rng)}"
    Log.line("{line}")  // A failure shows this.
    expect not tell(edit call, line).contains("I'm staying put")
    expect call.walker.pose == before.0.pose and call.walker.gauge == 0
    expect call.undecided == before.1 and call.ending is none
  }
}

const commands: List<Text> = [
  "go to it",
  "go 2, left 3",
  "step back",
  "turn round",
  "at the blue cross, turn to your left",
  "keep going",
  "wait",
  "plan",
  "exit",
  "hang up",
  "call it Al",
  "where is the wall",
  "don't go left",
  "then left 2",
  "then, back",
  "and then the red cross",
]

test "she takes a line as if what's left over from a question weren't there" (seed: u32) {
  set_time_limit(120s)
  var rng = random.new(seed)
  start = cistern_7_after("call the blue ring Bob. yours")
  for _ in 0..50 {
    var (wordy, plain) = (copy start, copy start)
    (question, command) = (pick(edit rng, questions), pick(edit rng, commands))
    line = "{question}?{draw_leftovers(edit rng)}{pick(edit rng, [",", "?"])} {command}"

    // That begins an order, as in "at the wall, turn left".
    if line.contains("at the wall,") or line.contains("at the wall and") { continue }

    Log.line("{line}")
    expect tell(edit wordy, line) == tell(edit plain, "{question}, then {command}")
  }
}

test "a place to turn at isn't left over, so she never turns somewhere else instead" {
  (place, reply) = each(("blue cross", "Which do you mean?"), ("big cross", "You've lost me"))
  var call = cistern_7()
  expect tell(edit call, "where is the ring? At the {place}, turn to your left").contains(reply)
  expect call.walker.pose == pose(2, 6, :west)
}

test "after \"at\", a word is a verb only if it would be anywhere else, or it makes a turn" {
  var call = cistern_7()
  ring = tell(edit call, "where is the ring")
  for leftover in ["at the wall and the nearest exit", "at the next turn", "at it, the turn left"] {
    expect tell(edit call, "where is the ring? {leftover}") == ring
  }

  expect tell(edit call, "where is the ring? At the wall turn round").contains("I've turned round.")
}

test "a direction after a \"where is\" is one only if it has a verb or follows \"then\"" {
  (thing, link) = (each("the ladder", "Rose", "north"), each(",", " and", ", and", "?"))
  next = each("left 2", "left, 2", "to the ring", "behind it", "back")
  question = order("where is {thing}")
  expect parse("where is {thing}{link} {next}") == [question]
  expect parse("where is {thing}{link} then {next}") == [question, order(next)]
  for with_a_verb in ["go 3", "go to the ring", "go {next}"] {
    expect parse("where is {thing}{link} {with_a_verb}") == [question, order(with_a_verb)]
  }
}

test "one that could be read as a landmark is left over too, and doesn't make a list" {
  next = each("2 pillars ahead", "left to the wall", "left to the ring")
  expect parse("where is Rose, {next}") == [order("where is Rose")]
  expect parse("where is Rose, then {next}") == [order("where is Rose"), order(next)]
}
