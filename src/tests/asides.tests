// An answer that isn't the first thing on its line.
import random { Rng }
import ../geometry { Heading }
import ../lines { Line }
import ../orders
import ./helpers/drawing { pick }
import ./helpers/fixtures { cistern_7, cistern_7_after, game_at, ladder, pose, red_ring, tell }

test "an answer that follows her facing settles her question, and she keeps the waiting line" {
  var call = cistern_7_after("turn left, then go 2")
  expect tell(edit call, "you are facing west. Mine.").starts_with(
    "Imrie: If you say so. I'll call this way west, and keep track as I turn. Understood: as you see it on the plan, from now on. I'm facing that way already. I went 2 paces straight on. I'm"
  )
  expect (call.walker.pose, call.walker.gauge) == (pose(0, 6, :west), 8)
}

test "so does \"yours\" after a question, though a guess at where the thing is doesn't" {
  var call = cistern_7_after("turn left, then go 2")
  ring = "Imrie: There's a blue ring, 1 pace behind me and 3 to my left."
  expect tell(edit call, "where is the blue ring? To your left?")
    .starts_with("{ring} Your left or mine?")
  expect tell(edit call, "Where is the blue ring? Yours").starts_with(
    "{ring} Understood: as I see it, from now on. I've turned to my left. I went 2 paces straight on. I'm"
  )
  expect (call.walker.pose, call.walker.gauge) == (pose(2, 8, :south), 8)
}

const doubtful: List<Text> = [
  "turn left",
  "go right 2",
  "take the next left",
  "go to the ring",
  "go behind the ladder",
  "go to the second pillar on the left",
  "turn left at the ladder",
  "call the ring Rose",
]

const looks: List<Text> = ["look", "where is the ladder", "do you see a ring", "where is it"]

const answers: List<Text> = [
  "yours",
  "mine",
  "1",
  "2",
  "9",
  "your left",
  "west",
  "as I see it",
  "the nearer one",
  "the red one",
  "outward",
  "after",
]

fn draw_aside(edit rng: Rng) -> Text {
  match rng.below(5) {
    0 | 1 => "you are facing {Heading.all[rng.below(4)].name}"
    2 => pick(edit rng, ["plan", "help"])
    else => pick(edit rng, looks)
  }
}

// Leaves out her report, which she only gives once for a line, and her question.
fn remarks(reply: [Line]) -> List<Line> {
  var kept = List<Line>()
  for index, line in reply {
    is_a_list = line is :item(_) or reply.get(index + 1) is some(:item(_) | :note(_))
    if not is_a_list and line is not :note(_) { kept.push(line) }
  }

  kept
}

fn answer_after_asides(edit rng: Rng) {
  var apart = game_at(pose(10, 7, Heading.all[rng.below(4)]), [
    (9, 5, ladder),
    (7, 7, red_ring),
    (13, 9, :pillar(:paint(:blue, :ring))),
  ])
  var alone = copy apart  // Nothing waits on this one's question.
  direction = pick(edit rng, doubtful)
  waiting = "{direction}, then {pick(edit rng, ["go 1", "turn right"])}"
  _ = tell(edit apart, waiting)
  _ = tell(edit alone, direction)
  if alone.undecided.is_empty() { return }

  var together = copy apart
  asides = List.filled_by(rng.between(1, 2), _ => draw_aside(edit rng))
  answer = pick(edit rng, answers)
  needs_then = looks.has(asides[asides.size - 1]) and answer is not "yours" | "mine"
  link = if needs_then { ", then" } else { pick(edit rng, [".", "?", ", then"]) }
  second = "{answer}{pick(edit rng, ["", ", then wait", ", 3 paces"])}"
  line = "{asides.join(". ")}{link} {second}"
  Log.line("{waiting}; {line}")  // A failure shows this.

  // She does none of a line unless she can parse all of it.
  _ = orders.parse(second, is_asked: true) catch _ {
    expect tell(edit together, line) == tell(edit apart, second)
    return
  }

  var expected = remarks(apart.respond(asides.join(". ")))

  // If her facing has settled the question, only "yours" or "mine" still means anything.
  _ = tell(edit alone, asides.join(". "))
  if alone.undecided.is_empty() and answer is not "yours" | "mine" | "as I see it" {
    expected.push(:said("I heard the words, but they don't make a direction. I'm staying put."))
  } else {
    expected.append(remarks(apart.respond(second)))
  }

  reply = together.respond(line)
  expect remarks(reply) == expected
  expect reply.count(said => said is :said(text) and text.ends_with("?")) <= 1
  expect together.walker.pose == apart.walker.pose and together.walker.gauge == apart.walker.gauge
  expect tell(edit together, "1") == tell(edit apart, "1")
}

test "after her facing, a look, the plan or help, an answer acts as on a line of its own" (
  seed: u32,
) {
  set_time_limit(120s)
  var rng = random.new(seed)
  for _ in 0..40 { answer_after_asides(edit rng) }
}

test "after a question, nothing but \"yours\" or \"mine\" is an answer without \"then\"" {
  answer = answers[each(2..answers.size)]
  var call = cistern_7_after("you are facing west, turn left")
  asked = tell(edit call, "where is the blue ring")
  expect tell(edit call, "where is the blue ring? {answer}") == asked
}

test "a comma will do before \"yours\", unless that says whose side a landmark is on" {
  (aside, is_answer) = each(
    ("you are facing west", true),
    ("look", true),
    ("plan", true),
    ("where is the ring on the left", false),
    ("do you see a ring on the left", false),
  )
  var call = cistern_7_after("turn left")
  expect tell(edit call, "{aside}, yours").contains("I've turned to my left.") == is_answer
  expect call.undecided.is_empty() == is_answer
}

test "a new direction after her facing or a question is no answer, and drops her question" {
  aside = each("you are facing west,", "where is the ring?", "where is the ring, then")
  direction = each("go to the red cross", "step to the red cross")
  var (asked, fresh) = (cistern_7_after("go to the cross, then wait"), cistern_7())
  expect tell(edit asked, "{aside} {direction}") == tell(edit fresh, "{aside} {direction}")
}
