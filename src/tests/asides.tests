// Her facing, a look, the plan or help while she's asking, and an answer that follows one of them.
import random { Rng }
import ../geometry { Heading, View }
import ../hearing
import ../lines { Line }
import ./helpers/drawing { pick }
import ./helpers/drawn_directions { briefed_call, draw_direction, draw_viewer, sentence }
import ./helpers/fixtures { cistern_7, cistern_7_after, game_at, ladder, pose, red_ring, tell }

test "an answer that follows her facing settles her question, and she keeps the waiting line" {
  var call = cistern_7_after("turn left, then go 2")
  expect tell(edit call, "you are facing west. Mine.").starts_with(
    "Imrie: If you say so. I'll call this way west, and keep track as I turn. Understood: as you see it on the plan, from now on. I'm facing that way already. I went 2 paces straight on. I'm"
  )
  expect (call.walker.pose, call.walker.gauge) == (pose(0, 6, :west), 8)
}

test "so does \"yours\" after a question, though a guess at where the thing is doesn't" {
  var call = cistern_7_after("turn left, then go 2")
  ring = "Imrie: There's a blue ring, 1 pace behind me and 3 to my left."
  expect tell(edit call, "where is the blue ring? To your left?")
    .starts_with("{ring} Your left or mine?")
  expect tell(edit call, "Where is the blue ring? Yours").starts_with(
    "{ring} Understood: as I see it, from now on. I've turned to my left. I went 2 paces straight on. I'm"
  )
  expect (call.walker.pose, call.walker.gauge) == (pose(2, 8, :south), 8)
}

const doubtful: List<Text> = [
  "turn left",
  "go right 2",
  "take the next left",
  "go to the ring",
  "go behind the ladder",
  "go to the second pillar on the left",
  "turn left at the ladder",
  "call the ring Rose",
]

const looks: List<Text> = ["look", "where is the ladder", "do you see a ring", "where is it"]

const answers: List<Text> = [
  "yours",
  "mine",
  "1",
  "2",
  "9",
  "your left",
  "west",
  "as I see it",
  "the nearer one",
  "the red one",
  "outward",
  "after",
]

fn draw_aside(edit rng: Rng) -> Text {
  match rng.below(5) {
    0 | 1 => "you are facing {Heading.all[rng.below(4)].name}"
    2 => pick(edit rng, ["plan", "help"])
    else => pick(edit rng, looks)
  }
}

// Leaves out her report, which she only gives once for a line, and her question.
fn remarks(reply: [Line]) -> List<Line> {
  var kept = List<Line>()
  for index, line in reply {
    is_a_list = line is :item(_) or reply.get(index + 1) is some(:item(_) | :note(_))
    if not is_a_list and line is not :note(_) { kept.push(line) }
  }

  kept
}

fn answer_after_asides(edit rng: Rng) {
  var apart = game_at(pose(10, 7, Heading.all[rng.below(4)]), [
    (9, 5, ladder),
    (7, 7, red_ring),
    (13, 9, :pillar(:paint(:blue, :ring))),
  ])
  var alone = copy apart  // Nothing waits on this one's question.
  direction = pick(edit rng, doubtful)
  waiting = "{direction}, then {pick(edit rng, ["go 1", "turn right"])}"
  _ = tell(edit apart, waiting)
  _ = tell(edit alone, direction)
  if alone.undecided.is_empty() { return }

  var together = copy apart
  asides = List.filled_by(rng.between(1, 2), _ => draw_aside(edit rng))
  answer = pick(edit rng, answers)
  needs_then = looks.has(asides[asides.size - 1]) and answer is not "yours" | "mine"
  link = if needs_then { ", then" } else { pick(edit rng, [".", "?", ", then"]) }
  second = "{answer}{pick(edit rng, ["", ", then wait", ", 3 paces"])}"
  line = "{asides.join(". ")}{link} {second}"
  Log.line("{waiting}; {line}")  // A failure shows this.

  // She does none of a line unless she can parse all of it.
  _ = hearing.parse(second, is_asked: true) catch _ {
    expect tell(edit together, line) == tell(edit apart, second)
    return
  }

  var expected = remarks(apart.respond(asides.join(". ")))

  // If her facing has settled the question, only "yours" or "mine" still means anything.
  _ = tell(edit alone, asides.join(". "))
  if alone.undecided.is_empty() and answer is not "yours" | "mine" | "as I see it" {
    expected.push(:said("I heard the words, but they don't make a direction. I'm staying put."))
  } else {
    expected.append(remarks(apart.respond(second)))
  }

  reply = together.respond(line)
  expect remarks(reply) == expected
  expect reply.count(said => said is :said(text) and text.ends_with("?")) <= 1
  expect together.walker.pose == apart.walker.pose and together.walker.gauge == apart.walker.gauge
  expect tell(edit together, "1") == tell(edit apart, "1")
}

test "after her facing, a look, the plan or help, an answer acts as on a line of its own" (
  seed: u32,
) {
  set_time_limit(120s)
  var rng = random.new(seed)
  for _ in 0..40 { answer_after_asides(edit rng) }
}

test "after a question, nothing but \"yours\" or \"mine\" is an answer without \"then\"" {
  answer = answers[each(2..answers.size)]
  var call = cistern_7_after("you are facing west, turn left")
  asked = tell(edit call, "where is the blue ring")
  expect tell(edit call, "where is the blue ring? {answer}") == asked
}

test "a comma will do before \"yours\", unless that says whose side a landmark is on" {
  (aside, is_answer) = each(
    ("you are facing west", true),
    ("look", true),
    ("plan", true),
    ("where is the ring on the left", false),
    ("do you see a ring on the left", false),
  )
  var call = cistern_7_after("turn left")
  expect tell(edit call, "{aside}, yours").contains("I've turned to my left.") == is_answer
  expect call.undecided.is_empty() == is_answer
}

test "a new direction after her facing or a question is no answer, and drops her question" {
  aside = each("you are facing west,", "where is the ring?", "where is the ring, then")
  direction = each("go to the red cross", "step to the red cross")
  var (asked, fresh) = (cistern_7_after("go to the cross, then wait"), cistern_7())
  expect tell(edit asked, "{aside} {direction}") == tell(edit fresh, "{aside} {direction}")
}

test "told her facing, she asks again with the options as they now are, and keeps the line" {
  var call = cistern_7_after("turn left, then go 2")
  expect tell(edit call, "you are facing west")
    == "Imrie: If you say so. I'll call this way west, and keep track as I turn. Your left or mine? 1. as I see it: to my left 2. as you see it on the plan: ahead"
  expect tell(edit call, "2").contains("I'm facing that way already. I went 2 paces straight on.")
  expect (call.walker.pose, call.walker.gauge) == (pose(0, 6, :west), 8)
}

test "if her facing settles her question, she carries out the whole line, at no extra cost" {
  var call = cistern_7_after("turn to your right, turn left, then go 2")
  expect tell(edit call, "you are facing north")
    .contains("and keep track as I turn. I've turned to my left. I went 2 paces straight on.")
  expect (call.walker.pose, call.walker.gauge) == (pose(0, 6, :west), 6)
}

test "she takes a waiting direction afresh with the habit that half an answer has taught her" {
  var call = game_at(pose(10, 5, :south))
  for line in ["go to the second pillar on the left", "yours"] { _ = tell(edit call, line) }
  reply = tell(edit call, "you are facing south")
  expect reply.count("the spot") == 2 and not reply.contains("on the plan")
  expect (call.walker.pose, call.walker.gauge) == (pose(10, 5, :south), 2)
}

test "a line that gives her facing drops her question only if it has a new direction too" {
  (more, end) = each(("look", pose(2, 4, :west)), ("turn round", pose(4, 4, :south)))
  var call = game_at(pose(4, 4, :north))
  _ = tell(edit call, "turn left, then go 2")
  _ = tell(edit call, "you are facing north, {more}")
  expect call.undecided.is_empty() and call.walker.pose == end
}

test "once her question is closed, her facing doesn't bring the direction back" {
  var call = game_at(pose(4, 4, :south))
  for line in ["go left 1", each("yours", "mine", "wait")] { _ = tell(edit call, line) }
  expect tell(edit call, "you are facing north")
    == "Imrie: If you say so. I'll call this way north, and keep track as I turn."
}

test "told her facing while she's asking, she goes on as if she'd known it all along" (seed: u32) {
  set_time_limit(120s)
  var rng = random.new(seed)
  for _ in 0..40 {
    viewer = draw_viewer(edit rng)
    views: List<View?> = [none, none, none, :hers, :plan]
    var direction = draw_direction(edit rng)

    // That's two directions, and she only asks about the second.
    if direction is :turn_by_landmark(way, :at, :described(:unranked, :wall, none)) {
      direction = :turn(way)
    }

    line = "{sentence(direction, pick(edit rng, views))}, then turn round"
    facing = "you are facing {pick(edit rng, Heading.all).name}"

    var late = briefed_call(viewer, pick(edit rng, views)).0
    var early = copy late
    _ = tell(edit late, line)
    if late.undecided.is_empty() { continue }

    // The first three change "it", though not the "it" of the direction.
    no_option = "{late.undecided.size + 1}"
    aside: Text = pick(edit rng, [
      "do you see the nearest ladder",
      "where is Bob",
      "where is the ring",
      "help",
      no_option,
    ])
    Log.line("from {viewer.pose}: {line}; {aside}; {facing}")
    _ = tell(edit late, aside)

    // She only remarks on a change of sides the first time that she hears the direction.
    remark = " You've changed sides on me. I won't take it for granted next time."
    expect tell(edit late, facing) == tell(edit early, "{facing}. {line}").replace(remark, "")
    expect tell(edit late, "1") == tell(edit early, "1")
    expect (late.walker.pose, late.walker.gauge) == (early.walker.pose, early.walker.gauge)
  }
}
