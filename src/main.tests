// These tests run the real main on a simulated machine.
import server/scenarios { run_command }

test "a call opens with the plan and her report, and the end of the input hangs up" with scenarios {
  scenarios.run(main, autostart: false, () => {
    played = run_command("--cistern 3", input: "help\nturn round, then go 2 paces\nretrace\n")
    expect played.exit_code == 0 and played.stderr == ""
    for words in [" NORTH ", "I can see:", "WALKING", "I've turned round.", "You hung up"] {
      expect played.stdout.contains(words)
    }
  })
}

test "a cistern's number is checked" with scenarios {
  scenarios.run(main, autostart: false, () => {
    refused = run_command("--cistern {each("-1", "4294967296", "x")}")
    expect refused.exit_code == 2 and refused.stderr.contains("--cistern")
  })
}

// Types each line to the real program. What she says has to come in this order, and the last words
// that it prints have to be the ending. A line after the end is paired with part of her sign-off.
fn play_cistern_7(exchanges: [(Text, Text)], ending: Str) {
  scenarios.run(main, autostart: false, () => {
    played = run_command("--cistern 7", input: exchanges.map(each => "{each.0}\n").join(""))
    expect played.exit_code == 0 and played.stderr == ""

    var unread = played.stdout.words().list().join(" ")
    for (line, reply) in exchanges {
      (_, some(rest)) = unread.cut_text(reply) else panic("no {reply} after {line}")
      unread = "{rest}"
    }

    expect unread.ends_with(ending)
  })
}

test "a win ends the call, and the rest of the input is left unread" with scenarios {
  play_cistern_7(
    [
      (
        "you are facing west",
        "Imrie: If you say so. I'll call this way west, and keep track as I turn.",
      ),
      (
        "turn round, then go to the second pillar on your left",
        "Imrie: I've turned round. I went 3 paces straight on. I'm",
      ),
      (
        "go to the second pillar ahead, then go to the red ring",
        "Imrie: I went 4 paces straight on. I went 2 paces straight on. I'm",
      ),
      (
        "call the blue cross Bertie and go behind Bertie",
        "Imrie: Bertie it is: a blue cross, 4 paces ahead and 1 to my right. From your side or mine?",
      ),
      ("yours", "I went 5 paces straight on, then turned to my right and went 1 pace. I'm"),
      (
        "go to the next pillar",
        "Imrie: I take it that's as I see it. I went 2 paces straight on. I'm",
      ),
      (
        "take the next left",
        "I went 1 pace straight on, then turned to my left and went 1 pace. I'm",
      ),
      (
        "go east of the nearest yellow cross",
        "Imrie: I went 1 pace straight on, then turned to my left and went 1 pace. I'm",
      ),
      (
        "go to the stairs, then turn round",
        "Imrie: I turned round and went 3 paces. The stairs! I'm climbing.",
      ),
      ("look", "| A * * * * * * * * * * * * * * | W |"),
    ],
    ending: "You got her out, with the gauge at 46 cm.",
  )
}

test "waiting until the high floor closes loses the game" with scenarios {
  play_cistern_7(
    [
      (
        "wait, wait, wait, wait, wait, wait, wait, wait, wait, wait",
        "[Water 50 cm. Closing: everything 100]",
      ),
      (
        "wait, wait, wait, wait, wait, wait, wait, wait, wait, wait, wait",
        "The water isn't. You've gone very quiet, Control.",
      ),
      ("look", "Here is where she was:"),
    ],
    ending: "At 100 cm the water has cut her off. It's a long, cold wait for the boat.",
  )
}

test "help and the plan cost nothing, the plan shows the flood, and quit hangs up" with scenarios {
  play_cistern_7(
    [
      ("help", "Settling a question costs 2, and waiting 5."),
      ("wait, wait, wait, wait, wait", "[Water 25 cm. Closing: low aisles 50, everything 100]"),
      ("plan", "|~~~~~~~~~~~~ .. ~~ |"),
      ("quit", "Imrie: Control? Hello?"),
      ("look", "Here is where she was:"),
    ],
    ending: "You hung up, with the gauge at 25 cm.",
  )
}

test "she says why whenever retracing falls short" with scenarios {
  play_cistern_7(
    [
      ("retrace your steps", "Imrie: I'm where I was when I rang you. There's nothing to retrace."),
      (
        "go 1, then retrace 5 steps",
        "I retraced 1 pace, and I'm facing the way I was then. That's all of them.",
      ),
      ("go 4 to your left, then wait, then wait", "[Water 26 cm."),
      (
        "retrace your steps, then turn round",
        "Imrie: I retraced 1 pace, and I'm facing the way I was then. Deep water now blocks the way I came, 1 pace behind me. I'll leave the rest of what you said.",
      ),
    ],
    ending: "You hung up, with the gauge at 27 cm.",
  )
}

test "a change of sides makes her ask again" with scenarios {
  play_cistern_7(
    [
      ("you are facing west", "I'll call this way west"),
      (
        "turn left",
        "Imrie: Your left or mine? 1. as I see it: to my left 2. as you see it on the plan: ahead",
      ),
      (
        "3, then go 2",
        "Imrie: That doesn't settle it. You could give me the number. I'll leave the rest of that line. Your left or mine?",
      ),
      ("1", "Imrie: Understood: as I see it, from now on. I've turned to my left."),
      (
        "turn to my right",
        "Imrie: You've changed sides on me. I won't take it for granted next time. I've turned to my left.",
      ),
      (
        "turn left",
        "Imrie: Your left or mine? 1. as I see it: to my left 2. as you see it on the plan: behind me",
      ),
    ],
    ending: "You hung up, with the gauge at 2 cm.",
  )
}

test "a way of counting becomes her habit" with scenarios {
  play_cistern_7(
    [
      (
        "turn round, go 3, then go to the second pillar on your left",
        "Imrie: Which do you mean? 1. counting along the aisle: the spot 4 paces ahead",
      ),
      (
        "along",
        "Imrie: Understood: counting along the aisle, from now on. I went 4 paces straight on.",
      ),
      (
        "go to the first pillar on your right",
        "Imrie: I take it that's counting along the aisle. I went 2 paces straight on.",
      ),
    ],
    ending: "You hung up, with the gauge at 23 cm.",
  )
}

test "she says why she refuses a direction, and it costs nothing" with scenarios {
  play_cistern_7(
    [
      ("go to Bob", "Imrie: We haven't called anything \"Bob\"."),
      (
        "go 2 then pirouette",
        "Imrie: \"Pirouette\"? You've lost me, and I was lost already. I'm staying put.",
      ),
      ("call the blue ring Bob", "Imrie: Bob it is: a blue ring"),
      ("rename Bob as Ruby", "Imrie: Ruby it is: a blue ring"),
      ("go to Ruby", "Imrie: I turned to my left and went 3 paces."),
      ("go to Ruby", "Imrie: I'm there already."),
      ("wait, wait, wait, wait, wait", "[Water 28 cm."),
      ("go behind Ruby, as I see it", "Imrie: I've no compass"),
      ("you are facing south", "I'll call this way south"),
      (
        "go behind Ruby, as I see it",
        "Imrie: I can't stand there: there's deep water 1 pace behind me and 1 to my left.",
      ),
    ],
    ending: "You hung up, with the gauge at 28 cm.",
  )
}

const readme: [u8] = embed "../README.md"

test "the game in README.md runs as shown" with scenarios {
  var typed = "", shown = List<Text>(), is_in_example = false
  for row in readme.utf8_lossy().lines() {
    match row {
      "```text" => is_in_example = true
      "```" => is_in_example = false
      _ if not is_in_example or row.is_empty() => {}
      _ if row.strip_prefix("> ") is some(line) => typed.add("{line}\n")
      else => shown.push(row)
    }
  }

  scenarios.run(main, autostart: false, () => {
    printed = run_command("--cistern 7", input: typed).stdout
    expect printed.lines().filter(row => not row.is_empty()).join("\n") == shown.join("\n")
    expect printed.contains("You got her out")
  })
}
