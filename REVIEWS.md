# Reviews

## 2027-01-08, at 30a3f94
I typed about 65 short calls by hand: questions with a guess or a list after them, commas and "and",
other words for a way, answers mixed with other things, and odd names. I also ran 3,000 generated
calls of 80 lines on random cisterns, with huge counts and word salad, and none panicked or was
slow. At about 2,000 generated spots, "where is" matched her report for eight kinds of landmark,
order included, and never moved her. Very long lines, CRLF, a last line with no newline, the ends of
the range of `--cistern`, and piping the program into itself were all fine.

Each input below is a new call on `--cistern 7`, with ` / ` between lines.

### Bugs, worst first
1. **Asking what she sees sets her walking.**
   - Input: `do you see a red cross and a blue ring?`
   - Right: her report, or a refusal, with the gauge at 0. It's only a question, of the kind that a
     player asks to find her. The ticket says that "do you see X" gets the report, and NOTES.md that
     the water rises only for walks, waits and settled questions.
   - Seen: "I turned to my left and went 3 paces", and the gauge is at 6 cm. If she had a question
     open, it's dropped too.
   - These walk her as well: `do you see a blue ring, to your left?`, `look at the red cross and the
     blue cross`, `where are you, next to the blue cross?` and `can you see the blue ring, 1 pace
     behind you and 3 to your left?`.
2. **"Where is" moves her if the question goes on to a guess.**
   - Input: `call the blue ring Bob` / `where is Bob, to your left?`
   - Right: she stays put. The ticket's one "must hold", rule 12 in NOTES.md, is that asking where
     something is never moves her, turns her or raises the water. She does stay put for `where is
     Bob, on your left?`. NOTES.md's "anything else is the next direction" describes what happens,
     but the player gave no direction.
   - Seen: she says where Bob is, then "I turned to my left and went 2 paces", at 6 cm.
   - These walk her as well: `where is the blue ring, near the red cross?`, `where is the blue ring?
     On your left?`, `where is the cross? The red one.`, `where are the blue ring and the next
     crossing?` and `where is the blue ring` / `where is it, behind you?`. And `where are the stairs
     and the exit?` hangs up, which ends the game.
3. **"Go straight until you reach the wall" can send her backward.**
   - Input: `turn round` / `go straight until you reach the wall`
   - Right: she walks ahead, as she does for `go ahead until you reach the wall`, `go straight 2`
     and `go straight until you see a ladder`. The player gave a way.
   - Seen: "I turned round and went 2 paces", to the wall behind her, with no question.
   - "Up" and "down" are lost too. After `you are facing west`, `go up until you reach the wall`
     takes her 2 paces west. Yet `go north until you reach the wall` takes her 6 north, and `go up
     until you reach the ladder` goes north too.
4. **An answer that follows her facing or a "where is" silently loses the direction.**
   - Input: `turn left, then go 2` / `you are facing west. Mine.`
   - Right: she takes the player's left and goes 2, or at least asks again. Her second option asked
     for just these two things. The line has no new direction, which is what NOTES.md says drops a
     question.
   - Seen: "If you say so…" and "Agreed: left, behind and next are as you see it on the plan." The
     question, the turn and the walk are gone, and she doesn't say so.
   - `where is the blue ring? yours` loses them too, though "where is" has to keep her question.
5. **She accepts a name that already means something, and then goes elsewhere.**
   - Input: `call the blue cross the End` / `turn round` / `go to the End`
   - Right: she refuses the name, since NOTES.md allows only "words that don't already mean
     something". Or else she goes to the blue cross, which is just behind her.
   - Seen: "End it is", and then she walks 9 paces away from it, at 27 cm. With a landmark called
     Start, `go to the Start` retraces all of her steps.

### For the owner to decide
Each could cost a player water or mislead them, but may be meant.
- `turn round` / `keep going until you reach the wall` turns her back to the wall behind her. That's
  the rule that "until you reach X" is "go to X", but "keep going" reads as ahead.
- `turn round` / `go past 2 pillars on your left` turns her left and walks 4, with no question. `go
  past the second pillar on your left` walks 4 ahead.
- `go to the wall` / `go to your right along the wall` walks all the way to the far wall, 6 paces
  for 18 cm. With no distance, a walk otherwise ends at the next crossing.
- `go to the blue cross and one pace ahead` is heard as one landmark, so she goes to the cross and
  no further. `go to the red cross and right` gets "I can't see anything that fits that."
- `where is the ring on the left` tells of just one ring, but `go to it` then can't see anything
  that fits. NOTES.md names this case.
- `where is the wall` / `go to the wall, then go to your right 6` / `where is it` can't see anything
  that fits, though that wall is 1 pace to her left.
- `where are the pillars on your left and right?` can't see anything that fits, with pillars on both
  sides.
- "Where is" a name that's beyond her lamp can't see anything that fits, though `go to it` then
  takes her there. That's the first open question in NOTES.md.

## 2027-01-08, at 9d1d994
The review above was about how she hears a line, so this one looked at what she then does: routes,
places, answers, the flood, costs and endings. I didn't try its five bugs again, and the code hasn't
changed since.

I followed 20,000 generated calls against the printed plan, and typed about 70 by hand. None
crashed, left her standing in water, or was won or lost other than as the plan showed. A script won
each of cisterns 0 to 2,999 by typed directions, at 80 cm or less. In all of these, her first report
fitted just one position and facing. The ticket's first three settled questions work as it asks, and
invalid UTF-8 and control characters in a name do no harm.

Each input below is a new call, with ` / ` between lines.

### Bugs, worst first
1. **She scrambles into a dead end that she can see, and so loses the game.**
   - Input, on cistern 18: `go past the fourth pillar` / `wait`
   - Right: she gets out to her right. High floor is 1 pace away on either side, so both are "the
     nearest dry floor". On her right it leads on to the stairs, 27 dry paces away. On her left it's
     one square, shut in by two pillars and the water, all within her lamp.
   - Seen: "I turned to my left and went 1 pace", and "At 29 cm the water has cut her off."
   - Answering a question there ends the game too: `call the red ring Bob` / `1` in place of `wait`.
     About 400 of the generated calls were lost with a way out just as near, though they lean on
     cisterns 0 to 19.
2. **"Take the next left" can send her off to the right.**
   - Input, on cistern 45277: `take the next left, then go 2` / `yours`
   - Right: rubble is 1 pace ahead, so she says that she's blocked and drops the rest, as she does
     for `go 2` there. If she does go round it, she has to end up heading left.
   - Seen: she circles a pillar, comes down the turning from its far end, and so faces the wrong
     way. Then she goes 2 more, and ends 1 pace to the *right* of her aisle, at 23 cm. She tells of
     each leg, but not that anything went wrong.
   - On cistern 9, `take your second left, then go 2` likewise turns her into the wall on her right.
3. **"Between X and the wall" stops short of the gap.**
   - Input, on cistern 6: `go between the yellow cross and the wall`
   - Right: she goes 4 paces along the wall, to the one square between that pillar and the wall.
   - Seen: she goes 2, with no question, and stands between the *red ring* and the wall. From the
     start, `go between the red ring and the wall` stops a pace short of the ring.
   - On cistern 7, `go between the red cross and the wall` offers two spots, and neither is the gap.
4. **"The nearer one" can pick the farther one, and "the one on your left" often picks nothing.**
   - Input, on cistern 539: `go to the yellow ring` / `the nearer one`
   - Right: the ring 3 paces behind her, as for `the nearer yellow ring`. The player asked for a
     ring, and `help` suggests this answer. NOTES.md makes an exception only for turns.
   - Seen: she walks to the other ring, which is 3 behind her and 2 to her right.
   - On cistern 0, `go to the yellow ring` offers one ring "1 to my right" and one "1 to my left".
     Yet `the one on your left` gets "That doesn't settle it." So does `the nearer one` after `face
     the cross` on cistern 7.
5. **Walking to a wall in plain sight costs more than `help` says.**
   - Input, on cistern 7: `go ahead until you reach the wall`
   - Right: 4 cm for the 2 paces, as for `go to the wall`. NOTES.md goes by `help`, which says 2 cm
     a pace "when she's going by something that she can see or on any other 'until'".
   - Seen: 6 cm, the rate for "pacing into the dark". `go ahead to the wall` and `turn left at the
     wall` cost 6 too, while `turn to your left before the wall` costs 4 for the same paces. If the
     charge is meant, then `help` is wrong.
6. **She splits a name in the wrong place, and then doesn't know it.**
   - Input, on cistern 7: `call the cross Red Baron` / `go to Red Baron`
   - Right: she refuses the name, as she does for `call the blue ring Red Baron`, since "red"
     already means something.
   - Seen: she names the red cross "Baron", without asking which of the two crosses was meant. Then
     "I heard the words, but they don't make a direction."
   - `call the blue ring: Bob` / `2` names it "Ring: Bob". `call the blue ring Bob...` and `call the
     blue ring “Bob”` keep their punctuation too. After each, `go to Bob` gets "We haven't called
     anything "Bob"."

### For the owner to decide
These are on cistern 7, unless they say otherwise.
- Should she warn before a long way round? `go 2, then go to your left 4, then wait` / `go to the
  blue cross` / `2` picks "the spot 3 paces behind me". The answer's own 2 cm closes the way there,
  so she walks 13 paces, from 23 cm to 51, and passes another side of the cross as she goes. On
  cistern 13, `go to the yellow ring` / `turn to your left` / `go past the third pillar` / `go to
  the blue cross` spends 40 cm on a cross that's 4 paces ahead and 1 to her right, across water.
- An answer can close the aisles without a word. `go to your left 1`, four `wait`s and `call the
  cross Bob` / `1` take the gauge to 25, with no report and no gauge line.
- If an answer makes her scramble, she drops the direction and doesn't say so. `go to your left 2`,
  three `wait`s and `call the cross Bob` / `1` / `call the cross Al` / `2` never name Al.
- `go to the wall` / `go as far as you can, then turn round` says "I can't go on" and drops the
  turn, though NOTES.md says that such a walk "just ends there".
- `go to the wall` / `turn to your right` / `take your third left` spends 18 cm walking to a turning
  that would be in the wall that she's beside.
- `go to the wall` / `go to your right 4` / `go back to the wall` walks her backward along the wall,
  until deep water stops her at 31 cm. She was beside the wall already.
