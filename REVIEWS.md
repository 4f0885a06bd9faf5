# Reviews

## 2027-01-08, at 30a3f94
I typed about 65 short calls by hand: questions with a guess or a list after them, commas and "and",
other words for a way, answers mixed with other things, and odd names. I also ran 3,000 generated
calls of 80 lines on random cisterns, with huge counts and word salad, and none panicked or was
slow. At about 2,000 generated spots, "where is" matched her report for eight kinds of landmark,
order included, and never moved her. Very long lines, CRLF, a last line with no newline, the ends of
the range of `--cistern`, and piping the program into itself were all fine.

Each input below is a new call on `--cistern 7`, with ` / ` between lines.

### Bugs, worst first
1. **Asking what she sees sets her walking.**
   - Input: `do you see a red cross and a blue ring?`
   - Right: her report, or a refusal, with the gauge at 0. It's only a question, of the kind that a
     player asks to find her. The ticket says that "do you see X" gets the report, and NOTES.md that
     the water rises only for walks, waits and settled questions.
   - Seen: "I turned to my left and went 3 paces", and the gauge is at 6 cm. If she had a question
     open, it's dropped too.
   - These walk her as well: `do you see a blue ring, to your left?`, `look at the red cross and the
     blue cross`, `where are you, next to the blue cross?` and `can you see the blue ring, 1 pace
     behind you and 3 to your left?`.
2. **"Where is" moves her if the question goes on to a guess.**
   - Input: `call the blue ring Bob` / `where is Bob, to your left?`
   - Right: she stays put. The ticket's one "must hold", rule 12 in NOTES.md, is that asking where
     something is never moves her, turns her or raises the water. She does stay put for `where is
     Bob, on your left?`. NOTES.md's "anything else is the next direction" describes what happens,
     but the player gave no direction.
   - Seen: she says where Bob is, then "I turned to my left and went 2 paces", at 6 cm.
   - These walk her as well: `where is the blue ring, near the red cross?`, `where is the blue ring?
     On your left?`, `where is the cross? The red one.`, `where are the blue ring and the next
     crossing?` and `where is the blue ring` / `where is it, behind you?`. And `where are the stairs
     and the exit?` hangs up, which ends the game.
3. **"Go straight until you reach the wall" can send her backward.**
   - Input: `turn round` / `go straight until you reach the wall`
   - Right: she walks ahead, as she does for `go ahead until you reach the wall`, `go straight 2`
     and `go straight until you see a ladder`. The player gave a way.
   - Seen: "I turned round and went 2 paces", to the wall behind her, with no question.
   - "Up" and "down" are lost too. After `you are facing west`, `go up until you reach the wall`
     takes her 2 paces west. Yet `go north until you reach the wall` takes her 6 north, and `go up
     until you reach the ladder` goes north too.
4. **An answer that follows her facing or a "where is" silently loses the direction.**
   - Input: `turn left, then go 2` / `you are facing west. Mine.`
   - Right: she takes the player's left and goes 2, or at least asks again. Her second option asked
     for just these two things. The line has no new direction, which is what NOTES.md says drops a
     question.
   - Seen: "If you say so…" and "Agreed: left, behind and next are as you see it on the plan." The
     question, the turn and the walk are gone, and she doesn't say so.
   - `where is the blue ring? yours` loses them too, though "where is" has to keep her question.
5. **She accepts a name that already means something, and then goes elsewhere.**
   - Input: `call the blue cross the End` / `turn round` / `go to the End`
   - Right: she refuses the name, since NOTES.md allows only "words that don't already mean
     something". Or else she goes to the blue cross, which is just behind her.
   - Seen: "End it is", and then she walks 9 paces away from it, at 27 cm. With a landmark called
     Start, `go to the Start` retraces all of her steps.

### For the owner to decide
Each could cost a player water or mislead them, but may be meant.
- `turn round` / `keep going until you reach the wall` turns her back to the wall behind her. That's
  the rule that "until you reach X" is "go to X", but "keep going" reads as ahead.
- `turn round` / `go past 2 pillars on your left` turns her left and walks 4, with no question. `go
  past the second pillar on your left` walks 4 ahead.
- `go to the wall` / `go to your right along the wall` walks all the way to the far wall, 6 paces
  for 18 cm. With no distance, a walk otherwise ends at the next crossing.
- `go to the blue cross and one pace ahead` is heard as one landmark, so she goes to the cross and
  no further. `go to the red cross and right` gets "I can't see anything that fits that."
- `where is the ring on the left` tells of just one ring, but `go to it` then can't see anything
  that fits. NOTES.md names this case.
- `where is the wall` / `go to the wall, then go to your right 6` / `where is it` can't see anything
  that fits, though that wall is 1 pace to her left.
- `where are the pillars on your left and right?` can't see anything that fits, with pillars on both
  sides.
- "Where is" a name that's beyond her lamp can't see anything that fits, though `go to it` then
  takes her there. That's the first open question in NOTES.md.
