# Notes

## Open questions
- Should a comma also join a distance to a way that comes after it? Today "go 3 paces, to your left"
  is two walks, like "go 2, left".
- Should her facing also bring back a direction that she has refused for want of it? Today "go west"
  gets "Which way am I facing?", which offers no options, and has to be typed again afterward.
- Should "it" be nothing after a "between it and the ladder" that she can't follow? Today it stays
  as it was, as after any direction with "it" in it, so that the direction can be repeated.

## Rules that must always hold
1. Everything she reports is true from where she stands, and within reach of her lamp.
2. When a direction fits two places equally well, she asks which is meant, and stays put, also after
   she's told her facing.
3. Told to retrace her steps, she reverses them exactly, unless water now blocks the way.
4. She never walks through anything solid, or from dry floor into water.
5. The water only rises: an aisle that has closed stays closed.
6. Every game can be won, and her first report is enough to find her on the plan.
7. Unless something stops her, she reaches the last pillar that she's told to count, and never the
   one after it.
8. Along an open aisle, "go past N pillars" and "go past the Nth pillar" end at the same spot.
9. A comma between a way and the distance after it never changes where she goes, unless the way is
   an answer to her question.

## Other rules that a player would notice
- From her side, "behind" is a thing's far side and "next" is the way that she faces. From the
  player's, left is west, behind is north and next is east. "Ahead" is hers unless the player says.
- She believes what she's told of her facing, even if it's wrong, and takes the compass and the
  player's side from that. She never reports by the compass.
- One "your" or "my" covers the whole direction. An answer, or "yours" or "mine" alone, becomes her
  habit, and she says when she leans on it. Spelling out the other side makes her drop the habit.
- As an answer, "your left" says whose left was meant if the direction had a plain "left" in it.
  Otherwise it picks the option that lies furthest that way.
- She counts pillars along the aisle from the first one ahead, even into the dark. If a row runs
  straight out from her shoulder, counting outward fits as well. The answer becomes a habit too. If
  the player's left or right lies ahead of her or behind, she counts straight that way. She counts
  both pillars of a "between" the same way, if both could be counted either way.
- Whichever way she's sent, and along a wall too, a pillar that she starts level with isn't counted.
  "Past N pillars" ends at the crossing just beyond the Nth. "N pillars" is 2N paces, so it ends
  level with the Nth from beside a pillar, and just beyond it from a crossing. Either one costs,
  is worded and is stopped like any walk of that many paces.
- A blocked reading fits as well as an open one. Readings that end at the same spot are one place.
- "Go to the ladder" is one place, and she takes the side of it that she comes to first.
- "The pillar" is the nearest one, but "the red ring" is any that's in sight.
- "It" is the landmark that they last spoke of, even in "do you see the ladder?". It's nothing if
  that fitted none or several, or if a direction went by two at once, even one that she couldn't
  follow. A direction that has "it" or "the next" in it only changes "it" once she acts.
- She refuses a landmark that's placed by another, such as "the second pillar from the ladder".
- A way with no distance, a comma, and a distance with no way or verb are one direction, as in "go
  ahead, 3 paces" or "retrace your steps, 2 paces". "Keep going" and "step back" count as ways. "Go
  left, 3 ahead", "turn left, 3 paces" and "go 2, 3 paces" are two, as is anything with "then" or
  "and" between. She hears just what she would with no comma, so "go up, to the wall" is "go to the
  wall", and "retrace, 2 pillars" is refused.
- "A step" and "a pace" always mean "one step", so "take a step toward the ladder" is refused.
  "Step" as a verb counts nothing before a place, so "step toward the ladder" goes all the way.
- A walk "to the wall" is stopped by anything else. One "as far as you can" just ends there.
- "Go behind the wall" names a place, like "behind the ladder". "Go backward to the wall" is a walk.
- A question may offer a spot beyond her lamp, but doesn't say what's there.
- She turns to face the way that she walks, and the next direction starts from there.
- She does none of a line unless she can parse all of it, and drops the rest of it if she's stopped.
  A new direction drops her open question. Looking, the plan and help don't. After an answer that
  leaves her still asking, she drops the rest of the answer's line, and says so.
- A line that only gives her facing, with or without a look, the plan or help, keeps her question
  and the rest of its line. At no cost, she takes the waiting direction afresh with her present
  habits, and "it" in it means what it did. She then asks again, or carries on.
- "Ahead 1" or "ahead one pace" is a new direction even while she's asking. "The one ahead" is an
  answer, and so is a landmark alone, such as "the ladder on your left".
- "Retrace" and "go back" alone undo her last walk. "Go back 3" is a new walk, straight behind her.
  Going "to the start" retraces all of her steps.
- Only a mark, a ladder, rubble or the stairs can be named, while in sight, and only with words
  that don't already mean something. She can go to a name that's out of sight.
- If she'd refuse every option for a name, because it can't be named or the name is taken, she gives
  the first one's refusal at once, at no cost. An option that waits on her facing might take the
  name, so she still asks then. She asks about places to go even if all of them are blocked.
- The stairs are always open, whether or not anything has been named.
- The water rises only as she walks, waits or has a question settled, by the amounts in `help`.
  Either landmark of a "between" earns the lower rate, by having a name or being in sight. Sunken
  aisles close at 25 cm, low ones at 50, and the rest at 100.
- If an aisle closes round her, she scrambles to the nearest dry floor at no cost, and says how.
- The game is lost as soon as no way to the stairs is left. The end of the input hangs up. Every
  ending shows her track, and exits with 0.
