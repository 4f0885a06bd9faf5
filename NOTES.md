# Notes

## Rules that must always hold
1. Everything she reports is true from where she stands, and within reach of her lamp.
2. When a direction fits two places or facings equally well, she asks which is meant before she
   takes a pace, and stays put, also after she's told her facing.
3. Told to retrace her steps, she reverses them exactly, unless water now blocks the way.
4. She never walks through anything solid, or from dry floor into water.
5. The water only rises: an aisle that has closed stays closed.
6. Every game can be won, and her first report is enough to find her on the plan.
7. Unless something stops her, she reaches the last pillar that she's told to count, and never the
   one after it.
8. Along an open aisle, "go past N pillars" and "go past the Nth pillar" end at the same spot.
9. A comma between a way and the distance after it never changes where she goes, unless the way is
   an answer to her question.
10. Unless something stops her sooner, an "until" ends at the first spot where it comes true, and
    never beyond it.
11. Nothing that she says, refuses or charges gives away what her lamp hasn't reached.
12. A question or a look never moves her, turns her, raises the water or ends the call, unless an
    order or an answer follows it.
13. She never scrambles into a dead end that she can see, if a way on is just as near.
14. When she has taken a turning, she faces the way that she was told to turn.

## Other rules that a player would notice

### Lines and commas
- She does none of a line unless she can parse all of it, and drops the rest of it if she's stopped.
  She turns to face the way that she walks, and the next direction starts from there.
- A comma between a way and a distance, in either order, changes nothing, if the second has no verb
  and neither has what the other gives. She hears just what she would with no comma, so "go up, to
  the wall" is "go to the wall". "Retrace, 2 pillars" and "go left, until you reach Rose" are
  refused, like "go left to Rose".
  - "Keep going", "step back" and "retrace your steps" count as ways. After a way, "until you reach"
    any landmark counts as a distance, though "until you reach the start" doesn't.
  - A way goes with a distance that follows it, so "go 3, left, 2" is 3 ahead and 2 left.
  - "Go left, 3 ahead", "turn left, 3 paces" and "go 2, 3 paces" are two directions, as is anything
    with "then" or "and" between. While she's asking, the "2" of "2, left" is an answer.

### Whose left
- From her side, "behind" is a thing's far side and "next" is the way that she faces. From the
  player's, left is west, behind is north and next is east. "Ahead" is hers unless the player says.
- She believes what she's told of her facing, even if it's wrong, and takes the compass and the
  player's side from that. She never reports by the compass. A direction that she has refused for
  want of her facing has to be typed again.
- One "your" or "my" covers the whole direction. An answer, or "yours" or "mine" alone, becomes her
  habit, and she says when she leans on it. Spelling out the other side makes her drop the habit.

### Her questions
- A blocked reading fits as well as an open one, so she asks about places even if all are blocked.
  Readings that end at the same spot are one place. She may offer a spot beyond her lamp, but
  doesn't say what's there.
- "The one ahead" is an answer, and so is a landmark alone, such as "the ladder on your left", but
  "ahead 1" is a new direction. "Your left" says whose left was meant if the direction had a plain
  "left" in it. Otherwise it picks the option that lies furthest that way.
- A new direction drops her question. An aside, which is a look, the plan, help or her facing, keeps
  it and the rest of its line. After an answer that leaves her still asking, she drops the rest of
  the answer's line, and says so.
- Told her facing, she takes the waiting direction afresh, at no cost and with her present habits,
  and "it" in it means what it did. She then asks again, or carries on.
- An answer may follow asides, and acts as on a line of its own. A comma will do in "you are facing
  west, mine", but in "where is the ring, mine" it says whose side.
- If her facing settles the question before the answer, she finishes the waiting line first. "Yours"
  or "mine" then becomes her habit, or answers her next question. Any other answer, as in "you are
  facing north. Your left", is refused with the rest of its line, so that it can't walk her again or
  pick an option that she hasn't offered (rule 2).

### Landmarks and places
- "The pillar" is the nearest one, but "the red ring" is any that's in sight. She refuses a landmark
  that's placed by another, such as "the second pillar from the ladder".
- "Go to the ladder" is one place, and she takes the side of it that she comes to first.
- "It" is the landmark that they last spoke of, even in "do you see the ladder?". It's nothing if
  that fitted none or several, or if a direction went by two at once, even one that she couldn't
  follow. A direction that has "it" or "the next" in it only changes "it" once she acts, so a
  "between it and the ladder" that she can't follow leaves "it" as it was.

### Counting pillars
- She counts pillars along the aisle from the first one ahead, even into the dark. If a row runs
  straight out from her shoulder, counting outward fits as well. The answer becomes a habit too. If
  the player's left or right lies ahead of her or behind, she counts straight that way. She counts
  both pillars of a "between" the same way, if both could be counted either way.
- Whichever way she's sent, and along a wall too, a pillar that she starts level with isn't counted.
  "Past N pillars" ends at the crossing just beyond the Nth. "N pillars" is 2N paces, so it ends
  level with the Nth from beside a pillar, and just beyond it from a crossing. Either one costs,
  is worded and is stopped like any walk of that many paces.
- In a description, "N pillars" and a way pick what's level with the Nth pillar that way, counted as
  on a walk. So "the pillar two pillars to your left" is counted outward. She counts "the pillar"
  into the dark up to 12, and has to see anything else. A number with no unit is in paces.

### Walking and retracing
- "A step" and "a pace" always mean "one step", so "take a step toward the ladder" is refused.
  "Step" as a verb counts nothing before a place, so "step toward the ladder" goes all the way.
- "Take the second left" is one walk, straight to that crossing and one pace down the side aisle, at
  3 cm a pace. She goes round nothing, and sets off even if she can see that it's blocked.
- A walk "to the wall" is stopped by anything else. One "as far as you can" just ends there.
- "Go behind the wall" names a place, like "behind the ladder". "Go backward to the wall" is a walk.
- "Retrace" and "go back" alone undo her last walk. "Go back 3" is a new walk, straight behind her.
  Going "to the start" retraces all of her steps.

### Names
- Only a mark, a ladder, rubble or the stairs can be named, while in sight, and only with words
  that don't already mean something. She can go to a name that's out of sight.
- She takes a name whole or refuses it, so she refuses "Sunny Side", "Good Boy" and "Gold Mine". But
  a "the" or "a" before it, and a "please", "now" or "ok" after it, aren't part of it. Nor is a
  first word that can describe the landmark.
- She refuses to name "this spot" or "this place", or "that" one, and "it" is then nothing.
- If she'd refuse every option for a name, because it can't be named or the name is taken, she gives
  the first one's refusal at once, at no cost. An option that waits on her facing might take the
  name, so she still asks then.

### The water and the end
- The water rises by the amounts in `help`. Either landmark of a "between" earns the lower rate, by
  having a name or being in sight.
- A scramble costs nothing, and she says how she went. A spot is a dead end if her lamp shows all
  round the floor that it leads to, with no stairs there. What she only remembers doesn't count.
  Among the spots that are left, or if all are dead ends, she prefers straight on, then left, right
  and back.
- The end of the input hangs up. Every ending shows her track, and exits with 0.

### Where is
- "Where is X" takes any landmark that "go to X" does, and her answer replaces her report and the
  gauge. She can't see a name that's beyond her lamp, though she'd still go there.
- She tells of each once, in the order of her reports: from ahead to behind and from left to right,
  bare pillars included, but the nearer of two walls first.
- She never asks which is meant. Her habits count, but she doesn't mention or change them.
- If "go to X" would only ask for her facing, so does this. Otherwise, with nothing to tell, she
  can't see anything that fits. Neither reply drops the rest of the line.
- It's a look in every other way. So "it" becomes a name or a counted pillar even in the dark, and
  is nothing if the player's side might have meant another, even if she told of just one.
- A name that nothing has, or anything else that isn't a landmark, gets her report.

### After a "where is" or a look
- What follows a comma or an "and" is part of the X of "where is X" if all of it can be. An "on"
  there always is, and a name takes no side, so "where is Bob, on your left" gets her report. A
  landmark alone there makes a list, which leaves "it" as nothing.
- Anything else is left over until a "then", a verb, "yours" or "mine", even words that she doesn't
  know. So after "do you see a cross and a ring", "it" is the cross. A stop or a question mark
  doesn't count as "then", and undoes one that's just before it.
- "Step" is a verb in "step back". A word after "the", "a" or "an" isn't one, as in "the exit" or
  "the next turn", but "at the ladder, turn left" is an order. A phrase with a verb that she can't
  follow makes her refuse the whole line.

### Until
- "Until you see X" and "until you're level with X" are distances. X is a mark, a ladder, rubble or
  the stairs, in sight or not, and perhaps on a left or a right. Or it's a name or "it", with no
  side. She refuses anything else, such as "a pillar" or "the second ladder". "Level" is straight
  out to either side of her, within her lamp.
- She walks straight, even for "go back until". A landmark doesn't count if it's already true of
  that one as she sets off, facing that way. She announces each that stopped her, as in her reports.
  "It" is then that landmark, or nothing if there were several or none.
- Her left is her left as she walks. The player's is west, and "my" covers the way too, so "go ahead
  until you see a ladder on my left" goes north. In "go until you see a ladder, left", "left" is
  the way, but "on your left" or "to your left" there is the ladder's side.
- "Retrace your steps until" treads back across walks. She judges each spot facing as she did then,
  and the first as she stands now. If it never comes true, she retraces them all and says so.
- If going that way could never make it true of a name or "it", obstacles aside, she says "I can't
  steer by that from here", at no cost. She still asks whose left is meant, unless she'd refuse
  both.
- "Until you reach X" (or "get to" or "hit") is "go to X". Where nothing fits that, it's "until
  you're level with X" if that takes such an X, and for "the wall" it's "ahead to the wall".
- With a way before it, "until you reach the wall" is a straight walk that way. There, "straight",
  "keep going" and "carry on" are "ahead", and "up" and "down" are north and south, so "go left up
  until you reach the wall" is refused for having two ways. "Go straight to the wall", "go up to the
  wall" and "keep going until you reach the wall on your left" go to one that she can see.

### Turning by a landmark
- "Turn left before X", "after X" and "at X" take any landmark that "go to X" does, at the same
  cost. "Go left at X" and "at X, turn left" mean "turn left at X", but she refuses those forms with
  "before" or "after". She walks straight to the last crossing before X or the first after it, and
  turns unless she was stopped, had to scramble or the game is over.
- "At" is the crossing abreast of X, however far to the side X is. If there's none, it fits both
  before and after. A reading doesn't fit if its crossing is behind her, or beyond a wall that she
  has seen. If that leaves none, she can't steer by it.
- "Before" and "after" are answers, and never become a habit. They leave open whose left was meant.
  "Nearer" compares the crossings, and "west" picks the options that turn that way.
- "Turn left at the wall" is "go ahead to the wall, then turn left", so she asks whose left only
  once she's there. But if the wall is right in front of her, she just turns.
