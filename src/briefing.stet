// The fixed text that the player reads: the opening and the help.

pub const opening = """
  It has rained since noon, and Inspector Imrie is somewhere in the storm
  cistern. She has a lamp, a pair of waders and no idea which way she's facing.
  You have the plan and a telephone. Find her, and talk her to the stairs (SS)
  before the water closes the way. Type "help" for what you can say.
  """

pub const help = """
  PLACES    go to the red ring / go behind the second pillar on your left
            go left of the ladder / in front of it / past the nearest cross
            go to the next pillar / between the two blue rings / face the wall
  WALKING   turn left / go right 3 paces / ahead 2 pillars / take the next left
            go left (to the next crossing) / go ahead as far as you can
  UNTIL     keep going until you see a ladder / go left until you see Rose
            go back until you're level with a ring on your left
            keep going until you reach the rubble (even if it's not in sight)
  TURNING   turn left before the ladder / turn north after it / go left at Rose
            at the red ring, turn right / turn left at the wall
  WHOSE     "your left" is hers, and "my left" is the plan's: west. For "my" or
    LEFT?   a compass point, first tell her "you are facing south". She believes
            you, right or wrong. Answer her questions with a number, "yours",
            "mine" or "the nearer one". She'll assume the same next time.
            "Before" and "after" are answers too, but only for that turn.
  NAMES     call the red ring Rose / call it Rose / go back to Rose
  ASKING    where is the red ring? / where's Rose? / where are the stairs?
  GOING     retrace your steps (her last walk; repeat it to go further back)
    BACK    retrace 4 steps / retrace all your steps
            retrace your steps until you see a blue cross
  THE DESK  look / plan / wait / help / quit        Join directions with "then".
  THE WATER rises 1 cm a pace when she's retracing or going by a name, 2 when
            she's going by something that she can see or on any other "until",
            and 3 when she's just pacing into the dark. A walk in a given way
            to the wall costs 3 too, even if she can see it, as in "keep going
            until you reach the wall". "It" counts as its name if it has one.
            Settling a question costs 2, and waiting 5.
  """
