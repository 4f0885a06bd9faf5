// Her refusals, each as a whole reply. They're spelled out here and not imported from the game, so
// that a change to her words fails a test.

pub const nothing_fits = "Imrie: I can't see anything that fits that."
pub const cannot_steer = "Imrie: I can't steer by that from here."

pub const cannot_name =
  "Imrie: I can only name something in sight that I'd know again, like a mark or a ladder."

pub const no_direction =
  "Imrie: I heard the words, but they don't make a direction. I'm staying put."

pub const no_compass = "Imrie: I've no compass, and I can't see your plan. Which way am I facing? Say it like \"you are facing south\"."

pub const bad_name =
  "Imrie: Say it like \"call the ladder Jacob\", with a word that we don't already use."
