// The kinds of line that the game prints, and how each is laid out.
import unicode/wrapping

pub type Line =
  | said(Text)  // The inspector's words.
  | item(Text)  // One entry in a list that she gives.
  | note(Text)  // What happens at the player's desk.
  | verbatim(Text)

const columns = 78

fn wrapped(text: Str, first: Str, rest: Str) -> List<Text> {
  var rows = List<Text>()
  for row in wrapping.at_spaces(text, F64(columns - rest.size), word => F64(word.char_count())) {
    rows.push("{if rows.is_empty() { first } else { rest }}{row}")
  }

  rows
}

// Her name heads each stretch of speech, and not every sentence of it.
pub fn render(reply: [Line]) -> List<Text> {
  var rows = List<Text>(), is_speaking = false
  for line in reply {
    rows.append(match line {
      :said(text) => wrapped(text, if is_speaking { "       " } else { "Imrie: " }, "       ")
      :item(text) => wrapped(text, "       ", "          ")
      :note(text) => wrapped(text, "", "")
      :verbatim(text) => [text]
    })

    is_speaking = line is :said(_)
  }

  rows
}

test "a long speech is wrapped under her name" {
  expect render([Line.said("water ".repeat(13)), :said("Help.")]).join("\n")
    == "Imrie:{" water".repeat(12)}\n       water\n       Help."
}
