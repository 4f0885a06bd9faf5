// The kinds of line that the game prints, and how each is laid out.
import unicode/wrapping

pub type Line =
  | said(Text)  // The inspector's words.
  | item(Text)  // One entry in a list that she gives.
  | note(Text)  // What happens at the player's desk.
  | verbatim(Text)

const columns = 78

fn wrapped(text: Str, first: Str, rest: Str) -> List<Text> {
  var rows = List<Text>()
  for row in wrapping.at_spaces(text, F64(columns - rest.size), word => F64(word.char_count())) {
    rows.push("{if rows.is_empty() { first } else { rest }}{row}")
  }

  rows
}

pub fn Line.rows(self) -> List<Text> {
  match self {
    :said(text) => wrapped(text, "Imrie: ", "       ")
    :item(text) => wrapped(text, "         ", "           ")
    :note(text) => wrapped(text, "", "")
    :verbatim(text) => [text]
  }
}

test "a long speech is wrapped under her name" {
  expect Line.said("water ".repeat(13)).rows().join("\n")
    == "Imrie:{" water".repeat(12)}\n       water"
}
