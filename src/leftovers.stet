// The words that trail a "where is" or a look, and are no order or answer.
import ./clauses { Reader }
import ./grammar
import ./words { Token, Word }

// Turns them into "then", along with the break before them. That keeps whatever comes next from
// running on from the question.
pub fn blank_out(edit tokens: [Token], is_asked: Bool) {
  if not tokens.any(token => is_a_look(token.word)) { return }

  heard = words.of(tokens)
  var reader = Reader.new(heard, is_asked)
  while reader.next() is some(clause) {
    if not is_a_look(clause.words[0]) or clause.end == heard.size { continue }

    end = end_of_leftovers(tokens, heard, clause.end - 1)
    for at in clause.end - 1..end { tokens[at].word = :then }
    reader.skip_to(end)
  }
}

fn is_a_look(word: Word) -> Bool { word is :verb(:look | :locate) }

// Where the next order or answer begins, after a question that ends with the break at `from`.
fn end_of_leftovers(typed: [Token], heard: [Word], from: Int) -> Int {
  var at = from, follows_then = false
  while at < heard.size {
    if heard[at] is :then | :comma(_) {
      // A stop undoes it, as in "where is the rubble, then? Behind you?"
      if heard[at] == :then { follows_then = typed[at].spelling == "then" }
      at += 1
      continue
    }

    end = at + phrase_length(heard[at..])
    if follows_then or stands_alone(typed[at..end]) { break }
    at = end
  }

  at
}

// The words before the next break, though "at the ladder" runs on to the "turn left" after it.
fn phrase_length(line: [Word]) -> Int {
  if line[0] != :timing(:at) {
    return line.find_where(word => word is :then | :comma(_)) else line.size
  }

  used = clauses.up_to_a_break(line).1
  if line[used - 1] is :then | :comma(_) { used - 1 } else { used }
}

fn stands_alone(phrase: [Token]) -> Bool {
  (phrase is [only] and only.spelling is "yours" | "mine")
    or phrase.split_where(token => token.word is :comma(_)).any(part => has_a_verb(part))
}

// "The exit" and "the next turn" have none, though "at the ladder turn left" has.
fn has_a_verb(phrase: [Token]) -> Bool {
  opening = phrase[..phrase.find_where(token => token.follows_article) else phrase.size]
  if opening.first()?.word == :pace or opening.any(token => token.word is :verb(_)) { return true }

  phrase.first()?.word == :timing(:at)
    and phrase.any(token => token.word is :verb(_) and not token.follows_article)
    and grammar.parse_order(words.of(phrase)) is not none
}
