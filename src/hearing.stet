// Turns a typed line into orders. It takes these passes, and each may assume those before it.
// 1. `words.scan` reads the idioms and skips the filler.
// 2. `leftovers.blank_out` leaves nothing that merely trails a "where is" or a look.
// 3. `reaching.restore_ways` makes a word of each way that counts before "until you reach".
// 4. `naming.loses_part_of_a_name` refuses the line unless each name in it is whole.
// 5. `pauses.within_walks` finds the commas inside a walk, which are then taken out.
// 6. Each clause is now one order or answer, which the grammar parses by itself.
// Every pass that needs clauses gets them from a `clauses.Reader`.
import ./clauses { Reader }
import ./grammar
import ./leftovers
import ./naming
import ./orders { Order }
import ./pauses
import ./phrases
import ./reaching
import ./words { Token, Word }

// `strange` has each run of words that aren't in her vocabulary, spelled as a name would be.
pub type NotUnderstood = bad_name | muddled(strange: List<Text>)

// Fails unless all of the line makes sense, so that she never acts on half of a message.
pub fn parse(line: Str, is_asked: Bool = false) -> List<Order> {
  tokens = heeded_tokens(line, is_asked)
  heard = words.of(tokens)
  if naming.loses_part_of_a_name(tokens, heard, is_asked) { fail NotUnderstood.bad_name }

  commas = pauses.within_walks(heard, is_asked)
  if commas.is_empty() { return parse_clauses(heard, is_asked) }

  // It has to be scanned again, since a comma may split an idiom, as in "go back, to the end".
  parse_clauses(words.of(heeded_tokens(words.without_commas(line, commas), is_asked)), is_asked)
}

fn heeded_tokens(line: Str, is_asked: Bool) -> List<Token> {
  var tokens = words.scan(line)
  leftovers.blank_out(edit tokens, is_asked)
  reaching.restore_ways(tokens)
}

fn parse_clauses(heard: [Word], is_asked: Bool) -> List<Order> {
  var orders = List<Order>()
  for clause in Reader.new(heard, is_asked) {
    // After an aside, "step to the ladder" is a direction, since it has a verb.
    if clause.as_answer() is some(answer) and (orders.is_empty() or clause.words[0] != :pace) {
      orders.push(:answer(answer))
    } else {
      orders.append(
        spelled_out(grammar.parse_order(clause.words) else fail complaint(clause.words))
      )
    }
  }

  orders
}

// "Turn left at the wall" is short for two directions.
fn spelled_out(order: Order) -> List<Order> {
  if order is :direct(:turn_by_landmark(bearing, :at, landmark), stated)
      and landmark.is_the_wall() {
    return [:direct(:march(:bare(:ahead), :up_to_the_wall), none), :direct(:turn(bearing), stated)]
  }

  [order]
}

fn complaint(clause: [Word]) -> NotUnderstood {
  if clause is [:verb(:call), ..] { return :bad_name }

  runs = clause.split_where(word => word is not :unknown(_))
  :muddled(strange: runs.filter_map(run => phrases.parse_name(run)))
}
