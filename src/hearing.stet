// Turns a typed line into orders.
import ./clauses
import ./grammar
import ./leftovers
import ./orders { Order }
import ./pauses
import ./phrases
import ./words { Word }

// `strange` has each run of words that aren't in her vocabulary, spelled as a name would be.
pub type NotUnderstood = bad_name | muddled(strange: List<Text>)

// Fails unless all of the line makes sense, so that she never acts on half of a message.
pub fn parse(line: Str, is_asked: Bool = false) -> List<Order> {
  var heard = heeded(line, is_asked), orders = List<Order>(), may_answer = is_asked

  // It's read again without these, since one may split an idiom, as in "go back, to the end".
  pauses = pauses.commas_within_walks(heard, is_asked)
  if not pauses.is_empty() { heard = heeded(words.without_commas(line, pauses), is_asked) }

  for clause in clauses(heard) {
    // After an aside, "step to the ladder" is a direction, since it has a verb.
    if may_answer
        and (orders.is_empty() or clause[0] != :pace)
        and grammar.parse_answer(clause) is some(answer) {
      orders.push(:answer(answer))
    } else {
      orders.append(spelled_out(grammar.parse_order(clause) else fail complaint(clause)))
    }

    may_answer = may_answer and grammar.parse_aside(clause) is not none
  }

  orders
}

// The words of a line, but for those that are left over after a question or a look. Fails if a name
// has lost some of its own.
fn heeded(line: Str, is_asked: Bool) -> List<Word> {
  typed = words.scan(line)
  var heard = typed.map(token => token.word), kept = List<Word>(), at = 0
  while at < heard.size {
    if is_asked and comma_before_an_answer(heard[at..]) is some(comma) { heard[at + comma] = :then }

    (clause, used) = clauses.first_clause(heard[at..])
    if clause is [:verb(:call), ..]
        and grammar.parse_order(clause) is not none
        and not words.has_whole_name(typed[at..at + used]) {
      fail NotUnderstood.bad_name
    }

    kept.extend(heard[at..at + used])
    at += used
    if clause is [:verb(:look | :locate), ..] and at < heard.size {
      kept.push(:then)  // This keeps what comes next from running on from the question.
      at = leftovers.end_of_leftovers(typed, heard, at - 1)
    }
  }

  kept
}

// The comma of "you are facing west, mine" isn't a pause, since there's no side to say whose.
fn comma_before_an_answer(line: [Word]) -> Int? {
  match line {
    [:verb(:locate), ..] => none
    [verb, :comma(_), :whose(_), ..] if grammar.parse_aside([verb]) is not none => 1
    [:verb(:orient), :bearing(_), :comma(_), :whose(_), ..] => 2
    else => none
  }
}

// "Turn left at the wall" is short for two directions.
fn spelled_out(order: Order) -> List<Order> {
  if order is :direct(:turn_by(bearing, :at, landmark), stated) and landmark.is_the_wall() {
    return [:get_to_the_wall, :direct(:turn(bearing), stated)]
  }

  [order]
}

fn complaint(clause: [Word]) -> NotUnderstood {
  if clause is [:verb(:call), ..] { return :bad_name }

  runs = clause.split_where(word => word is not :unknown(_))
  :muddled(strange: runs.filter_map(run => phrases.parse_name(run)))
}

fn clauses(line: [Word]) -> List<List<Word>> {
  var found = List<List<Word>>(), rest = line
  while not rest.is_empty() {
    (clause, used) = clauses.first_clause(rest)
    if not clause.is_empty() { found.push(clause) }
    rest = rest[used..]
  }

  found
}
