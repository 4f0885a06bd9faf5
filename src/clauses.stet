// Where one clause of a line ends and the next begins.
import ./grammar
import ./orders { Answer }
import ./words { Word }

// It takes up `start..end` of its line, with the break that ends it. `words` leaves out that break,
// and each comma that's only a pause.
pub data Clause { words: List<Word>, start: Int, end: Int, may_answer: Bool }

pub fn Clause.as_answer(self) -> Answer? {
  if @may_answer { grammar.parse_answer(@words) } else { none }
}

// Reads a line's clauses in order, and passes over the empty ones.
pub type Reader { line: [Word], is_asked: Bool, at: Int = 0, awaits_answer: Bool }

pub fn Reader.new(line: [Word], is_asked: Bool) -> Reader {
  Reader { line, is_asked, awaits_answer: is_asked }
}

pub fn Reader.skip_to(edit self, at: Int) { @at = at }

pub Reader is Iterator {
  fn next(edit self) -> Clause? {
    while @at < @line.size {
      start = @at
      (said, used) = first_clause(@line[start..], @is_asked)
      @at += used
      if said.is_empty() { continue }

      // An answer has to come first in its line, but for asides.
      may_answer = @awaits_answer and grammar.parse_aside(said) is none
      if may_answer { @awaits_answer = false }
      return Clause { words: said, start, end: @at, may_answer }
    }

    none
  }
}

// Returns it with the number of words that it takes up.
fn first_clause(line: [Word], is_asked: Bool) -> (List<Word>, Int) {
  match line {
    [:verb(:locate), ..] => first_question(line)
    _ if is_asked and comma_before_an_answer(line) is some(at) => (copy line[..at], at + 1)
    else => up_to_a_break(line)
  }
}

// The comma of "look, mine" or "you are facing west, mine" isn't a pause, since there's no side to
// say whose.
fn comma_before_an_answer(line: [Word]) -> Int? {
  match line {
    [verb, :comma(_), :whose(_), ..] if grammar.parse_aside([verb]) is not none => 1
    [:verb(:orient), :bearing(_), :comma(_), :whose(_), ..] => 2
    else => none
  }
}

// A "where is" takes in what goes on about its landmark.
fn first_question(line: [Word]) -> (List<Word>, Int) {
  var (clause, used) = up_to_a_break(line)

  // In "where is the ladder, left 2", the rest isn't about the ladder after all.
  if grammar.parse_whereabouts(clause[1..]) is none {
    (clause, used) = up_to_a_break(line, may_have_landmark: false)
  }

  // "Where are the ladder and the ring" is a list. Its commas keep it from being one landmark.
  while line[used - 1] is :comma(_) {
    (item, length) = up_to_a_break(line[used..])
    if can_be_listed(item) {
      clause.append([line[used - 1]] + item)
    } else if length == 0 or not item.is_empty() {
      break
    }

    used += length
  }

  (clause, used)
}

// A landmark can, unless it begins as a walk does, like "left to the ring" or "2 pillars ahead".
fn can_be_listed(phrase: [Word]) -> Bool {
  phrase is not [:to | :number(_) | :one, ..] | [:bearing(_), :to | :along, ..]
    and grammar.parse_whereabouts(phrase) is not none
}

// A comma ends a clause, unless it's only a pause, as in "go left, as you see it", "at the ladder,
// turn left" or "go to the ladder, three paces ahead and one to your left".
pub fn up_to_a_break(line: [Word], may_have_landmark: Bool = true) -> (List<Word>, Int) {
  var clause = List<Word>(), awaits_and = false, awaits_turn = false, has_landmark = false
  for index, word in line {
    match (word, line.get(index + 1)) {
      (:comma(_), _) if awaits_turn => {}
      (:timing(:at), _) if clause.is_empty() => {
        clause.push(word)
        awaits_turn = true
      }
      (:then, _) | (:comma(_), none | some(:verb(_) | :then)) => return (clause, index + 1)
      (:comma(_), _) if awaits_and => {
        clause.push(word)
        awaits_and = false
      }
      (:comma(_), some(:whose(_) | :on)) => {}
      (:comma(_), some(:number(_) | :one | :bearing(_) | :loose_way(_) | :to))
          if may_have_landmark => {
        has_landmark = has_landmark or ends_in_a_landmark(clause)
        if not has_landmark { return (clause, index + 1) }
      }
      (:comma(_), _) => return (clause, index + 1)
      else => {
        clause.push(word)
        if word == :between { awaits_and = true }
        if word is :verb(_) { awaits_turn = false }
      }
    }
  }

  (clause, line.size)
}

fn ends_in_a_landmark(clause: [Word]) -> Bool {
  if clause is [:verb(:locate), ..] { return grammar.parse_whereabouts(clause[1..]) is not none }

  some(:direct(direction, _)) = grammar.parse_order(clause) else return false
  match direction {
    :go(_) | :seek(_, _) | :face(_) => true
    :turn_by_landmark(_, timing, landmark) =>
      clause[0] != :timing(:at) and not (timing == :at and landmark.is_the_wall())
    else => false
  }
}
