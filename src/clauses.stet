// Where one clause of a line ends and the next begins.
import ./grammar
import ./words { Word }

// Returns it with the number of words that it takes up.
pub fn first_clause(line: [Word]) -> (List<Word>, Int) {
  if line is [:verb(:locate), ..] { first_question(line) } else { up_to_a_break(line) }
}

// A "where is" takes in what goes on about its landmark.
fn first_question(line: [Word]) -> (List<Word>, Int) {
  var (clause, used) = up_to_a_break(line)

  // In "where is the ladder, left 2", the rest isn't about the ladder after all.
  if grammar.parse_whereabouts(clause[1..]) is none {
    (clause, used) = up_to_a_break(line, may_have_landmark: false)
  }

  // "Where are the ladder and the ring" is a list. Its commas keep it from being one landmark.
  while line[used - 1] is :comma(_) {
    (item, length) = up_to_a_break(line[used..])
    if can_be_listed(item) {
      clause.append([line[used - 1]] + item)
    } else if length == 0 or not item.is_empty() {
      break
    }

    used += length
  }

  (clause, used)
}

// A landmark can, unless it begins as a walk does, like "left to the ring" or "2 pillars ahead".
fn can_be_listed(phrase: [Word]) -> Bool {
  phrase is not [:to | :number(_) | :one, ..] | [:bearing(_), :to | :along, ..]
    and grammar.parse_whereabouts(phrase) is not none
}

// A comma ends a clause, unless it's only a pause, as in "go left, as you see it", "at the ladder,
// turn left" or "go to the ladder, three paces ahead and one to your left".
pub fn up_to_a_break(line: [Word], may_have_landmark: Bool = true) -> (List<Word>, Int) {
  var clause = List<Word>(), awaits_and = false, awaits_turn = false, has_landmark = false
  for index, word in line {
    match (word, line.get(index + 1)) {
      (:comma(_), _) if awaits_turn => {}
      (:timing(:at), _) if clause.is_empty() => {
        clause.push(word)
        awaits_turn = true
      }
      (:then, _) | (:comma(_), none | some(:verb(_) | :then)) => return (clause, index + 1)
      (:comma(_), _) if awaits_and => {
        clause.push(word)
        awaits_and = false
      }
      (:comma(_), some(:whose(_) | :on)) => {}
      (:comma(_), some(:number(_) | :one | :bearing(_) | :to)) if may_have_landmark => {
        has_landmark = has_landmark or ends_in_a_landmark(clause)
        if not has_landmark { return (clause, index + 1) }
      }
      (:comma(_), _) => return (clause, index + 1)
      // Any way makes a straight walk of "until you reach the wall", unless it says which wall.
      (:kind(:wall), none | some(:then | :comma(_) | :whose(_)))
          if clause.last() is some(:reaching(some(way)))
            and line[index + 1..] is not [:comma(_), :on, ..] => {
        clause.insert(clause.size - 2, :bearing(way))
        clause.push(word)
      }
      else => {
        clause.push(word)
        if word == :between { awaits_and = true }
        if word is :verb(_) { awaits_turn = false }
      }
    }
  }

  (clause, line.size)
}

fn ends_in_a_landmark(clause: [Word]) -> Bool {
  if clause is [:verb(:locate), ..] { return grammar.parse_whereabouts(clause[1..]) is not none }

  some(:direct(direction, _)) = grammar.parse_order(clause) else return false
  match direction {
    :go(_) | :seek(_, _) | :face(_) => true
    :turn_by(_, timing, landmark) =>
      clause[0] != :timing(:at) and not (timing == :at and landmark.is_the_wall())
    else => false
  }
}
