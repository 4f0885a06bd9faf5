// The commas that part a way from its distance, and so don't end a direction.
import ./clauses { Reader }
import ./grammar
import ./reaching
import ./words { Word }

// The positions of the commas that part a way from its distance, as in "go ahead, 3 paces" and "go
// 3 paces, to your left".
pub fn within_walks(line: [Word], is_asked: Bool) -> Set<Int> {
  if not line.any(word => word is :comma(_)) { return Set() }

  var positions = Set<Int>(), reader = Reader.new(line, is_asked)
  while reader.next() is some(clause) {
    next = sequel(line, clause.end) else continue
    if clause.as_answer() is not none { continue }

    is_one_walk = if is_only_a_way(clause.words) {
      completes_a_way(next.clause)
    } else {
      lacks_a_way(clause.words)
        and is_a_bare_way(next.clause)
        and not (sequel(line, next.end) is some(third) and completes_a_way(third.clause))
    }

    if is_one_walk {
      positions.extend(next.commas)
      reader.skip_to(next.end)
    }
  }

  positions
}

// There are several commas before it if only filler parts them, as in "go ahead, please, 3 paces".
data Sequel { commas: List<Int>, clause: List<Word>, end: Int }

// The clause after the one that ends at `end`, if commas part them.
fn sequel(line: [Word], end: Int) -> Sequel? {
  var commas = List<Int>(), start = end - 1
  while line.get(start) is some(:comma(some(position))) {
    commas.push(position)
    start += 1
  }

  if commas.is_empty() { return none }
  (clause, length) = clauses.up_to_a_break(line[start..], may_have_landmark: false)
  Sequel { commas, clause, end: start + length }
}

fn is_only_a_way(clause: [Word]) -> Bool {
  not grammar.says_how_far(clause)
    and grammar.parse_order(clause) is some(:direct(:march(_, _), _) | :retrace(:last_walk))
}

// If it had a way or a verb of its own, then putting a way before it wouldn't make a walk.
fn is_only_a_distance(clause: [Word]) -> Bool {
  if not grammar.says_how_far(clause) or clause is [:pace, ..] { return false }

  phrase = reaching.as_plain_to(clause).filter(word => word is not :whose(_))
  grammar.parse_march([Word.back] + phrase) is not none
}

// "Until you reach the ladder" only counts as a distance after a way.
fn completes_a_way(clause: [Word]) -> Bool {
  is_only_a_distance(clause) or clause is [:to, :reaching, ..]
}

// As in "go 3 paces". With no way before it, "the wall" is a place.
fn lacks_a_way(clause: [Word]) -> Bool {
  rest = if clause is [:verb(:go) | :pace, ..] { clause[1..] } else { clause }
  is_only_a_distance(rest) and not rest.has(:kind(:wall))
}

// A way with no verb or distance, as in "to your left".
fn is_a_bare_way(clause: [Word]) -> Bool {
  phrase = clause.filter(word => word is not :whose(_))
  phrase is not [] | [:pace, ..]
    and not grammar.says_how_far(phrase)
    and grammar.parse_march(phrase) is not none
}
