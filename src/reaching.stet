// "Until you reach X" means "to X", and has a second meaning in case nothing fits that.
//
// She hears "up to", "down to" and "straight to" as "to", and "keep going" as "go", so those ways
// are skipped as a line is scanned. But before "until you reach" they can matter, and
// `restore_ways` puts them back. From then on, a way is always a word before the "to".
import ./grammar
import ./orders { Direction }
import ./words { Bearing, Token, Word }

pub fn restore_ways(take tokens: List<Token>) -> List<Token> {
  if tokens.all(token => token.follows_way is none) { return tokens }

  heard = words.of(tokens)
  var restored = List<Token>(), skipped: Bearing? = none, awaits_turn = false
  restored.reserve(2 * tokens.size)
  for index, token in take tokens {
    skipped = token.follows_way else skipped
    if token.word == :reaching and skipped is some(way) {
      for word in words_for(way, heard[index + 1..], awaits_turn) {
        restored.insert(restored.size - 1, Token { word, spelling: "" })
      }
    }

    // The way lasts through "keep going on along the aisle until you reach".
    if token.word is not :verb(:go) | :to | :on | :along { skipped = none }
    if token.word is :verb(_) | :then { awaits_turn = false }
    if token.word == :timing(:at) and heard.get(index - 1) is none | some(:then | :comma(_)) {
      awaits_turn = true
    }

    restored.push(token)
  }

  restored
}

// Any way makes a straight walk of "until you reach the wall". "Up" and "down" also give the second
// meaning its way, whatever the goal. Without one, that goes ahead.
fn words_for(way: Bearing, goal: [Word], awaits_turn: Bool) -> List<Word> {
  // In "at ..., turn left", every comma before the turn is only a pause.
  pause = if awaits_turn { goal.find_where(word => word is not :comma(_)) else 0 } else { 0 }

  var found = List<Word>()
  if is_any_wall(goal[pause..]) { found.push(:bearing(way)) }
  if way is :compass(point) { found.push(:loose_way(point)) }
  found
}

// Whether it's "the wall", with nothing after it to say which.
fn is_any_wall(goal: [Word]) -> Bool {
  goal is [:kind(:wall)] | [:kind(:wall), :then | :comma(_) | :whose(_), ..]
    and goal is not [_, :comma(_), :on, ..]
}

// The first meaning, for the rest of the grammar to parse.
pub fn as_plain_to(clause: [Word]) -> List<Word> {
  clause.filter(word => word is not :reaching | :loose_way(_))
}

// She walks to the wall, or until she's level with anything else.
pub fn second_meaning(clause: [Word]) -> Direction? {
  phrase = clause.filter(word => word is not :verb(_) | :whose(_))
  at = try phrase.find(:reaching)
  var way = copy phrase[..at - 1]
  if way.last() is some(:loose_way(point)) { way[way.size - 1] = :bearing(:compass(point)) }

  match phrase[at + 1..] {
    [:kind(:wall)] | [:kind(:wall), :bearing(:bare(:ahead))] =>
      :march(try grammar.parse_way(way), :to_the_wall)
    landmark => grammar.parse_steering(way, [Word.until(:level)] + landmark)
  }
}
