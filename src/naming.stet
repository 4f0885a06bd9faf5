// The rules for hearing a name: where it begins in "call the ring Rose", and that she takes it
// whole or not at all. The names that they've agreed on are kept in names.stet.
import ./clauses { Reader }
import ./grammar
import ./orders { Direction }
import ./phrases
import ./words { Filler, Token, Word }

// Takes what follows "call". The name is whatever follows "as", or else the last word that she
// knows.
pub fn parse(phrase: [Word]) -> Direction? {
  last_known = try phrase.find_last_where(word => word is not :unknown(_))
  end = if phrase[last_known] is :introduces_name | :to { last_known } else { last_known + 1 }
  :call(try phrases.parse_landmark(phrase[..end]), try phrases.parse_name(phrase[last_known + 1..]))
}

// Takes what follows "call this spot", which may be whatever could follow "call it".
pub fn parse_for_this_spot(phrase: [Word]) -> Direction? {
  as_for_it = [Word.pronoun] + phrase.filter(word => word is not :whose(_))
  some(:call(_, name)) = parse(as_for_it) else return none
  :call_this_spot(name)
}

// Whether some clause would give a name that has lost words of its own. `heard` has the word of
// each token.
pub fn loses_part_of_a_name(tokens: [Token], heard: [Word], is_asked: Bool) -> Bool {
  if not heard.has(:verb(:call)) { return false }

  Reader.new(heard, is_asked).any(clause => {
    clause.words is [:verb(:call), ..]
      and grammar.parse_order(clause.words) is not none
      and not has_whole_name(tokens[clause.start..clause.end])
  })
}

// Whether the name that a clause ends with is all that was typed for it. It isn't if she skipped a
// word in it or beside it, as in "Sunny Side", or took one for a point of view, as in "Gold Mine".
fn has_whole_name(clause: [Token]) -> Bool {
  last = clause.find_last_where(token => token.word is :unknown(_)) else return false
  before = clause[..last].find_last_where(token => token.word is not :unknown(_)) else return false
  is_split = clause[..=before].last_where(token => token.word is not :whose(_) | :comma(_))?.word
    is some(:unknown(_))

  not is_split
    and not is_possessive(clause[before])
    and not ends_loosely(clause[..=before])
    and clause[before].filler.all(filler => may_precede_a_name(clause[before].word, filler))
    and clause[before + 1..last].all(token => token.filler.is_empty())
    and clause[last].filler.all(filler => filler is :please | :sign_off)
    and not (clause.get(last + 1) is some(after) and is_possessive(after))
}

// "My" and "mine" are, but not "my side" or "as I see it".
fn is_possessive(token: Token) -> Bool {
  token.word is :whose(_)
    and token.spelling is "my" | "mine" | "your" | "yours" | "her" | "hers"
    and not token.filler.has(:side)
}

// Whether the last word says nothing of the landmark, and so begins a name such as "Near Miss".
fn ends_loosely(landmark: [Token]) -> Bool {
  last = landmark[landmark.size - 1]
  match last.word {
    :having | :pace | :paces => true
    :on => landmark.all(token => token.word != :having)  // It's fine in "with the ring on".
    :to => last.spelling != "to" and not last.filler.has(:you)
    else => false
  }
}

// Some filler only ends the landmark before it, as in "call the ring on your left hand side Bob".
fn may_precede_a_name(word: Word, filler: Filler) -> Bool {
  is_a_way = word is :bearing(_) | :whose(_) | :along | :outward | :nearest | :farthest
  match filler {
    :article | :please | :afterthought => true
    :side | :way_noun => is_a_way
    :you => is_a_way or word == :to
    :your_last | :sign_off | :way(_) | :other => false
  }
}
