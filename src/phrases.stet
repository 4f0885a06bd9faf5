// The grammar of places, such as "behind the second pillar on your left".
import unicode
import ./cistern { Colour }
import ./words { Bearing, Kind, Word }

// "The second pillar on your left" may be counted along the aisle, or straight out to the side.
pub type Counting = along | outward

pub type Rank = nth(Int) | next | nearest | farthest

pub type Span = paces(Int) | pillars(Int)

// "On your left", or more exactly, "three paces to your left" or "two pillars to your left".
pub data Clue { bearing: Bearing, span: Span? = none }

pub data Description {
  kind: Kind? = none,  // If there's none, it's any pillar.
  colour: Colour? = none,
  rank: Rank? = none,
  counting: Counting? = none,
  clues: List<Clue> = [],
}

pub fn Description.is_any_pillar(self) -> Bool { @kind is none and @colour is none }

// Whether it's any mark, ladder, rubble or stairs of some look, with at most a hand that it's on.
pub fn Description.can_be_watched_for(self) -> Bool {
  not @is_any_pillar()
    and @kind is not some(:bare | :wall)
    and @rank is none
    and @counting is none
    and @clues.size <= 1
    and @clues.all(clue => clue.bearing.is_a_hand() and clue.span is none)
}

pub type Landmark = described(Description) | named(Text) | last_mentioned

// Whether it's reckoned from the landmark that they last spoke of, as "it" and "the next one" are.
pub fn Landmark.follows_on(self) -> Bool {
  self is :last_mentioned | :described(Description { rank: some(:next), .. })
}

pub fn Landmark.is_the_wall(self) -> Bool { self == :described(Description { kind: :wall }) }

pub type Relation = beside | behind | in_front | past | side(Bearing)

pub type Place =
  | near(Relation, Landmark)
  | between(Landmark, Landmark)
  | side_aisle(Int, Bearing)  // As in "take the second left".

// Fills in a part of a phrase. Returns none if the phrase has given that part already.
pub fn set_once<T>(edit part: T?, take value: T) -> ()? {
  if part is not none { return none }
  part = value
  some(())
}

pub fn parse_place(phrase: [Word]) -> Place? {
  rest = match phrase {
    [:back, :to, ..] => phrase[2..]
    [:to | :on, ..] => phrase[1..]
    else => phrase
  }

  match rest {
    [:ordinal(count), :bearing(bearing)] => :side_aisle(count, bearing)
    [:next, :bearing(bearing)] => :side_aisle(1, bearing)
    [:between, ..] => parse_pair(rest[1..])
    [:back | :farthest, :of, ..] => :near(:behind, try parse_landmark(rest[2..]))
    [:front | :nearest, :of, ..] => :near(:in_front, try parse_landmark(rest[2..]))
    [:bearing(bearing), :of, ..] => :near(:side(bearing), try parse_landmark(rest[2..]))
    [:bearing(_), :to, ..] => :near(:beside, try parse_landmark(rest))
    [:bearing(:bare(:behind)), ..] => :near(:behind, try parse_landmark(rest[1..]))
    [:past, ..] => :near(:past, try parse_landmark(rest[1..]))
    else => :near(:beside, try parse_landmark(rest))
  }
}

// "The ladder and the red ring", or "the two red rings".
fn parse_pair(phrase: [Word]) -> Place? {
  if phrase.find_where(word => word is :comma(_)) is some(middle) {
    return :between(try parse_landmark(phrase[..middle]), try parse_landmark(phrase[middle + 1..]))
  }

  both = try parse_landmark(if phrase is [:number(2), ..] { phrase[1..] } else { phrase })
  :between(both, both)
}

pub fn parse_landmark(phrase: [Word]) -> Landmark? {
  if phrase is [:pronoun] | [:pronoun, :pillar | :one] { return :last_mentioned }
  if parse_name(phrase) is some(name) { return :named(name) }
  :described(try parse_description(phrase))
}

// A name is one or more words that mean nothing else. However it's typed, each gets a capital.
pub fn parse_name(phrase: [Word]) -> Text? {
  var name = ""
  for word in phrase {
    :unknown(spelling) = word else return none
    if not name.is_empty() { name.push(' ') }
    for index, letter in spelling.char_list() {
      name.push_char(if index == 0 { unicode.title_char(letter) } else { letter })
    }
  }

  if name.is_empty() { none } else { name }
}

// Word order doesn't matter, so "the left red pillar" is "the pillar on the left with red paint".
fn parse_description(phrase: [Word]) -> Description? {
  var found = Description {}, span: Span? = none, has_noun = false
  has_distances = phrase.has(:paces) or phrase.count(word => word is :number(_) | :one) > 1
  for index, word in phrase {
    match word {
      :pillar => has_noun = true
      :one if not has_distances => has_noun = true  // As in "the second one".
      :one => try set_once(edit span, :paces(1))
      :number(count) if phrase.get(index + 1) == :pillar => try set_once(edit span, :pillars(count))
      :number(count) => try set_once(edit span, :paces(count))
      :bearing(bearing) => found.clues.push(Clue { bearing, span: span.take() })
      :kind(kind) => try set_once(edit found.kind, kind)
      :colour(colour) => try set_once(edit found.colour, colour)
      :ordinal(count) => try set_once(edit found.rank, :nth(count))
      :next => try set_once(edit found.rank, :next)
      :nearest => try set_once(edit found.rank, :nearest)
      :farthest => try set_once(edit found.rank, :farthest)
      :along => try set_once(edit found.counting, :along)
      :outward => try set_once(edit found.counting, :outward)
      :pace | :paces | :to | :on | :having => {}
      else => return none
    }
  }

  is_complete = span is none and (has_noun or found.kind is not none or found.colour is not none)
  if is_complete and not relates_two_things(phrase) { found } else { none }
}

// "The pillar behind the ladder" mustn't be taken for "the pillar with the ladder, behind you", nor
// "right behind the ladder" for "the ladder behind you, on the right".
fn relates_two_things(phrase: [Word]) -> Bool {
  var has_noun = false, is_relating = false, counts = 0
  for index, word in phrase {
    match word {
      :number(_) => counts += 1
      // It's only a unit in "the ring 2 paces ahead and 1 pillar to your left".
      :pillar if counts > 1 and phrase[index - 1] is :number(_) => {}
      :pillar | :kind(_) | :colour(_) if is_relating => return true
      :pillar | :kind(_) => has_noun = true
      :bearing(:bare(:behind)) => is_relating = true
      :nearest | :farthest => is_relating = is_relating or has_noun
      :bearing(_) | :to => is_relating = has_noun
      :having => is_relating = false
      else => {}
    }
  }

  false
}
