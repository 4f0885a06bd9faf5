// The grammar of directions. It decides what was said, and leaves open what she'll take it to mean.
import ./geometry { Heading, View }
import ./phrases { Landmark, Place, set_once }
import ./words { Bearing, Sign, Timing, Token, Word }

pub type Distance =
  | paces(Int)
  | crossings(Int)
  | pillars(Int)
  | past_pillars(Int)
  | to_the_wall
  | all_the_way

// What ends a walk "until you see a ladder".
pub data Cue { sign: Sign, landmark: Landmark }

pub type Extent = last_walk | paces(Int) | all_the_way

// An order that depends on a point of view, and so may have several readings.
pub type Direction =
  | turn(Bearing)
  | turn_by(Bearing, Timing, Landmark)
  | march(Bearing, Distance)
  | steer(Bearing, Cue)
  | retrace_until(Cue)
  | face(Landmark)
  | go(Place)
  | seek(Landmark, otherwise: Direction)  // She goes to it, unless nothing fits.
  | call(Landmark, Text)

pub type Answer =
  | option(Int)
  | view(View)
  | bearing(Bearing)
  | landmark(Landmark, stated: View?)
  | along
  | outward
  | nearest
  | farthest
  | before
  | after

// What she's told to look at. It's unclear if it seems to be a landmark, but can't be parsed.
pub type Subject =
  | surroundings
  | landmark(Landmark, stated: View?)
  | whereabouts(Landmark, stated: View?)  // She's asked where it is.
  | unclear

pub type Order =
  | direct(Direction, stated: View?)
  | answer(Answer)
  | agree(View)
  | orient(Heading)
  | retrace(Extent)
  | get_to_the_wall  // She goes ahead to it, unless it's right in front of her.
  | name_this_spot   // She always refuses.
  | wait
  | look(Subject)
  | plan
  | help
  | quit

// Whether it only consults the desk or her eyes, or gives her facing. Her question stays open.
pub fn Order.is_aside(self) -> Bool { self is :look(_) | :plan | :help | :orient(_) }

// `strange` has each run of words that aren't in her vocabulary, spelled as a name would be.
pub type NotUnderstood = bad_name | muddled(strange: List<Text>)

// Fails unless all of the line makes sense, so that she never acts on half of a message.
pub fn parse(line: Str, is_asked: Bool = false) -> List<Order> {
  var heard = heeded(line, is_asked), orders = List<Order>(), may_answer = is_asked

  // It's read again without these, since one may split an idiom, as in "go back, to the end".
  pauses = commas_within_walks(heard, is_asked)
  if not pauses.is_empty() { heard = heeded(words.without_commas(line, pauses), is_asked) }

  for clause in clauses(heard) {
    // After an aside, "step to the ladder" is a direction, since it has a verb.
    if may_answer
        and (orders.is_empty() or clause[0] != :pace)
        and parse_answer(clause) is some(answer) {
      orders.push(:answer(answer))
    } else {
      orders.append(spelled_out(parse_order(clause) else fail complaint(clause)))
    }

    may_answer = may_answer and begins_an_aside(clause)
  }

  orders
}

// An answer has to come first in its line, but for these.
fn begins_an_aside(clause: [Word]) -> Bool {
  clause is [:verb(:look | :locate | :plan | :help | :orient), ..]
}

// The words of a line, but for those that are left over after a question or a look. Fails if a name
// has lost some of its own.
fn heeded(line: Str, is_asked: Bool) -> List<Word> {
  typed = words.scan(line)
  var heard = typed.map(token => token.word), kept = List<Word>(), at = 0
  while at < heard.size {
    if is_asked and comma_before_an_answer(heard[at..]) is some(comma) { heard[at + comma] = :then }

    (clause, used) = first_clause(heard[at..])
    if clause is [:verb(:call), ..]
        and parse_order(clause) is not none
        and not words.has_whole_name(typed[at..at + used]) {
      fail NotUnderstood.bad_name
    }

    kept.extend(heard[at..at + used])
    at += used
    if clause is [:verb(:look | :locate), ..] and at < heard.size {
      kept.push(:then)  // This keeps what comes next from running on from the question.
      at = end_of_leftovers(typed, heard, at - 1)
    }
  }

  kept
}

// The comma of "you are facing west, mine" isn't a pause, since there's no side to say whose.
fn comma_before_an_answer(line: [Word]) -> Int? {
  match line {
    [:verb(:look | :plan | :help), :comma(_), :whose(_), ..] => 1
    [:verb(:orient), :bearing(_), :comma(_), :whose(_), ..] => 2
    else => none
  }
}

// Where the next order or answer begins, after a question that ends with the break at `from`.
fn end_of_leftovers(typed: [Token], heard: [Word], from: Int) -> Int {
  var at = from, follows_then = false
  while at < heard.size {
    if heard[at] is :then | :comma(_) {
      // A stop undoes it, as in "where is the rubble, then? Behind you?"
      if heard[at] == :then { follows_then = typed[at].spelling == "then" }
      at += 1
      continue
    }

    end = at + phrase_length(heard[at..])
    if follows_then or stands_alone(typed[at..end]) { break }
    at = end
  }

  at
}

// The words before the next break, though "at the ladder" runs on to the "turn left" after it.
fn phrase_length(line: [Word]) -> Int {
  if line[0] != :timing(:at) {
    return line.find_where(word => word is :then | :comma(_)) else line.size
  }

  used = up_to_a_break(line).1
  if line[used - 1] is :then | :comma(_) { used - 1 } else { used }
}

fn stands_alone(phrase: [Token]) -> Bool {
  (phrase is [only] and only.spelling is "yours" | "mine")
    or phrase.split_where(token => token.word is :comma(_)).any(part => has_a_verb(part))
}

// "The exit" and "the next turn" have none, though "at the ladder turn left" has.
fn has_a_verb(phrase: [Token]) -> Bool {
  opening = phrase[..phrase.find_where(token => token.follows_article) else phrase.size]
  if opening.first()?.word == :pace or opening.any(token => token.word is :verb(_)) { return true }

  phrase.first()?.word == :timing(:at)
    and phrase.any(token => token.word is :verb(_) and not token.follows_article)
    and parse_order(phrase.map(token => token.word)) is not none
}

// "Turn left at the wall" is short for two directions.
fn spelled_out(order: Order) -> List<Order> {
  if order is :direct(:turn_by(bearing, :at, landmark), stated) and landmark.is_the_wall() {
    return [:get_to_the_wall, :direct(:turn(bearing), stated)]
  }

  [order]
}

fn complaint(clause: [Word]) -> NotUnderstood {
  if clause is [:verb(:call), ..] { return :bad_name }

  runs = clause.split_where(word => word is not :unknown(_))
  :muddled(strange: runs.filter_map(run => phrases.parse_name(run)))
}

// The positions of the commas that part a way from its distance, as in "go ahead, 3 paces" and "go
// 3 paces, to your left".
fn commas_within_walks(line: [Word], is_asked: Bool) -> Set<Int> {
  var positions = Set<Int>(), at = 0, may_answer = is_asked
  while at < line.size {
    (clause, used) = first_clause(line[at..])
    at += used
    if clause.is_empty() { continue }

    is_answer = may_answer and parse_answer(clause) is not none
    may_answer = may_answer and begins_an_aside(clause)
    if is_answer { continue }

    next = sequel(line, at) else continue
    is_one_walk = if is_only_a_way(clause) {
      completes_a_way(next.clause)
    } else {
      lacks_a_way(clause)
        and is_a_bare_way(next.clause)
        and not (sequel(line, next.end) is some(third) and completes_a_way(third.clause))
    }

    if is_one_walk {
      positions.extend(next.commas)
      at = next.end
    }
  }

  positions
}

// There are several commas before it if only filler parts them, as in "go ahead, please, 3 paces".
data Sequel { commas: List<Int>, clause: List<Word>, end: Int }

// The clause after the one that ends at `end`, if commas part them.
fn sequel(line: [Word], end: Int) -> Sequel? {
  var commas = List<Int>(), start = end - 1
  while line.get(start) is some(:comma(some(position))) {
    commas.push(position)
    start += 1
  }

  if commas.is_empty() { return none }
  (clause, length) = up_to_a_break(line[start..], may_have_landmark: false)
  Sequel { commas, clause, end: start + length }
}

// A "step" that comes first is a verb, as in "step left", and doesn't say how far.
fn says_how_far(clause: [Word]) -> Bool {
  rest = if clause is [:pace, ..] { clause[1..] } else { clause }
  rest.any(word => {
    word is :number(_) | :one | :pace | :crossing | :all_the_way | :kind(:wall) | :until(_)
  })
}

fn is_only_a_way(clause: [Word]) -> Bool {
  not says_how_far(clause)
    and parse_order(clause) is some(:direct(:march(_, _), _) | :retrace(:last_walk))
}

// If it had a way or a verb of its own, then putting a way before it wouldn't make a walk.
fn is_only_a_distance(clause: [Word]) -> Bool {
  says_how_far(clause)
    and clause is not [:pace, ..]
    and parse_march([Word.back] + clause.filter(word => word is not :whose(_) | :reaching(_)))
      is not none
}

// "Until you reach the ladder" only counts as a distance after a way.
fn completes_a_way(clause: [Word]) -> Bool {
  is_only_a_distance(clause) or clause is [:to, :reaching(none | some(:bare(:ahead))), ..]
}

// As in "go 3 paces". With no way before it, "the wall" is a place.
fn lacks_a_way(clause: [Word]) -> Bool {
  rest = if clause is [:verb(:go) | :pace, ..] { clause[1..] } else { clause }
  is_only_a_distance(rest) and not rest.has(:kind(:wall))
}

// A way with no verb or distance, as in "to your left".
fn is_a_bare_way(clause: [Word]) -> Bool {
  phrase = clause.filter(word => word is not :whose(_))
  phrase is not [] | [:pace, ..] and not says_how_far(phrase) and parse_march(phrase) is not none
}

fn clauses(line: [Word]) -> List<List<Word>> {
  var found = List<List<Word>>(), rest = line
  while not rest.is_empty() {
    (clause, used) = first_clause(rest)
    if not clause.is_empty() { found.push(clause) }
    rest = rest[used..]
  }

  found
}

// Returns it with the number of words that it takes up.
fn first_clause(line: [Word]) -> (List<Word>, Int) {
  if line is [:verb(:locate), ..] { first_question(line) } else { up_to_a_break(line) }
}

// A "where is" takes in what goes on about its landmark.
fn first_question(line: [Word]) -> (List<Word>, Int) {
  var (clause, used) = up_to_a_break(line)

  // In "where is the ladder, left 2", the rest isn't about the ladder after all.
  if parse_whereabouts(clause[1..]) is none {
    (clause, used) = up_to_a_break(line, may_have_landmark: false)
  }

  // "Where are the ladder and the ring" is a list. Its commas keep it from being one landmark.
  while line[used - 1] is :comma(_) {
    (item, length) = up_to_a_break(line[used..])
    if can_be_listed(item) {
      clause.append([line[used - 1]] + item)
    } else if length == 0 or not item.is_empty() {
      break
    }

    used += length
  }

  (clause, used)
}

// A landmark can, unless it begins as a walk does, like "left to the ring" or "2 pillars ahead".
fn can_be_listed(phrase: [Word]) -> Bool {
  phrase is not [:to | :number(_) | :one, ..] | [:bearing(_), :to | :along, ..]
    and parse_whereabouts(phrase) is not none
}

// A comma ends a clause, unless it's only a pause, as in "go left, as you see it", "at the ladder,
// turn left" or "go to the ladder, three paces ahead and one to your left".
fn up_to_a_break(line: [Word], may_have_landmark: Bool = true) -> (List<Word>, Int) {
  var clause = List<Word>(), awaits_and = false, awaits_turn = false, has_landmark = false
  for index, word in line {
    match (word, line.get(index + 1)) {
      (:comma(_), _) if awaits_turn => {}
      (:timing(:at), _) if clause.is_empty() => {
        clause.push(word)
        awaits_turn = true
      }
      (:then, _) | (:comma(_), none | some(:verb(_) | :then)) => return (clause, index + 1)
      (:comma(_), _) if awaits_and => {
        clause.push(word)
        awaits_and = false
      }
      (:comma(_), some(:whose(_) | :on)) => {}
      (:comma(_), some(:number(_) | :one | :bearing(_) | :to)) if may_have_landmark => {
        has_landmark = has_landmark or ends_in_a_landmark(clause)
        if not has_landmark { return (clause, index + 1) }
      }
      (:comma(_), _) => return (clause, index + 1)
      // Any way makes a straight walk of "until you reach the wall", unless it says which wall.
      (:kind(:wall), none | some(:then | :comma(_) | :whose(_)))
          if clause.last() is some(:reaching(some(way)))
            and line[index + 1..] is not [:comma(_), :on, ..] => {
        clause.insert(clause.size - 2, :bearing(way))
        clause.push(word)
      }
      else => {
        clause.push(word)
        if word == :between { awaits_and = true }
        if word is :verb(_) { awaits_turn = false }
      }
    }
  }

  (clause, line.size)
}

fn ends_in_a_landmark(clause: [Word]) -> Bool {
  if clause is [:verb(:locate), ..] { return parse_whereabouts(clause[1..]) is not none }

  some(:direct(direction, _)) = parse_order(clause) else return false
  match direction {
    :go(_) | :seek(_, _) | :face(_) => true
    :turn_by(_, timing, landmark) =>
      clause[0] != :timing(:at) and not (timing == :at and landmark.is_the_wall())
    else => false
  }
}

fn parse_answer(said: [Word]) -> Answer? {
  clause = said.filter(word => word is not :reaching(_))
  if clause is [:number(number)] { return :option(number) }
  if clause is [:one] { return :option(1) }

  phrase = clause.filter(word => word is not :whose(_))
  if phrase.any(word => word is :number(_)) and parse_march(phrase) is not none { return none }

  // Beside other words, "one" is a pronoun, as in "the nearer one".
  match clause.filter(word => word is not :one | :pillar | :on | :to) {
    [:ordinal(number)] => :option(number)
    [:whose(view)] => :view(view)
    [:bearing(bearing)] => :bearing(bearing)
    [:bearing(:bare(side)), :whose(view)] => :bearing(:owned(view, side))
    [:along] => :along
    [:outward] => :outward
    [:nearest] => :nearest
    [:farthest] => :farthest
    [:timing(:before)] | [:timing(:before), :pronoun] => :before
    [:timing(:after)] | [:timing(:after), :pronoun] => :after
    _ if is_only_a_landmark(phrase) =>
      :landmark(try phrases.parse_landmark(phrase), stated_view(clause))
    else => none
  }
}

// "The ladder on your left" is, but "behind the ladder", "left to the wall" and "the next pillar"
// send her somewhere.
fn is_only_a_landmark(phrase: [Word]) -> Bool {
  phrases.parse_place(phrase) is some(:near(:beside, _))
    and phrase is not [:bearing(_), :to | :along, ..]
    and not phrase.has(:next)
}

// The point of view that a clause spells out. One "your" or "my" covers the whole clause.
fn stated_view(clause: [Word]) -> View? {
  var views = List<View>()
  for word in clause {
    if word is :whose(view) | :bearing(:owned(view, _)) { views.push_unique(view) }
  }

  if views is [view] { view } else { none }
}

fn parse_order(clause: [Word]) -> Order? {
  order = try parse_plain_order(clause.filter(word => word is not :reaching(_)))
  if order is :direct(:go(:near(:beside, landmark)), stated)
      and parse_reaching(clause.filter(word => word is not :verb(_) | :whose(_)))
        is some(otherwise) {
    return :direct(:seek(landmark, otherwise), stated)
  }

  order
}

// What "until you reach" means if nothing fits what she's to reach.
fn parse_reaching(phrase: [Word]) -> Direction? {
  at = try phrase.find_where(word => word is :reaching(_))
  var way = copy phrase[..at - 1]
  if phrase[at] is :reaching(some(:compass(point))) { way.push(:bearing(:compass(point))) }

  match phrase[at + 1..] {
    [:kind(:wall)] | [:kind(:wall), :bearing(:bare(:ahead))] =>
      :march(try parse_way(way), :to_the_wall)
    landmark => parse_steering(way, [Word.until(:level)] + landmark)
  }
}

fn parse_plain_order(clause: [Word]) -> Order? {
  match clause {
    [:verb(:wait)] => :wait
    [:verb(:look), ..] => :look(parse_subject(clause[1..]))
    [:verb(:locate), ..] => :look(parse_whereabouts(clause[1..]) else parse_subject(clause[1..]))
    [:verb(:plan)] => :plan
    [:verb(:help)] => :help
    [:verb(:quit)] => :quit
    [:verb(:call), :this_spot, ..]
      if parse_plain_order([Word.verb(:call), :pronoun] + clause[2..]) is not none =>
        :name_this_spot
    _ if is_to_the_start(clause) => :retrace(:all_the_way)
    [:verb(:retrace), ..] if not clause.any(word => word is :until(_)) =>
      :retrace(try parse_extent(clause[1..]))
    [:back] | [:verb(:go), :back] => :retrace(:last_walk)
    [:back, :all_the_way] | [:verb(:go), :back, :all_the_way] => :retrace(:all_the_way)
    [:verb(:orient), :bearing(:compass(point))] => :orient(point)
    [:whose(view)] => :agree(view)
    else => :direct(
      try parse_direction(clause.filter(word => word is not :whose(_))),
      stated_view(clause),
    )
  }
}

fn parse_subject(phrase: [Word]) -> Subject {
  if not phrase.any(word => word is :pillar | :kind(_) | :colour(_) | :unknown(_)) {
    return :surroundings
  }

  landmark =
    phrases.parse_landmark(phrase.filter(word => word is not :whose(_))) else return :unclear
  :landmark(landmark, stated_view(phrase))
}

fn parse_whereabouts(phrase: [Word]) -> Subject? {
  landmark = try phrases.parse_landmark(phrase.filter(word => word is not :whose(_)))
  :whereabouts(landmark, stated_view(phrase))
}

// As in "go to the start" or "retrace your steps all the way back to where you started".
fn is_to_the_start(clause: [Word]) -> Bool {
  clause.filter(word => word is not :verb(:go | :retrace) | :back | :paces | :all_the_way)
    is [:to_the_start]
}

fn parse_direction(clause: [Word]) -> Direction? {
  if clause is [:timing(:at), ..] {
    verb = try clause.find_where(word => word is :verb(_))
    return parse_turn_by(clause[verb..], clause[..verb])
  }

  if clause.find_where(word => word is :timing(_)) is some(at) {
    return parse_turn_by(clause[..at], clause[at..])
  }

  match clause {
    [] | [:number(_) | :one] => none            // A number alone is a late answer, and not a walk.
    [:unknown(_), ..] | [:on | :along] => none  // A stray word doesn't set her walking.
    [:verb(:call), ..] => parse_naming(clause[1..])
    [:verb(:turn), ..] => parse_turn(clause[1..])
    [:verb(:go), ..] => parse_going(clause[1..])
    [:verb(:retrace), :paces, ..] => :retrace_until(try parse_cue(clause[2..]))
    [:verb(:retrace), ..] => :retrace_until(try parse_cue(clause[1..]))
    // "Step" is a verb too, as in "step behind the ladder".
    [:pace, ..] => parse_march(clause) else parse_going(clause[1..])
    else => parse_going(clause)
  }
}

// The name is whatever follows "as", or else the last word that she knows.
fn parse_naming(phrase: [Word]) -> Direction? {
  last_known = try phrase.find_last_where(word => word is not :unknown(_))
  end = if phrase[last_known] is :introduces_name | :to { last_known } else { last_known + 1 }
  :call(try phrases.parse_landmark(phrase[..end]), try phrases.parse_name(phrase[last_known + 1..]))
}

fn parse_going(phrase: [Word]) -> Direction? {
  if phrase is [:one, ..] { return parse_march(phrase) }  // "Go one" counts, and isn't a pillar.
  parse_march(phrase) else :go(try phrases.parse_place(phrase))
}

fn parse_extent(phrase: [Word]) -> Extent? {
  // "Your steps" may come first, and says nothing of how many.
  amount = if phrase is [:paces, ..] { phrase[1..] } else { phrase }
  match amount {
    [] => :last_walk
    [:one | :pace] => :paces(1)
    [:number(count)] | [:number(count), :paces] => :paces(count)
    [:all_the_way] | [:all_the_way, :paces] => :all_the_way
    else => none
  }
}

fn parse_turn(phrase: [Word]) -> Direction? {
  match phrase {
    [:around | :back] => :turn(:bare(:behind))
    [:bearing(bearing)] | [:to, :bearing(bearing)] => :turn(bearing)
    [:to, ..] => :face(try phrases.parse_landmark(phrase[1..]))
    else => :face(try phrases.parse_landmark(phrase))
  }
}

// The two halves of "turn left before the ladder" or "go left at the ladder".
fn parse_turn_by(turn: [Word], place: [Word]) -> Direction? {
  [:timing(timing), ..] = place else return none
  if timing != :at and turn is not [:verb(:turn), ..] { return none }

  way = if turn is [:verb(:turn | :go), ..] { turn[1..] } else { turn }
  :turn(bearing) = try parse_turn(way) else return none
  :turn_by(bearing, timing, try phrases.parse_landmark(place[1..]))
}

// A way and a distance, in any order, as in "left 3" and "two pillars to the right".
fn parse_march(phrase: [Word]) -> Direction? {
  if phrase.find_where(word => word is :until(_)) is some(until) {
    return parse_steering(phrase[..until], phrase[until..])
  }

  var way: Bearing? = none, count: Int? = none, unit: Word? = none
  for index, word in phrase {
    match word {
      :bearing(bearing) => try set_once(edit way, bearing)
      :back => try set_once(edit way, :bare(:behind))
      :number(number) => try set_once(edit count, number)
      :one => try set_once(edit count, 1)
      :pace | :paces | :crossing | :all_the_way => try set_once(edit unit, word)
      :pillar if phrase[..index].last() is some(:number(_)) => try set_once(edit unit, word)
      // "Behind the wall" is a place, though "backward to the wall" is a walk.
      :kind(:wall) if phrase[..index].last() == :bearing(:bare(:behind)) => return none
      :kind(:wall) if way is not none => try set_once(edit unit, word)
      :past if phrase.get(index + 1) is some(:number(_)) => {}
      // It's to nowhere she knows.
      :to if phrase.get(index + 1) is none | some(:paces) => return none
      :to | :on | :along => {}
      else => return none
    }
  }

  distance: Distance = match (count, unit) {
    (some(number), none | some(:pace | :paces)) => :paces(number)
    (some(number), some(:crossing)) => :crossings(number)
    (some(number), some(:pillar)) if phrase.has(:past) => :past_pillars(number)
    (some(number), some(:pillar)) => :pillars(number)
    (none, some(:pace)) => :paces(1)
    (none, none | some(:crossing)) => :crossings(1)
    (none, some(:kind(:wall))) => :to_the_wall
    (none, some(:all_the_way)) => :all_the_way
    else => return none
  }

  :march(way else :bare(:ahead), distance)
}

// A way, or nothing for ahead, and then an "until".
fn parse_steering(way: [Word], until: [Word]) -> Direction? {
  // The way may come last instead. But "to the left" and "behind you" say where the landmark is.
  last = until.size - 1
  if until[last] is :bearing(_) | :back
      and until[last] != :bearing(:bare(:behind))
      and until[last - 1] is not :to | :on
      and parse_way(way + [until[last]]) is some(bearing) {
    return :steer(bearing, try parse_cue(until[..last]))
  }

  :steer(try parse_way(way), try parse_cue(until))
}

fn parse_way(phrase: [Word]) -> Bearing? {
  if says_how_far(phrase) { return none }
  if parse_march(phrase) is some(:march(bearing, _)) { bearing } else { none }
}

fn parse_cue(phrase: [Word]) -> Cue? {
  [:until(sign), ..] = phrase else return none
  landmark = try phrases.parse_landmark(phrase[1..])
  if landmark is :described(description) and not description.can_be_watched_for() { return none }
  Cue { sign, landmark }
}

pub fn Direction.landmarks(self) -> List<Landmark> {
  match self {
    :face(landmark) | :call(landmark, _) | :go(:near(_, landmark)) | :seek(landmark, _) => [
      landmark,
    ]
    :turn_by(_, _, landmark) => [landmark]
    :steer(_, cue) | :retrace_until(cue) => [cue.landmark]
    :go(:between(first, second)) => [first, second]
    :turn(_) | :march(_, _) | :go(:turning(_, _)) => []
  }
}

// The names that a direction expects her to know.
pub fn Direction.names_used(self) -> List<Text> {
  @landmarks().filter_map(landmark => if landmark is :named(name) { some(name) } else { none })
}

// Each "left", "west" or other such word in a direction.
pub fn Direction.bearings(self) -> List<Bearing> {
  var found = List<Bearing>()
  if self is :turn(way)
      | :march(way, _)
      | :steer(way, _)
      | :go(:turning(_, way))
      | :go(:near(:side(way), _)) {
    found.push(way)
  }

  if self is :turn_by(way, _, _) { found.push(way) }

  for landmark in @landmarks() {
    if landmark is :described(description) {
      found.append(description.clues.map(clue => clue.bearing))
    }
  }

  found
}
