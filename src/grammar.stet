// The grammar of one clause, as an order or as an answer. The grammar of places is in phrases.stet.
import ./geometry { View }
import ./naming
import ./orders { Answer, Aside, Cue, Direction, Distance, Extent, Order, Subject }
import ./phrases { set_once }
import ./reaching
import ./words { Bearing, Word }

pub fn parse_answer(said: [Word]) -> Answer? {
  clause = reaching.as_plain_to(said)
  if clause is [:number(number)] { return :option(number) }
  if clause is [:one] { return :option(1) }

  phrase = clause.filter(word => word is not :whose(_))
  if phrase.any(word => word is :number(_)) and parse_march(phrase) is not none { return none }

  // Beside other words, "one" is a pronoun, as in "the nearer one".
  match clause.filter(word => word is not :one | :pillar | :on | :to) {
    [:ordinal(number)] => :option(number)
    [:whose(view)] => :view(view)
    [:bearing(bearing)] => :bearing(bearing)
    [:bearing(:bare(side)), :whose(view)] => :bearing(:owned(view, side))
    [:along] => :along
    [:outward] => :outward
    [:nearest] => :nearest
    [:farthest] => :farthest
    [:timing(:before)] | [:timing(:before), :pronoun] => :before
    [:timing(:after)] | [:timing(:after), :pronoun] => :after
    _ if is_only_a_landmark(phrase) =>
      :landmark(try phrases.parse_landmark(phrase), stated_view(clause))
    else => none
  }
}

// "The ladder on your left" is, but "behind the ladder", "left to the wall" and "the next pillar"
// send her somewhere.
fn is_only_a_landmark(phrase: [Word]) -> Bool {
  phrases.parse_place(phrase) is some(:near(:beside, _))
    and phrase is not [:bearing(_), :to | :along, ..]
    and not phrase.has(:next)
}

// The point of view that a clause spells out. One "your" or "my" covers the whole clause.
fn stated_view(clause: [Word]) -> View? {
  var views = List<View>()
  for word in clause {
    if word is :whose(view) | :bearing(:owned(view, _)) { views.push_unique(view) }
  }

  if views is [view] { view } else { none }
}

pub fn parse_order(clause: [Word]) -> Order? {
  order = try parse_plain_order(reaching.as_plain_to(clause))
  if order is :direct(:go(:near(:beside, landmark)), stated)
      and reaching.second_meaning(clause) is some(otherwise) {
    return :direct(:seek(landmark, otherwise), stated)
  }

  order
}

pub fn parse_aside(clause: [Word]) -> Aside? {
  match clause {
    [:verb(:look), ..] => :look(parse_subject(clause[1..]))
    [:verb(:locate), ..] => :look(parse_whereabouts(clause[1..]) else parse_subject(clause[1..]))
    [:verb(:plan)] => :plan
    [:verb(:help)] => :help
    [:verb(:orient), :bearing(:compass(point))] => :orient(point)
    else => none
  }
}

fn parse_plain_order(clause: [Word]) -> Order? {
  if parse_aside(clause) is some(aside) { return :aside(aside) }

  match clause {
    [:verb(:wait)] => :wait
    [:verb(:quit)] => :quit
    [:verb(:call), :this_spot, ..] => :direct(try naming.parse_for_this_spot(clause[2..]), none)
    _ if is_to_the_start(clause) => :retrace(:all_the_way)
    [:verb(:retrace), ..] if not clause.any(word => word is :until(_)) =>
      :retrace(try parse_extent(clause[1..]))
    [:back] | [:verb(:go), :back] => :retrace(:last_walk)
    [:back, :all_the_way] | [:verb(:go), :back, :all_the_way] => :retrace(:all_the_way)
    [:whose(view)] => :agree(view)
    else => :direct(
      try parse_direction(clause.filter(word => word is not :whose(_))),
      stated_view(clause),
    )
  }
}

fn parse_subject(phrase: [Word]) -> Subject {
  if not phrase.any(word => word is :pillar | :kind(_) | :colour(_) | :unknown(_)) {
    return :surroundings
  }

  landmark =
    phrases.parse_landmark(phrase.filter(word => word is not :whose(_))) else return :unclear
  :landmark(landmark, stated_view(phrase))
}

pub fn parse_whereabouts(phrase: [Word]) -> Subject? {
  landmark = try phrases.parse_landmark(phrase.filter(word => word is not :whose(_)))
  :whereabouts(landmark, stated_view(phrase))
}

// As in "go to the start" or "retrace your steps all the way back to where you started".
fn is_to_the_start(clause: [Word]) -> Bool {
  clause.filter(word => word is not :verb(:go | :retrace) | :back | :paces | :all_the_way)
    is [:to_the_start]
}

fn parse_direction(clause: [Word]) -> Direction? {
  if clause is [:timing(:at), ..] {
    verb = try clause.find_where(word => word is :verb(_))
    return parse_turn_by_landmark(clause[verb..], clause[..verb])
  }

  if clause.find_where(word => word is :timing(_)) is some(at) {
    return parse_turn_by_landmark(clause[..at], clause[at..])
  }

  match clause {
    [] | [:number(_) | :one] => none            // A number alone is a late answer, and not a walk.
    [:unknown(_), ..] | [:on | :along] => none  // A stray word doesn't set her walking.
    [:verb(:call), ..] => naming.parse(clause[1..])
    [:verb(:turn), ..] => parse_turn(clause[1..])
    [:verb(:go), ..] => parse_going(clause[1..])
    [:verb(:retrace), :paces, ..] => :retrace_until(try parse_cue(clause[2..]))
    [:verb(:retrace), ..] => :retrace_until(try parse_cue(clause[1..]))
    // "Step" is a verb too, as in "step behind the ladder".
    [:pace, ..] => parse_march(clause) else parse_going(clause[1..])
    else => parse_going(clause)
  }
}

fn parse_going(phrase: [Word]) -> Direction? {
  if phrase is [:one, ..] { return parse_march(phrase) }  // "Go one" counts, and isn't a pillar.
  parse_march(phrase) else :go(try phrases.parse_place(phrase))
}

fn parse_extent(phrase: [Word]) -> Extent? {
  // "Your steps" may come first, and says nothing of how many.
  amount = if phrase is [:paces, ..] { phrase[1..] } else { phrase }
  match amount {
    [] => :last_walk
    [:one | :pace] => :paces(1)
    [:number(count)] | [:number(count), :paces] => :paces(count)
    [:all_the_way] | [:all_the_way, :paces] => :all_the_way
    else => none
  }
}

fn parse_turn(phrase: [Word]) -> Direction? {
  match phrase {
    [:around | :back] => :turn(:bare(:behind))
    [:bearing(bearing)] | [:to, :bearing(bearing)] => :turn(bearing)
    [:to, ..] => :face(try phrases.parse_landmark(phrase[1..]))
    else => :face(try phrases.parse_landmark(phrase))
  }
}

// The two halves of "turn left before the ladder" or "go left at the ladder".
fn parse_turn_by_landmark(turn: [Word], place: [Word]) -> Direction? {
  [:timing(timing), ..] = place else return none
  if timing != :at and turn is not [:verb(:turn), ..] { return none }

  way = if turn is [:verb(:turn | :go), ..] { turn[1..] } else { turn }
  :turn(bearing) = try parse_turn(way) else return none
  :turn_by_landmark(bearing, timing, try phrases.parse_landmark(place[1..]))
}

// A way and a distance, in any order, as in "left 3" and "two pillars to the right".
pub fn parse_march(phrase: [Word]) -> Direction? {
  if phrase.find_where(word => word is :until(_)) is some(until) {
    return parse_steering(phrase[..until], phrase[until..])
  }

  var way: Bearing? = none, count: Int? = none, unit: Word? = none
  for index, word in phrase {
    match word {
      :bearing(bearing) => try set_once(edit way, bearing)
      :back => try set_once(edit way, :bare(:behind))
      :number(number) => try set_once(edit count, number)
      :one => try set_once(edit count, 1)
      :pace | :paces | :crossing | :all_the_way => try set_once(edit unit, word)
      :pillar if phrase[..index].last() is some(:number(_)) => try set_once(edit unit, word)
      // "Behind the wall" is a place, though "backward to the wall" is a walk.
      :kind(:wall) if phrase[..index].last() == :bearing(:bare(:behind)) => return none
      :kind(:wall) if way is not none => try set_once(edit unit, word)
      :past if phrase.get(index + 1) is some(:number(_)) => {}
      // It's to nowhere she knows.
      :to if phrase.get(index + 1) is none | some(:paces) => return none
      :to | :on | :along => {}
      else => return none
    }
  }

  distance: Distance = match (count, unit) {
    (some(number), none | some(:pace | :paces)) => :paces(number)
    (some(number), some(:crossing)) => :crossings(number)
    (some(number), some(:pillar)) if phrase.has(:past) => :past_pillars(number)
    (some(number), some(:pillar)) => :pillars(number)
    (none, some(:pace)) => :paces(1)
    (none, none | some(:crossing)) => :crossings(1)
    (none, some(:kind(:wall))) => :to_the_wall
    (none, some(:all_the_way)) => :all_the_way
    else => return none
  }

  :march(way else :bare(:ahead), distance)
}

// A way, or nothing for ahead, and then an "until".
pub fn parse_steering(way: [Word], until: [Word]) -> Direction? {
  // The way may come last instead. But "to the left" and "behind you" say where the landmark is.
  last = until.size - 1
  if until[last] is :bearing(_) | :back
      and until[last] != :bearing(:bare(:behind))
      and until[last - 1] is not :to | :on
      and parse_way(way + [until[last]]) is some(bearing) {
    return :steer(bearing, try parse_cue(until[..last]))
  }

  :steer(try parse_way(way), try parse_cue(until))
}

pub fn parse_way(phrase: [Word]) -> Bearing? {
  if says_how_far(phrase) { return none }
  if parse_march(phrase) is some(:march(bearing, _)) { bearing } else { none }
}

fn parse_cue(phrase: [Word]) -> Cue? {
  [:until(sign), ..] = phrase else return none
  landmark = try phrases.parse_landmark(phrase[1..])
  if landmark is :described(description) and not description.can_be_watched_for() { return none }
  Cue { sign, landmark }
}

// A "step" that comes first is a verb, as in "step left", and doesn't say how far.
pub fn says_how_far(clause: [Word]) -> Bool {
  rest = if clause is [:pace, ..] { clause[1..] } else { clause }
  rest.any(word => {
    word is :number(_) | :one | :pace | :crossing | :all_the_way | :kind(:wall) | :until(_)
  })
}
