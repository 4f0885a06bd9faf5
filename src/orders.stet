// The grammar of directions. It decides what was said, and leaves open what she'll take it to mean.
import ./geometry { Side }
import ./words { Word }

pub type Distance = paces(Int) | crossings(Int) | all_the_way
pub type Extent = last_walk | paces(Int) | all_the_way

pub type Order =
  | turn(Side)
  | march(Side, Distance)
  | retrace(Extent)
  | wait
  | look
  | plan
  | help
  | quit

pub type NotUnderstood = unknown_word(Text) | muddled

// Fails unless all of the line makes sense, so that she never acts on half of a message.
pub fn parse(line: Str) -> List<Order> {
  var orders = List<Order>()
  for clause in clauses(words.read(line)) {
    orders.push(parse_order(clause) else fail complaint(clause))
  }

  orders
}

fn complaint(clause: [Word]) -> NotUnderstood {
  for word in clause {
    if word is :unknown(spelling) { return :unknown_word(spelling) }
  }

  :muddled
}

fn clauses(line: [Word]) -> List<List<Word>> {
  var found = List<List<Word>>(), clause = List<Word>()
  for word in line {
    if word is :then | :comma { found.push(replace(edit clause, [])) } else { clause.push(word) }
  }

  found.push(clause)
  found.retain(each => not each.is_empty())
  found
}

fn parse_order(clause: [Word]) -> Order? {
  match clause {
    [:verb(:wait)] => :wait
    [:verb(:look)] => :look
    [:verb(:plan)] => :plan
    [:verb(:help)] => :help
    [:verb(:quit)] => :quit
    [:verb(:retrace), ..] => :retrace(try parse_extent(clause[1..]))
    [:verb(:turn), ..] => parse_turn(clause[1..])
    [:verb(:go), ..] => parse_going(clause[1..])
    else => parse_going(clause)
  }
}

fn parse_extent(phrase: [Word]) -> Extent? {
  match phrase {
    [] | [:paces] => :last_walk
    [:number(count)] | [:number(count), :paces] => :paces(count)
    [:all_the_way] | [:all_the_way, :paces] | [:paces, :all_the_way] => :all_the_way
    else => none
  }
}

fn parse_turn(phrase: [Word]) -> Order? {
  match phrase {
    [:around | :back] => :turn(:behind)
    [:side(side)] | [:to, :side(side)] => :turn(side)
    else => none
  }
}

fn parse_going(phrase: [Word]) -> Order? {
  match phrase {
    [:back] => :retrace(:last_walk)
    [:back, :all_the_way] => :retrace(:all_the_way)
    else => parse_march(phrase)
  }
}

// Fills in a part of a phrase. Returns none if the phrase has given that part already.
fn set_once<T>(edit part: T?, take value: T) -> ()? {
  if part is not none { return none }
  part = value
  some(())
}

// A way and a distance, in any order, as in "left 3" and "two pillars to the right".
fn parse_march(phrase: [Word]) -> Order? {
  var way: Side? = none, count: Int? = none, unit: Word? = none
  for word in phrase {
    match word {
      :side(side) => try set_once(edit way, side)
      :back => try set_once(edit way, :behind)
      :number(number) => try set_once(edit count, number)
      :paces | :crossing | :pillar | :all_the_way => try set_once(edit unit, word)
      :to => {}
      else => return none
    }
  }

  distance: Distance = match (count, unit) {
    (some(number), none | some(:paces)) => :paces(number)
    (some(number), some(:crossing | :pillar)) => :crossings(number)
    (none, some(:paces)) => :paces(1)
    (none, none | some(:crossing)) => :crossings(1)
    (none, some(:all_the_way)) => :all_the_way
    else => return none
  }

  :march(way else :ahead, distance)
}
