// Turns a typed line into the words that the inspector knows.
import printf
import unicode
import ./cistern { Colour, Shape }
import ./geometry { Heading, Side, View }

pub type Verb = go | turn | retrace | orient | call | look | locate | wait | plan | help | quit

// A word for a way to go or look: "left", "your left" or "west".
pub type Bearing = bare(Side) | owned(View, Side) | compass(Heading)

pub fn Bearing.is_a_hand(self) -> Bool { self is :bare(:left | :right) | :owned(_, :left | :right) }

pub type Kind = bare | ladder | paint | shape(Shape) | rubble | stairs | wall

// What has to come true of a landmark to end a walk.
pub type Sign = in_sight | level

// Where she's to turn, with respect to a landmark.
pub type Timing = before | at | after

// The kinds of word that she skips. Each still counts for something beside certain others.
pub type Filler =
  | article
  | your_last
  | please
  | sign_off  // "Now" or "ok".
  | you
  | side
  | way_noun      // Like "side", it may follow a way, as in "left hand" or "along the aisle".
  | afterthought  // A phrase such as "of you" or "on it".
  | way(Bearing)  // As in "keep going" or "up until you reach". See reaching.stet.
  | other

pub type Word =
  | verb(Verb)
  | bearing(Bearing)
  | whose(View)
  | number(Int)
  | ordinal(Int)
  | kind(Kind)
  | colour(Colour)
  | pronoun
  | this_spot  // She only knows it as something to be named.
  | one        // With no unit after it, it may be a count or a pronoun, as in "the nearer one".
  | next
  | nearest
  | farthest
  | along
  | outward
  | back
  | around
  | pace  // With no number before it, it's just one.
  | paces
  | crossing
  | pillar
  | all_the_way
  | to_the_start
  | until(Sign)
  | reaching            // It follows a "to" that was said as "until you reach".
  | loose_way(Heading)  // The "up" or "down" before that "to". See reaching.stet.
  | to
  | on
  | of
  | from  // She only follows it in "from your side" and the like.
  | having
  | introduces_name
  | front
  | past
  | timing(Timing)
  | between
  | then
  // Which of the line's commas it is, or none for "and". Either may end a direction, or only be a
  // pause in one.
  | comma(position: Int?)
  | filler(Filler)
  | unknown(Text)

// Phrases that mean more than their words, each with what it's read as. They apply in order.
// Nobody can type a reading that's in capitals, since the line is in lower case by then.
const idioms: List<(Text, Text)> = [
  ("all right", "ok"),
  ("for now", "now"),
  ("which way are you facing", "look"),
  ("you are facing", "orient"),
  ("you're facing", "orient"),
  ("as you see it", "HER-VIEW"),
  ("as i see it", "PLAN-VIEW"),
  ("point of view", "SKIPPED"),
  ("on the plan", "PLAN-VIEW"),
  ("on my plan", "PLAN-VIEW"),
  ("straight out", "outward"),
  ("in front of you", "ahead"),
  ("of you", "SKIPPED"),
  ("from you", "SKIPPED"),
  ("on it", "SKIPPED"),
  ("other side", "far"),
  ("the one", "pillar"),
  ("the left one", "left pillar"),
  ("the right one", "right pillar"),
  ("until you see", "SEEING"),
  ("until you can see", "SEEING"),
  ("until you're level with", "LEVEL"),
  ("until you are level with", "LEVEL"),
  ("until you reach", "to REACHING"),
  ("until you get to", "to REACHING"),
  ("until you hit", "to REACHING"),
  ("where you started", "the start"),
  ("REACHING the start", "the start"),
  ("REACHING the end", "the end"),
  ("up to REACHING", "to SKIPPED-NORTH REACHING"),
  ("down to REACHING", "to SKIPPED-SOUTH REACHING"),
  ("straight to REACHING", "to SKIPPED-AHEAD REACHING"),
  ("of the aisle", "SKIPPED"),
  ("as far as you can go", "all"),
  ("as far as you can", "all"),
  ("as far as possible", "all"),
  ("all the way back to the end", "back to the end"),
  ("all the way to the end", "to the end"),
  ("all the way back", "back all"),
  ("all the way", "all"),
  ("back to the end", "backward all"),  // "Back" with "all" would retrace.
  ("to the end", "all"),
  ("keep going", "SKIPPED-AHEAD go"),
  ("carry on", "SKIPPED-AHEAD go"),
  ("go back the way you came", "retrace"),
  ("your steps", "steps"),
  ("your last", "YOUR-LAST"),
  ("straight on", "ahead"),
  ("straight ahead", "ahead"),
  ("look around", "look"),
  ("look at", "look"),
  ("where are you", "look"),
  ("what do you see", "look"),
  ("what can you see", "look"),
  ("can you see", "look"),
  ("do you see", "look"),
  ("where is", "WHERE"),
  ("where's", "WHERE"),
  ("where are", "WHERE"),
  ("up the aisle", "along"),
  ("down the aisle", "along"),
  ("in front of", "front of"),
  ("near side", "nearest"),
  ("turn to face", "face"),
  ("next to", "to"),
  ("up to", "to"),
  ("down to", "to"),
  ("over to", "to"),
  ("straight to", "to"),
  ("return to", "go to"),
  ("to the start", "homeward"),
  ("up the stairs", "stairs"),
  ("heap of rubble", "rubble"),
  ("next crossing", "crossing"),
  ("next junction", "crossing"),
  ("i mean", "SKIPPED"),
  ("hang up", "quit"),
]

table vocabulary(spelling: Str) -> Word? {
  "go" or "walk" or "move" or "head" or "take" or "continue" or "run" => :verb(:go)
  "stand" or "get" or "climb"                => :verb(:go)
  "turn" or "face"                           => :verb(:turn)
  "retrace" or "backtrack" or "undo"         => :verb(:retrace)
  "look" or "l" or "describe" or "report"    => :verb(:look)
  "WHERE"                                    => :verb(:locate)
  "call" or "name" or "rename"               => :verb(:call)
  "orient" or "facing"                       => :verb(:orient)
  "wait"                                     => :verb(:wait)
  "plan" or "map"                            => :verb(:plan)
  "help"                                     => :verb(:help)
  "quit" or "exit" or "q"                    => :verb(:quit)
  "ahead" or "forward" or "forwards" or "straight" => :bearing(:bare(:ahead))
  "behind" or "backward" or "backwards"      => :bearing(:bare(:behind))
  "left" or "left-hand"                      => :bearing(:bare(:left))
  "right" or "right-hand"                    => :bearing(:bare(:right))
  "north" or "n" or "up"                     => :bearing(:compass(:north))
  "east" or "e"                              => :bearing(:compass(:east))
  "south" or "s" or "down"                   => :bearing(:compass(:south))
  "west" or "w"                              => :bearing(:compass(:west))
  "your" or "yours" or "her" or "hers" or "HER-VIEW" => :whose(:hers)
  "my" or "mine" or "PLAN-VIEW"              => :whose(:plan)
  "nearest" or "nearer" or "closest" or "closer" => :nearest
  "far" or "farthest" or "farther"           => :farthest
  "furthest" or "further"                    => :farthest
  "along"                                    => :along
  "out" or "outward" or "outwards"           => :outward
  "on"                                       => :on
  "of"                                       => :of
  "from"                                     => :from
  "as"                                       => :introduces_name
  "with"                                     => :having
  "front"                                    => :front
  "past" or "beyond"                         => :past
  "before"                                   => :timing(:before)
  "at"                                       => :timing(:at)
  "after"                                    => :timing(:after)
  "between"                                  => :between
  "next"                                     => :next
  "one"                                      => :one
  "it" or "that" or "this"                   => :pronoun
  "red"                                      => :colour(:red)
  "blue"                                     => :colour(:blue)
  "yellow"                                   => :colour(:yellow)
  "ring" or "rings" or "circle" or "circles" => :kind(:shape(:ring))
  "cross" or "crosses"                       => :kind(:shape(:cross))
  "mark" or "marks" or "paint" or "painted"  => :kind(:paint)
  "ladder" or "ladders"                      => :kind(:ladder)
  "bare" or "plain" or "unmarked"            => :kind(:bare)
  "rubble" or "heap"                         => :kind(:rubble)
  "stairs" or "staircase"                    => :kind(:stairs)
  "wall"                                     => :kind(:wall)
  "back"                                     => :back
  "around" or "round" or "about"             => :around
  "pace" or "step"                           => :pace
  "paces" or "steps"                         => :paces
  "crossing" or "crossings" or "junction" or "junctions" => :crossing
  "pillar" or "pillars" or "column" or "columns" => :pillar
  "all" or "everything"                      => :all_the_way
  "to" or "toward" or "towards" or "until" or "beside" or "by" or "near" => :to
  "homeward"                                 => :to_the_start
  "SEEING"                                   => :until(:in_sight)
  "LEVEL"                                    => :until(:level)
  "REACHING"                                 => :reaching
  "then" or ";"                              => :then
  "and"                                      => :comma(none)
  "the" or "a" or "an"                       => :filler(:article)
  "YOUR-LAST"                                => :filler(:your_last)
  "please"                                   => :filler(:please)
  "now" or "ok" or "okay"                    => :filler(:sign_off)
  "you"                                      => :filler(:you)
  "side"                                     => :filler(:side)
  "hand" or "way" or "aisle" or "counting"   => :filler(:way_noun)
  "SKIPPED"                                  => :filler(:afterthought)
  "SKIPPED-AHEAD"                            => :filler(:way(:bare(:ahead)))
  "SKIPPED-NORTH"                            => :filler(:way(:compass(:north)))
  "SKIPPED-SOUTH"                            => :filler(:way(:compass(:south)))
  "for" or "just" or "exactly"               => :filler(:other)
  "let's" or "we'll" or "good" or "yes"      => :filler(:other)
  else                                       => none
}

const number_names: List<Text> = [
  "two", "three", "four", "five", "six", "seven", "eight", "nine", "ten", "eleven", "twelve",
]

const ordinal_names: List<Text> = [
  "first", "second", "third", "fourth", "fifth", "sixth", "seventh", "eighth", "ninth", "tenth",
  "eleventh", "twelfth",
]

// That's as far as she'll count pillars into the dark, and more than any row has.
pub const highest_ordinal = ordinal_names.size

const ordinal_figures: List<Text> = [
  "1st", "2nd", "3rd", "4th", "5th", "6th", "7th", "8th", "9th", "10th", "11th", "12th",
]

fn recognize(spelling: Str) -> Word {
  if vocabulary(spelling) is some(word) { return word }
  if number_names.find(spelling) is some(index) { return :number(index + 2) }
  if ordinal_names.find(spelling) is some(index) { return :ordinal(index + 1) }
  if ordinal_figures.find(spelling) is some(index) { return :ordinal(index + 1) }
  if spelling.to_int() is some(number) and number > 0 { return :number(number) }
  :unknown(printf.replace_control_chars(spelling))
}

// Whether this is the "a" of "a step", which isn't filler, or the "one" of "to the left one pace",
// which no idiom may take for a pronoun.
fn counts_one(spellings: [Str], index: Int) -> Bool {
  next = spellings.get(index + 1) else return false
  match spellings[index] {
    "a" => vocabulary(next) == :pace
    "one" => spellings.get(index - 1) != "the"
      and vocabulary(next) is some(:pace | :paces | :crossing | :pillar)
    else => false
  }
}

// The line in lower case, with one space between words, and its idioms replaced.
fn normalize(line: Str) -> Text {
  var spaced = "{unicode.lower(line)} ".replace(",", " , ").replace("\"", " ").replace("’", "'")
  for stop in [";", "!", "?", ". "] { spaced = spaced.replace(stop, " ; ") }

  var text = " "
  spellings = spaced.words().map(spelling => spelling.trim_chars("'"))
  for index, spelling in spellings {
    text.add("{if counts_one(spellings, index) { "1" } else { spelling }} ")
  }

  for (phrase, reading) in idioms { text = text.replace(" {phrase} ", " {reading} ") }
  text
}

// A word, with what the grammar sometimes needs to know of how it was typed.
pub data Token {
  word: Word,
  spelling: Text,
  follows_article: Bool = false,
  follows_way: Bearing? = none,  // A way that she skipped just before it.
  filler: List<Filler> = [],     // What she skipped after it.
}

pub fn scan(line: Str) -> List<Token> {
  var tokens = List<Token>(), commas = 0, follows_article = false, follows_way: Bearing? = none
  for spelling in normalize(line).words() {
    word: Word = match (tokens.last()?.word, recognize(spelling)) {
      _ if spelling == "," => {
        commas += 1
        :comma(commas - 1)
      }
      (_, :filler(filler)) => {
        if filler is :article | :your_last { follows_article = true }
        if filler is :way(way) { follows_way = way }
        if not tokens.is_empty() { tokens[tokens.size - 1].filler.push(filler) }
        continue
      }
      (some(:whose(view)), :bearing(:bare(side))) => {
        tokens[tokens.size - 1].word = :bearing(:owned(view, side))
        continue
      }
      (some(:from), :whose(view)) => {
        tokens[tokens.size - 1].word = :whose(view)
        continue
      }
      (some(:pronoun), :unknown("spot" | "place"))
          if tokens.last_items(2) is [verb, pronoun]
            and verb.word == :verb(:call)
            and pronoun.spelling != "it" => {
        tokens[tokens.size - 1].word = :this_spot
        continue
      }
      (some(:number(_)), :pace) => :paces
      (_, other) => other
    }

    tokens.push(Token { word, spelling, follows_article, follows_way })
    follows_article = false
    follows_way = none
  }

  tokens
}

pub fn of(tokens: [Token]) -> List<Word> { tokens.map(token => token.word) }

pub fn read(line: Str) -> List<Word> { of(scan(line)) }

// The line with a space for each comma that `read` gives one of these positions.
pub fn without_commas(line: Str, positions: Set<Int>) -> Text {
  var text = ""
  for index, piece in line.split(',').list() {
    if index > 0 {
      text.push(if positions.has(index - 1) { ' ' } else { ',' })
    }

    text.add(piece)
  }

  text
}

expect read("Please, GO three paces.") is [:comma(some(0)), :verb(:go), :number(3), :paces, :then]
expect read("left  as far as you can") is [:bearing(:bare(:left)), :all_the_way]

test "only a whole number above zero is a number" {
  expect read(each("0", "-3", "1.5", "99999999999999999999")) is [:unknown(_)]
}
