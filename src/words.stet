// Turns a typed line into the words that the inspector knows.
import printf
import unicode
import ./geometry { Side }

pub type Verb = go | turn | retrace | look | wait | plan | help | quit

pub type Word =
  | verb(Verb)
  | side(Side)
  | number(Int)
  | back
  | around
  | paces
  | crossing
  | pillar
  | all_the_way
  | to
  | then
  | comma  // Or "and". Either may end a direction, or only be a pause in one.
  | filler
  | unknown(Text)

// Phrases that mean more than their words, each with what it's read as. They apply in order.
const idioms: List<(Text, Text)> = [
  ("as far as you can go", "all"),
  ("as far as you can", "all"),
  ("as far as possible", "all"),
  ("all the way back", "back all"),
  ("all the way", "all"),
  ("to the end", "all"),
  ("keep going", "go"),
  ("carry on", "go"),
  ("go back to the start", "retrace all"),
  ("go back the way you came", "retrace"),
  ("to the start", "all"),
  ("your steps", "steps"),
  ("your last", ""),
  ("straight on", "ahead"),
  ("straight ahead", "ahead"),
  ("look around", "look"),
  ("where are you", "look"),
  ("what do you see", "look"),
  ("what can you see", "look"),
  ("hang up", "quit"),
]

table vocabulary(spelling: Str) -> Word? {
  "go" or "walk" or "move" or "head" or "take" or "continue" or "run" => :verb(:go)
  "turn" or "face"                         => :verb(:turn)
  "retrace" or "backtrack" or "undo"       => :verb(:retrace)
  "look" or "l" or "describe" or "report"  => :verb(:look)
  "wait"                                   => :verb(:wait)
  "plan" or "map"                          => :verb(:plan)
  "help"                                   => :verb(:help)
  "quit" or "exit" or "q"                  => :verb(:quit)
  "ahead" or "forward" or "forwards" or "straight" => :side(:ahead)
  "behind" or "backward" or "backwards"    => :side(:behind)
  "left" or "left-hand"                    => :side(:left)
  "right" or "right-hand"                  => :side(:right)
  "back"                                   => :back
  "around" or "round" or "about"           => :around
  "pace" or "paces" or "step" or "steps"   => :paces
  "crossing" or "crossings" or "junction" or "junctions" => :crossing
  "pillar" or "pillars" or "column" or "columns" => :pillar
  "all" or "everything"                    => :all_the_way
  "to" or "toward" or "towards" or "until" => :to
  "then" or ";"                            => :then
  "and" or ","                             => :comma
  "the" or "a" or "an" or "please" or "now" or "just" or "for" or "ok" or "okay" or "you" => :filler
  else                                     => none
}

const number_names: List<Text> = [
  "one", "two", "three", "four", "five", "six", "seven", "eight", "nine", "ten", "eleven", "twelve",
]

fn recognize(spelling: Str) -> Word {
  if vocabulary(spelling) is some(word) { return word }
  if number_names.find(spelling) is some(index) { return :number(index + 1) }
  if spelling.to_int() is some(number) and number > 0 { return :number(number) }
  :unknown(printf.replace_control_chars(spelling))
}

// The line in lower case, with one space between words, and its idioms replaced.
fn normalize(line: Str) -> Text {
  var spaced = "{unicode.lower(line)} ".replace(",", " , ").replace("\"", " ").replace("’", "'")
  for stop in [";", "!", "?", ". "] { spaced = spaced.replace(stop, " ; ") }

  var text = " "
  for spelling in spaced.words() { text.add("{spelling.trim_chars("'")} ") }
  for (phrase, reading) in idioms { text = text.replace(" {phrase} ", " {reading} ") }
  text
}

pub fn read(line: Str) -> List<Word> {
  var words = List<Word>()
  for spelling in normalize(line).words() {
    word = recognize(spelling)
    if word != :filler { words.push(word) }
  }

  words
}

expect read("Please, GO three paces.") is [:comma, :verb(:go), :number(3), :paces, :then]
expect read("left  as far as you can") is [:side(:left), :all_the_way]

test "only a whole number above zero is a number" {
  expect read(each("0", "-3", "1.5", "99999999999999999999")) is [:unknown(_)]
}
