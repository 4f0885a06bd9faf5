fn order(line: Str) -> Order {
  [only] = parse(line) else panic("not one direction")
  only
}

test "walking and turning" {
  expect order("walk three paces to the left") == :march(:left, :paces(3))
  expect order("step back") == :march(:behind, :paces(1))
  expect order("right") == :march(:right, :crossings(1))
  expect order("go straight on for 2 pillars") == :march(:ahead, :crossings(2))
  expect order("keep going as far as you can") == :march(:ahead, :all_the_way)
  expect order("turn round") == :turn(:behind)
}

test "retracing" {
  expect order(each("Retrace your steps.", "go back")) == :retrace(:last_walk)
  expect order("retrace your last four steps") == :retrace(:paces(4))
  expect order(each("retrace all your steps", "go all the way back")) == :retrace(:all_the_way)
}

expect parse("turn left, go 2 and then look") is [:turn(_), :march(_, _), :look]
expect parse("go 2 then don't go left") fails :unknown_word("don't")
expect parse("go left right") fails :muddled
