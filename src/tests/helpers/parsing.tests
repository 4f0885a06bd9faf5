// For the tests of how she hears a line, which need no cistern.
import ../../orders { Direction, Order, parse }

pub fn order(line: Str) -> Order {
  [only] = parse(line) else panic("not one direction")
  only
}

pub fn direction(line: Str) -> Direction {
  :direct(said, _) = order(line) else panic("not a direction")
  said
}

pub fn understood(line: Str, is_asked: Bool) -> List<Order>? {
  parse(line, is_asked) catch _ { return none }
}
