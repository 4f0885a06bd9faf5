// For the tests of how she hears a line, which need no cistern.
import ../../hearing
import ../../orders { Direction, Order }

pub fn order(line: Str) -> Order {
  [only] = hearing.parse(line) else panic("not one direction")
  only
}

pub fn direction(line: Str) -> Direction {
  :direct(said, _) = order(line) else panic("not a direction")
  said
}

pub fn understood(line: Str, is_asked: Bool) -> List<Order>? {
  hearing.parse(line, is_asked) catch _ { return none }
}
