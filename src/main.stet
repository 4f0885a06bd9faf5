import ./cistern { Cistern }
import ./plan

fn main() -> u8 {
  for line in plan.draw(Cistern {}, 0) { Console.print(line) }
  0
}
