import cli
import ./layout
import ./plan

// Your Left or Mine: talk a lost inspector out of a flooding cistern.
data Options {
  cistern: u32?,  // play cistern number N, and not one chosen at random
}

Options is cli.Cli { cistern as "-c --cistern" }

fn main() -> u8 {
  options = cli.read<Options>("your-left-or-mine") catch e { return cli.report(e) }
  number = options.cistern else u32(Random.below(100_000))
  for line in plan.draw(layout.generate(number).cistern, 0) { Console.print(line) }
  0
}
