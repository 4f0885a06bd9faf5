// Connects the game to standard input and output, a whole line at a time.
import cli
import io
import system
import ./game { Game }
import ./layout
import ./lines { Line }

// Your Left or Mine: talk a lost inspector out of a flooding cistern.
data Options {
  cistern: u32?,  // play cistern number N, and not one chosen at random
}

Options is cli.Cli { cistern as "-c --cistern" }

fn print(reply: [Line]) {
  for row in lines.render(reply) { Console.print(row) }
  Console.print("")
}

fn main() -> u8 {
  options = cli.read<Options>("your-left-or-mine") catch e { return cli.report(e) }
  number = options.cistern else u32(Random.below(100_000))
  var call = Game.new(layout.generate(number))
  Console.print("YOUR LEFT OR MINE: cistern {number}\n")
  print(call.open())
  while call.ending is none {
    line = io.read_stdin_line(system.no_limit) catch e {
      return io.report(2, "your-left-or-mine: {e}")
    }

    print(call.respond(if line is some(typed) { typed.utf8_lossy() } else { "quit" }))
  }

  0
}
