// salvage [SCRIPT]
//
// Runs a script a line at a time, so that an operator who types it can read a plan before they
// approve it. Exits with 1 for a mistake in the script, and 2 if it can't be read.
import cli
import io
import printf
import system
import ./coordinator
import ./network { Percent }
import ./raft
import ./script { Mistake }
import ./session { Session }
import ./world { Conditions, World }

// Only a script's command can approve a plan, or write a server off.
claim never uses coordinator.Coordinator.approve except [Session.run]
claim never uses coordinator.Coordinator.write_off except [Session.run]

// Nor can anything else make a copy of stranded cargo.
claim never uses raft.Replica.restore except [World.restore]
claim never uses World.restore except [Session.run]

// Simulates a cluster of cargo log servers, and its recovery after most of them are lost.
data Options {
  script: cli.File?,  // the commands to run, or else standard input
  seed: Int = 1,      // chooses the delays, losses and timeouts
  loss: Percent = 0,  // the percentage of packets that are lost
}

Options is cli.Cli { script as "SCRIPT" }

fn run_line(edit current: Session, bytes: [u8]) {
  line = bytes.utf8() else fail Mistake { message: "the line isn't UTF-8" }
  shown = printf.replace_control_chars(line.trim())
  command = script.parse(line) else return Console.print(shown)
  answer = current.run(command)
  Console.print("> {shown}")
  for answer_line in answer.lines() { Console.print("  {answer_line}") }
}

fn play(options: Options, edit line_number: Int) {
  var current = Session(Conditions { seed: options.seed, loss: options.loss })
  input = io.reader_or_stdin(options.script?.path())
  input.each_line(line => {
    line_number += 1
    run_line(edit current, line)
  })
}

fn main() -> u8 {
  options = cli.read<Options>("salvage") catch e { return cli.report(e) }
  var line_number = 0
  play(options, edit line_number) catch e {
    return match e {
      Mistake(mistake) =>
        io.report(1, "salvage: line {line_number}: {system.unquoted_line(mistake.message)}")
      io.Error(reason) => io.report(2, "salvage: {reason}")
    }
  }

  0
}
