// The command line. It exits with 1 for a mistake in a script, with 2 for a wrong option or a file
// that can't be read, and with 3 if `check` finds that a rule is broken.
import cli
import io
import printf
import system
import ./audit { Tally }
import ./report
import ./script { Mistake }
import ./session { Session }
import ./stories { Plot, RelativeCount }

// Simulates relatives who edit copies of a family tree offline, and exchange their edits.
type Options =
  | run(script: cli.File?, Run)  // run a script, from a file or standard input
  | invent(Invent)               // print a random script, to be run with the same seed
  | check(Check)                 // run many random scripts, and check the rules after every line

data Run {
  seed: Int = 1,  // decides which messages are lost, delayed and repeated
}

data Invent {
  seed: Int = 1,
  relatives: RelativeCount = 3,
  steps: Size = 200,  // how many random commands
}

data Check {
  seed: u32 = 1,  // the first run's seed, which goes up by one for each run
  runs: u32 = 100,
  relatives: RelativeCount = 3,
  steps: Size = 200,  // how many random commands in each run
}

Options is cli.Cli
Check is cli.Cli
Invent is cli.Cli
Run is cli.Cli

fn print(lines: [Text]) {
  for line in lines { Console.print(printf.replace_control_chars(line)) }
}

// Each line is run as soon as it's read, so a script can be typed.
fn run_script(file: cli.File?, seed: Int) -> u8 {
  var session = Session(seed), line_number = 0
  io.reader_or_stdin(file?.path()).each_line(line => {
    line_number += 1
    text = line.utf8() else fail Mistake { message: "the line isn't UTF-8" }
    if script.parse(text) is some(command) { print(session.run(command)) }
  }) catch failure {
    return match failure {
      Mistake(mistake) =>
        io.report(1, "family-tree: line {line_number}: {system.unquoted_line(mistake.message)}")
      io.Error(reason) => io.report(2, "family-tree: {reason}")
    }
  }

  0
}

fn check_stories(check: Check) -> u8 {
  var tally = Tally {}
  for run in 0..check.runs {
    plot = Plot { seed: Int(check.seed) + run, relatives: check.relatives, steps: check.steps }
    audit.check_story(plot, edit tally) catch violation {
      Console.print("A rule is broken after command {violation.line_number}: {violation.message}.")
      Console.print(
        "For the script: invent --seed={plot.seed} --relatives={plot.relatives} --steps={plot.steps}"
      )
      return 3
    }
  }

  Console.print("Every rule held in {Int(check.runs).with_noun("run")}, with:")
  print(report.indented([
    "{tally.edits.with_noun("edit")}, of which {tally.set_aside.with_commas()} ended up set aside",
    tally.separations.with_noun("separation"),
    tally.crashes.with_noun("crash", "crashes"),
    tally.lost_messages.with_noun("lost message"),
  ]))
  0
}

fn main() -> u8 {
  options = cli.read<Options>("family-tree") catch e { return cli.report(e) }
  match options {
    :run(file, run) => run_script(file, run.seed)
    :check(check) => check_stories(check)
    :invent(invent) => {
      Console.print("# Run this with --seed={invent.seed}.")
      plot = Plot { seed: invent.seed, relatives: invent.relatives, steps: invent.steps }
      stories.tell(plot, (line, _) => Console.print(line))
      0
    }
  }
}
