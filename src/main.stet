// Exits with 1 if an audit finds a fault, and with 2 for a bad command line or scenario.
import cli
import io
import system
import ./generator { Count, Shape }
import ./observer { Observer }
import ./report { Report }
import ./scenario { Scenario }
import ./simulation
import ./stress

// Simulates sites that sync apprentices' training hours over an unreliable network.
data Options { command: Command }

type Command =
  | run(file: cli.FileOrDash, Run)  // play a scenario, from a file or - for standard input
  | generate(Generate)              // print a random scenario
  | stress(Stress)                  // play many random scenarios

data Run {
  seed: Int = 1,  // decides which messages are lost, late or repeated
  trace: Bool,    // print every step, message and save
}

data Generate {
  seed: Int = 1,  // which scenario
  sites: Count = 5,
  apprentices: Count = 4,
  entries: Count = 200,  // how many times hours are logged or corrected
  successors: Bool,      // add successors, and their corrections
}

data Stress {
  runs: Count = 1000,
  seed: u32 = 1,  // for the first run, and then it counts up
  sites: Count = 5,
  apprentices: Count = 4,
  entries: Count = 200,  // in each run
  successors: Bool,      // add successors, and their corrections
}

Options is cli.Cli { command as "COMMAND" }
Run is cli.Cli
Generate is cli.Cli
Stress is cli.Cli

fn main() -> u8 {
  // A failed audit always shows in the exit code, and nothing else gives 1.
  claim (result == 1) == simulation.run returned false

  options = cli.read<Options>("hours-sync") catch e { return cli.report(e) }
  match options.command {
    :run(file, settings) => run(file, settings)
    :generate(Generate { seed, sites, apprentices, entries, successors }) => {
      Console.print(
        generator.generate(Shape { sites, apprentices, entries, successors }, seed)
          .text()
          .trim_end()
      )
      0
    }
    :stress(Stress { runs, seed, sites, apprentices, entries, successors }) => {
      tally = stress.run(Shape { sites, apprentices, entries, successors }, seed, runs)
      Console.print(tally.summary())
      if tally.failed_seeds.is_empty() { 0 } else { 1 }
    }
  }
}

fn run(file: cli.FileOrDash, settings: Run) -> u8 {
  script = read_scenario(file) catch e {
    return match e {
      io.Error(reason) => io.report(2, "hours-sync: {reason}")
      scenario.Mistake(mistake) => io.report(
        2,
        "hours-sync: line {mistake.line_number}: {system.unquoted_line(mistake.message)}",
      )
    }
  }

  with Observer = Report { scenario: script, is_tracing: settings.trace } {
    if simulation.run(script, settings.seed) { 0 } else { 1 }
  }
}

fn read_scenario(file: cli.FileOrDash) -> Scenario {
  reader = io.reader_or_stdin(file.path())
  var parser = scenario.Parser.new()
  reader.each_line(line => parser.read_line(line))
  parser.finish()
}
