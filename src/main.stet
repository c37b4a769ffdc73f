// The driver command. It exits with 1 if the offices break a rule, and with 2 for a bad option
// or script.
import cli
import io
import system
import ./networks { Faults, Percent }
import ./places { CountyCount }
import ./plans { Plan }
import ./reports
import ./runs { Run }
import ./scripts { BadScript }

// Plays out registration days and crashes across county election offices, and checks their rolls.
data Options {
  seed: Int = 1,  // the same seed and options give the same run
  counties: CountyCount = 4,  // how many offices there are
  days: u16?,  // how many registration days to play (30 by default)
  forms: u16?,  // how many forms clerks fill in each day, in all (40 by default)
  crashes: u16 = 1,  // how many times a day a random office crashes, unless it's already down
  drop: Percent = 20,  // the percentage of messages that are lost
  repeat: Percent = 10,  // the percentage of the rest that arrive twice
  delay: u16 = 90,  // the longest that a message is held up, in minutes
  trace: Bool,  // print what each office does
  play: cli.File?,  // play this script in place of made-up voters, and report on each voter
}
  where play is none or days is none, "--days can't be used with --play",
    play is none or forms is none, "--forms can't be used with --play"

Options is cli.Cli

fn Options.plan(self) -> Plan {
  Plan {
    seed: @seed,
    counties: @counties,
    days: @days else 30,
    forms_per_day: @forms else 40,
    crashes_per_day: @crashes,
    faults: Faults { drop: @drop, repeat: @repeat, max_delay: @delay },
    is_traced: @trace,
  }
}

fn main() -> u8 {
  claim if Run.play failed _ { result == 1 }
  claim if Run.play returned _ { result == 0 }
  claim before reports.summary(_) { Run.play returned _ }
  claim before reports.voter_report(_) { Run.play returned _ }

  // A script that can't be read or has a bad line is never played.
  claim if io.read failed _ or scripts.parse failed _ { result == 2 and Run.play never called }

  options = cli.read<Options>("voter-rolls") catch e { return cli.report(e) }
  some(file) = options.play else return drive(Run.new(options.plan()))
  contents = io.read(file.path()) catch e { return io.report(2, "voter-rolls: {e}") }
  script = scripts.parse(contents, options.counties) catch bad { return refuse(bad) }
  drive(Run.new(options.plan().with_script(script)))
}

fn refuse(script: BadScript) -> u8 {
  for line in script.lines {
    io.print_error("line {Int(line.number)}: {line.problem.explanation}")
  }

  2
}

// No options can break a rule, so the tests call this with runs that they've tampered with.
fn drive(take run: Run) -> u8 {
  run.play() catch finding {
    problem = "{finding.key.label()} {finding.violation.explanation}"
    return io.report(1, "voter-rolls: a rule was broken: {system.unquoted_line(problem)}")
  }

  Console.print(
    if run.plan.script is none { reports.summary(run) } else { reports.voter_report(run) }
  )
  0
}
