// Helpers for the tests that run the real main on a simulated machine.
import server/scenarios { CommandResult, run_command, write_file }
import ../main { with_tool }
import ../networks { Percent }
import ../samples { Delay }

// The options for a run with no faults and no random crashes.
pub const calm = "--drop 0 --repeat 0 --delay 0 --crashes 0"

// A seed and faults for a test to generate.
pub data Trouble { seed: Int, crashes: u8, drop: Percent, repeat: Percent, delay: Delay }

pub fn options_for(trouble: Trouble) -> Text {
  faults = "--drop {trouble.drop} --repeat {trouble.repeat} --delay {trouble.delay}"
  "--counties 3 --seed={trouble.seed} --crashes {trouble.crashes} {faults}"
}

pub fn expect_output(options: Str, stdout: Str) {
  with_tool(() => expect run_command(options) == CommandResult { stdout })
}

pub fn play(script: Str, options: Str = "") -> CommandResult {
  write_file("script.txt", script)
  run_command("--play script.txt {options}")
}

pub fn expect_played(script: Str, options: Str, stdout: Str) {
  with_tool(() => expect play(script, options) == CommandResult { stdout })
}

// Returns an output's looks, and all of its other lines.
pub fn split_looks(output: Str) -> (List<Text>, Text) {
  var looks = List<Text>(), rest = "", is_in_look = false
  for line in output.lines() {
    if line.contains("  county ") and (line.ends_with(" pending") or line.ends_with(" is down")) {
      looks.push("")
      is_in_look = true
    }

    if is_in_look { looks[looks.size - 1].add("{line}\n") } else { rest.add("{line}\n") }
    if line.is_empty() { is_in_look = false }
  }

  (looks, rest)
}
