// Runs the real main on a simulated machine. This file has the helpers for that, and tests the
// examples and the options. The other cases are in command/, with a file for each subject.
import server/scenarios { CommandResult, run_command }

const readme: [u8] = embed "../README.md"
const trials: [u8] = embed "../examples/trials.txt"
const renewals: [u8] = embed "../examples/renewals.txt"
const renewals_output: [u8] = embed "../test/renewals.out"

pub fn with_tool(scene: fn()) { scenarios.run(main, autostart: false, scene) }

// What the command prints for a scenario that it accepts.
pub fn output_of(input: Str, arguments: Str = "") -> Text {
  ran = run_command(arguments, input: input)
  expect ran.exit_code == 0 and ran.stderr == ""
  ran.stdout
}

// The indented block in README.md that follows these words, without its indent.
fn readme_block(after: Str) -> Text {
  text = readme.utf8_lossy()
  rest = text.cut_text("{after}\n\n").1 else panic("README.md has those words")
  lines = rest.lines()
  end = lines.find_where(line => not line.is_empty() and not line.starts_with("    "))
    else panic("more text follows the block")
  lines[..end - 1].map(line => "{line.trim_prefix("    ")}\n").join("")
}

test "the first run in README.md goes as shown" with scenarios {
  with_tool(() => {
    expect readme_block(after: "is deployed a day later.") == trials.utf8_lossy()
    expect output_of(trials.utf8_lossy()) == readme_block(after: "and totals:")
  })
}

test "examples/renewals.txt prints test/renewals.out" with scenarios {
  with_tool(() => {
    scenarios.write_file("in", renewals)
    expect run_command("in") == CommandResult { stdout: renewals_output.utf8_lossy() }
  })
}

test "the sample scenario in README.md has no refusals" with scenarios {
  with_tool(() => {
    sample = readme_block(after: "`end` are required.")
    for seed in 1..=5 {
      output = output_of(sample, "--seed {seed}")
      expect output.contains("requests unanswered        0\nrequests refused           0\n")
    }
  })
}

test "--list says how many workflows are named, and --verbose adds the details" with scenarios {
  with_tool(() => {
    input = """
      build a
      workflow nap: sleep 1d
      at 0m start 2 nap
      at 1h deploy b
      end 3h
      """
    expect not output_of(input, "--list 0").contains("kept by")
    expect output_of(input, "--list 1").contains("  and 1 more\n")
    expect output_of(input, "--list 2").count(", started by a, sleeps until 1d 00:0") == 2
    expect not output_of(input).contains("moves")
    expect output_of(input, "-v").count(" moves from a to b\n") == 8
    expect output_of(input, "-v --seed 2") != output_of(input, "-v")
  })
}
