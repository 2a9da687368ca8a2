// The command itself, run on a simulated machine. Tests of the rules, in whole runs, are in runs/.
import server/scenarios { CommandResult, run_command }
import ./runs/helpers { report_for, saved_report }

pub const crossing: [u8] = embed "../examples/crossing.txt"

pub fn with_tool(scene: fn()) {
  scenarios.run(main, autostart: false, files: [("in", crossing.utf8_lossy())], scene)
}

// Options and the report

test "the crossing example's report" with scenarios {
  with_tool(() => {
    expect run_command("in --players") == CommandResult { stdout: saved_report("crossing") }
  })
}

const readme: [u8] = embed "../README.md"
const first: [u8] = embed "../examples/first.txt"

fn indented(text: Str) -> Text {
  text.lines().map(line => if line.is_empty() { "\n" } else { "    {line}\n" }).join("")
}

test "README.md shows the first example, and the report that it gives" with scenarios {
  text = first.utf8_lossy()
  expect readme.contains(indented(text)) and readme.contains(indented(report_for("", text)))
}

test "a seed repeats a run, and --seed overrides the script's" with scenarios {
  with_tool(() => {
    expect run_command("in --seed 7") == run_command("", input: "seed 7\n{crossing.utf8_lossy()}")
    expect run_command("in --seed 7") != run_command("in")
  })
}

test "--top lists the worst first" with scenarios {
  input = "0 loss 100\n0 join a 0 0\n0 join b 0 0\n5 join c 0 0\n9 disconnect a"
  with_tool(() => {
    expect run_command("--top 1", input: input).stdout.contains(
      "Missed encounters: 3\n  tick 5: b and c, by join, in sight for 95 ticks\n  and 2 more\n"
    )
  })
}

// Reading a script

test "an empty script has no connections to count" with scenarios {
  report = report_for("", "")
  expect report.contains("Connections per player: mean -\n")
  expect report == saved_report("empty")
}

test "a script whose lines end in bare carriage returns is played in full" with scenarios {
  input = "# two friends\rlatency 1 1\r0 join ann 0 0 # first\r0 join bob 3 4\r"
  report = report_for("", input)
  expect report.contains("2 players, 100 ticks")
  expect report == saved_report("carriage_returns")
}

test "a file may begin with a byte order mark, and have its lines in any order" with scenarios {
  text = """
    \u{feff}40 walk ann 1000 10
    40 walk bob 0 -10
    0 join ann 1000000000 -500
    0 join bob 1000000000 500
    0 join cy 1000000000 0
    sight 60
    lookahead 8
    recheck 0
    """
  with_tool(() => {
    scenarios.write_file("edge.txt", text)
    expect run_command("edge.txt --players") == CommandResult { stdout: saved_report("edge") }
  })
}

// Mistakes

test "mistakes have their exit codes" with scenarios {
  with_tool(() => {
    expect run_command("", input: "\n3 walk ann 1 1")
      == CommandResult { exit_code: 1, stderr: "lookout: line 2: ann isn't online at that tick\n" }
    expect run_command("missing.txt") == CommandResult {
      exit_code: 2,
      stderr: "lookout: \"missing.txt\": no such file or folder\n",
    }

    expect run_command("in --top=-1").exit_code == 2
  })
}

test "a mistake's line number counts each kind of line end once" with scenarios {
  input = "# one\r\n0 join ann 0 0\r\r0 join bob 3 4\n5 walk cy 1 0\r"
  with_tool(() => {
    expect run_command("", input: input)
      == CommandResult { exit_code: 1, stderr: "lookout: line 5: cy isn't online at that tick\n" }
  })
}

test "a damaged script is refused or played, and never crashes" (position: u16, new_byte: u8?) {
  var input = copy crossing
  index = Int(position) % input.size
  if new_byte is some(byte) { input[index] = byte } else { input.truncate(index) }
  plan = script.parse(input.utf8_lossy()) catch _ { return }
  expect summary.overview(plan, simulation.run(plan, 1), 10).contains("Searches")
}
