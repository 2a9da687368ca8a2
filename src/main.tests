// These tests run the real main on a simulated machine.
import server/scenarios { CommandResult, run_command }
import ./runs/helpers { report_for, saved_report }

pub const crossing: [u8] = embed "../examples/crossing.txt"

pub fn with_tool(scene: fn()) {
  scenarios.run(main, autostart: false, files: [("in", crossing.utf8_lossy())], scene)
}

test "the example's report" with scenarios {
  with_tool(() => {
    expect run_command("in --players") == CommandResult { stdout: saved_report("crossing") }
  })
}

test "a seed repeats a run, and --seed overrides the script's" with scenarios {
  with_tool(() => {
    expect run_command("in --seed 7") == run_command("", input: "seed 7\n{crossing.utf8_lossy()}")
    expect run_command("in --seed 7") != run_command("in")
  })
}

test "--top lists the worst first" with scenarios {
  input = "0 loss 100\n0 join a 0 0\n0 join b 0 0\n5 join c 0 0\n9 disconnect a"
  with_tool(() => {
    expect run_command("--top 1", input: input).stdout.contains(
      "Missed encounters: 3\n  tick 5: b and c, by join, in sight for 95 ticks\n  and 2 more\n"
    )
  })
}

test "an empty script has no connections to count" with scenarios {
  with_tool(() => {
    expect run_command("", input: "").stdout.contains("Connections per player: mean -\n")
  })
}

test "mistakes have their exit codes" with scenarios {
  with_tool(() => {
    expect run_command("", input: "\n3 walk ann 1 1")
      == CommandResult { exit_code: 1, stderr: "lookout: line 2: ann isn't online at that tick\n" }
    expect run_command("x")
      == CommandResult { exit_code: 2, stderr: "lookout: \"x\": no such file or folder\n" }
    expect run_command("in --top=-1").exit_code == 2
  })
}

test "a damaged script is refused or played, and never crashes" (position: u16, new_byte: u8?) {
  var input = copy crossing
  index = Int(position) % input.size
  if new_byte is some(byte) { input[index] = byte } else { input.truncate(index) }
  plan = script.parse(input.utf8_lossy()) catch _ { return }
  expect summary.overview(plan, simulation.run(plan, 1), 10).contains("Searches")
}

fn expect_report(arguments: Str, input: Str, report: Str) {
  with_tool(() => {
    expect run_command(arguments, input: input) == CommandResult { stdout: "{report}\n" }
  })
}

const ring = """
  latency 1 1
  ticks 100
  0 join mid 0 0
  0 join p1 1990 200
  0 join p2 1831 805
  0 join p3 1493 1331
  0 join p4 1008 1727
  0 join p5 425 1954
  0 join p6 -200 1990
  0 join p7 -805 1831
  0 join p8 -1331 1493
  0 join p9 -1727 1008
  0 join p10 -1954 425
  0 join p11 -1990 -200
  0 join p12 -1831 -805
  0 join p13 -1493 -1331
  0 join p14 -1008 -1727
  0 join p15 -425 -1954
  0 join p16 200 -1990
  0 join p17 805 -1831
  0 join p18 1331 -1493
  0 join p19 1727 -1008
  0 join p20 1954 -425
  """

test "the player in the middle of a ring is reported as serving all of it" with scenarios {
  expect_report("", ring, """
    21 players, 100 ticks

    Encounters      total   on time      late    missed mean late
    by walk             0         0         0         0         -
    by teleport         0         0         0         0         -
    by join             0         0         0         0         -

    Late introductions: 0

    Missed encounters: 0

    Lost touch: 0

    Connections per player: mean 6.7, peak 20 (mid)
    Messages: 14341 sent, 0 lost
    Searches: 42
    """)
}

test "an encounter that one player never saw is missed" with scenarios {
  input = """
    latency 1 1
    ticks 60
    0 join ann 0 0
    0 join bob 1000 0
    30 loss 100
    40 teleport bob 5 0
    """
  expect_report("", input, """
    2 players, 60 ticks

    Encounters      total   on time      late    missed mean late
    by walk             0         0         0         0         -
    by teleport         1         0         0         1         -
    by join             0         0         0         0         -

    Late introductions: 0

    Missed encounters: 1
      tick 40: ann and bob, by teleport, in sight for 20 ticks

    Lost touch: 0

    Connections per player: mean 0.8, peak 1 (ann)
    Messages: 105 sent, 45 lost
    Searches: 7
    """)
}

test "a teleport next to one's lookout is late until the news arrives" with scenarios {
  input = "latency 3 3\nticks 60\n0 join ann 0 0\n0 join bob 1000 0\n40 teleport bob 5 0\n"
  expect_report("", input, """
    2 players, 60 ticks

    Encounters      total   on time      late    missed mean late
    by walk             0         0         0         0         -
    by teleport         1         0         1         0       3.0
    by join             0         0         0         0         -

    Late introductions: 1
      tick 40: ann and bob, by teleport, 3 ticks late

    Missed encounters: 0

    Lost touch: 0

    Connections per player: mean 0.9, peak 1 (ann)
    Messages: 118 sent, 0 lost
    Searches: 4
    """)
}

test "two players who forget each other side by side have lost touch" with scenarios {
  input = "latency 1 1\nticks 200\n0 join ann 0 0\n0 join bob 5 0\n30 loss 100\n"
  expect_report("", input, """
    2 players, 200 ticks

    Encounters      total   on time      late    missed mean late
    by walk             0         0         0         0         -
    by teleport         0         0         0         0         -
    by join             1         0         1         0       1.0

    Late introductions: 1
      tick 0: ann and bob, by join, 1 tick late

    Missed encounters: 0

    Lost touch: 1
      tick 0: ann and bob, by join, out of touch for 150 ticks

    Connections per player: mean 0.2, peak 1 (ann)
    Messages: 160 sent, 100 lost
    Searches: 62
    """)
}

test "lost touch adds up an encounter's gaps, and lists the largest first" with scenarios {
  input = """
    latency 1 1
    ticks 300
    0 join ann 0 0
    0 join bob 5 0
    0 join cy 1000 0
    0 join dee 1005 0
    0 join eve 2000 0
    0 join fay 2005 0
    100 loss bob 100
    125 loss bob 0
    100 loss dee 100
    130 loss dee 0
    200 loss dee 100
    230 loss dee 0
    270 loss fay 100
    """
  expect_report("--top 2", input, """
    6 players, 300 ticks

    Encounters      total   on time      late    missed mean late
    by walk             0         0         0         0         -
    by teleport         0         0         0         0         -
    by join             3         0         3         0       2.3

    Late introductions: 3
      tick 0: cy and dee, by join, 3 ticks late
      tick 0: ann and bob, by join, 2 ticks late
      and 1 more

    Missed encounters: 0

    Lost touch: 3
      tick 0: cy and dee, by join, out of touch for 24 ticks
      tick 0: eve and fay, by join, out of touch for 10 ticks
      and 1 more

    Connections per player: mean 1.6, peak 3 (ann)
    Messages: 3072 sent, 298 lost
    Searches: 45
    """)
}

test "a script whose lines end in bare carriage returns is played in full" with scenarios {
  input = "# two friends\rlatency 1 1\r0 join ann 0 0 # first\r0 join bob 3 4\r"
  expect_report("", input, """
    2 players, 100 ticks

    Encounters      total   on time      late    missed mean late
    by walk             0         0         0         0         -
    by teleport         0         0         0         0         -
    by join             1         0         1         0       1.0

    Late introductions: 1
      tick 0: ann and bob, by join, 1 tick late

    Missed encounters: 0

    Lost touch: 0

    Connections per player: mean 1.0, peak 1 (ann)
    Messages: 202 sent, 0 lost
    Searches: 4
    """)
}

test "a mistake's line number counts each kind of line end once" with scenarios {
  input = "# one\r\n0 join ann 0 0\r\r0 join bob 3 4\n5 walk cy 1 0\r"
  with_tool(() => {
    expect run_command("", input: input)
      == CommandResult { exit_code: 1, stderr: "lookout: line 5: cy isn't online at that tick\n" }
  })
}
