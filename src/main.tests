// These tests run the real main on a simulated machine.
import server/scenarios { CommandResult, run_command }

const crossing: [u8] = embed "../examples/crossing.txt"

fn with_tool(scene: fn()) {
  scenarios.run(main, autostart: false, files: [("in", crossing.utf8_lossy())], scene)
}

const crossing_report = """
  5 players, 120 ticks

  Encounters      total   on time      late    missed mean late
  by walk             3         3         0         0         -
  by teleport         2         0         1         1       3.0
  by join             0         0         0         0         -

  Late introductions: 1
    tick 50: bob and dee, by teleport, 3 ticks late

  Missed encounters: 1
    tick 60: cy and eve, by teleport, in sight for 10 ticks

  Lost touch: 0

  Connections per player: mean 1.9, peak 4 (ann)
  Messages: 1093 sent, 129 lost
  Searches: 19

  ann: mean 2.1, peak 4, ends with cy dee
  bob: mean 1.8, peak 3, ends with cy
  cy: mean 2.3, peak 3, ends with ann bob
  dee: mean 1.3, peak 3, ends with ann
  eve: mean 2.0, peak 4, ends offline
  """

test "the example's report" with scenarios {
  with_tool(() => {
    expect run_command("in --players") == CommandResult { stdout: "{crossing_report}\n" }
  })
}

test "a seed repeats a run, and --seed overrides the script's" with scenarios {
  with_tool(() => {
    expect run_command("in --seed 7") == run_command("", input: "seed 7\n{crossing.utf8_lossy()}")
    expect run_command("in --seed 7") != run_command("in")
  })
}

test "--top lists the worst first" with scenarios {
  input = "0 loss 100\n0 join a 0 0\n0 join b 0 0\n5 join c 0 0\n9 disconnect a"
  with_tool(() => {
    expect run_command("--top 1", input: input).stdout.contains(
      "Missed encounters: 3\n  tick 5: b and c, by join, in sight for 95 ticks\n  and 2 more\n"
    )
  })
}

test "an empty script has no connections to count" with scenarios {
  with_tool(() => {
    expect run_command("", input: "").stdout.contains("Connections per player: mean -\n")
  })
}

test "mistakes have their exit codes" with scenarios {
  with_tool(() => {
    expect run_command("", input: "\n3 walk ann 1 1")
      == CommandResult { exit_code: 1, stderr: "lookout: line 2: ann isn't online at that tick\n" }
    expect run_command("x")
      == CommandResult { exit_code: 2, stderr: "lookout: \"x\": no such file or folder\n" }
    expect run_command("in --top=-1").exit_code == 2
  })
}

test "a damaged script is refused or played, and never crashes" (position: u16, new_byte: u8?) {
  var input = copy crossing
  index = Int(position) % input.size
  if new_byte is some(byte) { input[index] = byte } else { input.truncate(index) }
  plan = script.parse(input.utf8_lossy()) catch _ { return }
  expect summary.overview(plan, simulation.run(plan, 1), 10).contains("Searches")
}

const ring = """
  latency 1 1
  ticks 100
  0 join mid 0 0
  0 join p1 1990 200
  0 join p2 1831 805
  0 join p3 1493 1331
  0 join p4 1008 1727
  0 join p5 425 1954
  0 join p6 -200 1990
  0 join p7 -805 1831
  0 join p8 -1331 1493
  0 join p9 -1727 1008
  0 join p10 -1954 425
  0 join p11 -1990 -200
  0 join p12 -1831 -805
  0 join p13 -1493 -1331
  0 join p14 -1008 -1727
  0 join p15 -425 -1954
  0 join p16 200 -1990
  0 join p17 805 -1831
  0 join p18 1331 -1493
  0 join p19 1727 -1008
  0 join p20 1954 -425
  """

test "the player in the middle of a ring is reported as serving all of it" with scenarios {
  with_tool(() => {
    expect run_command("", input: ring).stdout
      .contains("Connections per player: mean 6.7, peak 20 (mid)\n")
  })
}

test "two players who forget each other side by side have lost touch" with scenarios {
  input = "latency 1 1\nticks 200\n0 join ann 0 0\n0 join bob 5 0\n30 loss 100\n"
  with_tool(() => {
    expect run_command("", input: input).stdout
      .contains("Lost touch: 1\n  tick 0: ann and bob, by join, out of touch for 150 ticks\n")
  })
}
