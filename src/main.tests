// These tests run the real main on a simulated machine.
import server/scenarios { CommandResult, run_command }
import ./runs/helpers { report_for, saved_report }

pub const crossing: [u8] = embed "../examples/crossing.txt"

pub fn with_tool(scene: fn()) {
  scenarios.run(main, autostart: false, files: [("in", crossing.utf8_lossy())], scene)
}

test "the example's report" with scenarios {
  with_tool(() => {
    expect run_command("in --players") == CommandResult { stdout: saved_report("crossing") }
  })
}

test "a seed repeats a run, and --seed overrides the script's" with scenarios {
  with_tool(() => {
    expect run_command("in --seed 7") == run_command("", input: "seed 7\n{crossing.utf8_lossy()}")
    expect run_command("in --seed 7") != run_command("in")
  })
}

test "--top lists the worst first" with scenarios {
  input = "0 loss 100\n0 join a 0 0\n0 join b 0 0\n5 join c 0 0\n9 disconnect a"
  with_tool(() => {
    expect run_command("--top 1", input: input).stdout.contains(
      "Missed encounters: 3\n  tick 5: b and c, by join, in sight for 95 ticks\n  and 2 more\n"
    )
  })
}

test "an empty script has no connections to count" with scenarios {
  with_tool(() => {
    expect run_command("", input: "").stdout.contains("Connections per player: mean -\n")
  })
}

test "mistakes have their exit codes" with scenarios {
  with_tool(() => {
    expect run_command("", input: "\n3 walk ann 1 1")
      == CommandResult { exit_code: 1, stderr: "lookout: line 2: ann isn't online at that tick\n" }
    expect run_command("x")
      == CommandResult { exit_code: 2, stderr: "lookout: \"x\": no such file or folder\n" }
    expect run_command("in --top=-1").exit_code == 2
  })
}

test "a damaged script is refused or played, and never crashes" (position: u16, new_byte: u8?) {
  var input = copy crossing
  index = Int(position) % input.size
  if new_byte is some(byte) { input[index] = byte } else { input.truncate(index) }
  plan = script.parse(input.utf8_lossy()) catch _ { return }
  expect summary.overview(plan, simulation.run(plan, 1), 10).contains("Searches")
}

fn expect_report(arguments: Str, input: Str, report: Str) {
  with_tool(() => {
    expect run_command(arguments, input: input) == CommandResult { stdout: "{report}\n" }
  })
}

const ring = """
  latency 1 1
  ticks 100
  0 join mid 0 0
  0 join p1 1990 200
  0 join p2 1831 805
  0 join p3 1493 1331
  0 join p4 1008 1727
  0 join p5 425 1954
  0 join p6 -200 1990
  0 join p7 -805 1831
  0 join p8 -1331 1493
  0 join p9 -1727 1008
  0 join p10 -1954 425
  0 join p11 -1990 -200
  0 join p12 -1831 -805
  0 join p13 -1493 -1331
  0 join p14 -1008 -1727
  0 join p15 -425 -1954
  0 join p16 200 -1990
  0 join p17 805 -1831
  0 join p18 1331 -1493
  0 join p19 1727 -1008
  0 join p20 1954 -425
  """

test "the player in the middle of a ring is reported as serving all of it" with scenarios {
  expect_report("", ring, """
    21 players, 100 ticks

    Encounters      total   on time      late    missed mean late
    by walk             0         0         0         0         -
    by teleport         0         0         0         0         -
    by join             0         0         0         0         -

    Late introductions: 0

    Missed encounters: 0

    Lost touch: 0

    Connections per player: mean 6.7, peak 20 (mid)
    Messages: 14341 sent, 0 lost
    Searches: 42
    """)
}

test "an encounter that one player never saw is missed" with scenarios {
  input = """
    latency 1 1
    ticks 60
    0 join ann 0 0
    0 join bob 1000 0
    30 loss 100
    40 teleport bob 5 0
    """
  expect_report("", input, """
    2 players, 60 ticks

    Encounters      total   on time      late    missed mean late
    by walk             0         0         0         0         -
    by teleport         1         0         0         1         -
    by join             0         0         0         0         -

    Late introductions: 0

    Missed encounters: 1
      tick 40: ann and bob, by teleport, in sight for 20 ticks

    Lost touch: 0

    Connections per player: mean 0.8, peak 1 (ann)
    Messages: 105 sent, 45 lost
    Searches: 7
    """)
}

test "a teleport next to one's lookout is late until the news arrives" with scenarios {
  input = "latency 3 3\nticks 60\n0 join ann 0 0\n0 join bob 1000 0\n40 teleport bob 5 0\n"
  expect_report("", input, """
    2 players, 60 ticks

    Encounters      total   on time      late    missed mean late
    by walk             0         0         0         0         -
    by teleport         1         0         1         0       3.0
    by join             0         0         0         0         -

    Late introductions: 1
      tick 40: ann and bob, by teleport, 3 ticks late

    Missed encounters: 0

    Lost touch: 0

    Connections per player: mean 0.9, peak 1 (ann)
    Messages: 118 sent, 0 lost
    Searches: 4
    """)
}

test "two players who forget each other side by side have lost touch" with scenarios {
  input = "latency 1 1\nticks 200\n0 join ann 0 0\n0 join bob 5 0\n30 loss 100\n"
  expect_report("", input, """
    2 players, 200 ticks

    Encounters      total   on time      late    missed mean late
    by walk             0         0         0         0         -
    by teleport         0         0         0         0         -
    by join             1         0         1         0       1.0

    Late introductions: 1
      tick 0: ann and bob, by join, 1 tick late

    Missed encounters: 0

    Lost touch: 1
      tick 0: ann and bob, by join, out of touch for 150 ticks

    Connections per player: mean 0.2, peak 1 (ann)
    Messages: 160 sent, 100 lost
    Searches: 62
    """)
}

test "lost touch adds up an encounter's gaps, and lists the largest first" with scenarios {
  input = """
    latency 1 1
    ticks 300
    0 join ann 0 0
    0 join bob 5 0
    0 join cy 1000 0
    0 join dee 1005 0
    0 join eve 2000 0
    0 join fay 2005 0
    100 loss bob 100
    125 loss bob 0
    100 loss dee 100
    130 loss dee 0
    200 loss dee 100
    230 loss dee 0
    270 loss fay 100
    """
  expect_report("--top 2", input, """
    6 players, 300 ticks

    Encounters      total   on time      late    missed mean late
    by walk             0         0         0         0         -
    by teleport         0         0         0         0         -
    by join             3         0         3         0       2.3

    Late introductions: 3
      tick 0: cy and dee, by join, 3 ticks late
      tick 0: ann and bob, by join, 2 ticks late
      and 1 more

    Missed encounters: 0

    Lost touch: 3
      tick 0: cy and dee, by join, out of touch for 24 ticks
      tick 0: eve and fay, by join, out of touch for 10 ticks
      and 1 more

    Connections per player: mean 1.6, peak 3 (ann)
    Messages: 3072 sent, 298 lost
    Searches: 45
    """)
}

test "a script whose lines end in bare carriage returns is played in full" with scenarios {
  input = "# two friends\rlatency 1 1\r0 join ann 0 0 # first\r0 join bob 3 4\r"
  expect_report("", input, """
    2 players, 100 ticks

    Encounters      total   on time      late    missed mean late
    by walk             0         0         0         0         -
    by teleport         0         0         0         0         -
    by join             1         0         1         0       1.0

    Late introductions: 1
      tick 0: ann and bob, by join, 1 tick late

    Missed encounters: 0

    Lost touch: 0

    Connections per player: mean 1.0, peak 1 (ann)
    Messages: 202 sent, 0 lost
    Searches: 4
    """)
}

test "a mistake's line number counts each kind of line end once" with scenarios {
  input = "# one\r\n0 join ann 0 0\r\r0 join bob 3 4\n5 walk cy 1 0\r"
  with_tool(() => {
    expect run_command("", input: input)
      == CommandResult { exit_code: 1, stderr: "lookout: line 5: cy isn't online at that tick\n" }
  })
}

test "on one spot, a cap leaves out whoever joined last" with scenarios {
  input = "contacts 16\nticks 20\nlatency 1 1\n0 crowd f 18 0 0 0 0\n"
  expect_report("--top 0 --players", input, """
    18 players, 20 ticks

    Encounters      total   on time      late    missed mean late
    by walk             0         0         0         0         -
    by teleport         0         0         0         0         -
    by join           153         0       153         0       4.0

    Late introductions: 153

    Missed encounters: 0

    Lost touch: 0

    Connections per player: mean 13.9, peak 17 (f1)
    Messages: 9056 sent, 0 lost
    Searches: 18

    f1: mean 14.9, peak 17, ends with f2 f3 f4 f5 f6 f7 f8 f9 f10 f11 f12 f13 f14 f15 f16 f17
    f2: mean 14.6, peak 17, ends with f1 f3 f4 f5 f6 f7 f8 f9 f10 f11 f12 f13 f14 f15 f16 f17
    f3: mean 14.1, peak 17, ends with f1 f2 f4 f5 f6 f7 f8 f9 f10 f11 f12 f13 f14 f15 f16 f17
    f4: mean 14.6, peak 17, ends with f1 f2 f3 f5 f6 f7 f8 f9 f10 f11 f12 f13 f14 f15 f16 f17
    f5: mean 14.1, peak 17, ends with f1 f2 f3 f4 f6 f7 f8 f9 f10 f11 f12 f13 f14 f15 f16 f17
    f6: mean 14.4, peak 17, ends with f1 f2 f3 f4 f5 f7 f8 f9 f10 f11 f12 f13 f14 f15 f16 f17
    f7: mean 14.2, peak 17, ends with f1 f2 f3 f4 f5 f6 f8 f9 f10 f11 f12 f13 f14 f15 f16 f17
    f8: mean 13.8, peak 17, ends with f1 f2 f3 f4 f5 f6 f7 f9 f10 f11 f12 f13 f14 f15 f16 f17
    f9: mean 13.7, peak 17, ends with f1 f2 f3 f4 f5 f6 f7 f8 f10 f11 f12 f13 f14 f15 f16 f17
    f10: mean 14.5, peak 17, ends with f1 f2 f3 f4 f5 f6 f7 f8 f9 f11 f12 f13 f14 f15 f16 f17
    f11: mean 13.5, peak 17, ends with f1 f2 f3 f4 f5 f6 f7 f8 f9 f10 f12 f13 f14 f15 f16 f17
    f12: mean 13.6, peak 17, ends with f1 f2 f3 f4 f5 f6 f7 f8 f9 f10 f11 f13 f14 f15 f16 f17
    f13: mean 13.5, peak 17, ends with f1 f2 f3 f4 f5 f6 f7 f8 f9 f10 f11 f12 f14 f15 f16 f17
    f14: mean 14.2, peak 17, ends with f1 f2 f3 f4 f5 f6 f7 f8 f9 f10 f11 f12 f13 f15 f16 f17
    f15: mean 13.7, peak 17, ends with f1 f2 f3 f4 f5 f6 f7 f8 f9 f10 f11 f12 f13 f14 f16 f17
    f16: mean 13.3, peak 17, ends with f1 f2 f3 f4 f5 f6 f7 f8 f9 f10 f11 f12 f13 f14 f15 f17
    f17: mean 12.8, peak 17, ends with f1 f2 f3 f4 f5 f6 f7 f8 f9 f10 f11 f12 f13 f14 f15 f16
    f18: mean 12.9, peak 16, ends with f1 f2 f3 f4 f5 f6 f7 f8 f9 f10 f11 f12 f13 f14 f15 f16
    """)
}

test "a cap that's just reached leaves nobody out" with scenarios {
  input = "contacts 16\nticks 20\nlatency 1 1\n0 crowd f 17 0 0 0 0\n"
  expect_report("--top 0 --players", input, """
    17 players, 20 ticks

    Encounters      total   on time      late    missed mean late
    by walk             0         0         0         0         -
    by teleport         0         0         0         0         -
    by join           136         0       136         0       4.0

    Late introductions: 136

    Missed encounters: 0

    Lost touch: 0

    Connections per player: mean 13.2, peak 16 (f1)
    Messages: 4695 sent, 0 lost
    Searches: 17

    f1: mean 14.2, peak 16, ends with f2 f3 f4 f5 f6 f7 f8 f9 f10 f11 f12 f13 f14 f15 f16 f17
    f2: mean 13.8, peak 16, ends with f1 f3 f4 f5 f6 f7 f8 f9 f10 f11 f12 f13 f14 f15 f16 f17
    f3: mean 13.2, peak 16, ends with f1 f2 f4 f5 f6 f7 f8 f9 f10 f11 f12 f13 f14 f15 f16 f17
    f4: mean 13.8, peak 16, ends with f1 f2 f3 f5 f6 f7 f8 f9 f10 f11 f12 f13 f14 f15 f16 f17
    f5: mean 13.1, peak 16, ends with f1 f2 f3 f4 f6 f7 f8 f9 f10 f11 f12 f13 f14 f15 f16 f17
    f6: mean 13.5, peak 16, ends with f1 f2 f3 f4 f5 f7 f8 f9 f10 f11 f12 f13 f14 f15 f16 f17
    f7: mean 13.4, peak 16, ends with f1 f2 f3 f4 f5 f6 f8 f9 f10 f11 f12 f13 f14 f15 f16 f17
    f8: mean 13.1, peak 16, ends with f1 f2 f3 f4 f5 f6 f7 f9 f10 f11 f12 f13 f14 f15 f16 f17
    f9: mean 12.8, peak 16, ends with f1 f2 f3 f4 f5 f6 f7 f8 f10 f11 f12 f13 f14 f15 f16 f17
    f10: mean 13.7, peak 16, ends with f1 f2 f3 f4 f5 f6 f7 f8 f9 f11 f12 f13 f14 f15 f16 f17
    f11: mean 12.8, peak 16, ends with f1 f2 f3 f4 f5 f6 f7 f8 f9 f10 f12 f13 f14 f15 f16 f17
    f12: mean 12.8, peak 16, ends with f1 f2 f3 f4 f5 f6 f7 f8 f9 f10 f11 f13 f14 f15 f16 f17
    f13: mean 12.8, peak 16, ends with f1 f2 f3 f4 f5 f6 f7 f8 f9 f10 f11 f12 f14 f15 f16 f17
    f14: mean 13.4, peak 16, ends with f1 f2 f3 f4 f5 f6 f7 f8 f9 f10 f11 f12 f13 f15 f16 f17
    f15: mean 12.9, peak 16, ends with f1 f2 f3 f4 f5 f6 f7 f8 f9 f10 f11 f12 f13 f14 f16 f17
    f16: mean 12.6, peak 16, ends with f1 f2 f3 f4 f5 f6 f7 f8 f9 f10 f11 f12 f13 f14 f15 f17
    f17: mean 12.8, peak 16, ends with f1 f2 f3 f4 f5 f6 f7 f8 f9 f10 f11 f12 f13 f14 f15 f16
    """)
}

test "under a cap, a player who joins again ranks by when it first joined" with scenarios {
  input = """
    contacts 16
    ticks 40
    timeout 8
    latency 1 1
    0 crowd f 19 0 0 0 0
    12 disconnect f1
    12 disconnect f2
    28 join f1 0 0
    """
  expect_report("--top 0 --players", input, """
    19 players, 40 ticks

    Encounters      total   on time      late    missed mean late
    by walk             0         0         0         0         -
    by teleport         0         0         0         0         -
    by join           188         0       188         0       4.0

    Late introductions: 188

    Missed encounters: 0

    Lost touch: 0

    Connections per player: mean 15.3, peak 18 (f1)
    Messages: 17516 sent, 0 lost
    Searches: 20

    f1: mean 14.2, peak 18, ends with f3 f4 f5 f6 f7 f8 f9 f10 f11 f12 f13 f14 f15 f16 f17 f18
    f2: mean 13.6, peak 18, ends offline
    f3: mean 15.6, peak 18, ends with f1 f4 f5 f6 f7 f8 f9 f10 f11 f12 f13 f14 f15 f16 f17 f18
    f4: mean 15.9, peak 18, ends with f1 f3 f5 f6 f7 f8 f9 f10 f11 f12 f13 f14 f15 f16 f17 f18
    f5: mean 15.6, peak 18, ends with f1 f3 f4 f6 f7 f8 f9 f10 f11 f12 f13 f14 f15 f16 f17 f18
    f6: mean 15.8, peak 18, ends with f1 f3 f4 f5 f7 f8 f9 f10 f11 f12 f13 f14 f15 f16 f17 f18
    f7: mean 15.7, peak 18, ends with f1 f3 f4 f5 f6 f8 f9 f10 f11 f12 f13 f14 f15 f16 f17 f18
    f8: mean 15.5, peak 18, ends with f1 f3 f4 f5 f6 f7 f9 f10 f11 f12 f13 f14 f15 f16 f17 f18
    f9: mean 15.4, peak 18, ends with f1 f3 f4 f5 f6 f7 f8 f10 f11 f12 f13 f14 f15 f16 f17 f18
    f10: mean 15.9, peak 18, ends with f1 f3 f4 f5 f6 f7 f8 f9 f11 f12 f13 f14 f15 f16 f17 f18
    f11: mean 15.5, peak 18, ends with f1 f3 f4 f5 f6 f7 f8 f9 f10 f12 f13 f14 f15 f16 f17 f18
    f12: mean 15.4, peak 18, ends with f1 f3 f4 f5 f6 f7 f8 f9 f10 f11 f13 f14 f15 f16 f17 f18
    f13: mean 15.4, peak 18, ends with f1 f3 f4 f5 f6 f7 f8 f9 f10 f11 f12 f14 f15 f16 f17 f18
    f14: mean 15.7, peak 18, ends with f1 f3 f4 f5 f6 f7 f8 f9 f10 f11 f12 f13 f15 f16 f17 f18
    f15: mean 15.4, peak 18, ends with f1 f3 f4 f5 f6 f7 f8 f9 f10 f11 f12 f13 f14 f16 f17 f18
    f16: mean 15.3, peak 18, ends with f1 f3 f4 f5 f6 f7 f8 f9 f10 f11 f12 f13 f14 f15 f17 f18
    f17: mean 14.7, peak 17, ends with f1 f3 f4 f5 f6 f7 f8 f9 f10 f11 f12 f13 f14 f15 f16 f18
    f18: mean 14.4, peak 16, ends with f1 f3 f4 f5 f6 f7 f8 f9 f10 f11 f12 f13 f14 f15 f16 f17
    f19: mean 14.0, peak 16, ends with f1 f3 f4 f5 f6 f7 f8 f9 f10 f11 f12 f13 f14 f15 f16 f17
    """)
}

// p1 joins at the origin, and each of the others one step on from the last.
fn row(players: Size, east: Int, north: Int) -> Text {
  List.filled_by(players, at => "0 join p{at + 1} {east * at} {north * at}\n").join("")
}

test "in a row, a cap leaves out the farthest" with scenarios {
  input = "contacts 16\nticks 30\nlatency 1 1\n{row(19, 5, 0)}"
  expect_report("--top 0 --players", input, """
    19 players, 30 ticks

    Encounters      total   on time      late    missed mean late
    by walk             0         0         0         0         -
    by teleport         0         0         0         0         -
    by join           171         0       171         0       4.1

    Late introductions: 171

    Missed encounters: 0

    Lost touch: 0

    Connections per player: mean 15.5, peak 18 (p3)
    Messages: 15755 sent, 0 lost
    Searches: 19

    p1: mean 14.9, peak 17, ends with p2 p3 p4 p5 p6 p7 p8 p9 p10 p11 p12 p13 p14 p15 p16 p17
    p2: mean 14.6, peak 17, ends with p1 p3 p4 p5 p6 p7 p8 p9 p10 p11 p12 p13 p14 p15 p16 p17
    p3: mean 15.9, peak 18, ends with p1 p2 p4 p5 p6 p7 p8 p9 p10 p11 p12 p13 p14 p15 p16 p17
    p4: mean 16.3, peak 18, ends with p1 p2 p3 p5 p6 p7 p8 p9 p10 p11 p12 p13 p14 p15 p16 p17
    p5: mean 15.9, peak 18, ends with p1 p2 p3 p4 p6 p7 p8 p9 p10 p11 p12 p13 p14 p15 p16 p17
    p6: mean 16.1, peak 18, ends with p1 p2 p3 p4 p5 p7 p8 p9 p10 p11 p12 p13 p14 p15 p16 p17
    p7: mean 16.0, peak 18, ends with p1 p2 p3 p4 p5 p6 p8 p9 p10 p11 p12 p13 p14 p15 p16 p17
    p8: mean 15.7, peak 18, ends with p1 p2 p3 p4 p5 p6 p7 p9 p10 p11 p12 p13 p14 p15 p16 p17
    p9: mean 15.7, peak 18, ends with p1 p2 p3 p4 p5 p6 p7 p8 p10 p11 p12 p13 p14 p15 p16 p17
    p10: mean 16.2, peak 18, ends with p2 p3 p4 p5 p6 p7 p8 p9 p11 p12 p13 p14 p15 p16 p17 p18
    p11: mean 15.7, peak 18, ends with p3 p4 p5 p6 p7 p8 p9 p10 p12 p13 p14 p15 p16 p17 p18 p19
    p12: mean 15.7, peak 18, ends with p3 p4 p5 p6 p7 p8 p9 p10 p11 p13 p14 p15 p16 p17 p18 p19
    p13: mean 15.6, peak 18, ends with p3 p4 p5 p6 p7 p8 p9 p10 p11 p12 p14 p15 p16 p17 p18 p19
    p14: mean 16.1, peak 18, ends with p3 p4 p5 p6 p7 p8 p9 p10 p11 p12 p13 p15 p16 p17 p18 p19
    p15: mean 15.7, peak 18, ends with p3 p4 p5 p6 p7 p8 p9 p10 p11 p12 p13 p14 p16 p17 p18 p19
    p16: mean 15.4, peak 18, ends with p3 p4 p5 p6 p7 p8 p9 p10 p11 p12 p13 p14 p15 p17 p18 p19
    p17: mean 15.7, peak 18, ends with p3 p4 p5 p6 p7 p8 p9 p10 p11 p12 p13 p14 p15 p16 p18 p19
    p18: mean 14.0, peak 16, ends with p3 p4 p5 p6 p7 p8 p9 p10 p11 p12 p13 p14 p15 p16 p17 p19
    p19: mean 13.5, peak 16, ends with p3 p4 p5 p6 p7 p8 p9 p10 p11 p12 p13 p14 p15 p16 p17 p18
    """)
}

test "a waiting greeting to a peer who is left out is dropped" with scenarios {
  input = "contacts 17\nticks 40\nbudget 10\n{row(20, 3, 3)}"
  expect_report("--top 0 --players", input, """
    20 players, 40 ticks

    Encounters      total   on time      late    missed mean late
    by walk             0         0         0         0         -
    by teleport         0         0         0         0         -
    by join           190         0       190         0       7.6

    Late introductions: 190

    Missed encounters: 0

    Lost touch: 0

    Connections per player: mean 15.5, peak 19 (p1)
    Messages: 7114 sent, 0 lost
    Searches: 20
    Unsent: 8016 replaced, 18 dropped, 397 still waiting
    Sent per player and tick: mean 8.9, peak 10 (p1)

    Over budget: 20

    p1: mean 15.1, peak 19, ends with p2 p3 p4 p5 p6 p7 p8 p9 p10 p11 p12 p13 p14 p15 p16 p17 p18
    p2: mean 15.1, peak 19, ends with p1 p3 p4 p5 p6 p7 p8 p9 p10 p11 p12 p13 p14 p15 p16 p17 p18
    p3: mean 16.3, peak 19, ends with p1 p2 p4 p5 p6 p7 p8 p9 p10 p11 p12 p13 p14 p15 p16 p17 p18
    p4: mean 16.4, peak 19, ends with p1 p2 p3 p5 p6 p7 p8 p9 p10 p11 p12 p13 p14 p15 p16 p17 p18
    p5: mean 15.9, peak 19, ends with p1 p2 p3 p4 p6 p7 p8 p9 p10 p11 p12 p13 p14 p15 p16 p17 p18
    p6: mean 15.1, peak 19, ends with p1 p2 p3 p4 p5 p7 p8 p9 p10 p11 p12 p13 p14 p15 p16 p17 p18
    p7: mean 16.3, peak 19, ends with p1 p2 p3 p4 p5 p6 p8 p9 p10 p11 p12 p13 p14 p15 p16 p17 p18
    p8: mean 15.1, peak 19, ends with p1 p2 p3 p4 p5 p6 p7 p9 p10 p11 p12 p13 p14 p15 p16 p17 p18
    p9: mean 15.5, peak 19, ends with p1 p2 p3 p4 p5 p6 p7 p8 p10 p11 p12 p13 p14 p15 p16 p17 p18
    p10: mean 16.5, peak 19, ends with p1 p2 p3 p4 p5 p6 p7 p8 p9 p11 p12 p13 p14 p15 p16 p17 p18
    p11: mean 15.7, peak 19, ends with p2 p3 p4 p5 p6 p7 p8 p9 p10 p12 p13 p14 p15 p16 p17 p18 p19
    p12: mean 15.6, peak 19, ends with p3 p4 p5 p6 p7 p8 p9 p10 p11 p13 p14 p15 p16 p17 p18 p19 p20
    p13: mean 15.5, peak 19, ends with p3 p4 p5 p6 p7 p8 p9 p10 p11 p12 p14 p15 p16 p17 p18 p19 p20
    p14: mean 16.1, peak 19, ends with p3 p4 p5 p6 p7 p8 p9 p10 p11 p12 p13 p15 p16 p17 p18 p19 p20
    p15: mean 15.9, peak 19, ends with p3 p4 p5 p6 p7 p8 p9 p10 p11 p12 p13 p14 p16 p17 p18 p19 p20
    p16: mean 15.5, peak 19, ends with p3 p4 p5 p6 p7 p8 p9 p10 p11 p12 p13 p14 p15 p17 p18 p19 p20
    p17: mean 15.7, peak 19, ends with p3 p4 p5 p6 p7 p8 p9 p10 p11 p12 p13 p14 p15 p16 p18 p19 p20
    p18: mean 15.0, peak 19, ends with p3 p4 p5 p6 p7 p8 p9 p10 p11 p12 p13 p14 p15 p16 p17 p19 p20
    p19: mean 13.5, peak 17, ends with p3 p4 p5 p6 p7 p8 p9 p10 p11 p12 p13 p14 p15 p16 p17 p18 p20
    p20: mean 14.1, peak 17, ends with p3 p4 p5 p6 p7 p8 p9 p10 p11 p12 p13 p14 p15 p16 p17 p18 p19
    """)
}

test "a cap that's never exceeded leaves the example's report alone" with scenarios {
  expect report_for("--players", "contacts 1000000000\n{crossing.utf8_lossy()}")
    == saved_report("crossing")
}

test "a bad cap is a mistake in the script" with scenarios {
  expected = "expected a whole number from 16 to 1000000000"
  with_tool(() => {
    expect run_command("", input: "0 join ann 0 0\ncontacts 15\n")
      == CommandResult { exit_code: 1, stderr: "lookout: line 2: {expected}, but got '15'\n" }
    expect run_command("", input: "contacts 16\n0 join ann 0 0\ncontacts 1000000001\n")
      == CommandResult {
        exit_code: 1,
        stderr: "lookout: line 3: {expected}, but got '1000000001'\n",
      }
  })
}

test "a client who is alone searches again as soon as recheck says" with scenarios {
  input = """
    ticks 300
    timeout 1200
    recheck 10
    0 join ann 0 0
    0 join bob 5 0
    0 loss 100
    1 loss 0
    """
  expect_report("", input, """
    2 players, 300 ticks

    Encounters      total   on time      late    missed mean late
    by walk             0         0         0         0         -
    by teleport         0         0         0         0         -
    by join             1         0         1         0      12.0

    Late introductions: 1
      tick 0: ann and bob, by join, 12 ticks late

    Missed encounters: 0

    Lost touch: 0

    Connections per player: mean 1.0, peak 1 (ann)
    Messages: 637 sent, 2 lost
    Searches: 60
    """)
}

test "with recheck 0, a client who is alone still searches" with scenarios {
  input = "ticks 100\ntimeout 120\nrecheck 0\n0 join ann 0 0\n"
  expect_report("", input, """
    1 player, 100 ticks

    Encounters      total   on time      late    missed mean late
    by walk             0         0         0         0         -
    by teleport         0         0         0         0         -
    by join             0         0         0         0         -

    Late introductions: 0

    Missed encounters: 0

    Lost touch: 0

    Connections per player: mean 0.0, peak 0 (ann)
    Messages: 0 sent, 0 lost
    Searches: 4
    """)
}
