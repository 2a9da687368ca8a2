// What counts as late, missed or lost touch, and as a connection. src/simulation.tests compares the
// same figures with a model.
import server/scenarios
import ../simulation { Connections }
import ../tally { Tally }
import ./helpers { played, report_for, saved_report }

// Encounters

test "a teleport next to one's lookout is late until the news arrives" with scenarios {
  input = "latency 3 3\nticks 60\n0 join ann 0 0\n0 join bob 1000 0\n40 teleport bob 5 0\n"
  report = report_for("", input)
  expect report.contains("tick 40: ann and bob, by teleport, 3 ticks late")
  expect report == saved_report("late_teleport")
}

test "a teleport next to one's lookout is missed if no message gets through" with scenarios {
  input = """
    latency 1 1
    ticks 60
    0 join ann 0 0
    0 join bob 1000 0
    30 loss 100
    40 teleport bob 5 0
    """
  report = report_for("", input)
  expect report.contains("tick 40: ann and bob, by teleport, in sight for 20 ticks")
  expect report == saved_report("missed_teleport")
}

test "two players who forget each other side by side have lost touch" with scenarios {
  input = "latency 1 1\nticks 200\n0 join ann 0 0\n0 join bob 5 0\n30 loss 100\n"
  report = report_for("", input)
  expect report.contains("tick 0: ann and bob, by join, out of touch for 150 ticks")
  expect report == saved_report("lost_touch")
}

test "lost touch adds up an encounter's gaps, and lists the largest first" with scenarios {
  input = """
    latency 1 1
    ticks 300
    0 join ann 0 0
    0 join bob 5 0
    0 join cy 1000 0
    0 join dee 1005 0
    0 join eve 2000 0
    0 join fay 2005 0
    100 loss bob 100
    125 loss bob 0
    100 loss dee 100
    130 loss dee 0
    200 loss dee 100
    230 loss dee 0
    270 loss fay 100
    """
  report = report_for("--top 2", input)
  expect report.contains("Lost touch: 3\n  tick 0: cy and dee, by join, out of touch for 24 ticks")
  expect report == saved_report("several_gaps")
}

// Connections

test "a mutual contact counts once, over the ticks for which the player was online" {
  // Ann's search reaches Bob at tick 1, and his reaches her. She last hears of him from tick 9, and
  // so forgets him at tick 15. He is back at tick 18, and she hears of it at tick 19.
  text = "latency 1 1\ntimeout 5\nticks 20\n0 join ann 0 0\n0 join bob 9 0\n10 disconnect bob\n18 join bob 0 9"
  expect played(text, 1).connections == [
    Connections { tally: Tally { ticks: 20, total: 15, peak: 1 }, at_end: [1] },
    Connections { tally: Tally { ticks: 12, total: 10, peak: 1 }, at_end: [0] },
  ]
}

const ring = """
  latency 1 1
  ticks 100
  0 join mid 0 0
  0 join p1 1990 200
  0 join p2 1831 805
  0 join p3 1493 1331
  0 join p4 1008 1727
  0 join p5 425 1954
  0 join p6 -200 1990
  0 join p7 -805 1831
  0 join p8 -1331 1493
  0 join p9 -1727 1008
  0 join p10 -1954 425
  0 join p11 -1990 -200
  0 join p12 -1831 -805
  0 join p13 -1493 -1331
  0 join p14 -1008 -1727
  0 join p15 -425 -1954
  0 join p16 200 -1990
  0 join p17 805 -1831
  0 join p18 1331 -1493
  0 join p19 1727 -1008
  0 join p20 1954 -425
  """

test "the player in the middle of a ring is reported as serving all of it" with scenarios {
  report = report_for("", ring)
  expect report.contains("peak 20 (mid)")
  expect report == saved_report("ring")
}
