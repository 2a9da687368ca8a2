// What a script's events do to players who leave, join again or wander.
import server/scenarios
import ./helpers { outcomes, played, report_for, saved_report, settled_crowd }

// Leaving, and joining again

test "a message for a player who has left isn't counted as lost" (seed: Int) {
  expect played("0 join ann 0 0\n0 join bob 9 0\n20 disconnect bob", seed).messages_lost == 0
}

test "a player who joins again keeps its link's loss, and remembers nobody" (seed: Int) {
  text = "0 join ann 0 0\n0 join bob 9 0\n20 loss bob 100\n25 disconnect bob\n26 join bob 9 0\n"
  expect outcomes(played(text, seed), 0, 1) is [:late(_), :missed]
  expect played("{text}ticks 27", seed).connections.map(each => each.at_end) == [[1], []]
}

test "a player who drops and is back at the same tick has to be found again" (seed: Int) {
  text = "0 join ann 0 0\n0 join bob 5 0\n30 loss 100\n40 disconnect bob\n40 join bob 5 0"
  expect outcomes(played(text, seed), 0, 1) is [:late(_), :missed]
}

// Bob sends nothing on his second visit, but Ann still places him where his first one ended.
test "a player who joins again may be in touch by a position from its last visit" with scenarios {
  input = """
    latency 1 1
    0 join ann 0 0
    0 join bob 5 0
    50 disconnect bob
    60 join bob 90 0
    60 budget bob 0
    69 disconnect bob
    """
  report = report_for("", input)
  expect report.contains("by join             2         1         1         0")
  expect report == saved_report("in_touch_by_last_visit")
}

// Crowds

test "a crowd's member who is told to walk stops wandering" (seed: Int) {
  text = "0 crowd fan 1 0 0 0 9\n0 walk fan1 10 0\n0 join ann 600 0"
  expect played(text, seed).encounters.map(each => (each.start, each.ticks)) == [(50, 21)]
}

test "a crowd's member who teleports heads back toward its square" {
  text = "ticks 400\n0 crowd fan 1 0 0 10 20\n0 teleport fan1 300 300\n0 join ann 0 0"
  expect played(text, each(0..10)).encounters.map(each => each.cause) == [:walk]
}

test "losses don't change where a crowd walks" {
  clear = played(settled_crowd, 1).encounters
  lossy = played("{settled_crowd}0 loss 60", 1).encounters
  expect clear.map(each => (each.pair, each.start, each.ticks))
    == lossy.map(each => (each.pair, each.start, each.ticks))
}
