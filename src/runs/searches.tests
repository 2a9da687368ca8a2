// When a client searches, and what a search finds.
import server/scenarios
import ./helpers { far_apart, played, report_for, saved_report }

test "a join or a teleport starts one search, at that very tick" (seed: Int) {
  text = "recheck 0\ntimeout 400\nticks 31\n0 join ann 0 0\n0 join bob 900 0\n"
  expect played(text, seed).searches == 2
  expect played("{text}30 teleport ann {each(0, 5, 9000)} 0", seed).searches == 3
  expect played("{text}30 teleport * 5 5\n30 walk ann 1 1", seed).searches == 4
  expect played("{text}30 disconnect ann\n30 join ann 0 0", seed).searches == 3
}

test "a teleport's search finds the new neighbors" {
  results = played("{far_apart()}recheck 0\nticks 250\n200 teleport p0 5700 50", each(0..10))
  [meeting] = results.encounters else panic("only p19 is in sight")
  expect meeting.pair == (0, 19) and meeting.cause == :teleport

  // At worst there are 19 hops and a reply, of 2 ticks each, and then a greeting and its answer.
  expect meeting.outcome is :on_time | :late(1..=44)
}

test "a teleport finds the new neighbor at once, even if every old contact has just left" (
  seed: Int,
) {
  text = """
    recheck 0
    latency 1 1
    0 join ann 0 0
    0 join bob 900 0
    0 join cy 5000 0
    60 disconnect bob
    60 teleport ann 5000 50
    """
  expect played(text, seed).encounters.map(each => (each.pair, each.outcome))
    == [((0, 2), :late(2))]
}

test "a client who is alone searches again as soon as recheck says" with scenarios {
  input = """
    ticks 300
    timeout 1200
    recheck 10
    0 join ann 0 0
    0 join bob 5 0
    0 loss 100
    1 loss 0
    """
  report = report_for("", input)
  expect report.contains("tick 0: ann and bob, by join, 12 ticks late")
  expect report == saved_report("alone_with_recheck")
}

test "with recheck 0, a client who is alone still searches" with scenarios {
  input = "ticks 100\ntimeout 120\nrecheck 0\n0 join ann 0 0\n"
  report = report_for("", input)
  expect report.contains("Searches: 4\n")
  expect report == saved_report("alone_without_recheck")
}
