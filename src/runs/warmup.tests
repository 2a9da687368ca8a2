// What the warmup leaves out of the report, and what it doesn't.
import server/scenarios { CommandResult, run_command }
import ../main { with_tool }
import ../script
import ../simulation { Acts, Load, Results, Stage, Uploads, Who }
import ../summary
import ../tally { Tally }
import ./helpers { head_on, in_table, loads_of, outcomes, played, report_for, saved_report }

test "only the encounters that began before the warmup stay out of the table" {
  text = "warmup 5\n0 join a 0 0\n4 join b 0 0\n5 join c 0 0"
  expect in_table(played(text, 1)).map(each => each.pair) == [(0, 2), (1, 2)]
}

test "touch that's lost after the warmup counts, even if the encounter began before its end" {
  text = "warmup 5\nlatency 1 1\n0 join a 0 0\n4 join b 0 0\n5 join c 0 0\n30 loss 100"
  results = played(text, 1)
  expect in_table(results).map(each => (each.pair, each.lost_touch)) == [((0, 2), 50), ((1, 2), 50)]

  // These two are first in touch at tick 6, so tick 5 counts as well.
  carried_over = results.encounters.filter(each => each.outcome is :carried_over)
  expect carried_over.map(each => (each.pair, each.lost_touch)) == [((0, 1), 51)]
  expect outcomes(played("{text}\nwarmup 0", 1), 0, 1) == [:late(2)]
}

test "a warmup doesn't hide a blackout that comes after it" with scenarios {
  input = "ticks 200\nwarmup 10\n0 crowd f 10 0 0 10 0\n30 loss 100\n"
  report = report_for("--top 2", input)
  expect report.contains("Lost touch: 45\n  tick 0: f1 and f2, by join, out of touch for 150 ticks")
  expect report == saved_report("blackout_after_warmup")
}

test "an earlier encounter loses touch from the warmup on, even if it never had it" with scenarios {
  input = """
    latency 1 1
    ticks 120
    warmup 60
    0 join gus 3000 0
    0 join ann 0 0
    0 join bob 5 0
    0 join eve 2000 0
    0 join fay 2005 0
    0 join ida 4000 0
    0 join cy 1000 0
    10 loss fay 100
    35 loss fay 0
    30 loss bob 100
    70 loss bob 0
    50 join jo 4005 0
    50 loss jo 100
    60 disconnect jo
    59 join dee 1005 0
    59 loss dee 100
    80 disconnect dee
    60 join hal 3005 0
    80 loss hal 100
    """
  report = report_for("", input)
  expect report.contains("tick 59: cy and dee, by join, out of touch for 20 ticks")
  expect report == saved_report("carried_over")
}

test "a warmup at the last tick counts that one tick" with scenarios {
  input = """
    warmup 500
    warmup 199
    latency 1 1
    0 join ann 0 0
    0 join bob 5 0
    30 loss 100
    ticks 200
    """
  report = report_for("", input)
  expect report.contains("tick 0: ann and bob, by join, out of touch for 1 tick\n")
  expect report == saved_report("warmup_at_last_tick")
}

test "lost touch from before the warmup is listed under a cap and budgets too" with scenarios {
  input = """
    ticks 90
    warmup 30
    contacts 16
    timeout 10
    0 crowd fan 22 0 0 40 3
    0 join far 3000 100
    0 loss 10
    25 budget fan1* 1
    45 teleport far 20 20
    60 disconnect fan2*
    70 join fan2 0 0
    """
  report = report_for("--top 3 --budget 12", input)
  expect report.contains(
    "Lost touch: 198\n  tick 0: fan12 and fan15, by join, out of touch for 53 ticks"
  )
  expect report == saved_report("warmup_cap_and_budgets")
}

type Warmup = Int where 0 <= it < 20

test "a report's figures add up to each pair's ticks out of touch, from the warmup on" (
  acts: Acts,
  drawn: Warmup,
  seed: Int,
) {
  stage = Stage(acts)
  frames = stage.frames(seed)
  warmup = each(0, drawn)
  plan = script.parse("{stage.script()}warmup {warmup}")
  results = simulation.run(plan, seed)
  report = summary.overview(plan, results, results.encounters.size)
  for a in 0..plan.names.size {
    for b in a + 1..plan.names.size {
      figures = report.lines()
        .filter(line => line.contains(": p{a} and p{b},"))
        .flat_map(line => line.words().filter_map(word => word.to_int()))
      expect figures.sum() == frames[warmup..].count(
        frame => frame.clients_in_sight(a, b) is not none and not frame.are_in_touch(a, b)
      )
    }
  }
}

test "the warmup leaves the counts of connections, messages and searches alone" (seed: Int) {
  whole = played("{head_on}\n0 loss 10", seed)
  last = played("{head_on}\n0 loss 10\nwarmup 99", seed)
  expect last == Results { ..whole, encounters: last.encounters }
  expect last.encounters.all(each => each.outcome is :carried_over and each.lost_touch == 0)
}

// Bob's greeting waits from tick 5, and he leaves at tick 9.
test "the warmup leaves ticks out of the loads, but not out of a wait or of what's unsent" {
  text = "latency 1 1\nticks 12\nwarmup 7\n0 join ann 0 0\n0 join bob 5 0\n5 budget bob 0\n9 disconnect bob"
  expect played(text, 1).uploads == Uploads {
    replaced: 3,
    dropped: 1,
    waiting: 0,
    loads: [
      Load { sent: Tally { ticks: 5, total: 5, peak: 1 } },
      Load { sent: Tally { ticks: 2 }, ticks_behind: 2, longest_wait: 4 },
    ],
  }
}

test "under a budget, the warmup changes only the figures" (acts: Acts, budget: Who, seed: Int) {
  text = "{Stage(acts).script()}budget {budget}\n"
  whole = played(text, seed)
  last = played("{text}warmup 19", seed)
  for id, load in loads_of(last) {
    expect load.sent.ticks == if whole.connections[id].at_end is none { 0 } else { 1 }
    expect load == Load {}
      or (load.sent.ticks == 1 and load.sent.total == load.sent.peak and load.ticks_behind <= 1)
  }

  expect in_table(last) == whole.encounters.filter(each => each.start == 19)
  expect last == Results {
    ..whole,
    encounters: last.encounters,
    uploads: whole.uploads.map(its => Uploads { ..its, loads: loads_of(last) }),
  }
}

test "if nothing is sent from the warmup on, the peak names the first to join" with scenarios {
  input = """
    ticks 12
    warmup 8
    budget 5
    latency 1 1
    0 join ann 0 0
    4 disconnect ann
    6 join bob 0 0
    """
  report = report_for("--players", input)
  expect report.contains("Sent per player and tick: mean 0.0, peak 0 (ann)")
  expect report == saved_report("nothing_sent")
}

test "a warmup that covers the whole run is a mistake" with scenarios {
  advice = "so set 'ticks' higher"
  with_tool(() => {
    expect run_command("--budget 0", input: "warmup 500\n0 crowd f 10 0 0 10 0\n0 loss 100\n")
      == CommandResult { exit_code: 1, stderr: "lookout: line 1: the last tick is 99, {advice}\n" }
    expect run_command("", input: "warmup 5\n0 join ann 0 0\nwarmup 40\nticks 40\n")
      == CommandResult { exit_code: 1, stderr: "lookout: line 3: the last tick is 39, {advice}\n" }
  })
}

test "any other mistake is reported before a warmup that's too long" with scenarios {
  with_tool(() => {
    expect run_command("", input: "warmup 500\n0 join ann 0 0\n3 walk bob 1 1\n")
      == CommandResult { exit_code: 1, stderr: "lookout: line 3: bob isn't online at that tick\n" }
  })
}
