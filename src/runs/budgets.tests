// Upload budgets: who gets which, what waits in line, and the figures in the report.
import server/scenarios { CommandResult, run_command }
import ../main { crossing, with_tool }
import ../simulation { Acts, Results, Stage, Uploads, Who, clients_after }
import ./helpers { loads_of, outcomes, played, report_for, saved_report }

// Which budget a player has

test "--budget takes the setting's place, and a player's own budget overrides it" with scenarios {
  input = "0 crowd fan 5 0 0 20 1\n30 budget fan1 4\n"
  with_tool(() => {
    expected = run_command("", input: "{input}budget 2")
    expect expected.stdout.contains("peak 4 (fan1)\n\nOver budget: 5\n")
    expect run_command("--budget 2", input: input) == expected
    expect run_command("--budget 2", input: "{input}budget 0") == expected
  })
}

test "a player's own budget overrides everyone's, even after it joins again" (seed: Int) {
  text = "0 join ann 0 0\n0 join bob 5 0\n0 budget * 9\n20 disconnect bob\n50 join bob 5 0\n"
  expect outcomes(played("{text}budget 0", seed), 0, 1) is [:late(_), :late(_)]
  expect outcomes(played("{text}budget 9\n10 budget bob 0", seed), 0, 1) is [:late(_), :missed]
}

test "players' own budgets override the option, and outlast a disconnect" with scenarios {
  input = """
    latency 1 1
    ticks 70
    timeout 8
    recheck 10
    budget 50
    0 join ann 0 0
    0 join tab1 20 0
    0 join tab2 0 20
    0 join bob 20 20
    15 budget tab* 0
    35 budget tab1 3
    40 disconnect tab2
    45 join tab2 0 20
    """
  report = report_for("--budget 2", input)
  expect report.contains("peak 3 (tab1)")
  expect report.contains("tick 45: ann and tab2, by join, in sight for 25 ticks")
  expect report == saved_report("own_budgets")
}

test "a bad budget is a wrong option, or a mistake in the script" with scenarios {
  with_tool(() => {
    for bad in ["-1", "1000000001", "1.5", "many"] {
      refused = run_command("--budget {bad}", input: "0 join ann 0 0\n")
      expect refused.exit_code == 2 and refused.stdout == "" and refused.stderr.contains("budget")
    }

    expect run_command("--budget 1", input: "budget -1").exit_code == 1
    expect run_command("", input: "budget 4\n0 join ann 0 0\n5 budget ann -1\n") == CommandResult {
      exit_code: 1,
      stderr: "lookout: line 3: expected a whole number from 0 to 1000000000, but got '-1'\n",
    }
  })
}

// What leaves, and what waits

test "a budget of 0 sends nothing, though searches still start" (seed: Int) {
  results = played("budget 0\nticks 10\n0 join ann 0 0\n0 join bob 5 0", seed)
  expect results.messages_sent == 0 and results.searches == 4
  expect outcomes(results, 0, 1) == [:missed]
}

test "a player with a budget of 0 keeps replacing one greeting" with scenarios {
  input = """
    latency 1 1
    ticks 10
    0 join ann 0 0
    0 join bob 5 0
    5 budget bob 0
    """
  report = report_for("", input)
  expect report.contains("Unsent: 4 replaced, 0 dropped, 1 still waiting")
  expect report == saved_report("budget_of_0")
}

test "a lost message uses budget" (seed: Int) {
  results = played("budget 1\nticks 15\n0 crowd fan 5 0 0 20 0\n10 loss 100", seed)
  expect results.messages_lost == 5 * 5
}

// Ann has a line of greetings to her old neighbors when she jumps to Eve, who is her lookout.
test "a teleport's search doesn't wait behind the line" (seed: Int) {
  text = """
    latency 1 1
    recheck 0
    ticks 70
    0 crowd fan 8 0 0 20 0
    0 join eve 2000 0
    0 join ann 100 0
    50 budget ann 1
    60 teleport ann 2000 50
    """
  expect outcomes(played(text, seed), 8, 9) == [:late(1)]
}

test "a teleport's search overtakes the line" with scenarios {
  input = """
    latency 1 1
    ticks 50
    0 join ann 0 0
    0 join bob 30 0
    0 join cy 0 30
    0 join dee 30 30
    0 join eve 2000 0
    0 join fay 2030 40
    20 budget ann 1
    30 teleport ann 2000 60
    """
  report = report_for("", input)
  expect report.contains("tick 30: ann and eve, by teleport, 2 ticks late")
  expect report == saved_report("search_overtakes")
}

test "a far lookout of a player who is over budget keeps hearing from it" (seed: Int) {
  text = "0 crowd fan 5 0 0 20 0\n0 join ann 100 0\n0 join far 9000 0\n30 budget ann 1\nrecheck 0"
  expect clients_after(text, seed)[6].view.peers
    .any(seen => seen.report.player == 5 and seen.is_confirmed)
}

test "a player who is over budget still serves its far contact" with scenarios {
  input = """
    latency 1 1
    ticks 60
    warmup 20
    0 join mid 0 0
    0 join n 0 90
    0 join e 90 0
    0 join s 0 -90
    0 join w -90 0
    0 join far 5000 3000
    10 budget mid 1
    """
  report = report_for("--players", input)
  expect report.contains("mid: mean 4.8, peak 5, ends with n e s w far")
  expect report == saved_report("far_contact_served")
}

// The figures in the report

test "a budget that's never exceeded only adds its lines to the example's report" with scenarios {
  (before, _) = saved_report("crossing").cut_text("\n\nann: ")
  expect report_for("--budget 1000000000", crossing.utf8_lossy()) == """
    {before}
    Unsent: 0 replaced, 0 dropped, 0 still waiting
    Sent per player and tick: mean 2.0, peak 6 (ann)

    Over budget: 0

    """
}

test "a budget that's just enough only adds its own figures, and any less holds a message back" (
  acts: Acts,
  seed: Int,
) {
  text = Stage(acts).script()
  most = loads_of(played("{text}budget 1000000000", seed)).map(load => load.sent.peak).max() else 0
  results = played("{text}budget {most}", seed)
  expect Results { ..results, uploads: none } == played(text, seed)
  expect results.uploads is some(Uploads { replaced: 0, dropped: 0, waiting: 0, .. })
  expect loads_of(results).all(load => load.ticks_behind == 0)
  if most > 0 {
    short = played("{text}budget {most - 1}", seed)
    expect short.uploads is some(uploads)
      and (uploads.replaced > 0 or uploads.loads.any(load => load.ticks_behind > 0))
  }
}

test "the loads add up to what the network carried" (acts: Acts, budget: Who, seed: Int) {
  text = "{Stage(acts).script()}budget {budget}\n"
  whole = played(text, seed)
  expect loads_of(whole).sum(load => load.sent.total) == whole.messages_sent
  expect loads_of(whole).map(load => load.sent.ticks)
    == whole.connections.map(each => each.tally.ticks)
  expect loads_of(whole).all(load => load.sent.peak <= budget)
}

test "a crowd that's over budget is listed up to --top" with scenarios {
  input = """
    ticks 120
    warmup 40
    budget 4
    0 crowd fan 20 0 0 150 3
    0 loss 10
    70 teleport fan7 0 0
    90 disconnect fan2*
    """
  report = report_for("--top 2 --seed 3", input)
  expect report.contains("fan3: longest wait 4 ticks, behind for 79 ticks\n  and 18 more")
  expect report == saved_report("crowd_over_budget")
}
