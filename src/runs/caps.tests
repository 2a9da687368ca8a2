// The cap on contacts: whom it leaves out, and that it changes nothing until it's exceeded.
import server/scenarios { CommandResult, run_command }
import ../main { crossing, with_tool }
import ./helpers { in_table, played, report_for, saved_report }

// p1 joins at the origin, and each of the others one step on from the last.
fn evenly_spaced(players: Size, east: Int, north: Int) -> Text {
  List.filled_by(players, at => "0 join p{at + 1} {east * at} {north * at}\n").join("")
}

// Who is left out

test "in a row, a cap leaves out the farthest" with scenarios {
  input = "contacts 16\nticks 30\nlatency 1 1\n{evenly_spaced(19, 5, 0)}"
  report = report_for("--top 0 --players", input)
  expect report.contains(
    "p1: mean 14.9, peak 17, ends with p2 p3 p4 p5 p6 p7 p8 p9 p10 p11 p12 p13 p14 p15 p16 p17\n"
  )
  expect report == saved_report("cap_in_row")
}

test "on one spot, a cap leaves out whoever joined last" with scenarios {
  input = "contacts 16\nticks 20\nlatency 1 1\n0 crowd f 18 0 0 0 0\n"
  report = report_for("--top 0 --players", input)
  expect report.contains(
    "f1: mean 14.9, peak 17, ends with f2 f3 f4 f5 f6 f7 f8 f9 f10 f11 f12 f13 f14 f15 f16 f17\n"
  )
  expect report == saved_report("cap_on_one_spot")
}

test "under a cap, a player who joins again ranks by when it first joined" with scenarios {
  input = """
    contacts 16
    ticks 40
    timeout 8
    latency 1 1
    0 crowd f 19 0 0 0 0
    12 disconnect f1
    12 disconnect f2
    28 join f1 0 0
    """
  report = report_for("--top 0 --players", input)
  expect report.contains(
    "f3: mean 15.6, peak 18, ends with f1 f4 f5 f6 f7 f8 f9 f10 f11 f12 f13 f14 f15 f16 f17 f18\n"
  )
  expect report == saved_report("cap_after_joining_again")
}

test "under a cap, a crowd on one spot keeps a player who walks off, and sees it coming back" {
  seed = each(0..5)
  text = """
    contacts 16
    recheck 10
    warmup 40
    0 join ann 0 0
    0 crowd fan 25 0 0 0 0
    30 walk ann 20 0
    """
  for fan in played("{text}\nticks 80", seed).connections[1..] {
    expect fan.at_end is some(chosen) and chosen.size == 16 and chosen.has(0)
  }

  met = in_table(played("{text}\nticks 130\n80 walk ann -20 0", seed))
  expect met.size == 25 and met.all(each => each.outcome is :on_time)
}

// What follows from being left out

test "a waiting greeting to a peer who is left out is dropped" with scenarios {
  input = "contacts 17\nticks 40\nbudget 10\n{evenly_spaced(20, 3, 3)}"
  report = report_for("--top 0 --players", input)
  expect report.contains("Unsent: 8016 replaced, 18 dropped, 397 still waiting")
  expect report == saved_report("cap_with_budget")
}

// With this seed the lobby sends the newcomer to fan24, whom the cap makes every other fan leave
// out.
test "a contact in sight who never greets back or searches gets no introductions" {
  text = "recheck 0\nticks 60\n0 crowd fan 25 0 0 0 0\n20 join far 1000 0\n"
  for (setting, watchers) in [("", 25), ("contacts 16", 1)] {
    ends = played(text + setting, 3).connections.filter_map(each => each.at_end)
    expect ends.count(chosen => chosen.has(25)) == watchers
  }
}

// Caps that leave nobody out, and bad ones

test "a cap that's just reached leaves nobody out" with scenarios {
  input = "contacts 16\nticks 20\nlatency 1 1\n0 crowd f 17 0 0 0 0\n"
  report = report_for("--top 0 --players", input)
  expect report.contains(
    "f1: mean 14.2, peak 16, ends with f2 f3 f4 f5 f6 f7 f8 f9 f10 f11 f12 f13 f14 f15 f16 f17\n"
  )
  expect report == saved_report("cap_just_reached")
}

test "a cap that's just enough changes nothing, and any less does" {
  seed = each(0..5)
  text = "ticks 40\nrecheck 10\n0 crowd fan 20 0 0 30 3\n0 loss 10\n{each("", "budget 10")}\n"
  whole = played(text, seed)
  expect played("{text}contacts 19", seed) == whole
  expect played("{text}contacts 18", seed) != whole
}

test "a cap that's never exceeded leaves the example's report alone" with scenarios {
  expect report_for("--players", "contacts 1000000000\n{crossing.utf8_lossy()}")
    == saved_report("crossing")
}

test "a bad cap is a mistake in the script" with scenarios {
  expected = "expected a whole number from 16 to 1000000000"
  with_tool(() => {
    expect run_command("", input: "0 join ann 0 0\ncontacts 15\n")
      == CommandResult { exit_code: 1, stderr: "lookout: line 2: {expected}, but got '15'\n" }
    expect run_command("", input: "contacts 16\n0 join ann 0 0\ncontacts 1000000001\n")
      == CommandResult {
        exit_code: 1,
        stderr: "lookout: line 3: {expected}, but got '1000000001'\n",
      }
  })
}
