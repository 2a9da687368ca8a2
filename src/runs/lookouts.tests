// Lookouts hold a crowd together, and it mends itself after losses and disconnects.
import server/scenarios
import ../network
import ../script
import ../simulation { Spot, Who }
import ./helpers { far_apart, played, report_for, saved_report }

test "players out of each other's sight keep just their lookouts" {
  results = played("{far_apart()}ticks 140", each(0..10))
  expect results.connections[0].at_end == [1]
  for at in 1..19 { expect results.connections[at].at_end == [at - 1, at + 1] }
}

test "a player keeps its only contact through a teleport, however far" (seed: Int) {
  text = "ticks 31\n0 join ann 0 0\n0 join bob 9 0\n30 teleport ann 1000000000 -1000000000"
  expect played(text, seed).connections.map(each => each.at_end) == [[1], [0]]
}

test "the row closes up after a disconnect, and takes the player back when it returns" {
  seed = each(0..10)
  text = "{far_apart()}ticks 290\n110 disconnect p10\n"
  gone = played(text, seed)
  expect gone.connections[9].at_end == [8, 11] and gone.connections[10].at_end is none
  expect played("{text}200 join p10 3000 0", seed).connections[9].at_end == [8, 10]
}

test "everyone finds their way back after a blackout that outlasts the timeout" {
  results = played("{far_apart()}ticks 290\n60 loss 100\n120 loss 0", each(0..10))
  for at in 1..19 { expect results.connections[at].at_end == [at - 1, at + 1] }
}

type Upset = appear(Who, Spot, Spot) | dash(Who, Spot, Spot) | vanish(Who) | loss(network.Percent)

// The spots are on a grid, so there are ties, shared spots and players on sector boundaries.
test "once things calm down, everyone in sight is connected, and nobody who has left" (
  upsets: [Upset; 20],
  seed: Int,
) {
  var text = "ticks 240\n60 loss 0\n", places = Map<Int, (Int, Int)>()
  for at, upset in upsets {
    now = 3 * at
    match upset {
      :appear(who, x, y) => {
        verb = if places.has(who) { "teleport" } else { "join" }
        text += "{now} {verb} p{who} {50 * x} {50 * y}\n"
        places[who] = (50 * x, 50 * y)
      }
      :dash(who, x, y) => if places.has(who) {
        text += "{now} walk p{who} {25 * x} {25 * y}\n{now + 2} walk p{who} 0 0\n"
        places[who] = (places[who].0 + 50 * x, places[who].1 + 50 * y)
      }
      :vanish(who) => if places.swap_remove(who) is not none { text += "{now} disconnect p{who}\n" }
      :loss(percent) => text += "{now} loss {percent}\n"
    }
  }

  plan = script.parse(text)
  results = simulation.run(plan, seed)
  for who, (x, y) in places {
    id = plan.names.find("p{who}") else panic("it joined")
    names = (results.connections[id].at_end else panic("it's online")).map(each => plan.names[each])
    expect names.is_empty() == (places.size == 1)
    expect names.all(name => places.any((other, _) => name == "p{other}"))
    for other, (u, v) in places {
      if other != who and (x - u).pow(2) + (y - v).pow(2) <= 100 * 100 {
        expect names.has("p{other}")
      }
    }
  }
}

test "a bystander is the lookout of a whole road, and answers all of it" with scenarios {
  road = List.filled_by(80, at => "0 join p{at + 1} {90 * (at + 1)} 0\n").join("")
  input = """
    ticks 50
    recheck 5
    0 join hub 0 -500
    {road}
    30 walk p10 30 1
    35 teleport p70 1000 20
    40 disconnect p4*
    """
  report = report_for("--top 3", input)
  expect report.contains("peak 80 (hub)")
  expect report == saved_report("busy_bystander")
}
