fn played(text: Str, seed: Int) -> Results { run(script.parse(text), seed) }

fn Results.outcomes(self, a: PlayerId, b: PlayerId) -> List<encounters.Outcome> {
  @encounters.filter(each => each.pair == (a, b)).map(each => each.outcome())
}

// Ann and Bob run past each other. Cy stands between them, so neither is the other's lookout.
const head_on = """
  recheck 0
  0 join ann -500 0
  0 join bob 500 0
  0 join cy 0 0
  40 walk ann 10 0
  40 walk bob -10 0
  """

test "a neighbor introduces converging players on time" (seed: Int) {
  expect played(head_on, seed).outcomes(0, 1) == [:on_time]
}

test "a neighbor introduces players who converge along the world's edge" (seed: Int) {
  text = """
    recheck 0
    0 join ann 1000000000 -500
    0 join bob 1000000000 500
    0 join cy 1000000000 0
    40 walk ann 1000 10
    40 walk bob 0 -10
    """
  expect played(text, seed).outcomes(0, 1) == [:on_time]
}

test "without a lookahead the introduction is late" (seed: Int) {
  expect played("{head_on}\nlookahead 0", seed).outcomes(0, 1) == [:late]
}

test "a player whose link is dead misses the encounter" (seed: Int) {
  expect played("{head_on}\n30 loss bob 100", seed).outcomes(0, 1) == [:missed]
}

// Players 0 to 19 stand in a row, 300 apart, so that each is the only link between its neighbors.
fn row() -> Text {
  List.filled_by(20, at => "0 join p{at} {300 * at} 0\n").join("")
}

test "players out of each other's sight keep just their lookouts" {
  results = played("{row()}ticks 140", each(0..10))
  expect results.connections[0].at_end == [1]
  for at in 1..19 { expect results.connections[at].at_end == [at - 1, at + 1] }
}

test "a teleport's search finds the new neighbors" {
  results = played("{row()}recheck 0\nticks 250\n200 teleport p0 5700 50", each(0..10))
  [meeting] = results.encounters else panic("only p19 is in sight")
  expect meeting.pair == (0, 19) and meeting.cause == :teleport

  // At worst there are 19 hops and a reply, of 2 ticks each, and then a greeting and its answer.
  expect meeting.delay is some(delay) and delay <= 44
}

test "the row closes up after a disconnect, and takes the player back when it returns" {
  seed = each(0..10)
  text = "{row()}ticks 290\n110 disconnect p10\n"
  gone = played(text, seed)
  expect gone.connections[9].at_end == [8, 11] and gone.connections[10].at_end is none
  expect played("{text}200 join p10 3000 0", seed).connections[9].at_end == [8, 10]
}

test "everyone finds their way back after a blackout that outlasts the timeout" {
  results = played("{row()}ticks 290\n60 loss 100\n120 loss 0", each(0..10))
  for at in 1..19 { expect results.connections[at].at_end == [at - 1, at + 1] }
}

type Spot = Int where -4 <= it <= 4
type Who = Int where 0 <= it <= 7
type Upset = appear(Who, Spot, Spot) | dash(Who, Spot, Spot) | vanish(Who) | loss(network.Percent)

// The spots are on a grid, so there are ties, shared spots and players on sector boundaries.
test "once things calm down, everyone in sight is connected, and nobody who has left" (
  upsets: [Upset; 20],
  seed: Int,
) {
  var text = "ticks 240\n60 loss 0\n", places = Map<Int, (Int, Int)>()
  for at, upset in upsets {
    now = 3 * at
    match upset {
      :appear(who, x, y) => {
        verb = if places.has(who) { "teleport" } else { "join" }
        text += "{now} {verb} p{who} {50 * x} {50 * y}\n"
        places[who] = (50 * x, 50 * y)
      }
      :dash(who, x, y) => if places.has(who) {
        text += "{now} walk p{who} {25 * x} {25 * y}\n{now + 2} walk p{who} 0 0\n"
        places[who] = (places[who].0 + 50 * x, places[who].1 + 50 * y)
      }
      :vanish(who) => if places.swap_remove(who) is not none { text += "{now} disconnect p{who}\n" }
      :loss(percent) => text += "{now} loss {percent}\n"
    }
  }

  plan = script.parse(text)
  results = run(plan, seed)
  for who, (x, y) in places {
    id = plan.names.find("p{who}") else panic("it joined")
    names = (results.connections[id].at_end else panic("it's online")).map(each => plan.names[each])
    expect names.is_empty() == (places.size == 1)
    expect names.all(name => places.any((other, _) => name == "p{other}"))
    for other, (u, v) in places {
      if other != who and (x - u).pow(2) + (y - v).pow(2) <= 100 * 100 {
        expect names.has("p{other}")
      }
    }
  }
}

test "the warmup leaves out only the encounters that began before its end" {
  text = "warmup 5\n0 join a 0 0\n4 join b 0 0\n5 join c 0 0"
  expect played(text, 1).encounters.map(each => each.pair) == [(0, 2), (1, 2)]
}

const settled_crowd = "ticks 200\nwarmup 50\n0 crowd fan 50 0 0 300 4\n"

test "a settled crowd misses nobody, and looking ahead more than halves what's late" {
  ahead = played(settled_crowd, 1).encounters
  blind = played("{settled_crowd}lookahead 0", 1).encounters
  expect ahead.size > 200 and ahead.all(each => each.outcome() is not :missed)
  expect 2 * ahead.count(each => each.outcome() is :late)
    < blind.count(each => each.outcome() is :late)
}

test "losses don't change where a crowd walks" {
  clear = played(settled_crowd, 1).encounters
  lossy = played("{settled_crowd}0 loss 60", 1).encounters
  expect clear.map(each => (each.pair, each.start, each.ticks))
    == lossy.map(each => (each.pair, each.start, each.ticks))
}

test "in a settled crowd where nobody turns, every introduction is on time" {
  var rng = random.new(each(0..3)), text = "ticks 150\nwarmup 60\n"
  for at in 0..80 {
    text += "0 join p{at} {rng.between(-400, 400)} {rng.between(-400, 400)}\n"
    text += "0 walk p{at} {rng.between(-4, 4)} {rng.between(-4, 4)}\n"
  }

  found = played(text, 1).encounters
  expect found.size > 50 and found.all(each => each.outcome() is :on_time)
}

test "a join or a teleport starts one search, at that very tick" (seed: Int) {
  text = "recheck 0\ntimeout 400\nticks 31\n0 join ann 0 0\n0 join bob 900 0\n"
  expect played(text, seed).searches == 2
  expect played("{text}30 teleport ann {each(0, 5, 9000)} 0", seed).searches == 3
  expect played("{text}30 teleport * 5 5\n30 walk ann 1 1", seed).searches == 4
  expect played("{text}30 disconnect ann\n30 join ann 0 0", seed).searches == 3
}

// A search takes a tick for each of at most 19 hops, and then there's a reply. Asking one lookout
// after another would take two ticks for each.
test "a teleport's search beats asking one lookout after another" {
  text = "{row()}recheck 0\nlatency 1 1\nticks 250\n200 teleport p0 5700 50"
  [meeting] = played(text, each(0..10)).encounters else panic("only p19 is in sight")
  expect meeting.delay is some(delay) and delay <= 20
}
