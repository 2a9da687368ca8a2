import ./runs/helpers { head_on, in_table, loads_of, outcomes, played }

test "a neighbor introduces converging players on time" (seed: Int) {
  expect outcomes(played(head_on, seed), 0, 1) == [:on_time]
}

test "a neighbor introduces players who converge along the world's edge" (seed: Int) {
  text = """
    recheck 0
    0 join ann 1000000000 -500
    0 join bob 1000000000 500
    0 join cy 1000000000 0
    40 walk ann 1000 10
    40 walk bob 0 -10
    """
  expect outcomes(played(text, seed), 0, 1) == [:on_time]
}

// Cy watches Bob, but Bob greets only Dee, who is nearer in that sector and has silently left.
test "a neighbor introduces both players, even if one of them doesn't greet it" (seed: Int) {
  text = """
    recheck 0
    0 join ann 400 10
    0 join bob 0 0
    0 join cy 90 80
    0 join dee 60 5
    60 walk ann -10 0
    74 disconnect dee
    """
  expect outcomes(played(text, seed), 0, 1) == [:on_time]
}

test "without a lookahead the introduction is late" (seed: Int) {
  expect outcomes(played("{head_on}\nlookahead 0", seed), 0, 1) is [:late(_)]
}

test "a player whose link is dead misses the encounter" (seed: Int) {
  expect outcomes(played("{head_on}\n30 loss bob 100", seed), 0, 1) == [:missed]
}

// Players 0 to 19 stand in a row, 300 apart, so that each is the only link between its neighbors.
fn row() -> Text {
  List.filled_by(20, at => "0 join p{at} {300 * at} 0\n").join("")
}

test "players out of each other's sight keep just their lookouts" {
  results = played("{row()}ticks 140", each(0..10))
  expect results.connections[0].at_end == [1]
  for at in 1..19 { expect results.connections[at].at_end == [at - 1, at + 1] }
}

test "a teleport's search finds the new neighbors" {
  results = played("{row()}recheck 0\nticks 250\n200 teleport p0 5700 50", each(0..10))
  [meeting] = results.encounters else panic("only p19 is in sight")
  expect meeting.pair == (0, 19) and meeting.cause == :teleport

  // At worst there are 19 hops and a reply, of 2 ticks each, and then a greeting and its answer.
  expect meeting.outcome is :on_time | :late(1..=44)
}

test "the row closes up after a disconnect, and takes the player back when it returns" {
  seed = each(0..10)
  text = "{row()}ticks 290\n110 disconnect p10\n"
  gone = played(text, seed)
  expect gone.connections[9].at_end == [8, 11] and gone.connections[10].at_end is none
  expect played("{text}200 join p10 3000 0", seed).connections[9].at_end == [8, 10]
}

test "everyone finds their way back after a blackout that outlasts the timeout" {
  results = played("{row()}ticks 290\n60 loss 100\n120 loss 0", each(0..10))
  for at in 1..19 { expect results.connections[at].at_end == [at - 1, at + 1] }
}

type Spot = Int where -4 <= it <= 4
pub type Who = Int where 0 <= it <= 7
type Upset = appear(Who, Spot, Spot) | dash(Who, Spot, Spot) | vanish(Who) | loss(network.Percent)

// The spots are on a grid, so there are ties, shared spots and players on sector boundaries.
test "once things calm down, everyone in sight is connected, and nobody who has left" (
  upsets: [Upset; 20],
  seed: Int,
) {
  var text = "ticks 240\n60 loss 0\n", places = Map<Int, (Int, Int)>()
  for at, upset in upsets {
    now = 3 * at
    match upset {
      :appear(who, x, y) => {
        verb = if places.has(who) { "teleport" } else { "join" }
        text += "{now} {verb} p{who} {50 * x} {50 * y}\n"
        places[who] = (50 * x, 50 * y)
      }
      :dash(who, x, y) => if places.has(who) {
        text += "{now} walk p{who} {25 * x} {25 * y}\n{now + 2} walk p{who} 0 0\n"
        places[who] = (places[who].0 + 50 * x, places[who].1 + 50 * y)
      }
      :vanish(who) => if places.swap_remove(who) is not none { text += "{now} disconnect p{who}\n" }
      :loss(percent) => text += "{now} loss {percent}\n"
    }
  }

  plan = script.parse(text)
  results = run(plan, seed)
  for who, (x, y) in places {
    id = plan.names.find("p{who}") else panic("it joined")
    names = (results.connections[id].at_end else panic("it's online")).map(each => plan.names[each])
    expect names.is_empty() == (places.size == 1)
    expect names.all(name => places.any((other, _) => name == "p{other}"))
    for other, (u, v) in places {
      if other != who and (x - u).pow(2) + (y - v).pow(2) <= 100 * 100 {
        expect names.has("p{other}")
      }
    }
  }
}

const settled_crowd = "ticks 200\nwarmup 50\n0 crowd fan 50 0 0 300 4\n"

test "a settled crowd misses nobody, and looking ahead more than halves what's late" {
  ahead = in_table(played(settled_crowd, 1))
  blind = in_table(played("{settled_crowd}lookahead 0", 1))
  expect ahead.size > 200 and ahead.all(each => each.outcome is not :missed)
  expect 2 * ahead.count(each => each.outcome is :late(_))
    < blind.count(each => each.outcome is :late(_))
}

test "losses don't change where a crowd walks" {
  clear = played(settled_crowd, 1).encounters
  lossy = played("{settled_crowd}0 loss 60", 1).encounters
  expect clear.map(each => (each.pair, each.start, each.ticks))
    == lossy.map(each => (each.pair, each.start, each.ticks))
}

test "in a settled crowd where nobody turns, every introduction is on time" {
  var rng = random.new(each(0..3)), text = "ticks 150\nwarmup 60\n"
  for at in 0..80 {
    text += "0 join p{at} {rng.between(-400, 400)} {rng.between(-400, 400)}\n"
    text += "0 walk p{at} {rng.between(-4, 4)} {rng.between(-4, 4)}\n"
  }

  found = in_table(played(text, 1))
  expect found.size > 50 and found.all(each => each.outcome is :on_time)
}

test "a join or a teleport starts one search, at that very tick" (seed: Int) {
  text = "recheck 0\ntimeout 400\nticks 31\n0 join ann 0 0\n0 join bob 900 0\n"
  expect played(text, seed).searches == 2
  expect played("{text}30 teleport ann {each(0, 5, 9000)} 0", seed).searches == 3
  expect played("{text}30 teleport * 5 5\n30 walk ann 1 1", seed).searches == 4
  expect played("{text}30 disconnect ann\n30 join ann 0 0", seed).searches == 3
}

test "a teleport finds the new neighbor at once, even if every old contact has just left" (
  seed: Int,
) {
  text = """
    recheck 0
    latency 1 1
    0 join ann 0 0
    0 join bob 900 0
    0 join cy 5000 0
    60 disconnect bob
    60 teleport ann 5000 50
    """
  expect played(text, seed).encounters.map(each => (each.pair, each.outcome))
    == [((0, 2), :late(2))]
}

test "a player keeps its only contact through a teleport, however far" (seed: Int) {
  text = "ticks 31\n0 join ann 0 0\n0 join bob 9 0\n30 teleport ann 1000000000 -1000000000"
  expect played(text, seed).connections.map(each => each.at_end) == [[1], [0]]
}

test "a player who joins again keeps its link's loss, and remembers nobody" (seed: Int) {
  text = "0 join ann 0 0\n0 join bob 9 0\n20 loss bob 100\n25 disconnect bob\n26 join bob 9 0\n"
  expect outcomes(played(text, seed), 0, 1) is [:late(_), :missed]
  expect played("{text}ticks 27", seed).connections.map(each => each.at_end) == [[1], []]
}

test "a player who drops and is back at the same tick has to be found again" (seed: Int) {
  text = "0 join ann 0 0\n0 join bob 5 0\n30 loss 100\n40 disconnect bob\n40 join bob 5 0"
  expect outcomes(played(text, seed), 0, 1) is [:late(_), :missed]
}

test "a message for a player who has left isn't counted as lost" (seed: Int) {
  expect played("0 join ann 0 0\n0 join bob 9 0\n20 disconnect bob", seed).messages_lost == 0
}

test "a crowd's member who is told to walk stops wandering" (seed: Int) {
  text = "0 crowd fan 1 0 0 0 9\n0 walk fan1 10 0\n0 join ann 600 0"
  expect played(text, seed).encounters.map(each => (each.start, each.ticks)) == [(50, 21)]
}

test "a crowd's member who teleports heads back toward its square" {
  text = "ticks 400\n0 crowd fan 1 0 0 10 20\n0 teleport fan1 300 300\n0 join ann 0 0"
  expect played(text, each(0..10)).encounters.map(each => each.cause) == [:walk]
}

// A model of a whole run's results. It moves the players itself, and only asks the simulator for
// each client's contacts and the reports that it holds, by playing the script up to each tick.
pub type Act =
  | place(Who, Spot, Spot)
  | steer(Who, Spot, Spot)
  | leave(Who)
  | lose(network.Percent)
  | rest

// Three acts at each of 20 ticks.
pub type Acts = [[Act; 3]; 20]

data Body { x: Int, y: Int, east: Int = 0, north: Int = 0, arrival: Arrival, joined: Int }

// Who is online at one tick, and their clients.
pub type Frame { now: Int, bodies: Map<PlayerId, Body>, clients: Map<PlayerId, Client> }

// Turns drawn acts into a script, and works out where they leave everyone.
pub type Stage {
  events: Text = "",
  ids: Map<Int, PlayerId> = Map(),
  bodies: Map<PlayerId, Body> = Map(),
  history: List<Scene> = [],
}

// A script that ends with some tick, and who is online then.
data Scene { script: Text, bodies: Map<PlayerId, Body> }

pub fn Stage.new(acts: Acts) -> Stage {
  var stage = Stage {}
  for now, each in acts {
    for _, edit body in stage.bodies {
      body = Body { ..body, x: body.x + body.east, y: body.y + body.north, arrival: :walk }
    }

    for act in each { stage.perform(now, act) }
    script = "timeout 5\nrecheck 4\nticks {now + 1}\n{stage.events}"
    stage.history.push(Scene { script, bodies: stage.bodies })
  }

  stage
}

fn Stage.perform(edit self, now: Int, act: Act) {
  match act {
    :place(who, x, y) => {
      id = @ids.get_or_insert(who, @ids.size)
      verb = if @bodies.has(id) { "teleport" } else { "join" }
      is_new = @bodies.get(id) is none or @bodies[id].arrival is :join
      arrival: Arrival = if is_new { :join } else { :teleport }
      joined = @bodies.get(id)?.joined else now
      @bodies[id] = Body { x: 30 * x, y: 40 * y, arrival, joined }
      @events += "{now} {verb} p{id} {30 * x} {40 * y}\n"
    }
    :steer(who, east, north) => if @ids.get(who) is some(id) and @bodies.has(id) {
      @bodies[id] = Body { ..@bodies[id], east: 10 * east, north: 10 * north }
      @events += "{now} walk p{id} {10 * east} {10 * north}\n"
    }
    :leave(who) => if @ids.get(who) is some(id) and @bodies.swap_remove(id) is not none {
      @events += "{now} disconnect p{id}\n"
    }
    :lose(percent) => @events += "{now} loss {percent}\n"
    :rest => {}
  }
}

pub fn Stage.script(self) -> Text { @history[@history.size - 1].script }

pub fn Stage.frames(self, seed: Int) -> List<Frame> {
  List.filled_by(@history.size, now => {
    scene = @history[now]
    Frame { now, bodies: scene.bodies, clients: clients_after(scene.script, seed) }
  })
}

pub fn clients_after(text: Str, seed: Int) -> Map<PlayerId, Client> {
  Map.of_pairs(play(script.parse(text), seed).online.map((id, player) => (id, player.client)))
}

fn Frame.contacts_of(self, id: PlayerId) -> List<PlayerId> { @clients[id].contacts.keys().sorted() }

// Whether the report that `id` holds of `other` would put it within sight by now.
fn Frame.thinks_near(self, id: PlayerId, other: PlayerId) -> Bool {
  seen = @clients[id].view.first_where(each => each.report.player == other) else return false
  age = @now - seen.report.tick
  Motion { position, velocity } = seen.report.motion
  east = position.x + age * velocity.east - @bodies[id].x
  north = position.y + age * velocity.north - @bodies[id].y
  east.pow(2) + north.pow(2) <= 100 * 100
}

pub fn Frame.are_in_touch(self, a: PlayerId, b: PlayerId) -> Bool {
  @thinks_near(a, b) and @thinks_near(b, a)
}

// If the two are in sight, the ticks at which they joined, which tell their clients from earlier
// ones.
pub fn Frame.clients_in_sight(self, a: PlayerId, b: PlayerId) -> (Int, Int)? {
  one = try @bodies.get(a)
  two = try @bodies.get(b)
  if (one.x - two.x).pow(2) + (one.y - two.y).pow(2) > 100 * 100 { return none }
  (one.joined, two.joined)
}

// Each connection once, whichever of its ends chose it, with the lower id first.
fn Frame.links(self) -> Set<Pair> {
  var links = Set<Pair>()
  for id, _ in @bodies {
    for peer in @contacts_of(id) { links.add((min(id, peer), max(id, peer))) }
  }

  links
}

fn modeled_connections(frames: [Frame], id: PlayerId) -> Connections {
  sizes = frames
    .filter(frame => frame.bodies.has(id))
    .map(frame => frame.links().count(link => link.0 == id or link.1 == id))
  end = frames[frames.size - 1]
  Connections {
    ticks: sizes.size,
    total: sizes.sum(),
    peak: sizes.max() else 0,
    at_end: if end.bodies.has(id) { end.contacts_of(id) } else { none },
  }
}

fn modeled_encounters(frames: [Frame], a: PlayerId, b: PlayerId) -> List<Encounter> {
  var found = List<Encounter>()
  seen = frames.map(frame => frame.clients_in_sight(a, b))
  for start, first in frames {
    if seen[start] is none or (start > 0 and seen[start - 1] == seen[start]) { continue }
    ticks = seen[start..].find_where(clients => clients != seen[start]) else (frames.size - start)
    in_touch = frames[start..start + ticks].map(frame => frame.are_in_touch(a, b))
    delay = in_touch.find(true)
    lost_touch = in_touch[delay else ticks..].count(each => not each)
    outcome: Outcome = match delay {
      some(0) => :on_time
      some(late) => :late(late)
      none => :missed
    }

    cause: Arrival = match (first.bodies[a].arrival, first.bodies[b].arrival) {
      (:join, _) | (_, :join) => :join
      (:teleport, _) | (_, :teleport) => :teleport
      (:walk, :walk) => :walk
    }

    found.push(Encounter { pair: (a, b), cause, start, outcome, ticks, lost_touch })
  }

  found
}

test "a run's connection counts and encounters agree with a model" (acts: Acts, seed: Int) {
  stage = Stage(acts)
  frames = stage.frames(seed)
  results = played(stage.script(), seed)
  players = stage.ids.size
  expect results.connections == List.filled_by(players, id => modeled_connections(frames, id))

  var expected = List<Encounter>()
  for a in 0..players {
    for b in a + 1..players { expected += modeled_encounters(frames, a, b) }
  }

  expect results.encounters.sorted_by(each => each.pair) == expected
}

test "a mutual contact counts once, over the ticks for which the player was online" {
  // Ann's search reaches Bob at tick 1, and his reaches her. She last hears of him from tick 9, and
  // so forgets him at tick 15. He is back at tick 18, and she hears of it at tick 19.
  text = "latency 1 1\ntimeout 5\nticks 20\n0 join ann 0 0\n0 join bob 9 0\n10 disconnect bob\n18 join bob 0 9"
  expect played(text, 1).connections == [
    Connections { ticks: 20, total: 15, peak: 1, at_end: [1] },
    Connections { ticks: 12, total: 10, peak: 1, at_end: [0] },
  ]
}

test "a teleport next to one's lookout is missed if no message gets through" {
  text =
    "latency 1 1\nticks 60\n0 join ann 0 0\n0 join bob 1000 0\n30 loss 100\n40 teleport bob 5 0"
  expect played(text, 1).encounters.map(each => (each.outcome, each.ticks)) == [(:missed, 20)]
}
