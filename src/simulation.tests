// A model of a whole run's results. It moves the players itself, and only asks the simulator for
// each client's contacts and the reports that it holds, by playing the script up to each tick.
// Tests of each rule, in whole runs, are in runs/.
import ./runs/helpers { played }

pub type Spot = Int where -4 <= it <= 4
pub type Who = Int where 0 <= it <= 7

pub type Act =
  | place(Who, Spot, Spot)
  | steer(Who, Spot, Spot)
  | leave(Who)
  | lose(network.Percent)
  | rest

// Three acts at each of 20 ticks.
pub type Acts = [[Act; 3]; 20]

data Body { x: Int, y: Int, east: Int = 0, north: Int = 0, arrival: Arrival, joined: Int }

// Who is online at one tick, and their clients.
pub type Frame { now: Int, bodies: Map<PlayerId, Body>, clients: Map<PlayerId, Client> }

// Turns drawn acts into a script, and works out where they leave everyone.
pub type Stage {
  events: Text = "",
  ids: Map<Int, PlayerId> = Map(),
  bodies: Map<PlayerId, Body> = Map(),
  history: List<Scene> = [],
}

// A script that ends with some tick, and who is online then.
data Scene { script: Text, bodies: Map<PlayerId, Body> }

pub fn Stage.new(acts: Acts) -> Stage {
  var stage = Stage {}
  for now, each in acts {
    for _, edit body in stage.bodies {
      body = Body { ..body, x: body.x + body.east, y: body.y + body.north, arrival: :walk }
    }

    for act in each { stage.perform(now, act) }
    script = "timeout 5\nrecheck 4\nticks {now + 1}\n{stage.events}"
    stage.history.push(Scene { script, bodies: stage.bodies })
  }

  stage
}

fn Stage.perform(edit self, now: Int, act: Act) {
  match act {
    :place(who, x, y) => {
      id = @ids.get_or_insert(who, @ids.size)
      verb = if @bodies.has(id) { "teleport" } else { "join" }
      is_new = @bodies.get(id) is none or @bodies[id].arrival is :join
      arrival: Arrival = if is_new { :join } else { :teleport }
      joined = @bodies.get(id)?.joined else now
      @bodies[id] = Body { x: 30 * x, y: 40 * y, arrival, joined }
      @events += "{now} {verb} p{id} {30 * x} {40 * y}\n"
    }
    :steer(who, east, north) => if @ids.get(who) is some(id) and @bodies.has(id) {
      @bodies[id] = Body { ..@bodies[id], east: 10 * east, north: 10 * north }
      @events += "{now} walk p{id} {10 * east} {10 * north}\n"
    }
    :leave(who) => if @ids.get(who) is some(id) and @bodies.swap_remove(id) is not none {
      @events += "{now} disconnect p{id}\n"
    }
    :lose(percent) => @events += "{now} loss {percent}\n"
    :rest => {}
  }
}

pub fn Stage.script(self) -> Text { @history[@history.size - 1].script }

pub fn Stage.frames(self, seed: Int) -> List<Frame> {
  List.filled_by(@history.size, now => {
    scene = @history[now]
    Frame { now, bodies: scene.bodies, clients: clients_after(scene.script, seed) }
  })
}

pub fn clients_after(text: Str, seed: Int) -> Map<PlayerId, Client> {
  Map.of_pairs(play(script.parse(text), seed).online.map((id, player) => (id, player.client)))
}

fn Frame.contacts_of(self, id: PlayerId) -> List<PlayerId> { @clients[id].contacts.keys().sorted() }

// Whether the report that `id` holds of `other` would put it within sight by now.
fn Frame.thinks_near(self, id: PlayerId, other: PlayerId) -> Bool {
  seen = @clients[id].view.peers.first_where(each => each.report.player == other) else return false
  age = @now - seen.report.tick
  Motion { position, velocity } = seen.report.motion
  east = position.x + age * velocity.east - @bodies[id].x
  north = position.y + age * velocity.north - @bodies[id].y
  east.pow(2) + north.pow(2) <= 100 * 100
}

pub fn Frame.are_in_touch(self, a: PlayerId, b: PlayerId) -> Bool {
  @thinks_near(a, b) and @thinks_near(b, a)
}

// If the two are in sight, the ticks at which they joined, which tell their clients from earlier
// ones.
pub fn Frame.clients_in_sight(self, a: PlayerId, b: PlayerId) -> (Int, Int)? {
  one = try @bodies.get(a)
  two = try @bodies.get(b)
  if (one.x - two.x).pow(2) + (one.y - two.y).pow(2) > 100 * 100 { return none }
  (one.joined, two.joined)
}

// Each connection once, whichever of its ends chose it, with the lower id first.
fn Frame.links(self) -> Set<Pair> {
  var links = Set<Pair>()
  for id, _ in @bodies {
    for peer in @contacts_of(id) { links.add((min(id, peer), max(id, peer))) }
  }

  links
}

fn modeled_connections(frames: [Frame], id: PlayerId) -> Connections {
  sizes = frames
    .filter(frame => frame.bodies.has(id))
    .map(frame => frame.links().count(link => link.0 == id or link.1 == id))
  end = frames[frames.size - 1]
  Connections {
    tally: Tally { ticks: sizes.size, total: sizes.sum(), peak: sizes.max() else 0 },
    at_end: if end.bodies.has(id) { end.contacts_of(id) } else { none },
  }
}

fn modeled_encounters(frames: [Frame], a: PlayerId, b: PlayerId) -> List<Encounter> {
  var found = List<Encounter>()
  seen = frames.map(frame => frame.clients_in_sight(a, b))
  for start, first in frames {
    if seen[start] is none or (start > 0 and seen[start - 1] == seen[start]) { continue }
    ticks = seen[start..].find_where(clients => clients != seen[start]) else (frames.size - start)
    in_touch = frames[start..start + ticks].map(frame => frame.are_in_touch(a, b))
    delay = in_touch.find(true)
    lost_touch = in_touch[delay else ticks..].count(each => not each)
    outcome: Outcome = match delay {
      some(0) => :on_time
      some(late) => :late(late)
      none => :missed
    }

    cause: Arrival = match (first.bodies[a].arrival, first.bodies[b].arrival) {
      (:join, _) | (_, :join) => :join
      (:teleport, _) | (_, :teleport) => :teleport
      (:walk, :walk) => :walk
    }

    found.push(Encounter { pair: (a, b), cause, start, outcome, ticks, lost_touch })
  }

  found
}

test "a run's connection counts and encounters agree with a model" (acts: Acts, seed: Int) {
  stage = Stage(acts)
  frames = stage.frames(seed)
  results = played(stage.script(), seed)
  players = stage.ids.size
  expect results.connections == List.filled_by(players, id => modeled_connections(frames, id))

  var expected = List<Encounter>()
  for a in 0..players {
    for b in a + 1..players { expected += modeled_encounters(frames, a, b) }
  }

  expect results.encounters.sorted_by(each => each.pair) == expected
}
