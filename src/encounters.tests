type Small = Int where 0 <= it <= 3

// One of three players, at one tick.
data State { is_online: Bool, x: Small, y: Small, arrival: Arrival, sees: [Bool; 3] }

type Frame = [State; 3]

fn observed(frames: [Frame], warmup: Tick) -> List<Encounter> {
  var referee = Referee(2, warmup)
  for now, frame in frames {
    var online = List<Presence>()
    for player, state in frame {
      position = Point { x: state.x, y: state.y }
      if state.is_online {
        online.push(Presence { player, position, arrival: state.arrival })
      }
    }

    referee.observe(now, online, (from, to) => frame[from].sees[to])
  }

  referee.encounters
}

fn can_see(a: State, b: State) -> Bool {
  a.is_online and b.is_online and (a.x - b.x).pow(2) + (a.y - b.y).pow(2) <= 4
}

// One pair's encounters, found by looking at the whole history at once.
fn modeled(frames: [Frame], warmup: Tick, a: PlayerId, b: PlayerId) -> List<Encounter> {
  var found = List<Encounter>()
  seen = frames.map(frame => can_see(frame[a], frame[b]))
  for start, first in frames {
    if not seen[start] or (start > 0 and seen[start - 1]) { continue }
    ticks = seen[start..].find(false) else (frames.size - start)
    during = frames[start..start + ticks]
    in_touch = during.map(frame => frame[a].sees[b] and frame[b].sees[a])
    delay = in_touch.find(true)
    counted_from = if start < warmup { min(warmup - start, ticks) } else { delay else ticks }
    lost_touch = in_touch[counted_from..].count(each => not each)
    outcome: Outcome = match delay {
      _ if start < warmup => :carried_over
      some(0) => :on_time
      some(late) => :late(late)
      none => :missed
    }

    both = [first[a].arrival, first[b].arrival]
    cause: Arrival = if both.has(:join) {
      :join
    } else if both.has(:teleport) {
      :teleport
    } else {
      :walk
    }

    found.push(Encounter { pair: (a, b), cause, start, outcome, ticks, lost_touch })
  }

  found
}

test "every encounter is counted once, as a simple model counts it" (frames: List<Frame>) {
  warmup = each(0, 1, 2, 5)
  expect observed(frames, warmup).sorted_by(encounter => encounter.pair)
    == modeled(frames, warmup, 0, 1) + modeled(frames, warmup, 0, 2) + modeled(frames, warmup, 1, 2)
}

test "an encounter is on time, late, or missed if only one side sees the other" {
  var referee = Referee(5, warmup: 0)
  online =
    [0, 1, 2].map(player => Presence { player, position: Point { x: 0, y: 0 }, arrival: :walk })
  referee.observe(0, online, (from, to) => from + to == 1)
  referee.observe(1, online, (from, to) => (from, to) != (2, 1))
  expect referee.encounters.map(each => each.outcome) == [:on_time, :late(1), :missed]
}
