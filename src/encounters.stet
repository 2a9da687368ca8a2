// The referee, who sees where everyone really is and scores the clients. It tells them nothing.
import ./geometry { Distance, Point, Tick }
import ./roster { PlayerId }

// How a player came to be where it is at this tick. An encounter takes the later of its players'
// two cases, since nobody can be introduced in advance to one who appears from nowhere.
pub type Arrival = walk | teleport | join

pub data Presence { player: PlayerId, position: Point, arrival: Arrival }

// The lower id is first.
pub type Pair = (PlayerId, PlayerId)

// An unbroken run of ticks in which two players are online and in sight of each other.
pub data Encounter {
  pair: Pair,
  cause: Arrival,
  start: Tick,
  ticks: Int = 0,
  delay: Int? = none,  // The ticks that passed before each had the other as a contact.
}

pub type Outcome = on_time | late | missed

pub fn Encounter.outcome(self) -> Outcome {
  delay = @delay else return :missed
  if delay == 0 { :on_time } else { :late }
}

pub type Referee {
  sight: Distance,
  pub readonly encounters: List<Encounter> = [],
  ongoing: Map<Pair, Size> = Map(),  // Positions in `encounters`.
}

pub fn Referee.new(sight: Distance) -> Referee { Referee { sight } }

// Call this once for each tick, in order, with the players who are online.
pub fn Referee.observe(
  edit self,
  now: Tick,
  online: [Presence],
  has_contact: fn(PlayerId, PlayerId) -> Bool,
) {
  for (pair, cause) in pairs_in_sight(online, @sight) {
    at = @ongoing.get_or_insert(pair, @encounters.size)
    if at == @encounters.size { @encounters.push(Encounter { pair, cause, start: now }) }
    edit encounter = @encounters[at]
    if encounter.delay is none and has_contact(pair.0, pair.1) and has_contact(pair.1, pair.0) {
      encounter.delay = encounter.ticks
    }

    encounter.ticks += 1
  }

  @ongoing.retain((_, at) => @encounters[at].start + @encounters[at].ticks > now)
}

// Sweeps from west to east, so that each player is only compared with those in a narrow strip.
fn pairs_in_sight(online: [Presence], sight: Distance) -> List<(Pair, Arrival)> {
  sorted = online.sorted_by(each => each.position.x)
  var pairs = List<(Pair, Arrival)>()
  for at, west in sorted {
    for east in sorted[at + 1..] {
      if east.position.x - west.position.x > sight { break }
      if not west.position.is_within(sight, east.position) { continue }
      cause = if Int(west.arrival) > Int(east.arrival) { west.arrival } else { east.arrival }
      pairs.push(((min(west.player, east.player), max(west.player, east.player)), cause))
    }
  }

  pairs
}
