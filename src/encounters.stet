// The referee, who sees where everyone really is and scores the clients. It tells them nothing.
import ./geometry { Distance, Point, Tick, squared_gap }
import ./roster { PlayerId }

// How a player came to be where it is at this tick. An encounter takes the later of its players'
// two cases, since nobody can be introduced in advance to one who appears from nowhere.
pub type Arrival = walk | teleport | join

pub data Presence { player: PlayerId, position: Point, arrival: Arrival }

// The lower id is first.
pub type Pair = (PlayerId, PlayerId)

// An unbroken run of ticks in which two players are online and in sight of each other.
pub data Encounter {
  pair: Pair,
  cause: Arrival,
  start: Tick,
  ticks: Int = 0,
  delay: Int? = none,  // The ticks that passed before each had the other as a contact.
}

pub type Outcome = on_time | late | missed

pub fn Encounter.outcome(self) -> Outcome {
  delay = @delay else return :missed
  if delay == 0 { :on_time } else { :late }
}

pub type Referee {
  sight: Distance,
  pub readonly encounters: List<Encounter> = [],
  ongoing: Map<Pair, Size> = Map(),  // Positions in `encounters`.
}
  claim every pair, at in @ongoing { at < @encounters.size and @encounters[at].pair == pair }
  claim every each in @encounters {
    each.ticks > 0 and if each.delay is some(delay) { 0 <= delay < each.ticks }
  }
  claim every method {
    @encounters.size >= old @encounters.size
      and every at, before in old @encounters { carries_on(before, @encounters[at]) }
  }

// An encounter is never lost or shortened, and once it's on time or late it stays so.
spec fn carries_on(before: Encounter, after: Encounter) -> Bool {
  after.pair == before.pair
    and after.cause == before.cause
    and after.start == before.start
    and after.ticks >= before.ticks
    and (before.delay is none or after.delay == before.delay)
}

pub fn Referee.new(sight: Distance) -> Referee { Referee { sight } }

// Call this once for each tick, in order, with the players who are online.
pub fn Referee.observe(
  edit self,
  now: Tick,
  online: [Presence],
  has_contact: fn(PlayerId, PlayerId) -> Bool,
) {
  for (pair, cause) in pairs_in_sight(online, @sight) {
    at = @ongoing.get_or_insert(pair, @encounters.size)
    if at == @encounters.size { @encounters.push(Encounter { pair, cause, start: now }) }
    edit encounter = @encounters[at]
    if encounter.delay is none and has_contact(pair.0, pair.1) and has_contact(pair.1, pair.0) {
      encounter.delay = encounter.ticks
    }

    encounter.ticks += 1
  }

  @ongoing.retain((_, at) => @encounters[at].start + @encounters[at].ticks > now)
}

spec fn are_in_sight(a: Presence, b: Presence, sight: Distance) -> Bool {
  a.player != b.player and squared_gap(a.position, b.position) <= sight * sight
}

spec fn pair_of(a: Presence, b: Presence) -> Pair {
  (min(a.player, b.player), max(a.player, b.player))
}

spec fn lists(pairs: [(Pair, Arrival)], pair: Pair) -> Bool {
  any found in pairs { found.0 == pair }
}

proof fn strip_is_wide_enough(a: Presence, b: Presence, sight: Distance) {
  claim if are_in_sight(a, b, sight) { b.position.x - a.position.x <= sight }
}

// Sweeps from west to east, so that each player is only compared with those in a narrow strip.
fn pairs_in_sight(online: [Presence], sight: Distance) -> List<(Pair, Arrival)> {
  claim every a in online {
    every b in online {
      if are_in_sight(a, b, sight) { lists(result, pair_of(a, b)) }
    }
  }

  sorted = online.sorted_by(each => each.position.x)
  var pairs = List<(Pair, Arrival)>()
  for at, west in sorted {
    invariant every i in 0..at {
      every j in i + 1..sorted.size {
        if are_in_sight(sorted[i], sorted[j], sight) { lists(pairs, pair_of(sorted[i], sorted[j])) }
      }
    }

    for step, east in sorted[at + 1..] {
      invariant every i in 0..at {
        every j in i + 1..sorted.size {
          if are_in_sight(sorted[i], sorted[j], sight) {
            lists(pairs, pair_of(sorted[i], sorted[j]))
          }
        }
      }

      invariant every j in at + 1..at + 1 + step {
        if are_in_sight(west, sorted[j], sight) { lists(pairs, pair_of(west, sorted[j])) }
      }

      if east.position.x - west.position.x > sight {
        prove every j in at + 1 + step..sorted.size {
          not are_in_sight(west, sorted[j], sight)
        } by {
          strip_is_wide_enough(west, sorted[j], sight)
        }

        break
      }

      if not west.position.is_within(sight, east.position) { continue }
      cause = if Int(west.arrival) > Int(east.arrival) { west.arrival } else { east.arrival }
      pairs.push(((min(west.player, east.player), max(west.player, east.player)), cause))
    }
  }

  pairs
}
