// The referee, who sees where everyone really is and scores the clients. It tells them nothing.
import ./geometry { Distance, Point, Tick, squared_gap }
import ./roster { PlayerId }

// How a player came to be where it is at this tick. An encounter takes the later of its players'
// two cases, since nobody can be introduced in advance to one who appears from nowhere.
pub type Arrival = walk | teleport | join

pub data Presence { player: PlayerId, position: Point, arrival: Arrival }

// The lower id is first.
pub type Pair = (PlayerId, PlayerId)

// How an encounter began, which decides its column in the report's table.
pub type Outcome =
  | on_time       // The two were in touch at its first tick.
  | late(Int)     // They were first in touch after this many ticks.
  | missed        // They haven't been in touch yet.
  | carried_over  // It began before the warmup, so it has no column.

// An unbroken run of ticks in which two players are online and in sight of each other.
pub data Encounter {
  pair: Pair,
  cause: Arrival,
  start: Tick,
  outcome: Outcome,
  ticks: Int = 0,
  lost_touch: Int = 0,  // Its scored ticks out of touch that don't count as late or missed.
}

// An encounter with no ticks counted yet.
fn Encounter.new(pair: Pair, cause: Arrival, start: Tick, is_scored: Bool) -> Encounter {
  Encounter { pair, cause, start, outcome: if is_scored { :missed } else { :carried_over } }
}

// Decides which figure a tick goes to. The ticks of a missed encounter all become its lateness once
// the two are in touch. In any other, a scored tick out of touch is lost touch.
fn Encounter.count_tick(edit self, is_in_touch: Bool, is_scored: Bool) {
  if @outcome is :missed {
    if is_in_touch {
      @outcome = if @ticks == 0 { :on_time } else { :late(@ticks) }
    }
  } else if is_scored and not is_in_touch {
    @lost_touch += 1
  }

  @ticks += 1
}

// All the ticks that the report's lists show for it.
pub spec fn Encounter.ticks_listed(self) -> Int {
  match @outcome {
    :late(delay) => delay + @lost_touch
    :missed => @ticks + @lost_touch
    :on_time | :carried_over => @lost_touch
  }
}

// Whether its outcome and its figures fit its ticks.
spec fn Encounter.adds_up(self, warmup: Tick) -> Bool {
  @ticks > 0
    and @lost_touch >= 0
    and (@outcome is :carried_over) == (@start < warmup)
    and match @outcome {
      :on_time => @lost_touch < @ticks
      :late(delay) => delay > 0 and delay + @lost_touch < @ticks
      :missed => @lost_touch == 0
      :carried_over => @lost_touch <= max(@start + @ticks - warmup, 0)
    }
}

// Whether the outcome is right at `now`, given the one at the tick before, which a new encounter
// lacks. It's missed until the two are in touch, and then it's late by the ticks before that.
pub spec fn Encounter.follows(self, earlier: Outcome?, now: Int, is_in_touch: Bool) -> Bool {
  if earlier is some(settled) and settled is not :missed { return @outcome == settled }
  match @outcome {
    :on_time => is_in_touch and @start == now
    :late(delay) => is_in_touch and delay > 0 and @start + delay == now
    :missed => not is_in_touch
    :carried_over => earlier is none
  }
}

pub type Referee {
  sight: Distance,
  pub readonly warmup: Tick,  // The first tick that's scored.
  pub readonly encounters: List<Encounter> = [],
  ongoing: Map<Pair, Size> = Map(),  // Positions in `encounters`.
}
  claim every pair, at in @ongoing { at < @encounters.size and @encounters[at].pair == pair }
  claim every each in @encounters { each.adds_up(@warmup) }
  claim every method {
    @encounters.size >= old @encounters.size
      and every at, before in old @encounters { carries_on(before, @encounters[at]) }
  }

// An encounter is never lost or shortened, and only a missed one's outcome can change.
spec fn carries_on(before: Encounter, after: Encounter) -> Bool {
  after.pair == before.pair
    and after.cause == before.cause
    and after.start == before.start
    and after.ticks >= before.ticks
    and after.lost_touch >= before.lost_touch
    and (before.outcome is :missed or after.outcome == before.outcome)
}

pub fn Referee.new(sight: Distance, warmup: Tick) -> Referee {
  claim result.is_ready_for(0)

  Referee { sight, warmup }
}

spec fn are_in_sight(a: Presence, b: Presence, sight: Distance) -> Bool {
  a.player != b.player and squared_gap(a.position, b.position) <= sight * sight
}

spec fn pair_of(a: Presence, b: Presence) -> Pair {
  (min(a.player, b.player), max(a.player, b.player))
}

spec fn is_in_sight(pair: Pair, online: [Presence], sight: Distance) -> Bool {
  any a in online {
    any b in online { are_in_sight(a, b, sight) and pair_of(a, b) == pair }
  }
}

pub spec fn are_distinct(online: [Presence]) -> Bool {
  every i in 0..online.size {
    every j in i + 1..online.size { online[i].player != online[j].player }
  }
}

// Whether every encounter that's going on has been counted up to the tick before `now`.
pub spec fn Referee.is_ready_for(self, now: Int) -> Bool {
  every _, at in @ongoing { @encounters[at].start + @encounters[at].ticks == now }
}

// The pair's encounter, if one is going on.
pub spec fn Referee.current(self, pair: Pair) -> Encounter? {
  @encounters.get(try @ongoing.get(pair))
}

// Whether none of the player's encounters that are going on began before `tick`.
pub spec fn Referee.has_none_before(self, player: PlayerId, tick: Int) -> Bool {
  every pair, at in @ongoing {
    if pair.0 == player or pair.1 == player { @encounters[at].start >= tick }
  }
}

// Whether the pair's encounter has given way to a new one, with no tick between them.
pub spec fn restarts(before: Referee, after: Referee, pair: Pair) -> Bool {
  before.ongoing.get(pair) is some(was) and after.ongoing.get(pair) is some(at) and at != was
}

// Whether the pair has an encounter that includes `now`. It's the one that the pair had at the last
// tick, if there was one. From the warmup on, a tick out of touch is lost touch, unless the
// encounter is still missed.
spec fn counts(
  before: Referee,
  ongoing: Map<Pair, Size>,
  encounters: [Encounter],
  pair: Pair,
  now: Tick,
  is_in_touch: Bool,
) -> Bool {
  at = ongoing.get(pair) else return false
  if at >= encounters.size { return false }
  each = encounters[at]
  if each.start + each.ticks != now + 1 { return false }
  was = before.ongoing.get(pair)
    else return at >= before.encounters.size
      and each.start == now
      and each.lost_touch == 0
      and each.follows(none, now, is_in_touch)

  earlier = before.encounters[was]
  is_lost = now >= before.warmup and not is_in_touch and earlier.outcome is not :missed
  at == was
    and each.lost_touch == earlier.lost_touch + (if is_lost { 1 } else { 0 })
    and each.follows(earlier.outcome, now, is_in_touch)
}

// Ends these players' encounters, so that any they're in at the next tick is a new one.
pub fn Referee.end_encounters(edit self, is_chosen: fn(PlayerId) -> Bool) {
  claim identical(self, Referee { ..old self, ongoing: @ongoing })
  claim every pair: Pair {
    @ongoing.get(pair)
      == if is_chosen(pair.0) or is_chosen(pair.1) { none } else { (old @ongoing).get(pair) }
  }

  @ongoing.retain((pair, _) => not is_chosen(pair.0) and not is_chosen(pair.1))
}

// Call this once for each tick, in order, with the players who are online. `sees` says whether one
// player thinks that another is within sight, and two are in touch if each does.
pub fn Referee.observe(
  edit self,
  now: Tick,
  online: [Presence],
  sees: fn(PlayerId, PlayerId) -> Bool,
) {
  proved require @is_ready_for(now) and are_distinct(online)
  claim @is_ready_for(now + 1)

  // The pairs in sight are counted once each, and no other encounter is added or changed.
  claim every pair: Pair {
    if is_in_sight(pair, online, @sight) {
      counts(
        old self,
        @ongoing,
        @encounters,
        pair,
        now,
        sees(pair.0, pair.1) and sees(pair.1, pair.0),
      )
    } else {
      not @ongoing.has(pair)
    }
  }

  claim every at, each in @encounters {
    @ongoing.get(each.pair) == at or (old @encounters).get(at) == each
  }

  is_scored = now >= @warmup
  found = pairs_in_sight(online, @sight)
  for done, (pair, cause) in found {
    invariant every its, at in @ongoing { at < @encounters.size and @encounters[at].pair == its }
    invariant @encounters.size >= old @encounters.size
      and every at, before in old @encounters { carries_on(before, @encounters[at]) }
    invariant every its: Pair {
      if lists(found[..done], its) {
        counts(old self, @ongoing, @encounters, its, now, sees(its.0, its.1) and sees(its.1, its.0))
      } else {
        @ongoing.get(its) == (old @ongoing).get(its)
      }
    }

    invariant every at, each in @encounters {
      (lists(found[..done], each.pair) and @ongoing.get(each.pair) == at)
        or (old @encounters).get(at) == each
    }

    prove not lists(found[..done], pair)
    prove every its: Pair {
      lists(found[..done + 1], its) == (its == pair or lists(found[..done], its))
    }

    at = @ongoing.get_or_insert(pair, @encounters.size)
    if at == @encounters.size { @encounters.push(Encounter(pair, cause, now, is_scored)) }
    @encounters[at].count_tick(sees(pair.0, pair.1) and sees(pair.1, pair.0), is_scored)
  }

  @ongoing.retain((_, at) => @encounters[at].start + @encounters[at].ticks > now)
}

spec fn lists(pairs: [(Pair, Arrival)], pair: Pair) -> Bool {
  any found in pairs { found.0 == pair }
}

spec fn has_no_repeats(pairs: [(Pair, Arrival)]) -> Bool {
  every i in 0..pairs.size {
    every j in i + 1..pairs.size { pairs[i].0 != pairs[j].0 }
  }
}

// Whether `pairs` has just those in sight whose western player comes before `at`, or is at `at`
// with its eastern one before `end`.
spec fn is_swept(
  pairs: [(Pair, Arrival)],
  sorted: [Presence],
  sight: Distance,
  at: Int,
  end: Int,
) -> Bool {
  has_no_repeats(pairs)
    and (every i in 0..sorted.size {
      every j in i + 1..sorted.size {
        lists(pairs, pair_of(sorted[i], sorted[j]))
          == ((i < at or (i == at and j < end)) and are_in_sight(sorted[i], sorted[j], sight))
      }
    })
    and every found in pairs { is_in_sight(found.0, sorted, sight) }
}

proof fn strip_is_wide_enough(a: Presence, b: Presence, sight: Distance) {
  claim if are_in_sight(a, b, sight) { b.position.x - a.position.x <= sight }
}

// Sweeps from west to east, so that each player is only compared with those in a narrow strip.
fn pairs_in_sight(online: [Presence], sight: Distance) -> List<(Pair, Arrival)> {
  proved require are_distinct(online)
  claim has_no_repeats(result)
  claim every pair: Pair { lists(result, pair) == is_in_sight(pair, online, sight) }

  sorted = online.sorted_by(each => each.position.x)
  prove are_distinct(sorted)
  var pairs = List<(Pair, Arrival)>()
  for at, west in sorted {
    invariant is_swept(pairs, sorted, sight, at, 0)

    for step, east in sorted[at + 1..] {
      invariant is_swept(pairs, sorted, sight, at, at + 1 + step)

      if east.position.x - west.position.x > sight {
        prove every j in at + 1 + step..sorted.size {
          not are_in_sight(west, sorted[j], sight)
        } by {
          strip_is_wide_enough(west, sorted[j], sight)
        }

        break
      }

      if not west.position.is_within(sight, east.position) { continue }
      cause = if Int(west.arrival) > Int(east.arrival) { west.arrival } else { east.arrival }
      pairs.push(((min(west.player, east.player), max(west.player, east.player)), cause))
    }
  }

  pairs
}
