// A client's view of its peers. A busy client divides them into areas, so that it can answer a
// message without going through them all. That only makes a shortlist, and the usual rules then
// choose from it.
import ./bounds { Bounds }
import ./contacts { Sighting }
import ./geometry { Distance, Motion, Point, Reach, Sector, Tick, sector_count, squared_gap }
import ./roster { Report }

// This only affects speed, and is a rule of thumb. Going through eight peers costs about as much as
// ruling out their halves: 3 here is no faster, and 33 is about a tenth slower.
const smallest_to_halve = 9

// `members` are positions in the atlas's peers, and `halves` are positions in its areas.
data Area { members: List<Size>, bounds: Bounds, halves: (Size, Size)? = none }

pub type Atlas {
  pub readonly peers: List<Sighting>,
  pub readonly lookahead: Tick,
  areas: List<Area>,  // The first holds all the peers. An undivided atlas has none.
}
  claim @areas.is_empty() or every at in 0..@peers.size { @areas[0].members.has(at) }
  claim every area in @areas {
    area.is_bounded(@peers, @lookahead) and area.is_shared_out(@areas)
  }

spec fn Area.is_bounded(self, peers: [Sighting], lookahead: Tick) -> Bool {
  every at in @members {
    at < peers.size and @bounds.holds(peers[at].motion, lookahead)
  }
}

spec fn Area.is_covered_by(self, one: Area, other: Area) -> Bool {
  every at in @members { one.members.has(at) or other.members.has(at) }
}

spec fn Area.is_shared_out(self, areas: [Area]) -> Bool {
  (one, other) = @halves else return true
  one < areas.size and other < areas.size and @is_covered_by(areas[one], areas[other])
}

// Returns none if there are no members.
fn Area.of(take members: List<Size>, peers: [Sighting], lookahead: Tick) -> Area? {
  proved require every at in members { at < peers.size }
  claim if result is some(area) {
    area.members == old members and area.halves is none and area.is_bounded(peers, lookahead)
  }

  var bounds = Bounds.of(peers[try members.first()].motion, lookahead)
  for at in members {
    bounds = bounds.union(Bounds.of(peers[at].motion, lookahead))
  }

  Area { members, bounds }
}

// Returns none if it has few members, or they're all on one spot.
fn Area.halved(self, peers: [Sighting], lookahead: Tick) -> (Area, Area)? {
  proved require every at in @members { at < peers.size }
  claim if result is some((one, other)) {
    @is_covered_by(one, other)
      and every half in [one, other] { half.halves is none and half.is_bounded(peers, lookahead) }
  }

  if @members.size < smallest_to_halve { return none }
  first = @members.filter(at => @bounds.is_in_first_half(peers[at].motion.position))
  second = @members.filter(at => not @bounds.is_in_first_half(peers[at].motion.position))
  (try Area.of(first, peers, lookahead), try Area.of(second, peers, lookahead))
}

// An atlas that costs nothing to make, and whose every shortlist is all of its peers.
pub fn Atlas.undivided(take peers: List<Sighting>, lookahead: Tick) -> Atlas {
  Atlas { peers, lookahead, areas: [] }
}

pub fn Atlas.divided(take peers: List<Sighting>, lookahead: Tick) -> Atlas {
  claim result.peers == old peers and result.lookahead == lookahead
  claim never panics

  whole = Area.of(List.filled_by(peers.size, at => at), peers, lookahead)
    else return Atlas.undivided(peers, lookahead)
  var areas: List<Area> = [whole]
  var done = 0
  while done < areas.size {
    invariant every area in areas { area.is_bounded(peers, lookahead) }

    if areas[done].halved(peers, lookahead) is some((first, second)) {
      areas.push(first)
      areas.push(second)
      areas[done].halves = (areas.size - 2, areas.size - 1)
    }

    done += 1
  }

  Atlas { peers, lookahead, areas }
}

pub fn Atlas.is_divided(self) -> Bool { not @areas.is_empty() }

fn reaches(reach: Reach, sector: Sector, squared_distance: Int) -> Bool {
  squared_distance <= (reach[Int(sector)] else return true)
}

pub spec fn is_in_reach(reach: Reach, from: Point, there: Point) -> Bool {
  sector = from.sector_of(there) else return false
  limit = reach[Int(sector)] else return true
  squared_gap(from, there) <= limit
}

fn may_be_in_reach(reach: Reach, from: Point, bounds: Bounds) -> Bool {
  claim every there: Point {
    if bounds.has(there) and is_in_reach(reach, from, there) { result }
  }

  distance = bounds.squared_distance(from)
  Sector.all.any(sector => reaches(reach, sector, distance) and bounds.may_be_in(sector, from))
}

// A query seeks everyone who converges with `from`, and the nearest in each of its sectors, if
// they're within `reach`.
pub data Query { from: Motion, sight: Distance, reach: Reach }

spec fn Atlas.is_sought(self, query: Query, at: Int) -> Bool {
  opaque
  query.from.converges(@peers[at].motion, query.sight, @lookahead)
    or is_in_reach(query.reach, query.from.position, @peers[at].motion.position)
}

fn Atlas.may_hold_sought(self, query: Query, area: Area) -> Bool {
  proved require area.is_bounded(@peers, @lookahead)
  claim result or every at in area.members { not @is_sought(query, at) }

  Query { from, sight, reach } = query
  path = Bounds.of(from, @lookahead)
  may_meet = path.may_meet(area.bounds, sight)
  prove every at in area.members {
    may_meet or not from.converges(@peers[at].motion, sight, @lookahead)
  } by {
    bounds.no_meeting_is_missed(path, area.bounds, from, @peers[at].motion, sight, @lookahead)
  }

  may_meet or may_be_in_reach(reach, from.position, area.bounds)
}

spec fn Atlas.is_pending(self, pending: [Size], at: Int) -> Bool {
  any area in pending { area < @areas.size and @areas[area].members.has(at) }
}

// Works through the stack of areas `pending`, as far as the next undivided one that can't be ruled
// out.
fn Atlas.next_area(self, query: Query, edit pending: List<Size>) -> Size? {
  proved require every area in pending { area < @areas.size }
  claim every area in pending { area < @areas.size }
  claim if result is some(area) { area < @areas.size } else { pending.is_empty() }
  claim every at in 0..@peers.size {
    if @is_pending(old pending, at) and @is_sought(query, at) {
      @is_pending(pending, at) or (result is some(area) and @areas[area].members.has(at))
    }
  }

  here = query.from.position
  while pending.pop() is some(next) {
    invariant every area in pending { area < @areas.size }
    invariant every at in 0..@peers.size {
      if @is_pending(old pending, at) and @is_sought(query, at) { @is_pending(pending, at) }
    }

    if not @may_hold_sought(query, @areas[next]) { continue }
    (one, other) = @areas[next].halves else return next

    // The nearer half goes on top, since what's found there may rule out the farther one.
    is_nearer =
      @areas[one].bounds.squared_distance(here) < @areas[other].bounds.squared_distance(here)
    pending.push(if is_nearer { other } else { one })
    pending.push(if is_nearer { one } else { other })
  }

  none
}

// Returns whether `there` is within reach. If so, its sector's reach is cut to its distance.
fn Query.narrow_to(edit self, there: Point) -> Bool {
  sector = @from.position.sector_of(there) else return false
  distance = @from.position.squared_distance(there)
  if not reaches(@reach, sector, distance) { return false }
  @reach[Int(sector)] = distance
  true
}

// Whether `other` is in the same sector as `peer`, and strictly nearer.
pub spec fn hides(other: Sighting, peer: Sighting, from: Point) -> Bool {
  from.sector_of(other.motion.position) == from.sector_of(peer.motion.position)
    and squared_gap(from, other.motion.position) < squared_gap(from, peer.motion.position)
}

// A list of all the peers borrows them, so that a client who isn't busy copies nothing.
pub type Shortlist = everyone([Sighting]) | few(List<Sighting>)

pub fn Shortlist.peers(self) -> [Sighting] {
  match self {
    :everyone(peers) => peers
    :few(peers) => peers[..]
  }
}

// Some of the peers, in their order, including all that the query seeks among those who are
// eligible.
pub fn Atlas.shortlist(self, query: Query, is_eligible: fn(Sighting) -> Bool) -> Shortlist {
  from self

  if @is_divided() { :few(@sift(query, is_eligible)) } else { :everyone(@peers) }
}

// Goes through just the areas that can't be ruled out, and keeps those whom the query seeks.
fn Atlas.sift(self, query: Query, is_eligible: fn(Sighting) -> Bool) -> List<Sighting> {
  proved require @is_divided()
  claim every peer in result { @peers.has(peer) }
  claim every peer in @peers {
    if is_eligible(peer) and query.from.converges(peer.motion, query.sight, @lookahead) {
      result.has(peer)
    }
  }

  claim every peer in @peers {
    if is_eligible(peer) and is_in_reach(query.reach, query.from.position, peer.motion.position) {
      result.has(peer) or any other in result {
        is_eligible(other) and hides(other, peer, query.from.position)
      }
    }
  }

  spec here = query.from.position
  var found = List<Size>(), left = query, pending: List<Size> = [0]
  while @next_area(left, edit pending) is some(area) {
    invariant left.from == query.from and left.sight == query.sight
    invariant every each in pending { each < @areas.size }
    invariant every at in found { at < @peers.size and is_eligible(@peers[at]) }
    invariant @explains(found, query, left.reach)
    invariant every at in 0..@peers.size {
      if is_eligible(@peers[at]) and @is_sought(left, at) {
        found.has(at) or @is_pending(pending, at)
      }
    }

    members = @areas[area].members
    for done, member in members {
      invariant left.from == query.from and left.sight == query.sight
      invariant every at in found { at < @peers.size and is_eligible(@peers[at]) }
      invariant @explains(found, query, left.reach)
      invariant every at in 0..@peers.size {
        if is_eligible(@peers[at]) and @is_sought(left, at) {
          found.has(at) or @is_pending(pending, at) or members[done..].has(at)
        }
      }

      motion = @peers[member].motion
      if not is_eligible(@peers[member]) { continue }
      if left.narrow_to(motion.position) or query.from.converges(motion, query.sight, @lookahead) {
        found.push(member)
      }
    }
  }

  found.sorted().map(at => @peers[at])
}

// Whether everyone who was within the query's reach, and isn't within `reach`, is hidden by one who
// has been found.
spec fn Atlas.explains(self, found: [Size], query: Query, reach: Reach) -> Bool {
  here = query.from.position
  every peer in @peers {
    if is_in_reach(query.reach, here, peer.motion.position)
        and not is_in_reach(reach, here, peer.motion.position) {
      any at in found { at < @peers.size and hides(@peers[at], peer, here) }
    }
  }
}

// Some of the peers, in their order, including those who are nearest to the seeker's reported
// position, if that's a squared distance under `gap`. The seeker itself doesn't count.
pub fn Atlas.shortlist_near(self, seeker: Report, gap: Int) -> Shortlist {
  spec here = seeker.motion.position
  claim every peer in result.peers() { @peers.has(peer) }
  claim every peer in @peers {
    if peer.report.player != seeker.player and squared_gap(here, peer.motion.position) < gap {
      any other in result.peers() {
        other.report.player != seeker.player
          and squared_gap(here, other.motion.position) <= squared_gap(here, peer.motion.position)
      }
    }
  }

  // One on that very spot is in no sector, but is found because it's in sight.
  prove every peer in @peers {
    if peer.motion.position == here { seeker.motion.converges(peer.motion, 0, @lookahead) }
  }

  query = Query { from: seeker.motion, sight: 0, reach: [gap; sector_count] }
  @shortlist(query, peer => peer.report.player != seeker.player)
}
