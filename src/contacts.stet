// Which of the peers that it knows a client connects to.
import ./geometry { Distance, Motion, Point, Sector }
import ./roster { PlayerId, Report }

pub const min_cap = 16  // This has room for two lookouts in each sector.
pub const max_cap = 1_000_000_000

// The most contacts that a client may have.
pub type Cap = Int where min_cap <= it <= max_cap

// A known peer as it's seen from some point. `motion` is its report's, carried forward to now.
pub data Sighting {
  report: Report,
  motion: Motion,
  is_confirmed: Bool,
  sector: Sector?,
  squared_distance: Int,
}

pub fn Sighting.new(from: Point, report: Report, motion: Motion, is_confirmed: Bool) -> Sighting {
  Sighting {
    report,
    motion,
    is_confirmed,
    sector: from.sector_of(motion.position),
    squared_distance: from.squared_distance(motion.position),
  }
}

// Whether `other` is in the same sector as `peer`, and no farther away. It may be `peer` itself.
pub spec fn covers(other: Sighting, peer: Sighting) -> Bool {
  other.sector == peer.sector and other.squared_distance <= peer.squared_distance
}

fn Sighting.is_candidate(self, sector: Sector, only_confirmed: Bool) -> Bool {
  @sector == sector and (@is_confirmed or not only_confirmed)
}

// Of several at the same distance, this finds the first.
pub fn find_nearest(view: [Sighting], sector: Sector, only_confirmed: Bool = false) -> Size? {
  claim if result is some(best) {
    best < view.size and view[best].is_candidate(sector, only_confirmed)
  }

  claim every peer in view {
    if peer.is_candidate(sector, only_confirmed) {
      result is some(best) and covers(view[best], peer)
    }
  }

  var nearest: Size? = none
  for at, peer in view {
    if not peer.is_candidate(sector, only_confirmed) { continue }
    if nearest is some(best) and view[best].squared_distance <= peer.squared_distance { continue }
    nearest = at
  }

  nearest
}

pub spec fn has_all_in_sight(contacts: Set<PlayerId>, view: [Sighting], sight: Distance) -> Bool {
  every peer in view {
    if peer.squared_distance <= sight * sight { contacts.has(peer.report.player) }
  }
}

// However far away a peer in a sector is, it's only left out for a contact there that's at least as
// near, and a confirmed peer is never left out for a rumor.
pub spec fn keeps_watch(contacts: Set<PlayerId>, view: [Sighting]) -> Bool {
  every peer in view { peer.sector is none or is_covered(contacts, view, peer) }
}

pub spec fn is_covered(contacts: Set<PlayerId>, view: [Sighting], peer: Sighting) -> Bool {
  any other in view {
    contacts.has(other.report.player)
      and covers(other, peer)
      and (other.is_confirmed or not peer.is_confirmed)
  }
}

// Whether the player is in sight, or the nearest in its sector, or the nearest confirmed one there.
pub spec fn is_wanted(player: PlayerId, view: [Sighting], sight: Distance) -> Bool {
  any peer in view {
    peer.report.player == player
      and (peer.squared_distance <= sight * sight or every other in view {
        if other.sector == peer.sector and (other.is_confirmed or not peer.is_confirmed) {
          covers(peer, other)
        }
      })
  }
}

pub fn choose(view: [Sighting], sight: Distance) -> Set<PlayerId> {
  claim has_all_in_sight(result, view, sight) and keeps_watch(result, view)
  claim every player in result { is_wanted(player, view, sight) }

  var chosen = Set<PlayerId>()
  for peer in view {
    if peer.squared_distance <= sight * sight { chosen.add(peer.report.player) }
  }

  // A rumored peer may be gone or out of reach, so the old lookout stays until the new one answers.
  for done, sector in Sector.all {
    invariant every peer in view {
      if peer.sector is some(its) and Int(its) < done { is_covered(chosen, view, peer) }
    }

    if find_nearest(view, sector) is some(at) { chosen.add(view[at].report.player) }
    if find_nearest(view, sector, only_confirmed: true) is some(at) {
      chosen.add(view[at].report.player)
    }
  }

  chosen
}

// The fewest peers who keep watch: in each sector, the nearest confirmed one, and a rumored one if
// it's nearer still.
fn lookouts(peers: [Sighting]) -> Set<PlayerId> {
  var found = Set<PlayerId>()
  for sector in Sector.all {
    nearest = find_nearest(peers, sector) else continue
    surest = find_nearest(peers, sector, only_confirmed: true) else nearest
    found.add(peers[surest].report.player)
    if peers[nearest].squared_distance < peers[surest].squared_distance {
      found.add(peers[nearest].report.player)
    }
  }

  found
}

// Leaves out the farthest of those who were chosen until `cap` remain, but never a lookout.
pub fn trim(take chosen: Set<PlayerId>, view: [Sighting], cap: Cap) -> Set<PlayerId> {
  if chosen.size <= cap { return chosen }

  // Ids are in the order in which players first joined.
  nearest_first = view
    .filter(peer => chosen.has(peer.report.player))
    .sorted_by(peer => (peer.squared_distance, peer.report.player))
  var kept = lookouts(nearest_first)
  for peer in nearest_first {
    if kept.size == cap { break }
    kept.add(peer.report.player)
  }

  chosen.retain(player => kept.has(player))
  chosen
}
