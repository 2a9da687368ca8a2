// Which of the peers that it knows a client connects to.
import ./geometry { Distance, Motion, Point, Sector }
import ./roster { PlayerId, Report }

// A known peer as it's seen from some point. `motion` is its report's, carried forward to now.
pub data Sighting {
  report: Report,
  motion: Motion,
  is_confirmed: Bool,
  sector: Sector?,
  squared_distance: Int,
}

pub fn Sighting.new(from: Point, report: Report, motion: Motion, is_confirmed: Bool) -> Sighting {
  Sighting {
    report,
    motion,
    is_confirmed,
    sector: from.sector_of(motion.position),
    squared_distance: from.squared_distance(motion.position),
  }
}

// Whether `other` is in the same sector as `peer`, and no farther away. It may be `peer` itself.
pub spec fn covers(other: Sighting, peer: Sighting) -> Bool {
  other.sector == peer.sector and other.squared_distance <= peer.squared_distance
}

fn Sighting.is_candidate(self, sector: Sector, only_confirmed: Bool) -> Bool {
  @sector == sector and (@is_confirmed or not only_confirmed)
}

// Of several at the same distance, this finds the first.
pub fn find_nearest(view: [Sighting], sector: Sector, only_confirmed: Bool = false) -> Size? {
  claim if result is some(best) {
    best < view.size and view[best].is_candidate(sector, only_confirmed)
  }

  claim every peer in view {
    if peer.is_candidate(sector, only_confirmed) {
      result is some(best) and covers(view[best], peer)
    }
  }

  var nearest: Size? = none
  for at, peer in view {
    if not peer.is_candidate(sector, only_confirmed) { continue }
    if nearest is some(best) and view[best].squared_distance <= peer.squared_distance { continue }
    nearest = at
  }

  nearest
}

// Everyone in sight is a contact. However far away any other peer is, it's only left out for a
// contact in its sector that's at least as near, and a confirmed peer is never left out for a
// rumor.
pub spec fn keeps_watch(contacts: Set<PlayerId>, view: [Sighting], sight: Distance) -> Bool {
  every peer in view {
    if peer.squared_distance <= sight * sight {
      contacts.has(peer.report.player)
    } else {
      peer.sector is none or is_covered(contacts, view, peer)
    }
  }
}

pub spec fn is_covered(contacts: Set<PlayerId>, view: [Sighting], peer: Sighting) -> Bool {
  any other in view {
    contacts.has(other.report.player)
      and covers(other, peer)
      and (other.is_confirmed or not peer.is_confirmed)
  }
}

// Whether the player is in sight, or the nearest in its sector, or the nearest confirmed one there.
pub spec fn is_wanted(player: PlayerId, view: [Sighting], sight: Distance) -> Bool {
  any peer in view {
    peer.report.player == player
      and (peer.squared_distance <= sight * sight or every other in view {
        if other.sector == peer.sector and (other.is_confirmed or not peer.is_confirmed) {
          covers(peer, other)
        }
      })
  }
}

pub fn choose(view: [Sighting], sight: Distance) -> Set<PlayerId> {
  claim keeps_watch(result, view, sight)
  claim every player in result { is_wanted(player, view, sight) }

  var chosen = Set<PlayerId>()
  for peer in view {
    if peer.squared_distance <= sight * sight { chosen.add(peer.report.player) }
  }

  // A rumored peer may be gone or out of reach, so the old lookout stays until the new one answers.
  for done, sector in Sector.all {
    invariant every peer in view {
      if peer.sector is some(its) and Int(its) < done { is_covered(chosen, view, peer) }
    }

    if find_nearest(view, sector) is some(at) { chosen.add(view[at].report.player) }
    if find_nearest(view, sector, only_confirmed: true) is some(at) {
      chosen.add(view[at].report.player)
    }
  }

  chosen
}
