// Which of the peers that it knows a client connects to.
//
// A sector's lookout is the nearest peer there. If that's only a rumor, who may be gone or out of
// reach, the nearest confirmed peer there is its backup. Those two are said to be on watch.
import ./geometry { Distance, Motion, Point, Sector }
import ./roster { PlayerId, Report }

pub const min_cap = 16  // This has room for a lookout and a backup in each sector.
pub const max_cap = 1_000_000_000

// The most contacts that a client may have.
pub type Cap = Int where min_cap <= it <= max_cap

// A known peer as it's seen from some point. `motion` is its report's, carried forward to now.
pub data Sighting {
  report: Report,
  motion: Motion,
  is_confirmed: Bool,
  sector: Sector?,
  squared_distance: Int,
}

pub fn Sighting.new(from: Point, report: Report, motion: Motion, is_confirmed: Bool) -> Sighting {
  Sighting {
    report,
    motion,
    is_confirmed,
    sector: from.sector_of(motion.position),
    squared_distance: from.squared_distance(motion.position),
  }
}

// Whether `other` is in the same sector as `peer`, and no farther away. It may be `peer` itself.
pub spec fn covers(other: Sighting, peer: Sighting) -> Bool {
  other.sector == peer.sector and other.squared_distance <= peer.squared_distance
}

fn Sighting.is_candidate(self, sector: Sector, only_confirmed: Bool) -> Bool {
  @sector == sector and (@is_confirmed or not only_confirmed)
}

// Of several at the same distance, this finds the first.
pub fn find_nearest(view: [Sighting], sector: Sector, only_confirmed: Bool = false) -> Size? {
  claim if result is some(best) {
    best < view.size and view[best].is_candidate(sector, only_confirmed)
  }

  claim every peer in view {
    if peer.is_candidate(sector, only_confirmed) {
      result is some(best) and covers(view[best], peer)
    }
  }

  var nearest: Size? = none
  for at, peer in view {
    if not peer.is_candidate(sector, only_confirmed) { continue }
    if nearest is some(best) and view[best].squared_distance <= peer.squared_distance { continue }
    nearest = at
  }

  nearest
}

pub spec fn has_all_in_sight(contacts: Set<PlayerId>, view: [Sighting], sight: Distance) -> Bool {
  every peer in view {
    if peer.squared_distance <= sight * sight { contacts.has(peer.report.player) }
  }
}

// However far away a peer in a sector is, it's only left out for a contact there that's at least as
// near, and a confirmed peer is never left out for a rumor.
pub spec fn keeps_watch(contacts: Set<PlayerId>, view: [Sighting]) -> Bool {
  every peer in view { peer.sector is none or is_covered(contacts, view, peer) }
}

pub spec fn is_covered(contacts: Set<PlayerId>, view: [Sighting], peer: Sighting) -> Bool {
  any other in view {
    contacts.has(other.report.player)
      and covers(other, peer)
      and (other.is_confirmed or not peer.is_confirmed)
  }
}

// Whether `peer` is as near as any in its sector, or is confirmed and as near as any such one
// there.
spec fn leads_its_sector(peer: Sighting, view: [Sighting]) -> Bool {
  every other in view {
    if other.sector == peer.sector and (other.is_confirmed or not peer.is_confirmed) {
      covers(peer, other)
    }
  }
}

// Whether the player could be a sector's lookout or its backup, whichever way ties are broken.
spec fn is_on_watch(player: PlayerId, view: [Sighting]) -> Bool {
  any peer in view {
    peer.report.player == player and peer.sector is not none and leads_its_sector(peer, view)
  }
}

pub spec fn is_wanted(player: PlayerId, view: [Sighting], sight: Distance) -> Bool {
  any peer in view {
    peer.report.player == player
      and (peer.squared_distance <= sight * sight or leads_its_sector(peer, view))
  }
}

// Who is on watch in one sector.
data Watch { lookout: read Sighting, backup: read Sighting? }

// Returns none if the sector is empty. A tie goes to whoever comes first in `peers`, so a backup
// may be just as near as its lookout.
fn Watch.of(peers: [Sighting], sector: Sector) -> Watch? {
  lookout = peers[try find_nearest(peers, sector)]
  if not lookout.is_confirmed and find_nearest(peers, sector, only_confirmed: true) is some(at) {
    return Watch { lookout, backup: peers[at] }
  }

  Watch { lookout, backup: none }
}

// Everyone in sight, and everyone on watch. A tie goes to the peer who has been known for longer,
// and a rumored lookout is chosen even if its backup is just as near. A cap breaks ties otherwise:
// see `spared_by_cap`.
pub fn choose(view: [Sighting], sight: Distance) -> Set<PlayerId> {
  claim has_all_in_sight(result, view, sight) and keeps_watch(result, view)
  claim every player in result { is_wanted(player, view, sight) }

  var chosen = Set<PlayerId>()
  for peer in view {
    if peer.squared_distance <= sight * sight { chosen.add(peer.report.player) }
  }

  for done, sector in Sector.all {
    invariant every peer in view {
      if peer.sector is some(its) and Int(its) < done { is_covered(chosen, view, peer) }
    }

    watch = Watch.of(view, sector) else continue
    chosen.add(watch.lookout.report.player)
    if watch.backup is some(backup) { chosen.add(backup.report.player) }
  }

  chosen
}

// The fewest peers who keep watch. This differs from `choose` on ties, and has to, since each place
// that's spared costs another contact its own. A backup who is as near as its lookout is spared in
// its place. And `trim` gives the peers by rank, so any other tie goes to whoever first joined
// sooner.
fn spared_by_cap(peers: [Sighting]) -> Set<PlayerId> {
  claim keeps_watch(result, peers) and result.size <= min_cap
  claim every player in result { is_on_watch(player, peers) }

  var found = Set<PlayerId>()
  for done, sector in Sector.all {
    invariant found.size <= 2 * done
    invariant every peer in peers {
      if peer.sector is some(its) and Int(its) < done { is_covered(found, peers, peer) }
    }

    watch = Watch.of(peers, sector) else continue
    if watch.backup is some(backup) {
      found.add(backup.report.player)
      if backup.squared_distance == watch.lookout.squared_distance { continue }
    }

    found.add(watch.lookout.report.player)
  }

  found
}

// Whether `peer` is farther than `other`, or is as far and first joined later.
spec fn ranks_below(peer: Sighting, other: Sighting) -> Bool {
  peer.squared_distance > other.squared_distance
    or (peer.squared_distance == other.squared_distance
      and peer.report.player > other.report.player)
}

spec fn is_ranked(peers: [Sighting]) -> Bool {
  every at, peer in peers {
    every earlier in 0..at { not ranks_below(peers[earlier], peer) }
  }
}

spec fn ranks_as_high(player: PlayerId, other: Sighting, view: [Sighting]) -> Bool {
  any peer in view {
    peer.report.player == player and not ranks_below(peer, other)
  }
}

spec fn shows_just(peers: [Sighting], chosen: Set<PlayerId>, view: [Sighting]) -> Bool {
  (every peer in peers { view.has(peer) and chosen.has(peer.report.player) })
    and every peer in view {
      if chosen.has(peer.report.player) { peers.has(peer) }
    }
}

// Ids are in the order in which players first joined.
fn nearest_first(chosen: Set<PlayerId>, view: [Sighting]) -> List<Sighting> {
  claim shows_just(result, chosen, view)
  claim is_ranked(result)

  view
    .filter(peer => chosen.has(peer.report.player))
    .sorted_by(peer => (peer.squared_distance, peer.report.player))
}

// Adds peers, in order, for as long as there's room.
fn fill(edit kept: Set<PlayerId>, ranked: [Sighting], cap: Cap) {
  proved require kept.size <= cap and is_ranked(ranked)
  claim kept.has_all(old kept) and kept.size <= cap
  claim kept.size == cap or every peer in ranked { kept.has(peer.report.player) }
  claim every player in kept {
    (old kept).has(player) or any peer in ranked { peer.report.player == player }
  }

  claim every peer in ranked {
    kept.has(peer.report.player) or every player in kept {
      (old kept).has(player) or ranks_as_high(player, peer, ranked)
    }
  }

  for at, peer in ranked {
    invariant every done in 0..at { kept.has(ranked[done].report.player) }

    if kept.size == cap { return }
    kept.add(peer.report.player)
  }
}

// Leaves out the farthest of those who were chosen until `cap` remain, but keeps watch in each
// sector.
pub fn trim(take chosen: Set<PlayerId>, view: [Sighting], cap: Cap) -> Set<PlayerId> {
  proved require keeps_watch(chosen, view)
  proved require every player in chosen {
    any peer in view { peer.report.player == player }
  }

  claim result.size == min(old chosen.size, cap)
  claim if old chosen.size <= cap { identical(result, old chosen) }

  // Nobody is added, and the rest keep their order.
  claim result.keys() == (old chosen).keys().filter(player => result.has(player))

  // No crowd is so dense that it blinds the client in some direction.
  claim keeps_watch(result, view)

  // Only a lookout or a backup stays in place of someone who outranks it.
  claim every peer in view {
    if (old chosen).has(peer.report.player) and not result.has(peer.report.player) {
      every player in result {
        ranks_as_high(player, peer, view) or is_on_watch(player, view)
      }
    }
  }

  if chosen.size <= cap { return chosen }

  ranked = nearest_first(chosen, view)
  var kept = spared_by_cap(ranked)
  proof watch_carries_over(kept, chosen, ranked, view)
  spec spared = kept
  fill(edit kept, ranked, cap)
  prove chosen.has_all(kept)
  prove kept.size == cap by { subset_is_no_larger(chosen, kept) }
  prove every peer in ranked {
    kept.has(peer.report.player)
      or every player in kept { spared.has(player) or ranks_as_high(player, peer, view) }
  }

  prove every peer in view {
    if chosen.has(peer.report.player) and not kept.has(peer.report.player) {
      every player in kept {
        ranks_as_high(player, peer, view) or is_on_watch(player, view)
      }
    }
  } by {
    prove ranked.has(peer)
    prove every player in kept { spared.has(player) or ranks_as_high(player, peer, view) }
  }

  in_order_of(chosen, kept)
}

fn in_order_of(chosen: Set<PlayerId>, kept: Set<PlayerId>) -> Set<PlayerId> {
  proved require chosen.has_all(kept)
  claim result.size == kept.size
    and every player: PlayerId { result.has(player) == kept.has(player) }
  claim result.keys() == chosen.keys().filter(player => result.has(player))

  ordered = chosen.filter(player => kept.has(player))
  proof subset_is_no_larger(ordered, kept)
  proof subset_is_no_larger(kept, ordered)
  prove ordered.keys() == chosen.keys().filter(player => kept.has(player))
  ordered
}

proof fn subset_is_no_larger(part: Set<PlayerId>, whole: Set<PlayerId>) {
  claim if whole.has_all(part) { part.size <= whole.size }
}

// Those on watch among the chosen are on watch in the whole view.
proof fn watch_carries_over(
  found: Set<PlayerId>,
  chosen: Set<PlayerId>,
  peers: [Sighting],
  view: [Sighting],
) {
  require keeps_watch(chosen, view), shows_just(peers, chosen, view)
  require keeps_watch(found, peers), every player in found { is_on_watch(player, peers) }
  claim keeps_watch(found, view)
  claim every player in found { is_on_watch(player, view) }
}
