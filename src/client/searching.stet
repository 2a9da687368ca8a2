// When a client searches, where a search starts, and how it's passed on.
part of client

// The next `update` gives the new position. Old contacts stay, as lookouts and as a way to search.
pub fn Client.teleport(edit self) {
  claim @is_fresh() and @knows_same_as(old self)

  @last_search = none
}

// Whether it has yet to search from where it joined or teleported.
pub fn Client.is_fresh(self) -> Bool { @last_search is none }

pub spec fn Client.has_searched_at(self, now: Tick) -> Bool { @last_search == now }

// Whether the two differ in nothing but when they last searched.
pub spec fn Client.knows_same_as(self, other: Client) -> Bool {
  identical(self, Client { ..other, last_search: @last_search })
}

pub fn Client.is_search_due(self) -> Bool {
  claim if @is_fresh() { result }

  // Nothing makes a client wait longer than `recheck`. Being alone only ever hastens a search.
  claim if @last_search is some(last) {
    if 0 < @rules.recheck <= @known.now - last {
      result
    } else {
      result == (@contacts.is_empty() and @known.now - last >= @rules.timeout / 4)
    }
  }

  waited = @known.now - (@last_search else return true)
  if @contacts.is_empty() and waited >= @rules.timeout / 4 { return true }

  // Groups that have lost touch have no neighbor in common, so only a search can join them again.
  @rules.recheck > 0 and waited >= @rules.recheck
}

// Starts a search at the nearest known peer, and at `entry`, which is any player who is online.
pub fn Client.search(edit self, entry: PlayerId?) -> List<Envelope> {
  claim result.is_empty() == (entry is none and @view.peers.is_empty())
  claim never panics
  claim @has_searched_at(@known.now) and @knows_same_as(old self)
  claim if entry is some(player) {
    any sent in result { sent.to == player }
  }

  claim every peer in @view.peers {
    any nearest in @view.peers {
      nearest.squared_distance <= peer.squared_distance and result[0].to == nearest.report.player
    }
  }

  // A new search isn't held back by how near an earlier one came.
  claim every sent in result {
    sent.message is :search(greeting, gap) and @is_told_by(greeting) and gap == Int.max_value()
  }

  @last_search = @known.now
  var starts = List<PlayerId>()
  if @view.peers.min_by(peer => peer.squared_distance) is some(nearest) {
    starts.push(nearest.report.player)
  }

  if entry is some(player) { starts.push_unique(player) }
  greeting = @greeting()
  starts.map(to => Envelope { to, message: :search(greeting, Int.max_value()) })
}

// A search goes on unchanged to the known peer who is nearest to the seeker. It only stops if
// nobody is nearer than both this client and `gap`.
spec fn Client.is_next_hop(self, greeting: Frozen<Greeting>, gap: Int, sent: Envelope?) -> Bool {
  seeker = greeting.report
  match sent {
    some(Envelope { to, message: :search(passed, left) }) => identical(passed, greeting)
      and to != seeker.player
      and left < squared_gap(seeker.motion.position, @motion.position)
      and is_nobody_nearer(@view.peers, seeker, left)
      and any peer in @view.peers {
        peer.report.player == to
          and squared_gap(seeker.motion.position, peer.motion.position) == left
      }
    some(_) => false
    none => is_nobody_nearer(
      @view.peers,
      seeker,
      min(gap, squared_gap(seeker.motion.position, @motion.position)),
    )
  }
}

spec fn is_nobody_nearer(view: [Sighting], seeker: Report, gap: Int) -> Bool {
  every peer in view {
    peer.report.player == seeker.player
      or squared_gap(seeker.motion.position, peer.motion.position) >= gap
  }
}

fn Client.forward(self, greeting: Frozen<Greeting>, gap: Int) -> Envelope? {
  claim if result is some(sent) { sent.message is :search(_, left) and 0 <= left < gap }
  claim @is_next_hop(greeting, gap, result)

  seeker = greeting.report
  target = seeker.motion.position
  var next: PlayerId? = none, least = min(gap, target.squared_distance(@motion.position))
  shortlist = @view.shortlist_near(seeker, least)
  peers = shortlist.peers()
  spec limit = least
  for at, peer in peers {
    invariant if next is none { least == limit } else { 0 <= least < limit }
    invariant is_nobody_nearer(peers[..at], seeker, least)
    invariant if next is some(to) {
      to != seeker.player and any held in @view.peers {
        held.report.player == to and squared_gap(target, held.motion.position) == least
      }
    }

    distance = target.squared_distance(peer.motion.position)
    if peer.report.player != seeker.player and distance < least {
      next = peer.report.player
      least = distance
    }
  }

  Envelope { to: try next, message: :search(greeting, least) }
}
