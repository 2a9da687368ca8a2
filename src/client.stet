// The rules that each client follows. All that it knows of other players comes from its inbox.
// This file has its state, and how that moves on at each tick. The parts have what it sends.
part client/answering, client/greeting, client/searching

import ./atlas { Atlas, Query }
import ./contacts { Cap, Sighting, has_all_in_sight, is_wanted, keeps_watch }
import ./geometry { Distance, Motion, Point, Reach, Sector, Tick, squared_gap }
import ./introductions { Asker }
import ./learning { carries, is_word_from, learn_from }
import ./messages { Envelope, Greeting, Message }
import ./roster { Peer, PlayerId, Report, Roster, never_goes_back }

// These two only affect speed, and are rules of thumb. Dividing the view pays for itself at a few
// dozen messages: a ring's hub does as well with 0 here, and up to a fifth worse with 128.
const busy_inbox = 32

// A contact sends a greeting and perhaps a reply at each tick, and delays bunch those up. That's no
// reason to divide, since peers in sight can't be ruled out. With 0, a packed crowd is slower, and
// with 16, a ring's hub is.
const usual_messages_per_contact = 4

pub data Rules {
  sight: Distance = 100,
  lookahead: Tick = 15,  // How long before two peers meet they're introduced.
  timeout: Tick = 20,    // How old a peer's newest report may be before the peer is forgotten.
  recheck: Tick = 50,    // The ticks between routine searches. With 0, there are none.
  cap: Cap? = none,      // With none, a client may have any number of contacts.
}

pub type Client {
  rules: Rules,
  motion: Motion,
  known: Roster,
  last_search: Tick? = none,  // This is none until the client has searched from where it appeared.
  pub readonly view: Atlas,   // Where it estimates that each known peer is now.
  pub readonly contacts: Set<PlayerId> = Set(),
}
  claim @view.lookahead == @rules.lookahead
  claim shows_everyone(@view.peers, @known, @motion.position)
  claim has_all_in_sight(@contacts, @view.peers, @rules.sight) or @rules.cap == @contacts.size
  claim if @rules.cap is some(cap) { @contacts.size <= cap }
  claim keeps_watch(@contacts, @view.peers)
  claim every player in @contacts { is_wanted(player, @view.peers, @rules.sight) }
  claim @known.timeout == @rules.timeout
  claim every method { never_goes_back(old @known, @known) }
  claim every method { @rules == old @rules and @known.owner == old @known.owner }

pub fn Client.new(player: PlayerId, motion: Motion, rules: Rules) -> Client {
  claim result.known.owner == player and result.rules == rules
  claim result.known.peers.is_empty() and result.is_fresh()

  view = Atlas.undivided([], rules.lookahead)
  Client { rules, motion, known: Roster(player, rules.timeout), view }
}

fn sighting_of(peer: Peer, known: Roster, here: Point) -> Sighting {
  Sighting(here, peer.report, peer.report.motion_at(known.now), known.is_confirmed(peer))
}

// Whether `seen` puts the peer where its newest report says it should be by now.
spec fn shows(seen: Sighting, peer: Peer, known: Roster, here: Point) -> Bool {
  there = peer.report.position_at(known.now)
  seen.report == peer.report
    and seen.motion == Motion { position: there, velocity: peer.report.motion.velocity }
    and seen.squared_distance == squared_gap(here, there)
    and seen.sector == here.sector_of(there)
    and seen.is_confirmed == (peer.heard is some(tick) and known.now - tick <= known.timeout)
}

spec fn shows_everyone(view: [Sighting], known: Roster, here: Point) -> Bool {
  view.size == known.peers.size
    and every at, seen in view { shows(seen, known.peers.value_at(at), known, here) }
}

// Moves on to a new tick, reads what has arrived, and chooses contacts again.
pub fn Client.update(edit self, now: Tick, motion: Motion, inbox: [Message]) {
  require now >= @known.now
  claim never panics

  // No live peer is forgotten, however far the client or the peer has gone.
  claim every player, peer in old @known.peers {
    if now - peer.report.tick <= @known.timeout { @known.peers.has(player) }
  }

  // Every live report in the inbox is taken in, unless one that's as new is, and none is made up.
  claim every message in inbox {
    every report: Report {
      if carries(message, report) and @known.accepts(report) { @known.is_as_new_as(report) }
    }
  }

  claim every report: Report {
    if @known.holds(report) {
      (old @known).holds(report) or any message in inbox { carries(message, report) }
    }
  }

  // A peer has been heard from lately just if its own greeting or reply came, now or before.
  claim every player: PlayerId {
    every since in now - @known.timeout..=now {
      @known.has_heard(player, since)
        == ((old @known).has_heard(player, since)
          or any message in inbox { is_word_from(message, player, since, @known) })
    }
  }

  // Contacts are chosen from the new position, and a teleport's search is still owed.
  claim @motion == motion and @known.now == now
  claim @is_fresh() == (old self).is_fresh()

  // A cap that's exceeded is filled exactly. Any other changes nothing, not even the order.
  claim if @rules.cap is some(cap) and contacts.choose(@view.peers, @rules.sight).size > cap {
    @contacts.size == cap
      and identical(
        @contacts,
        contacts.trim(contacts.choose(@view.peers, @rules.sight), @view.peers, cap),
      )
  } else {
    identical(@contacts, contacts.choose(@view.peers, @rules.sight))
  }

  @known.advance(now)
  for message in inbox { learn_from(edit @known, message) }
  @motion = motion
  peers = @known.peers.map((_, peer) => sighting_of(peer, @known, motion.position))
  chosen = contacts.choose(peers, @rules.sight)
  should_divide = is_busy(inbox.size, chosen.size)
  @contacts = if @rules.cap is some(cap) { contacts.trim(chosen, peers, cap) } else { chosen }
  @view = if should_divide {
    Atlas.divided(peers, @rules.lookahead)
  } else {
    Atlas.undivided(peers, @rules.lookahead)
  }
}

// Whether the client gets far more messages than the contacts that it chose would explain.
fn is_busy(messages: Size, chosen: Size) -> Bool {
  messages > busy_inbox + usual_messages_per_contact * chosen
}

// Whether the peer's newest report, carried forward to now, puts it within sight.
pub spec fn Client.believes_in_sight(self, player: PlayerId) -> Bool {
  @known.peers.get(player) is some(peer)
    and squared_gap(@motion.position, peer.report.position_at(@known.now))
      <= @rules.sight * @rules.sight
}

pub fn Client.sees(self, player: PlayerId) -> Bool {
  claim result == @believes_in_sight(player)
  claim never panics

  at = @known.peers.position(player) else return false
  @view.peers[at].squared_distance <= @rules.sight * @rules.sight
}

spec fn Client.is_own(self, report: Report) -> Bool {
  report.player == @known.owner and report.tick == @known.now and report.motion == @motion
}

fn Client.report(self) -> Report {
  Report { player: @known.owner, tick: @known.now, motion: @motion }
}

// Whether two players who keep their reported courses are in sight now, or within the lookahead.
spec fn Client.will_meet(self, one: Report, other: Report) -> Bool {
  any tick in @known.now..=@known.now + @rules.lookahead {
    squared_gap(one.position_at(tick), other.position_at(tick)) <= @rules.sight * @rules.sight
  }
}

proof fn meeting_is_seen(client: Client, one: Report, other: Report, a: Motion, b: Motion) {
  require one.tick <= client.known.now, other.tick <= client.known.now
  require a == Motion { ..one.motion, position: one.position_at(client.known.now) }
  require b == Motion { ..other.motion, position: other.position_at(client.known.now) }
  claim if client.will_meet(one, other) {
    any tick in 0..=client.rules.lookahead {
      geometry.are_near_after(a, b, client.rules.sight, tick)
    }
  }

  spec now = client.known.now
  prove every tick in now..=now + client.rules.lookahead {
    geometry.are_near_after(a, b, client.rules.sight, tick - now)
      == (squared_gap(one.position_at(tick), other.position_at(tick))
        <= client.rules.sight * client.rules.sight)
  } by {
    geometry.stages_add_up(one.motion, now - one.tick, tick - now)
    geometry.stages_add_up(other.motion, now - other.tick, tick - now)
  }
}
