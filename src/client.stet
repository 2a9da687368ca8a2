// The rules that each client follows. All that it knows of other players comes from its inbox.
import ./contacts { Sighting, keeps_watch }
import ./geometry { Distance, Motion, Point, Tick }
import ./messages { Envelope, Message }
import ./roster { Peer, PlayerId, Report, Roster, never_goes_back }

pub data Rules {
  sight: Distance = 100,
  timeout: Tick = 20,  // How old a peer's newest report may be before the peer is forgotten.
}

pub type Client {
  rules: Rules,
  motion: Motion,
  known: Roster,
  pub readonly view: List<Sighting> = [],
  pub readonly contacts: Set<PlayerId> = Set(),
}
  claim shows_everyone(@view, @known, @motion.position)
  claim keeps_watch(@contacts, @view, @rules.sight)
  claim every method { never_goes_back(old @known, @known) }

pub fn Client.new(player: PlayerId, motion: Motion, rules: Rules) -> Client {
  Client { rules, motion, known: Roster(player, rules.timeout) }
}

// A peer is assumed to have kept its course since its report.
fn sighting_of(peer: Peer, known: Roster, here: Point) -> Sighting {
  motion = peer.report.motion.after(known.now - peer.report.tick)
  Sighting(here, peer.report, motion, known.is_confirmed(peer))
}

spec fn shows_everyone(view: [Sighting], known: Roster, here: Point) -> Bool {
  view.size == known.peers.size
    and every at, seen in view { seen == sighting_of(known.peers.value_at(at), known, here) }
}

fn learn_from(edit known: Roster, message: Message) {
  claim never_goes_back(old known, known)
  claim every player, _ in old known.peers { known.peers.has(player) }

  match message {
    :greeting(report) | :reply(report) => known.learn(report, :firsthand)
  }
}

// Moves on to a new tick, reads what has arrived, and chooses contacts again.
pub fn Client.update(edit self, now: Tick, motion: Motion, inbox: [Message]) {
  // No live peer is forgotten, however far the client or the peer has gone.
  claim every player, peer in old @known.peers {
    if now - peer.report.tick <= @known.timeout { @known.peers.has(player) }
  }

  @known.advance(now)
  for message in inbox { learn_from(edit @known, message) }
  @motion = motion
  @view = @known.peers.map((_, peer) => sighting_of(peer, @known, motion.position))
  @contacts = contacts.choose(@view, @rules.sight)
}

fn Client.report(self) -> Report {
  Report { player: @known.owner, tick: @known.now, motion: @motion }
}

pub fn Client.greet(self) -> List<Envelope> {
  claim result.map(envelope => envelope.to) == @contacts.keys()

  @contacts.keys().map(to => Envelope { to, message: :greeting(@report()) })
}

pub fn Client.reply(self, message: Message) -> Envelope? {
  :greeting(asker) = message else return none

  // A contact is greeted anyway, so only one who is watching from afar needs a reply.
  if @contacts.has(asker.player) { return none }
  Envelope { to: asker.player, message: :reply(@report()) }
}
