// The rules that each client follows. All that it knows of other players comes from its inbox.
import arrays
import ./contacts { Sighting, keeps_watch }
import ./geometry { Distance, Motion, Point, Sector, Tick }
import ./introductions { Asker, names_all_converging }
import ./messages { Envelope, Greeting, Message }
import ./roster { Peer, PlayerId, Report, Roster, never_goes_back }

pub data Rules {
  sight: Distance = 100,
  lookahead: Tick = 15,  // How long before two peers meet they're introduced.
  timeout: Tick = 20,    // How old a peer's newest report may be before the peer is forgotten.
}

pub type Client {
  rules: Rules,
  motion: Motion,
  known: Roster,
  pub readonly view: List<Sighting> = [],
  pub readonly contacts: Set<PlayerId> = Set(),
}
  claim shows_everyone(@view, @known, @motion.position)
  claim keeps_watch(@contacts, @view, @rules.sight)
  claim every method { never_goes_back(old @known, @known) }

pub fn Client.new(player: PlayerId, motion: Motion, rules: Rules) -> Client {
  Client { rules, motion, known: Roster(player, rules.timeout) }
}

fn sighting_of(peer: Peer, known: Roster, here: Point) -> Sighting {
  Sighting(here, peer.report, peer.report.motion_at(known.now), known.is_confirmed(peer))
}

spec fn shows_everyone(view: [Sighting], known: Roster, here: Point) -> Bool {
  view.size == known.peers.size
    and every at, seen in view { seen == sighting_of(known.peers.value_at(at), known, here) }
}

fn learn_from(edit known: Roster, message: Message) {
  claim never_goes_back(old known, known)
  claim every player, _ in old known.peers { known.peers.has(player) }

  match message {
    :greeting(greeting) => known.learn(greeting.report, :firsthand)
    :reply(from, introduced) => {
      known.learn(from, :firsthand)
      for report in introduced { known.learn(report, :secondhand) }
    }
  }
}

// Moves on to a new tick, reads what has arrived, and chooses contacts again.
pub fn Client.update(edit self, now: Tick, motion: Motion, inbox: [Message]) {
  // No live peer is forgotten, however far the client or the peer has gone.
  claim every player, peer in old @known.peers {
    if now - peer.report.tick <= @known.timeout { @known.peers.has(player) }
  }

  @known.advance(now)
  for message in inbox { learn_from(edit @known, message) }
  @motion = motion
  @view = @known.peers.map((_, peer) => sighting_of(peer, @known, motion.position))
  @contacts = contacts.choose(@view, @rules.sight)
}

fn Client.report(self) -> Report {
  Report { player: @known.owner, tick: @known.now, motion: @motion }
}

fn Client.greeting(self) -> Frozen<Greeting> {
  reach = arrays.map(Sector.all, sector => {
    contacts.find_nearest(@view, sector).map(at => @view[at].squared_distance)
  })

  Frozen.of(Greeting { report: @report(), contacts: @contacts, reach })
}

pub fn Client.greet(self) -> List<Envelope> {
  claim result.map(envelope => envelope.to) == @contacts.keys()

  greeting = @greeting()
  @contacts.keys().map(to => Envelope { to, message: :greeting(greeting) })
}

fn Client.asker(self, greeting: Greeting) -> Asker {
  Asker { greeting, motion: greeting.report.motion_at(@known.now) }
}

fn Client.reply(self, greeting: Greeting) -> Envelope? {
  // The neighbor is told of everyone here whose path converges with its own, and whom it lacks.
  claim match result {
    some(Envelope { to, message: :reply(_, told) }) =>
      to == greeting.report.player and @tells_all(greeting, told)
    some(_) => false
    none => @tells_all(greeting, [])
  }

  to = greeting.report.player
  introduced = introductions.choose(@view, @asker(greeting), @rules.sight, @rules.lookahead)

  // A contact is greeted anyway, but one who is watching from afar needs a sign of life.
  if introduced.is_empty() and @contacts.has(to) { return none }
  Envelope { to, message: :reply(@report(), introduced) }
}

spec fn Client.tells_all(self, greeting: Greeting, told: [Report]) -> Bool {
  names_all_converging(told, @view, @asker(greeting), @rules.sight, @rules.lookahead)
}

// What to send because of a message that the last `update` read.
pub fn Client.answer(self, message: Message) -> List<Envelope> {
  match message {
    :greeting(greeting) => if @reply(greeting) is some(reply) { [reply] } else { [] }
    :reply(_, _) => []
  }
}
