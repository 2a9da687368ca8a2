// What clients say to each other. Any message may be lost, late or out of order.
import ./geometry { Reach }
import ./roster { PlayerId, Report }

// All that a neighbor needs in order to tell whom the sender is missing.
pub data Greeting {
  report: Report,
  contacts: Set<PlayerId>,
  reach: Reach,  // The squared distance to its lookout in each sector.
}

pub type Message =
  | greeting(greeting: Frozen<Greeting>, introduced: List<Report>)  // To each contact, every tick.
  | reply(from: Report, introduced: List<Report>)
  // A greeting that's passed toward its sender's position. `gap` is the squared distance from there
  // that the next peer has to beat. Peers may disagree about who is where, so without it a search
  // could go in circles.
  | search(greeting: Frozen<Greeting>, gap: Int)

pub data Envelope { to: PlayerId, message: Message }
