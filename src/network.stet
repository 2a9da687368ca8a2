// A simulated network, which loses, delays and reorders messages.
import random
import ./geometry { Tick }
import ./messages { Envelope, Message }
import ./roster { PlayerId }

pub type Percent = Int where 0 <= it <= 100

pub data Latency { least: Tick = 1, most: Tick = 2 } where 1 <= least <= most

pub type Network {
  latency: Latency,
  rng: random.Rng,
  pub loss: Percent = 0,
  link_loss: List<Percent>,  // What each player's own link loses as well, in both directions.
  by_arrival: Map<Int, List<Envelope>> = Map(),
  inboxes: List<List<Message>>,
  recipients: List<PlayerId> = [],  // Everyone else's inbox is empty, and costs a tick nothing.
  pub readonly sent: Int = 0,
  pub readonly lost: Int = 0,
}

pub fn Network.new(players: Size, latency: Latency, rng: random.Rng) -> Network {
  Network { latency, rng, link_loss: List.filled(players, 0), inboxes: List.filled(players, []) }
}

pub fn Network.set_link_loss(edit self, player: PlayerId, loss: Percent) {
  @link_loss[player] = loss
}

pub fn Network.send(edit self, now: Tick, from: PlayerId, take envelopes: List<Envelope>) {
  claim @sent == old @sent + envelopes.size

  for envelope in take envelopes {
    @sent += 1
    if @drops(@link_loss[from]) or @drops(@loss) or @drops(@link_loss[envelope.to]) {
      @lost += 1
      continue
    }

    arrival = now + @rng.between(@latency.least, @latency.most)
    @by_arrival.get_or_insert(arrival, []).push(envelope)
  }
}

fn Network.drops(edit self, loss: Percent) -> Bool { loss > 0 and @rng.below(100) < loss }

// Puts what arrives at this tick in the players' inboxes, and drops whatever they left there.
pub fn Network.deliver(edit self, now: Tick) {
  for player in replace(edit @recipients, []) { @inboxes[player] = [] }
  arrived = @by_arrival.swap_remove(now) else return
  for envelope in take arrived {
    if @inboxes[envelope.to].is_empty() { @recipients.push(envelope.to) }
    @inboxes[envelope.to].push(envelope.message)
  }
}

pub fn Network.take_inbox(edit self, player: PlayerId) -> List<Message> {
  replace(edit @inboxes[player], [])
}
