// One player's upload: its budget, and the line in which its messages wait for their turn.
import ./geometry { Tick }
import ./messages { Envelope }
import ./roster { PlayerId }

pub const max_budget = 1_000_000_000

// The most messages that a player may send in one tick.
pub type Budget = Int where 0 <= it <= max_budget

// A place in line. A message that replaces another renews `written`, but not `taken`.
data Place { envelope: Envelope, written: Tick, taken: Tick }

// A line holds at most one message for each of these.
type Slot = greeting(PlayerId) | reply(PlayerId)

fn slot_of(envelope: Envelope) -> Slot? {
  match envelope.message {
    :greeting(_, _) => Slot.greeting(envelope.to)
    :reply(_, _) => Slot.reply(envelope.to)
    :search(_, _) => none
  }
}

pub type Uplink {
  pub budget: Budget?,  // With none, there's no limit.
  timeout: Tick,
  // What has been written since the last `flush`, in this order.
  ordinary: List<Envelope> = [],
  urgent: List<Envelope> = [],
  line: List<Place> = [],
  pub readonly last_sent: Int = 0,  // How many left at the last `flush`.
  pub readonly replaced: Int = 0,
  pub readonly dropped: Int = 0,
}

pub fn Uplink.new(budget: Budget?, timeout: Tick) -> Uplink { Uplink { budget, timeout } }

pub fn Uplink.waiting(self) -> Size { @line.size }

// The ticks, `now` included, since the oldest place in line was taken, or none if nothing waits.
pub fn Uplink.wait(self, now: Tick) -> Int? {
  oldest = try @line.min_by(place => place.taken)
  now - oldest.taken + 1
}

pub fn Uplink.write(edit self, take envelopes: List<Envelope>) { @ordinary.append(envelopes) }

// For the search that a join or a teleport starts, which is the last thing written at its tick.
pub fn Uplink.write_urgent(edit self, take envelopes: List<Envelope>) { @urgent.append(envelopes) }

// Call this once for each tick online, after the client has written. Returns what leaves.
pub fn Uplink.flush(edit self, now: Tick, contacts: Set<PlayerId>) -> List<Envelope> {
  ordinary = replace(edit @ordinary, [])
  urgent = replace(edit @urgent, [])
  if @line.is_empty() and @allowance(ordinary.size + urgent.size) == ordinary.size + urgent.size {
    @last_sent = ordinary.size + urgent.size
    return ordinary + urgent
  }

  @drop_stale(now, contacts)
  @replaced += join_line(edit @line, now, ordinary)
  var leaving = urgent.map(envelope => Place { envelope, written: now, taken: now })
  leaving.append(replace(edit @line, []))
  @line = leaving.split_off(@allowance(leaving.size))
  @last_sent = leaving.size
  leaving.map(place => place.envelope)
}

// How many of `ready` messages may leave in one tick.
fn Uplink.allowance(self, ready: Int) -> Int { min(@budget else ready, ready) }

fn Place.is_stale(self, now: Tick, timeout: Tick, contacts: Set<PlayerId>) -> Bool {
  now - @written > timeout
    or (@envelope.message is :greeting(_, _) and not contacts.has(@envelope.to))
}

fn Uplink.drop_stale(edit self, now: Tick, contacts: Set<PlayerId>) {
  before = @line.size
  timeout = @timeout
  @line.retain(place => not place.is_stale(now, timeout, contacts))
  @dropped += before - @line.size
}

// Each envelope takes the place of the one in its slot, or else a new place at the end. Returns how
// many were replaced.
fn join_line(edit line: List<Place>, now: Tick, take envelopes: List<Envelope>) -> Int {
  var positions = Map<Slot, Size>(), replaced = 0
  for at, place in line {
    if slot_of(place.envelope) is some(slot) { positions[slot] = at }
  }

  for envelope in take envelopes {
    at = if slot_of(envelope) is some(slot) {
      positions.get_or_insert(slot, line.size)
    } else {
      line.size
    }

    if at == line.size {
      line.push(Place { envelope, written: now, taken: now })
    } else {
      line[at] = Place { envelope, written: now, taken: line[at].taken }
      replaced += 1
    }
  }

  replaced
}

// The budget stays, for when the player joins again.
pub fn Uplink.disconnect(edit self) {
  @dropped += @line.size
  @line.clear()
}
