// One player's upload: its budget, and the line in which its messages wait for their turn.
import ./geometry { Tick }
import ./messages { Envelope }
import ./roster { PlayerId }

pub const max_budget = 1_000_000_000

// The most messages that a player may send in one tick.
pub type Budget = Int where 0 <= it <= max_budget

// A place in line. A message that replaces another renews `written`, but not `taken`.
data Place { envelope: Envelope, written: Tick, taken: Tick }

// A line holds at most one message for each of these.
type Slot = greeting(PlayerId) | reply(PlayerId)

fn slot_of(envelope: Envelope) -> Slot? {
  match envelope.message {
    :greeting(_, _) => Slot.greeting(envelope.to)
    :reply(_, _) => Slot.reply(envelope.to)
    :search(_, _) => none
  }
}

pub type Uplink {
  pub budget: Budget?,  // With none, there's no limit.
  timeout: Tick,
  // What has been written since the last `flush`, in this order.
  ordinary: List<Envelope> = [],
  urgent: List<Envelope> = [],
  line: List<Place> = [],
  pub readonly last_sent: Int = 0,  // How many left at the last `flush`.
  pub readonly replaced: Int = 0,
  pub readonly dropped: Int = 0,
}

pub fn Uplink.new(budget: Budget?, timeout: Tick) -> Uplink { Uplink { budget, timeout } }

pub fn Uplink.waiting(self) -> Size { @line.size }

// The ticks, `now` included, since the oldest place in line was taken, or none if nothing waits.
pub fn Uplink.wait(self, now: Tick) -> Int? {
  oldest = try @line.min_by(place => place.taken)
  now - oldest.taken + 1
}

// The messages that were written and haven't been sent.
pub spec fn Uplink.unsent(self) -> Int {
  @ordinary.size + @urgent.size + @line.size + @replaced + @dropped
}

// Whether every unsent message is in one of the report's three figures.
pub spec fn Uplink.is_flushed(self) -> Bool { @ordinary.is_empty() and @urgent.is_empty() }

pub fn Uplink.write(edit self, take envelopes: List<Envelope>) {
  claim identical(self, Uplink { ..old self, ordinary: @ordinary })
  claim identical(@ordinary, old @ordinary + envelopes)

  @ordinary.append(envelopes)
}

// For the search that a join or a teleport starts, which is the last thing written at its tick.
pub fn Uplink.write_urgent(edit self, take envelopes: List<Envelope>) {
  claim identical(self, Uplink { ..old self, urgent: @urgent })
  claim identical(@urgent, old @urgent + envelopes)

  @urgent.append(envelopes)
}

// The places that are still wanted: those whose message is within the timeout, and isn't a greeting
// to a former contact.
spec fn Uplink.live_places(self, now: Int, contacts: Set<PlayerId>) -> [Place] {
  @line.filter(place => {
    place.written + @timeout >= now
      and (contacts.has(place.envelope.to) or place.envelope.message is not :greeting(_, _))
  })
}

// Whether `after` is the same message, or a greeting or a reply that may replace it.
spec fn stands_for(after: Envelope, before: Envelope) -> Bool {
  after.to == before.to and match before.message {
    :greeting(_, _) => after.message is :greeting(_, _)
    :reply(_, _) => after.message is :reply(_, _)
    :search(_, _) => identical(after, before)
  }
}

spec fn keeps_place(after: Place, before: Place) -> Bool {
  after.taken == before.taken and stands_for(after.envelope, before.envelope)
}

// Call this once for each tick online, after the client has written. Returns what leaves.
pub fn Uplink.flush(edit self, now: Tick, contacts: Set<PlayerId>) -> List<Envelope> {
  claim @budget == old @budget and @last_sent == result.size

  // The budget is never exceeded, and nothing waits while any of it is left.
  claim if @budget is some(most) { result.size <= most }
  claim @line.is_empty() or @budget == result.size

  // Every message counts once: as sent, replaced, dropped or still waiting.
  claim @is_flushed() and result.size + @unsent() == (old self).unsent()

  // A budget that isn't exceeded changes nothing.
  claim if (old @line).is_empty()
      and (@budget is none
        or (@budget is some(most) and old @ordinary.size + old @urgent.size <= most)) {
    identical(result, old @ordinary + old @urgent)
      and @line.is_empty()
      and @replaced == old @replaced
      and @dropped == old @dropped
  }

  // Whoever a waiting message is for, only an urgent one overtakes it. It leaves if the budget
  // reaches that far, and otherwise moves up by as many as left.
  claim every at, before in (old self).live_places(now, contacts) {
    turn = old @urgent.size + at
    if turn < result.size {
      stands_for(result[turn], before.envelope)
    } else {
      @line.get(turn - result.size) is some(after) and keeps_place(after, before)
    }
  }

  // A waiting message is dropped just when it's no longer wanted.
  claim @dropped == old @dropped + old @line.size - (old self).live_places(now, contacts).size

  ordinary = replace(edit @ordinary, [])
  urgent = replace(edit @urgent, [])
  if @line.is_empty() and @allowance(ordinary.size + urgent.size) == ordinary.size + urgent.size {
    @last_sent = ordinary.size + urgent.size
    return ordinary + urgent
  }

  @drop_stale(now, contacts)
  @replaced += join_line(edit @line, now, ordinary)
  var leaving = urgent.map(envelope => Place { envelope, written: now, taken: now })
  leaving.append(replace(edit @line, []))
  @line = leaving.split_off(@allowance(leaving.size))
  @last_sent = leaving.size
  leaving.map(place => place.envelope)
}

// How many of `ready` messages may leave in one tick.
fn Uplink.allowance(self, ready: Int) -> Int { min(@budget else ready, ready) }

fn Place.is_stale(self, now: Tick, timeout: Tick, contacts: Set<PlayerId>) -> Bool {
  now - @written > timeout
    or (@envelope.message is :greeting(_, _) and not contacts.has(@envelope.to))
}

fn Uplink.drop_stale(edit self, now: Tick, contacts: Set<PlayerId>) {
  claim identical(@line, (old self).live_places(now, contacts))
  claim @dropped + @line.size == old @dropped + old @line.size
  claim identical(self, Uplink { ..old self, line: @line, dropped: @dropped })

  before = @line.size
  timeout = @timeout
  @line.retain(place => not place.is_stale(now, timeout, contacts))
  @dropped += before - @line.size
}

spec fn locates(positions: Map<Slot, Size>, line: [Place]) -> Bool {
  every slot, at in positions { at < line.size and slot_of(line[at].envelope) == slot }
}

// Each envelope takes the place of the one in its slot, or else a new place at the end. Returns how
// many were replaced.
fn join_line(edit line: List<Place>, now: Tick, take envelopes: List<Envelope>) -> Int {
  claim line.size + result == old line.size + envelopes.size
  claim line.size >= old line.size
  claim every at, before in old line { keeps_place(line[at], before) }

  var positions = Map<Slot, Size>(), replaced = 0
  for at, place in line {
    if slot_of(place.envelope) is some(slot) { positions[slot] = at }
  }

  for envelope in take envelopes {
    invariant locates(positions, line)

    at = if slot_of(envelope) is some(slot) {
      positions.get_or_insert(slot, line.size)
    } else {
      line.size
    }

    if at == line.size {
      line.push(Place { envelope, written: now, taken: now })
    } else {
      line[at] = Place { envelope, written: now, taken: line[at].taken }
      replaced += 1
    }
  }

  replaced
}

// The budget stays, for when the player joins again.
pub fn Uplink.disconnect(edit self) {
  claim @line.is_empty() and @dropped == old @dropped + old @line.size
  claim identical(self, Uplink { ..old self, line: @line, dropped: @dropped })

  @dropped += @line.size
  @line.clear()
}
