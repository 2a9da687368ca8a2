import ./geometry { Motion, Point }
import ./messages { Greeting, Message }
import ./roster { Report }

type Kind = greeting | reply | search

// `stamp` tells a message from others of its kind to the same peer.
fn envelope_of(kind: Kind, to: PlayerId, stamp: Tick) -> Envelope {
  report = Report { player: 9, tick: stamp, motion: Motion { position: Point { x: 0, y: 0 } } }
  greeting = Frozen.of(Greeting { report, contacts: Set(), reach: [none; geometry.sector_count] })
  message: Message = match kind {
    :greeting => :greeting(greeting, [])
    :reply => :reply(report, [])
    :search => :search(greeting, 0)
  }

  Envelope { to, message }
}

fn greeting(to: PlayerId, stamp: Tick = 0) -> Envelope { envelope_of(:greeting, to, stamp) }
fn reply(to: PlayerId, stamp: Tick = 0) -> Envelope { envelope_of(:reply, to, stamp) }
fn search(to: PlayerId, stamp: Tick = 0) -> Envelope { envelope_of(:search, to, stamp) }

// One tick, at which peers 1 to 3 are the contacts.
fn Uplink.tick(
  edit self,
  now: Tick,
  ordinary: [Envelope],
  urgent: [Envelope] = [],
) -> List<Envelope> {
  @write(ordinary)
  @write_urgent(urgent)
  @flush(now, Set.of([1, 2, 3]))
}

test "if nothing waits and everything fits, it all leaves as it was written" {
  var uplink = Uplink(each<Budget?>(none, 3, max_budget), 5)
  expect uplink.tick(0, [reply(1, 0), reply(1, 1)], [search(2)])
    == [reply(1, 0), reply(1, 1), search(2)]
  expect uplink.replaced == 0 and uplink.wait(0) is none
}

test "a greeting or a reply replaces its like and takes its place, but a search never does" {
  var uplink = Uplink(0, 5)
  expect uplink.tick(0, [greeting(1), reply(1), search(1), greeting(2), reply(1, 1)]) == []
  uplink.budget = 9
  expect uplink.tick(1, [search(1, 2), greeting(2, 2), greeting(1, 2)])
    == [greeting(1, 2), reply(1, 1), search(1), greeting(2, 2), search(1, 2)]
  expect uplink.replaced == 3
}

test "a message is dropped after the timeout, and a greeting once its peer is no contact" {
  var uplink = Uplink(0, 5)
  _ = uplink.tick(0, [search(1), reply(4), greeting(4), reply(2)])
  _ = uplink.tick(5, [reply(2, 5)])
  expect uplink.dropped == 1 and uplink.waiting() == 3
  _ = uplink.tick(6, [])
  expect uplink.dropped == 3 and uplink.wait(6) == 7
}

test "a line that has just been dropped still makes new messages line up" {
  var uplink = Uplink(0, 5)
  _ = uplink.tick(0, [greeting(4)])
  uplink.budget = 9
  expect uplink.tick(1, [reply(1, 0), reply(1, 1)], [search(2)]) == [search(2), reply(1, 1)]
}

test "an urgent search goes first, and the wait still goes by the oldest place" {
  var uplink = Uplink(1, 5)
  expect uplink.tick(0, [greeting(1), greeting(2)]) == [greeting(1)]
  expect uplink.tick(1, [], [search(3), search(1)]) == [search(3)]
  expect uplink.wait(1) == 2
  expect uplink.tick(2, []) == [search(1)]
  expect uplink.tick(3, []) == [greeting(2)]
}

test "contacts take turns, whichever is greeted first" {
  var uplink = Uplink(1, 1)
  for now in 0..9 {
    expect uplink.tick(now, [greeting(1, now), greeting(2, now), greeting(3, now)])
      == [greeting(now % 3 + 1, now)]
  }
}

// A model of the line, written from README.md's four steps.
type Few = Int where 0 <= it <= 3

const peers: List<PlayerId> = [0, 1, 2, 3]

data Turn {
  writes: [(Kind, Few)?; 5],
  fresh_search: [Few?; 2],
  is_contact: [Bool; 4],
  new_budget: Few?,
  rejoins: Bool,
  is_eventful: Bool,  // Most turns have no fresh search and no disconnect, so that lines can age.
}

data Item { kind: Kind, to: Few, stamp: Tick, written: Tick, since: Tick, is_fresh: Bool = false }

type Model { budget: Int, timeout: Int, line: List<Item> = [], replaced: Int = 0, dropped: Int = 0 }

fn Model.tick(edit self, now: Tick, items: [Item], is_contact: [Bool]) -> List<Item> {
  if @line.is_empty() and items.size <= @budget { return items }
  for at in reverse 0..@line.size {
    item = @line[at]
    if item.written + @timeout < now or (item.kind is :greeting and not is_contact[item.to]) {
      _ = @line.remove(at)
      @dropped += 1
    }
  }

  for item in items {
    if item.kind is not :search
        and @line.find_where(held => held.kind == item.kind and held.to == item.to) is some(at) {
      @line[at] = Item { ..item, since: @line[at].since }
      @replaced += 1
    } else {
      @line.push(item)
    }
  }

  @line.sort_by(item => not (item.is_fresh and item.written == now))
  var sent = List<Item>()
  while sent.size < @budget and not @line.is_empty() { sent.push(@line.remove(0)) }
  sent
}

fn envelopes_of(items: [Item]) -> List<Envelope> {
  items.map(item => envelope_of(item.kind, item.to, item.stamp))
}

test "an uplink agrees with a model, and counts every message once" (
  turns: [Turn; 25],
  budget: Few,
  timeout: Few,
) {
  var uplink = Uplink(budget, timeout + 1), model = Model { budget, timeout: timeout + 1 }
  var written = 0, sent = 0
  for now, turn in turns {
    if turn.is_eventful and turn.rejoins {
      uplink.disconnect()
      model.dropped += model.line.size
      model.line = []
    }

    if turn.new_budget is some(few) {
      uplink.budget = few * few
      model.budget = few * few
    }

    var items = List<Item>()
    for (kind, to) in turn.writes.filter_map(each => each) {
      items.push(Item { kind, to, stamp: written + items.size, written: now, since: now })
    }

    for to in turn.fresh_search.filter_map(each => each).filter(_ => turn.is_eventful) {
      stamp = written + items.size
      items.push(Item { kind: :search, to, stamp, written: now, since: now, is_fresh: true })
    }

    uplink.write(envelopes_of(items.filter(item => not item.is_fresh)))
    uplink.write_urgent(envelopes_of(items.filter(item => item.is_fresh)))
    contacts = Set.of(peers.filter(peer => turn.is_contact[peer]))
    leaving = uplink.flush(now, contacts)
    expect leaving == envelopes_of(model.tick(now, items, turn.is_contact))
    expect uplink.last_sent == leaving.size
    expect uplink.replaced == model.replaced and uplink.dropped == model.dropped
    expect uplink.wait(now) == model.line.map(item => now + 1 - item.since).max()

    written += items.size
    sent += leaving.size
    expect written == sent + uplink.replaced + uplink.dropped + uplink.waiting()
  }
}
