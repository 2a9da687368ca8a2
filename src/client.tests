import ./geometry { Coordinate, Velocity, world_edge }

fn standing(x: Coordinate, y: Coordinate) -> Motion { Motion { position: Point { x, y } } }

fn client_at(player: PlayerId, now: Tick, motion: Motion, inbox: [Message]) -> Client {
  var made = Client(player, motion, Rules {})
  made.update(now, motion, inbox)
  made
}

fn word_from(player: PlayerId, tick: Tick, motion: Motion) -> Message {
  :reply(Report { player, tick, motion }, [])
}

test "a lone contact is kept at any distance, until it falls silent" {
  var ann = client_at(0, 0, standing(0, 0), [word_from(1, 0, standing(5, 5))])
  ann.update(1, standing(0, 0), [word_from(1, 1, standing(world_edge, 5))])
  ann.update(21, standing(-world_edge, 0), [])
  expect ann.greet().map(envelope => envelope.to) == [1]
  ann.update(22, standing(0, 0), [])
  expect ann.greet().is_empty()
}

test "a live lookout isn't dropped for a rumor, until the rumored peer itself is heard" {
  var bob = client_at(2, 0, standing(500, 0), [word_from(0, 0, standing(0, 0))])
  introduction =
    Message.reply(Report { player: 1, tick: 0, motion: standing(900, 0) }, [bob.report()])
  rumor = each(introduction, bob.search(none)[0].message)
  var ann = client_at(0, 1, standing(0, 0), [word_from(1, 0, standing(900, 0)), rumor])
  expect ann.contacts.keys().sorted() == [1, 2]
  ann.update(2, standing(0, 0), [each(bob.greet()[0].message, word_from(2, 0, standing(500, 0)))])
  expect ann.contacts.keys() == [2]
}

test "a known peer becomes a contact when its course brings it into sight" {
  coming = Motion { position: Point { x: 130, y: 0 }, velocity: Velocity { east: -10 } }
  var ann =
    client_at(0, 0, standing(0, 0), [word_from(1, 0, standing(9, 0)), word_from(2, 0, coming)])
  ann.update(2, standing(0, 0), [])
  expect not ann.contacts.has(2)
  ann.update(3, standing(0, 0), [])
  expect ann.contacts.has(2)
}

test "a late introduction doesn't undo a teleport" {
  stale = Report { player: 1, tick: 3, motion: standing(5, 0) }
  gossip = Message.reply(Report { player: 2, tick: 5, motion: standing(0, 5) }, [stale])
  ann = client_at(0, 6, standing(0, 0), [word_from(1, 4, standing(5000, 0)), gossip])
  expect ann.known.peers[1].report.motion == standing(5000, 0)
}

type Spot = Int where -3 <= it <= 3
type Pace = Int where -1 <= it <= 1

// On this grid there are many ties, shared spots and positions on a boundary.
data Walker { x: Spot, y: Spot, east: Pace, north: Pace, is_known_to_ann: Bool }

fn Walker.at(self, tick: Int) -> Point {
  Point { x: 100 * @x + 10 * @east * tick, y: 100 * @y + 10 * @north * tick }
}

fn Walker.motion(self, tick: Int) -> Motion {
  Motion { position: @at(tick), velocity: Velocity { east: 10 * @east, north: 10 * @north } }
}

test "a peer who is left out isn't greeted, but is still seen, introduced and answered" {
  // Players 1 to 17 stand in a row to Ann's east.
  var ann = Client(0, standing(0, 0), Rules { cap: 16 })
  ann.update(0, standing(0, 0), List.filled_by(17, at => word_from(at + 1, 0, standing(at + 1, 0))))
  expect ann.greet().map(sent => sent.to) == List.filled_by(16, at => at + 1)
  expect ann.sees(17)

  everyone = ann.view.peers.map(seen => seen.report)
  last = client_at(17, 0, standing(17, 0), [:reply(ann.report(), everyone)])
  expect ann.answer(:greeting(last.greeting(), []))
    == [Envelope { to: 17, message: :reply(ann.report(), []) }]
  stranger = client_at(18, 0, standing(0, 5), [])
  expect ann.answer(:greeting(stranger.greeting(), []))
    == [Envelope { to: 18, message: :reply(ann.report(), everyone) }]

  // The choice is made afresh from the row's other end.
  ann.update(1, standing(18, 0), [])
  expect ann.greet().map(sent => sent.to) == List.filled_by(16, at => at + 2)
}
