import ./geometry { Coordinate, Velocity, world_edge }

fn standing(x: Coordinate, y: Coordinate) -> Motion { Motion { position: Point { x, y } } }

fn client_at(player: PlayerId, now: Tick, motion: Motion, inbox: [Message]) -> Client {
  var made = Client(player, motion, Rules {})
  made.update(now, motion, inbox)
  made
}

fn word_from(player: PlayerId, tick: Tick, motion: Motion) -> Message {
  :reply(Report { player, tick, motion })
}

test "a lone contact is kept at any distance, until it falls silent" {
  var ann = client_at(0, 0, standing(0, 0), [word_from(1, 0, standing(5, 5))])
  ann.update(1, standing(0, 0), [word_from(1, 1, standing(world_edge, 5))])
  ann.update(21, standing(-world_edge, 0), [])
  expect ann.greet().map(envelope => envelope.to) == [1]
  ann.update(22, standing(0, 0), [])
  expect ann.greet().is_empty()
}

test "a known peer becomes a contact when its course brings it into sight" {
  coming = Motion { position: Point { x: 130, y: 0 }, velocity: Velocity { east: -10 } }
  var ann =
    client_at(0, 0, standing(0, 0), [word_from(1, 0, standing(9, 0)), word_from(2, 0, coming)])
  ann.update(2, standing(0, 0), [])
  expect not ann.contacts.has(2)
  ann.update(3, standing(0, 0), [])
  expect ann.contacts.has(2)
}

test "a lookout replies to a watcher that isn't its own contact" {
  ann = client_at(0, 0, standing(0, 0), [word_from(1, 0, standing(900, 0))])
  greeting = ann.greet()[0].message
  var bob = client_at(1, 1, standing(900, 0), [greeting])
  expect bob.reply(greeting) is none
  bob.update(2, standing(900, 0), [word_from(2, 1, standing(700, 0))])
  expect bob.reply(greeting)?.to == 0
}
