import ./geometry { Coordinate, world_edge }

// The contacts of a client at the origin that sees 10 units. Peers are numbered from 0.
fn chosen_among(peers: [(Coordinate, Coordinate, roster.Source)]) -> List<PlayerId> {
  var view = List<Sighting>()
  for player, (x, y, source) in peers {
    motion = Motion { position: Point { x, y } }
    report = Report { player, tick: 0, motion }
    view.push(Sighting(Point { x: 0, y: 0 }, report, motion, source is :firsthand))
  }

  choose(view, 10).keys().sorted()
}

expect chosen_among([]).is_empty()

test "everyone in sight is a contact, up to its very edge" {
  expect chosen_among([(0, 11, :firsthand), (0, 10, :secondhand), (0, 1, :firsthand)]) == [1, 2]
}

test "the only peer in a sector is kept at any distance" {
  expect chosen_among([(0, 5, :firsthand), (world_edge, world_edge, :firsthand)]) == [0, 1]
}

test "a peer on the same spot displaces no lookout" {
  expect chosen_among([(0, 0, :firsthand), (each(-50, 0, 50), each(-50, 50), :firsthand)]) == [0, 1]
}

test "a lookout is only dropped once a nearer one has answered" {
  expect chosen_among([(0, 90, :firsthand), (0, 50, :secondhand)]) == [0, 1]
  expect chosen_among([(0, 90, :firsthand), (0, 50, :firsthand)]) == [1]
}

test "a tie keeps one of the two" {
  expect chosen_among([(30, 40, :firsthand), (0, 50, :firsthand)]) == [0]
}
