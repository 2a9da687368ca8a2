import ./geometry { Motion, Point }
import ./roster { Report }

// Sends 1,000 messages at tick 0, and counts those that arrive at each of the ticks 0 to 5.
fn arrivals(edit network: Network, from: PlayerId, to: PlayerId) -> List<Int> {
  report = Report { player: from, tick: 0, motion: Motion { position: Point { x: 0, y: 0 } } }
  network.send(0, from, List.filled(1000, Envelope { to, message: :reply(report, []) }))
  var counts = List<Int>()
  for now in 0..=5 {
    network.deliver(now)
    counts.push(network.take_inbox(to).size)
  }

  counts
}

fn three_players() -> Network { Network(3, Latency { least: 2, most: 4 }, random.new(1)) }

test "every message arrives once, within the latency" {
  var network = three_players()
  counts = arrivals(edit network, 0, 1)
  expect counts.map(count => count > 0) == [false, false, true, true, true, false]
  expect counts.sum() == 1000
}

test "about the given share is lost, and counted" {
  var network = three_players()
  network.loss = 30
  expect arrivals(edit network, 0, 1).sum() == 1000 - network.lost
  expect network.sent == 1000 and 250 <= network.lost <= 350
}

test "a dead link cuts off one player, both ways" {
  var network = three_players()
  network.set_link_loss(1, 100)
  expect arrivals(edit network, 0, 1).sum() == 0
  expect arrivals(edit network, 1, 0).sum() == 0
  expect arrivals(edit network, 0, 2).sum() == 1000
}

test "a message that isn't taken at the tick when it arrives is dropped" {
  var network = Network(2, Latency { least: 1, most: 1 }, random.new(1))
  report = Report { player: 0, tick: 0, motion: Motion { position: Point { x: 0, y: 0 } } }
  network.send(0, 0, [Envelope { to: 1, message: :reply(report, []) }])
  network.deliver(1)
  network.deliver(2)
  expect network.take_inbox(1).is_empty()
}
