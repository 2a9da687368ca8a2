fn report_of(player: PlayerId, tick: Tick, x: geometry.Coordinate) -> Report {
  Report { player, tick, motion: Motion { position: Point { x, y: 0 } } }
}

fn roster_at(now: Tick) -> Roster {
  var roster = Roster(0, 10)
  roster.advance(now)
  roster
}

test "an older or equally old position doesn't replace the one that's held" {
  var roster = roster_at(9)
  roster.learn(report_of(1, 5, 50), each(Source.all))
  roster.learn(report_of(1, each(4, 5), 40), each(Source.all))
  expect roster.peers[1].report == report_of(1, 5, 50)
}

test "newer gossip replaces a firsthand position, and doesn't confirm the peer" {
  var roster = roster_at(9)
  roster.learn(report_of(1, 2, 20), :firsthand)
  roster.learn(report_of(1, 8, 80), :secondhand)
  expect roster.is_confirmed(roster.peers[1])
  roster.advance(13)
  expect roster.peers[1].report == report_of(1, 8, 80)
  expect not roster.is_confirmed(roster.peers[1])
}

test "a delayed message doesn't turn back the time at which a peer was heard from" {
  var roster = roster_at(9)
  roster.learn(report_of(1, 8, 80), :firsthand)
  roster.learn(report_of(1, 2, 20), each(Source.all))
  roster.advance(18)
  expect roster.is_confirmed(roster.peers[1])
}

test "a silent peer is forgotten, and gossip doesn't bring it back" {
  var roster = roster_at(5)
  roster.learn(report_of(1, 5, 50), :firsthand)
  roster.advance(15)
  expect roster.peers.has(1)
  roster.advance(16)
  roster.learn(report_of(1, each(4, 5), 40), :secondhand)
  expect roster.peers.is_empty()
}

test "reports of the owner, and from the future, are ignored" {
  var roster = roster_at(5)
  roster.learn(report_of(0, 5, 1), :secondhand)
  roster.learn(report_of(1, each(6, 1_000_000_000), 1), :secondhand)
  expect roster.peers.is_empty()
}
