import random
import ../geometry { Coordinate, Velocity, world_edge }

test "a lookout replies to a watcher that isn't its own contact" {
  ann = client_at(0, 0, standing(0, 0), [word_from(1, 0, standing(900, 0))])
  greeting = ann.greet()[0].message
  var bob = client_at(1, 1, standing(900, 0), [greeting])
  expect bob.answer(greeting).is_empty()
  bob.update(2, standing(900, 0), [word_from(2, 1, standing(700, 0))])
  expect bob.answer(greeting).map(envelope => envelope.to) == [0]
}

// Player 0 stands at the origin and greets player 1, who is to its east and has heard from
// `others`.
fn introduced_by_neighbor(others: [Motion]) -> List<PlayerId> {
  greeting = client_at(0, 0, standing(0, 0), [word_from(1, 0, standing(90, 0))]).greet()[0].message
  var inbox: List<Message> = [greeting]
  for at, motion in others { inbox.push(word_from(at + 2, 0, motion)) }
  [reply] = client_at(1, 0, standing(90, 0), inbox).answer(greeting) else return []
  :reply(_, introduced) = reply.message else panic("a greeting gets a reply")
  introduced.map(report => report.player)
}

fn heading_east(x: Coordinate, speed: Coordinate) -> Motion {
  Motion { position: Point { x, y: 0 }, velocity: Velocity { east: speed } }
}

test "a neighbor introduces a player who will be in sight within the lookahead" {
  expect introduced_by_neighbor([heading_east(175, -5)]) == [2]
  expect introduced_by_neighbor([heading_east(176, -5)]).is_empty()
  expect introduced_by_neighbor([heading_east(101, each(0, 5))]).is_empty()
}

test "a neighbor carries both players forward from their reports, which may differ in age" {
  // At tick 8, Ann should be at 80 and Bob at `x - 50`. They close 300 more within the lookahead.
  x = each(530, 531)
  greeting =
    client_at(0, 0, heading_east(0, 10), [word_from(1, 0, standing(200, 0))]).greet()[0].message
  bob = Report { player: 2, tick: 3, motion: heading_east(x, -10) }
  cy = client_at(1, 8, standing(200, 0), [greeting, :reply(bob, [])])
  told = cy.answer(greeting).map(sent => sent.message)
  expect told == if x == 530 { [:reply(cy.report(), [bob])] } else { [] }
}

test "a neighbor introduces just the nearest player in an empty sector" {
  expect introduced_by_neighbor([standing(0, 900), standing(0, 500), standing(0, 700)]) == [3]
}

test "a player who is both in sight and a better lookout is introduced once" {
  expect introduced_by_neighbor([standing(50, 0)]) == [2]
}

// Whom a neighbor should name at tick `now`, if `ann` greeted it at tick 0. Ids are positions in
// `others`.
fn modeled_introductions(
  ann: Walker,
  others: [Walker],
  contacts: Set<PlayerId>,
  now: Int,
) -> Set<PlayerId> {
  var named = Set<PlayerId>()
  strangers = List.filled_by(others.size, id => id).filter(id => not contacts.has(id))
  for id in strangers {
    for tick in now..=now + 15 {
      if ann.at(tick).is_within(100, others[id].at(tick)) { named.add(id) }
    }
  }

  for sector in Sector.all {
    reach = others
        .filter(other => other.is_known_to_ann and ann.at(0).sector_of(other.at(0)) == sector)
        .map(other => ann.at(0).squared_distance(other.at(0)))
        .min()
      else Int.max_value()
    here = ann.at(now)
    nearer = strangers.filter(
      id => here.sector_of(others[id].at(now)) == sector
        and here.squared_distance(others[id].at(now)) < reach
    )
    if nearer.min_by(id => here.squared_distance(others[id].at(now))) is some(id) { named.add(id) }
  }

  named
}

test "a neighbor introduces those who converge, the nearer lookouts, and nobody else" (
  walker: Walker,
  others: [Walker; 12],
) {
  now = each(0, 10)
  words = List.filled_by(others.size, id => word_from(id, 0, others[id].motion(0)))

  // Ann has heard from some of those she knows, and only of the rest: a reply under her own
  // id teaches her nothing but its introductions.
  known = List.filled_by(others.size, id => id).filter(id => others[id].is_known_to_ann).map(id => {
    report = Report { player: id, tick: 0, motion: others[id].motion(0) }
    if id % 2 == 0 {
      Message.reply(report, [])
    } else {
      :reply(Report { ..report, player: 20 }, [report])
    }
  })

  ann = client_at(20, 0, walker.motion(0), known)
  greeting = Message.greeting(ann.greeting(), [])
  var told = List<PlayerId>()
  for sent in client_at(21, now, standing(0, 0), words + [greeting]).answer(greeting) {
    :reply(_, introduced) = sent.message else panic("a greeting gets only a reply")
    told += introduced.map(report => report.player)
  }

  expect told.sorted() == modeled_introductions(walker, others, ann.contacts, now).keys().sorted()
}

test "a greeting or a search that's dated in the future is ignored" {
  future = each(6, geometry.max_tick)
  var bob = client_at(1, future, standing(5, 5), [word_from(0, future, standing(0, 0))])
  message = each(bob.greet()[0].message, bob.search(none)[0].message)
  ann = client_at(0, 5, standing(0, 0), [word_from(2, 5, standing(5, 6)), message])
  expect ann.contacts.keys() == [2]
  expect ann.answer(message).is_empty()
}

// The smallest square has many ties, shared spots and positions on a boundary. In the others, paths
// cross and bend at the world's edge.
test "a busy client answers just as it would with its atlas undivided" (seed: Int) {
  var rng = random.new(seed)
  (center, radius) = each((0, 5), (world_edge - 40, 40), (0, world_edge))
  rules = Rules { sight: rng.below(radius / 4 + 1), lookahead: rng.below(3).pow(4) }
  motions = List.filled_by(200, _ => Motion {
    position: Point {
      x: center + rng.between(-radius, radius),
      y: center + rng.between(-radius, radius),
    },
    velocity: Velocity {
      east: rng.between(-radius, radius) / 5,
      north: rng.between(-radius, radius) / 5,
    },
  })

  words = List.filled_by(motions.size, id => word_from(id, 0, motions[id]))
  var hub = Client(200, standing(-world_edge, 0), rules)
  hub.update(rng.below(3), hub.motion, words)
  expect hub.view.is_divided()
  plain = Client { ..hub, view: Atlas.undivided(hub.view.peers, rules.lookahead) }
  for id, motion in motions[..20] {
    var asker = Client(id, motion, rules)
    asker.update(0, motion, words.last_items(id * id / 2))
    for gap in [Int.max_value(), rng.below(radius)] {
      search = Message.search(asker.greeting(), gap)
      expect hub.answer(search) == plain.answer(search)
    }
  }
}
