import random
import ./geometry { Coordinate, world_edge }

type Placed = (Coordinate, Coordinate, roster.Source)

// The view from the origin. Peers are numbered from 0.
fn view_of(peers: [Placed]) -> List<Sighting> {
  var view = List<Sighting>()
  for player, (x, y, source) in peers {
    motion = Motion { position: Point { x, y } }
    report = Report { player, tick: 0, motion }
    view.push(Sighting(Point { x: 0, y: 0 }, report, motion, source is :firsthand))
  }

  view
}

// The contacts of a client that sees 10 units.
fn chosen_among(peers: [Placed]) -> List<PlayerId> { choose(view_of(peers), 10).keys().sorted() }

expect chosen_among([]).is_empty()

test "everyone in sight is a contact, up to its very edge" {
  expect chosen_among([(0, 11, :firsthand), (0, 10, :secondhand), (0, 1, :firsthand)]) == [1, 2]
}

test "the only peer in a sector is kept at any distance" {
  expect chosen_among([(0, 5, :firsthand), (world_edge, world_edge, :firsthand)]) == [0, 1]
}

test "a peer on the same spot displaces no lookout" {
  expect chosen_among([(0, 0, :firsthand), (each(-50, 0, 50), each(-50, 50), :firsthand)]) == [0, 1]
}

test "a backup is only dropped once the lookout has answered" {
  expect chosen_among([(0, 90, :firsthand), (0, 50, :secondhand)]) == [0, 1]
  expect chosen_among([(0, 90, :firsthand), (0, 50, :firsthand)]) == [1]
}

test "a tie keeps one of the two" {
  expect chosen_among([(30, 40, :firsthand), (0, 50, :firsthand)]) == [0]
}

test "a rumor who was known first is the lookout, even if a confirmed peer is just as near" {
  expect chosen_among([(0, 50, :secondhand), (30, 40, :firsthand)]) == [0, 1]
  expect chosen_among([(30, 40, :firsthand), (0, 50, :secondhand)]) == [0]
}

// Whom a cap of 16 leaves out, in whichever order the client came to know its peers.
fn left_out(peers: [Placed]) -> List<PlayerId> {
  view = each(view_of(peers), view_of(peers).reversed())
  chosen = choose(view, 10)
  chosen.difference(trim(chosen, view, 16)).keys().sorted()
}

fn huddle(count: Size, y: Coordinate) -> List<Placed> { List.filled(count, (0, y, :firsthand)) }

test "a cap leaves out the farthest, and of two equally far the one who joined later" {
  expect left_out(huddle(16, 5)).is_empty()
  expect left_out(huddle(2, 6) + huddle(16, 5)) == [0, 1]
  expect left_out(huddle(18, each(0, 5))) == [16, 17]
}

test "a cap spares the only contact in a sector, in sight or at any distance" {
  expect left_out(huddle(16, 1) + [(0, each(-9, -world_edge), each(roster.Source.all))]) == [15]
}

test "a cap spares a backup until the lookout has answered" {
  expect left_out(huddle(16, 1) + [(0, -9, :firsthand), (0, -5, :secondhand)]) == [14, 15]
  expect left_out(huddle(16, 1) + [(0, -9, :firsthand), (0, -5, :firsthand)]) == [15, 16]
}

test "a cap doesn't spare a rumored peer if a confirmed one is just as near" {
  expect left_out(huddle(15, 1) + [(0, -9, :secondhand), (0, -9, :firsthand)]) == [15]
}

test "lookouts and their backups can fill the whole of the least cap" {
  var peers = huddle(3, 0)
  for (x, y) in [(0, 1), (1, 1), (1, 0), (1, -1), (0, -1), (-1, -1), (-1, 0), (-1, 1)] {
    peers += [(90 * x, 90 * y, :firsthand), (50 * x, 50 * y, :secondhand)]
  }

  expect left_out(peers) == [0, 1, 2]
}

// Leaves out one peer at a time: the farthest whose sector can do without it.
fn modeled_trim(chosen: Set<PlayerId>, view: [Sighting], cap: Cap) -> List<PlayerId> {
  var kept = chosen.keys()
  while kept.size > cap {
    peers = view.filter(peer => kept.has(peer.report.player))
    spare = peers.filter(
      peer => peer.sector is none
        or peers.any(
          other => other != peer
            and other.sector == peer.sector
            and other.squared_distance <= peer.squared_distance
            and (other.is_confirmed or not peer.is_confirmed)
        )
    )
    farthest = spare.max_by(peer => (peer.squared_distance, peer.report.player))
      else panic("a sector needs at most two")
    kept.retain(player => player != farthest.report.player)
  }

  kept
}

// On this grid there are many ties, shared spots and positions on a boundary.
test "a cap agrees with a model on who remains, and in what order" (seed: Int) {
  var rng = random.new(seed)
  var view = view_of(List.filled_by(rng.between(0, 80), _ => {
    (rng.between(-4, 4), rng.between(-4, 4), roster.Source.all[rng.below(2)])
  }))

  rng.shuffle(edit view)
  chosen = choose(view, each(1, 3, 6))
  cap = each(16, 17, 30)
  expect trim(chosen, view, cap).keys() == modeled_trim(chosen, view, cap)
}
