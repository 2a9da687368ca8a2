const origin = Point { x: 0, y: 0 }

type Small = Int where -12 <= it <= 12

fn moving(x: Coordinate, y: Coordinate, east: Coordinate, north: Coordinate) -> Motion {
  Motion { position: Point { x, y }, velocity: Velocity { east, north } }
}

expect origin.sector_of(origin) is none
expect origin.is_within(5, Point { x: 3, y: -4 })
expect not origin.is_within(5, Point { x: 5, y: 1 })

test "a boundary belongs to the sector that's clockwise from it" {
  scale = each(1, 7, world_edge)
  rays = [(0, 1), (1, 1), (1, 0), (1, -1), (0, -1), (-1, -1), (-1, 0), (-1, 1)]
  for index, (x, y) in rays {
    expect origin.sector_of(Point { x: x * scale, y: y * scale }) == Sector.all[index]
  }
}

test "sectors agree with compass bearings" (x: Small, y: Small) {
  if x == 0 and y == 0 { return }

  // The extra thousandth keeps a boundary from being rounded into the sector before it.
  degrees = F64(x).atan2(F64(y)).to_degrees() + 360.001
  index = (degrees / 45.0).floor().to_int() else panic("a bearing is finite")
  expect origin.sector_of(Point { x, y }) == Sector.all[index % 8]
}

test "a player slides along the edge of the world" {
  expect moving(world_edge - 5, 0, 3, 1).after(10).position == Point { x: world_edge, y: 10 }
}

test "converging agrees with trying every tick" (x: Small, y: Small, east: Small, north: Small) {
  range = each(0, 4, 15)
  lookahead = each(0, 1, 9)
  ann = moving(1, -2, 2, -1)
  bob = moving(3 * x, 3 * y, east, north)
  var meets = false
  for ticks in 0..=lookahead {
    if ann.after(ticks).position.is_within(range, bob.after(ticks).position) { meets = true }
  }

  expect ann.converges(bob, range, lookahead) == meets
  expect bob.converges(ann, range, lookahead) == meets
}

test "players in sight converge, at any speed" (
  ann: Motion,
  bob: Motion,
  range: Distance,
  lookahead: Tick,
) {
  expect ann.converges(bob, range, lookahead) or not ann.position.is_within(range, bob.position)
}

test "players from opposite corners meet in the middle" {
  ann = moving(-world_edge, -world_edge, world_edge, world_edge)
  bob = moving(world_edge, world_edge, -world_edge, -world_edge)
  expect ann.converges(bob, 0, 1_000_000_000)
}

test "players who slide along the edge converge, however hard one pushes against it" {
  ann = moving(world_edge, -100, each(0, 1000, world_edge), 10)
  bob = moving(world_edge, 100, 0, -10)
  expect ann.converges(bob, 20, 9)
  expect not ann.converges(bob, 20, 8)
}

test "a corner gathers players whose courses never cross" {
  ann = moving(-world_edge, 0, 2, 1)
  bob = moving(0, -world_edge, 1, 2)
  expect ann.converges(bob, 0, max_tick)
  expect not ann.converges(bob, 0, max_tick - 1)
}

// A player within 24 units of a corner. `side` is 1 for the northeast, and -1 for the southwest.
fn near_corner(side: Int, numbers: [Small; 4]) -> Motion {
  [x, y, east, north] = numbers
  moving(side * (world_edge - 12 + x), side * (world_edge - 12 + y), east, north)
}

test "near a corner, converging agrees with walking there" (one: [Small; 4], two: [Small; 4]) {
  side = each(1, -1)
  range = each(0, 3, 8)
  var ann = near_corner(side, one), bob = near_corner(side, two), has_met = false
  for ticks in 0..30 {
    if ann.position.is_within(range, bob.position) { has_met = true }
    expect near_corner(side, one).converges(near_corner(side, two), range, ticks) == has_met
    ann = ann.after(1)
    bob = bob.after(1)
  }
}
