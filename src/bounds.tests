import ./geometry { Velocity, world_edge }

type Small = Int where -6 <= it <= 6

fn motion_near(center: Int, numbers: [Small; 4]) -> Motion {
  [x, y, east, north] = numbers
  Motion { position: Point { x: center + x, y: center + y }, velocity: Velocity { east, north } }
}

test "bounds never rule out one of their group" (mine: [Small; 4], theirs: [[Small; 4]; 2]) {
  center = each(0, world_edge - 6, 6 - world_edge)
  lookahead = each(0, 3, 30)
  me = motion_near(center, mine)
  group = theirs.map(numbers => motion_near(center, numbers))
  both = Bounds.of(group[0], lookahead).union(Bounds.of(group[1], lookahead))
  for peer in group {
    expect both.squared_distance(me.position) <= me.position.squared_distance(peer.position)
    expect Bounds.of(me, lookahead).may_meet(both, 2) or not me.converges(peer, 2, lookahead)
    if me.position.sector_of(peer.position) is some(sector) {
      expect both.may_be_in(sector, me.position)
    }
  }
}

test "a row along a sector's boundary is ruled out of every other sector" {
  rays = [(0, 1), (1, 1), (1, 0), (1, -1), (0, -1), (-1, -1), (-1, 0), (-1, 1)]
  for index, (x, y) in rays {
    near = Bounds.of(motion_near(0, [x, y, 0, 0]), 0)
    row = near.union(Bounds.of(motion_near(0, [6 * x, 6 * y, 0, 0]), 0))
    expect Sector.all.filter(sector => row.may_be_in(sector, Point { x: 0, y: 0 }))
      == [Sector.all[index]]
  }
}
