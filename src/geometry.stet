// Points, compass sectors and straight paths. All of it is in whole numbers, so that no rounding
// can put a position in two sectors, or in none.

// With this limit, the square of any distance fits in an Int.
pub const world_edge = 1_000_000_000

pub type Coordinate = Int where -world_edge <= it <= world_edge
pub type Distance = Int where 0 <= it <= world_edge

// With this limit, any speed times any number of ticks fits in an Int.
pub const max_tick = 1_000_000_000

// A time on the game's clock, or a number of ticks.
pub type Tick = Int where 0 <= it <= max_tick

// x grows to the east, and y to the north.
pub data Point { x: Coordinate, y: Coordinate }

// What claims mean by distance. The code never calls this, so a slip there can't change both.
pub spec fn squared_gap(a: Point, b: Point) -> Int {
  (b.x - a.x) * (b.x - a.x) + (b.y - a.y) * (b.y - a.y)
}

pub fn Point.squared_distance(self, other: Point) -> Int {
  claim result == squared_gap(self, other) and result >= 0

  east = other.x - @x
  north = other.y - @y
  east * east + north * north
}

pub fn Point.is_within(self, range: Distance, other: Point) -> Bool {
  claim result == (squared_gap(self, other) <= range * range)

  @squared_distance(other) <= range * range
}

// Clockwise from north. Each is 45 degrees wide, and is named for the bearing at its middle.
pub type Sector = nne | ene | ese | sse | ssw | wsw | wnw | nnw

pub const sector_count = Sector.all.size

// Whether an offset is on the ray `first` or clockwise from it, and short of the ray `next`.
spec fn is_between(first: (Int, Int), next: (Int, Int), east: Int, north: Int) -> Bool {
  first.1 * east - first.0 * north >= 0 and next.1 * east - next.0 * north < 0
}

// What it means to be in a sector, said of each one without regard to the others.
spec fn is_in_sector(sector: Sector, east: Int, north: Int) -> Bool {
  match sector {
    :nne => is_between((0, 1), (1, 1), east, north)
    :ene => is_between((1, 1), (1, 0), east, north)
    :ese => is_between((1, 0), (1, -1), east, north)
    :sse => is_between((1, -1), (0, -1), east, north)
    :ssw => is_between((0, -1), (-1, -1), east, north)
    :wsw => is_between((-1, -1), (-1, 0), east, north)
    :wnw => is_between((-1, 0), (-1, 1), east, north)
    :nnw => is_between((-1, 1), (0, 1), east, north)
  }
}

// The sector that `other` is in, as seen from here.
pub fn Point.sector_of(self, other: Point) -> Sector? {
  // Every other position is in exactly one sector, which is the one that's returned.
  claim (result is none) == (other == self)
  claim every sector: Sector {
    is_in_sector(sector, other.x - @x, other.y - @y) == (result == sector)
  }

  east = other.x - @x
  north = other.y - @y
  if east >= 0 and north > 0 {
    return if east < north { :nne } else { :ene }
  }

  if east > 0 and north <= 0 {
    return if -north < east { :ese } else { :sse }
  }

  if east <= 0 and north < 0 {
    return if -east < -north { :ssw } else { :wsw }
  }

  if east < 0 and north >= 0 {
    return if north < -east { :wnw } else { :nnw }
  }

  none
}

// How far a player goes in one tick.
pub data Velocity { east: Coordinate = 0, north: Coordinate = 0 }

pub data Motion { position: Point, velocity: Velocity = Velocity {} }

// The edge of the world is a wall, which a player slides along.
pub fn inside_world(x: Int, y: Int) -> Point {
  Point { x: x.clamp(-world_edge, world_edge), y: y.clamp(-world_edge, world_edge) }
}

spec fn slid(start: Int, step: Int, ticks: Int) -> Coordinate {
  max(-world_edge, min(start + step * ticks, world_edge))
}

// Where a player who keeps its course will be.
pub spec fn Motion.position_after(self, ticks: Int) -> Point {
  Point {
    x: slid(@position.x, @velocity.east, ticks),
    y: slid(@position.y, @velocity.north, ticks),
  }
}

// Looking ahead in one leap gives the same position as walking there in stages, as players do.
pub proof fn stages_add_up(start: Motion, first: Int, second: Int) {
  require first >= 0, second >= 0
  claim Motion { ..start, position: start.position_after(first) }.position_after(second)
    == start.position_after(first + second)
}

pub fn Motion.after(self, ticks: Tick) -> Motion {
  claim result.position == @position_after(ticks) and result.velocity == @velocity

  x = @position.x + @velocity.east * ticks
  y = @position.y + @velocity.north * ticks
  Motion { position: inside_world(x, y), velocity: @velocity }
}

// Whether two players who keep their courses are within `range` now, or at any of the next
// `lookahead` ticks. It may overlook a meeting that only the world's edge brings about.
pub fn Motion.converges(self, other: Motion, range: Distance, lookahead: Tick) -> Bool {
  east = other.velocity.east - @velocity.east
  north = other.velocity.north - @velocity.north
  closing = (@position.x - other.position.x) * east + (@position.y - other.position.y) * north
  if closing <= 0 { return @position.is_within(range, other.position) }

  // They're closest between this tick and the next.
  closest = min(closing / (east * east + north * north), lookahead)
  [closest, min(closest + 1, lookahead)].any(ticks => {
    @after(ticks).position.is_within(range, other.after(ticks).position)
  })
}
