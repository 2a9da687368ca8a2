// Points, compass sectors and straight paths. All of it is in whole numbers, so that no rounding
// can put a position in two sectors, or in none.
part parabola

// With this limit, the square of any distance fits in an Int.
pub const world_edge = 1_000_000_000

pub type Coordinate = Int where -world_edge <= it <= world_edge
pub type Distance = Int where 0 <= it <= world_edge

// With this limit, any speed times any number of ticks fits in an Int.
pub const max_tick = 1_000_000_000

// A time on the game's clock, or a number of ticks.
pub type Tick = Int where 0 <= it <= max_tick

// x grows to the east, and y to the north.
pub data Point { x: Coordinate, y: Coordinate }

// What claims mean by distance. The code never calls this, so a slip there can't change both.
pub spec fn squared_gap(a: Point, b: Point) -> Int {
  (b.x - a.x) * (b.x - a.x) + (b.y - a.y) * (b.y - a.y)
}

pub fn Point.squared_distance(self, other: Point) -> Int {
  claim result == squared_gap(self, other) and result >= 0

  east = other.x - @x
  north = other.y - @y
  east * east + north * north
}

pub fn Point.is_within(self, range: Distance, other: Point) -> Bool {
  claim result == (squared_gap(self, other) <= range * range)

  @squared_distance(other) <= range * range
}

// Clockwise from north. Each is 45 degrees wide, and is named for the bearing at its middle.
pub type Sector = nne | ene | ese | sse | ssw | wsw | wnw | nnw

pub const sector_count = Sector.all.size

// How far to look in each sector, as a squared distance, or none for no limit.
pub type Reach = [Int?; sector_count]

// Whether an offset is on the ray `first` or clockwise from it, and short of the ray `next`.
spec fn is_between(first: (Int, Int), next: (Int, Int), east: Int, north: Int) -> Bool {
  first.1 * east - first.0 * north >= 0 and next.1 * east - next.0 * north < 0
}

// What it means to be in a sector, said of each one without regard to the others.
spec fn is_in_sector(sector: Sector, east: Int, north: Int) -> Bool {
  match sector {
    :nne => is_between((0, 1), (1, 1), east, north)
    :ene => is_between((1, 1), (1, 0), east, north)
    :ese => is_between((1, 0), (1, -1), east, north)
    :sse => is_between((1, -1), (0, -1), east, north)
    :ssw => is_between((0, -1), (-1, -1), east, north)
    :wsw => is_between((-1, -1), (-1, 0), east, north)
    :wnw => is_between((-1, 0), (-1, 1), east, north)
    :nnw => is_between((-1, 1), (0, 1), east, north)
  }
}

// The sector that `other` is in, as seen from here.
pub fn Point.sector_of(self, other: Point) -> Sector? {
  // Every other position is in exactly one sector, which is the one that's returned.
  claim (result is none) == (other == self)
  claim every sector: Sector {
    is_in_sector(sector, other.x - @x, other.y - @y) == (result == sector)
  }

  east = other.x - @x
  north = other.y - @y
  if east >= 0 and north > 0 {
    return if east < north { :nne } else { :ene }
  }

  if east > 0 and north <= 0 {
    return if -north < east { :ese } else { :sse }
  }

  if east <= 0 and north < 0 {
    return if -east < -north { :ssw } else { :wsw }
  }

  if east < 0 and north >= 0 {
    return if north < -east { :wnw } else { :nnw }
  }

  none
}

// How far a player goes in one tick.
pub data Velocity { east: Coordinate = 0, north: Coordinate = 0 }

pub data Motion { position: Point, velocity: Velocity = Velocity {} }

// The edge of the world is a wall, which a player slides along.
pub fn inside_world(x: Int, y: Int) -> Point {
  Point { x: x.clamp(-world_edge, world_edge), y: y.clamp(-world_edge, world_edge) }
}

spec fn slid(start: Int, step: Int, ticks: Int) -> Coordinate {
  max(-world_edge, min(start + step * ticks, world_edge))
}

// Where a player who keeps its course will be.
pub spec fn Motion.position_after(self, ticks: Int) -> Point {
  Point {
    x: slid(@position.x, @velocity.east, ticks),
    y: slid(@position.y, @velocity.north, ticks),
  }
}

// Looking ahead in one leap gives the same position as walking there in stages, as players do.
pub proof fn stages_add_up(start: Motion, first: Int, second: Int) {
  require first >= 0, second >= 0
  claim Motion { ..start, position: start.position_after(first) }.position_after(second)
    == start.position_after(first + second)
}

// A player who leads another by more than `gap` along an axis, both now and at the tick `end`, does
// so at every tick between, even if either reaches the world's edge.
pub proof fn lead_is_kept(a: Motion, b: Motion, gap: Distance, tick: Int, end: Tick) {
  require 0 <= tick <= end
  claim if a.position.x - b.position.x > gap
      and a.position_after(end).x - b.position_after(end).x > gap {
    a.position_after(tick).x - b.position_after(tick).x > gap
  }

  claim if a.position.y - b.position.y > gap
      and a.position_after(end).y - b.position_after(end).y > gap {
    a.position_after(tick).y - b.position_after(tick).y > gap
  }
}

pub fn Motion.after(self, ticks: Tick) -> Motion {
  claim result.position == @position_after(ticks) and result.velocity == @velocity

  x = @position.x + @velocity.east * ticks
  y = @position.y + @velocity.north * ticks
  Motion { position: inside_world(x, y), velocity: @velocity }
}

pub spec fn are_near_after(a: Motion, b: Motion, range: Distance, ticks: Int) -> Bool {
  squared_gap(a.position_after(ticks), b.position_after(ticks)) <= range * range
}

// Whether two players who keep their courses are within `range` now, or at any of the next
// `lookahead` ticks. A path bends where it reaches the world's edge, which happens at most once
// along each axis, so this looks at no more than five straight stretches.
pub fn Motion.converges(self, other: Motion, range: Distance, lookahead: Tick) -> Bool {
  claim result == any tick in 0..=lookahead { are_near_after(self, other, range, tick) }
  claim terminates

  // This is nearly every call, and the loop below would slow a whole run down.
  if @is_straight(lookahead) and other.is_straight(lookahead) {
    return comes_within(self, other, range, lookahead)
  }

  var start = 0
  while start <= lookahead {
    // The stretches so far cover every earlier tick.
    invariant every tick in 0..start { not are_near_after(self, other, range, tick) }

    mine = @stretch(start, lookahead)
    theirs = other.stretch(start, lookahead)
    ticks = min(mine.ticks, theirs.ticks)
    if comes_within(mine.motion, theirs.motion, range, ticks) { return true }
    start += ticks + 1
  }

  false
}

fn stays_inside(from: Coordinate, step: Coordinate, ticks: Tick) -> Bool {
  -world_edge <= from + step * ticks <= world_edge
}

fn Motion.is_straight(self, ticks: Tick) -> Bool {
  stays_inside(@position.x, @velocity.east, ticks)
    and stays_inside(@position.y, @velocity.north, ticks)
}

// A part of a path, on which the player really does move by its velocity at each tick.
data Stretch { motion: Motion, ticks: Tick }

// The straight part of the path that begins at the tick `start`, as far as `end` at most.
fn Motion.stretch(self, start: Tick, end: Tick) -> Stretch {
  proved require start <= end
  claim result.ticks <= end - start
  claim every tick in 0..=result.ticks {
    result.motion.is_straight(tick)
      and result.motion.position_after(tick) == @position_after(start + tick)
  }

  position = @after(start).position
  (east, ticks_east) = free_run(position.x, @velocity.east, end - start)
  (north, ticks_north) = free_run(position.y, @velocity.north, end - start)
  Stretch {
    motion: Motion { position, velocity: Velocity { east, north } },
    ticks: min(ticks_east, ticks_north),
  }
}

// Along one axis, the step that a player really takes, and for how many ticks up to `limit`.
fn free_run(from: Coordinate, step: Coordinate, limit: Tick) -> (Coordinate, Tick) {
  claim result.1 <= limit
  claim every tick in 0..=result.1 { from + result.0 * tick == slid(from, step, tick) }

  if stays_inside(from, step, limit) { return (step, limit) }
  room = if step > 0 { world_edge - from } else { world_edge + from }
  if room == 0 { (0, limit) } else { (step, room / step.abs()) }
}

// Whether two players come within `range` in the next `ticks`, in which neither path bends.
fn comes_within(a: Motion, b: Motion, range: Distance, ticks: Tick) -> Bool {
  proved require a.is_straight(ticks) and b.is_straight(ticks)
  claim result == any tick in 0..=ticks { are_near_after(a, b, range, tick) }

  east = b.velocity.east - a.velocity.east
  north = b.velocity.north - a.velocity.north
  closing = (a.position.x - b.position.x) * east + (a.position.y - b.position.y) * north
  prove every tick in 0..=ticks {
    are_near_after(a, b, range, tick) == (straight_gap(a, b, tick) <= range * range)
  } by {
    gap_while_straight(a, b, ticks, tick)
  }

  if closing <= 0 {
    prove every tick in 0..=ticks { straight_gap(a, b, 0) <= straight_gap(a, b, tick) } by {
      draws_apart(a, b, 0, tick)
    }

    return a.position.is_within(range, b.position)
  }

  // They're closest between this tick and the next.
  closest = min(closing / (east * east + north * north), ticks)
  next = min(closest + 1, ticks)
  prove every tick in 0..=closest { straight_gap(a, b, closest) <= straight_gap(a, b, tick) } by {
    draws_near(a, b, tick, closest)
  }

  prove every tick in closest + 1..=ticks {
    straight_gap(a, b, next) <= straight_gap(a, b, tick)
  } by {
    draws_apart(a, b, next, tick)
  }

  is_near_after(a, b, range, closest) or is_near_after(a, b, range, next)
}

fn is_near_after(a: Motion, b: Motion, range: Distance, ticks: Tick) -> Bool {
  claim result == are_near_after(a, b, range, ticks)

  a.after(ticks).position.is_within(range, b.after(ticks).position)
}
