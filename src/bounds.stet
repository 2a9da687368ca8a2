// Bounds on where a group of players are and will be, so that the whole group can be ruled out at
// once. Each test here may say yes needlessly, but never says no wrongly.
import ./geometry { Coordinate, Distance, Motion, Point, Sector, Tick, squared_gap }

data Span { low: Int, high: Int }

spec fn Span.has(self, value: Int) -> Bool { @low <= value <= @high }

fn Span.union(self, other: Span) -> Span {
  Span { low: min(@low, other.low), high: max(@high, other.high) }
}

data Rect { west: Coordinate, east: Coordinate, south: Coordinate, north: Coordinate }

fn Rect.of(point: Point) -> Rect {
  Rect { west: point.x, east: point.x, south: point.y, north: point.y }
}

spec fn Rect.has(self, point: Point) -> Bool {
  @west <= point.x <= @east and @south <= point.y <= @north
}

fn Rect.union(self, other: Rect) -> Rect {
  Rect {
    west: min(@west, other.west),
    east: max(@east, other.east),
    south: min(@south, other.south),
    north: max(@north, other.north),
  }
}

pub type Bounds {
  now: Rect,
  later: Rect,  // At the end of the lookahead.
  // Of x + y and x - y. These tell which side of a diagonal boundary the group is on.
  sum: Span,
  difference: Span,
}

pub spec fn Bounds.has(self, point: Point) -> Bool {
  @now.has(point) and @sum.has(point.x + point.y) and @difference.has(point.x - point.y)
}

pub spec fn Bounds.holds(self, motion: Motion, lookahead: Tick) -> Bool {
  @has(motion.position) and @later.has(motion.position_after(lookahead))
}

pub fn Bounds.of(motion: Motion, lookahead: Tick) -> Bounds {
  claim result.holds(motion, lookahead)

  Point { x, y } = motion.position
  Bounds {
    now: Rect.of(motion.position),
    later: Rect.of(motion.after(lookahead).position),
    sum: Span { low: x + y, high: x + y },
    difference: Span { low: x - y, high: x - y },
  }
}

pub fn Bounds.union(self, other: Bounds) -> Bounds {
  Bounds {
    now: @now.union(other.now),
    later: @later.union(other.later),
    sum: @sum.union(other.sum),
    difference: @difference.union(other.difference),
  }
}

// Which side of a cut across the middle the point is on. The cut halves the longer side.
pub fn Bounds.is_in_first_half(self, point: Point) -> Bool {
  if @now.east - @now.west >= @now.north - @now.south {
    2 * point.x <= @now.west + @now.east
  } else {
    2 * point.y <= @now.south + @now.north
  }
}

// Nobody here is nearer to `from` than this.
pub fn Bounds.squared_distance(self, from: Point) -> Int {
  claim every point: Point {
    if @has(point) { result <= squared_gap(from, point) }
  }

  from.squared_distance(Point {
    x: max(@now.west, min(from.x, @now.east)),
    y: max(@now.south, min(from.y, @now.north)),
  })
}

pub fn Bounds.may_be_in(self, sector: Sector, from: Point) -> Bool {
  claim every point: Point {
    if @has(point) and from.sector_of(point) == sector { result }
  }

  Point { x, y } = from
  match sector {
    :nne => @now.east >= x and @difference.low < x - y
    :ene => @difference.high >= x - y and @now.north > y
    :ese => @now.south <= y and @sum.high > x + y
    :sse => @sum.low <= x + y and @now.east > x
    :ssw => @now.west <= x and @difference.high > x - y
    :wsw => @difference.low <= x - y and @now.south < y
    :wnw => @now.north >= y and @sum.low < x + y
    :nnw => @sum.high >= x + y and @now.west < x
  }
}

// Whether this is more than `range` to the east of `other` both now and later, or to its north.
fn Bounds.stays_beyond(self, other: Bounds, range: Distance) -> Bool {
  (@now.west - other.now.east > range and @later.west - other.later.east > range)
    or (@now.south - other.now.north > range and @later.south - other.later.north > range)
}

pub fn Bounds.may_meet(self, other: Bounds, range: Distance) -> Bool {
  not @stays_beyond(other, range) and not other.stays_beyond(self, range)
}

pub proof fn no_meeting_is_missed(
  one: Bounds,
  other: Bounds,
  a: Motion,
  b: Motion,
  range: Distance,
  lookahead: Tick,
) {
  require one.holds(a, lookahead), other.holds(b, lookahead)
  claim if a.converges(b, range, lookahead) { one.may_meet(other, range) }

  prove every tick in 0..=lookahead {
    if geometry.are_near_after(a, b, range, tick) { one.may_meet(other, range) }
  } by {
    geometry.lead_is_kept(a, b, range, tick, lookahead)
    geometry.lead_is_kept(b, a, range, tick, lookahead)
  }
}
