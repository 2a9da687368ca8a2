// Why two ticks are enough to judge a straight stretch: the squared gap is a parabola in time,
// which falls until `closing_rate / squared_speed` and rises from there.
part of geometry

spec fn squared_speed(a: Motion, b: Motion) -> Int {
  east = b.velocity.east - a.velocity.east
  north = b.velocity.north - a.velocity.north
  east * east + north * north
}

spec fn closing_rate(a: Motion, b: Motion) -> Int {
  (a.position.x - b.position.x) * (b.velocity.east - a.velocity.east)
    + (a.position.y - b.position.y) * (b.velocity.north - a.velocity.north)
}

// The squared gap after some ticks, if the world had no edge.
spec fn straight_gap(a: Motion, b: Motion, tick: Int) -> Int {
  opaque
  squared_gap(a.position, b.position)
    - 2 * closing_rate(a, b) * tick
    + squared_speed(a, b) * tick * tick
}

proof fn gap_while_straight(a: Motion, b: Motion, ticks: Tick, tick: Int) {
  require a.is_straight(ticks), b.is_straight(ticks), 0 <= tick <= ticks
  claim squared_gap(a.position_after(tick), b.position_after(tick)) == straight_gap(a, b, tick)

  prove a.position_after(tick).x == a.position.x + a.velocity.east * tick
  prove a.position_after(tick).y == a.position.y + a.velocity.north * tick
  prove b.position_after(tick).x == b.position.x + b.velocity.east * tick
  prove b.position_after(tick).y == b.position.y + b.velocity.north * tick
}

proof fn draws_near(a: Motion, b: Motion, early: Int, late: Int) {
  require early <= late, squared_speed(a, b) * late <= closing_rate(a, b)
  claim straight_gap(a, b, late) <= straight_gap(a, b, early)

  // The change has the sign of the second factor, here and in `draws_apart`.
  prove straight_gap(a, b, late) - straight_gap(a, b, early)
    == (late - early) * (squared_speed(a, b) * (early + late) - 2 * closing_rate(a, b))
}

proof fn draws_apart(a: Motion, b: Motion, early: Int, late: Int) {
  require early <= late, closing_rate(a, b) <= squared_speed(a, b) * early
  claim straight_gap(a, b, early) <= straight_gap(a, b, late)
}
