// A count that's taken at each tick, such as one player's connections.
pub data Tally { ticks: Int = 0, total: Int = 0, peak: Int = 0 }

pub spec fn counts_tick(before: Tally, after: Tally, count: Int) -> Bool {
  after.ticks == before.ticks + 1
    and after.total == before.total + count
    and after.peak == max(before.peak, count)
}

pub fn Tally.add_tick(edit self, count: Int) {
  claim counts_tick(old self, self, count)

  @ticks += 1
  @total += count
  @peak = max(@peak, count)
}
