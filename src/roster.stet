// What one client knows of the others. This is the only module that can change that.
import ./geometry { Motion, Point, Tick }

pub type PlayerId = Size

// Where a player said it was. Only that player sets the tick, and others pass the report on as it
// is, so gossip can't keep a disconnected player alive.
pub data Report { player: PlayerId, tick: Tick, motion: Motion }

// A player is assumed to have kept its course since its report.
pub spec fn Report.position_at(self, tick: Int) -> Point { @motion.position_after(tick - @tick) }

pub fn Report.motion_at(self, now: Tick) -> Motion {
  claim result.position == @position_at(now) and result.velocity == @motion.velocity

  @motion.after(now - @tick)
}

pub type Source = firsthand | secondhand

// `heard` is the tick of the newest report that came straight from the peer.
pub data Peer { report: Report, heard: Tick? }

pub type Roster {
  pub readonly owner: PlayerId,
  pub readonly timeout: Tick,
  pub readonly now: Tick,
  pub readonly peers: Map<PlayerId, Peer>,
}
  claim every player, peer in @peers {
    peer.report.player == player
      and player != @owner
      and @now - @timeout <= peer.report.tick <= @now
      and (peer.heard else 0) <= peer.report.tick
  }
  claim every method { never_goes_back(old self, self) }

// The oldest report of this player that the roster may hold from now on.
spec fn oldest_allowed(roster: Roster, player: PlayerId) -> Int {
  roster.peers.get(player)?.report.tick else (roster.now - roster.timeout)
}

// An older position never replaces a newer one, even after the newer one has been forgotten.
pub spec fn never_goes_back(before: Roster, after: Roster) -> Bool {
  every player: PlayerId {
    oldest_allowed(before, player) <= oldest_allowed(after, player)
  }
}

// Whether a report that's dated `since` or later has come straight from this player.
pub spec fn Roster.has_heard(self, player: PlayerId, since: Int) -> Bool {
  @peers.get(player) is some(peer) and peer.heard is some(tick) and tick >= since
}

pub spec fn Roster.holds(self, report: Report) -> Bool {
  @peers.get(report.player)?.report == report
}

// Whether the player's position is known from this report's tick, or from a later one.
pub spec fn Roster.is_as_new_as(self, report: Report) -> Bool {
  @peers.get(report.player) is some(peer) and peer.report.tick >= report.tick
}

// Whether a report is of another player, and neither too old nor dated in the future.
pub spec fn Roster.accepts(self, report: Report) -> Bool {
  report.player != @owner and @now - @timeout <= report.tick <= @now
}

pub fn Roster.new(owner: PlayerId, timeout: Tick) -> Roster {
  claim result.peers.is_empty()

  Roster { owner, timeout, now: 0, peers: Map() }
}

pub fn Roster.is_live(self, tick: Tick) -> Bool { @now - @timeout <= tick <= @now }

// Whether the peer itself has been heard from lately, so that it's more than a rumor.
pub fn Roster.is_confirmed(self, peer: Peer) -> Bool { peer.heard is some(tick) and @is_live(tick) }

pub fn Roster.advance(edit self, now: Tick) {
  require now >= @now
  claim @now == now

  // A peer is forgotten only for its silence, wherever it is.
  claim every player, peer in old @peers {
    @peers.get(player) == if now - peer.report.tick <= @timeout { peer } else { none }
  }

  oldest = now - @timeout
  @peers.retain((_, peer) => peer.report.tick >= oldest)
  @now = now
}

pub fn Roster.learn(edit self, report: Report, source: Source) {
  // A position is only ever replaced by a strictly newer one, and nobody is forgotten.
  claim every player, before in old @peers {
    @peers.get(player) is some(after)
      and (after.report == before.report or after.report.tick > before.report.tick)
  }

  // Live news of another player is taken in.
  claim if @accepts(report) {
    @peers.get(report.player)?.report == report
      or ((old @peers).get(report.player) is some(held) and held.report.tick >= report.tick)
  }

  // Nothing is made up.
  claim every held: Report {
    if @holds(held) { held == report or (old self).holds(held) }
  }

  // Only a peer's own word counts as hearing from it, and a delayed one doesn't turn that time
  // back.
  claim every player: PlayerId {
    every since: Int {
      @has_heard(player, since)
        == ((old self).has_heard(player, since)
          or (source is :firsthand
            and @accepts(report)
            and report.player == player
            and report.tick >= since))
    }
  }

  if report.player == @owner or not @is_live(report.tick) { return }
  edit peer = @peers.get_or_insert(report.player, Peer { report, heard: none })
  if report.tick > peer.report.tick { peer.report = report }
  if source is :firsthand { peer.heard = max(peer.heard else 0, report.tick) }
}
