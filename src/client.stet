// The rules that each client follows. All that it knows of other players comes from its inbox.
import ./atlas { Atlas, Query }
import ./contacts { Cap, Sighting, has_all_in_sight, is_wanted, keeps_watch }
import ./geometry { Distance, Motion, Point, Sector, Tick, squared_gap }
import ./introductions { Asker }
import ./messages { Envelope, Greeting, Message }
import ./roster { Peer, PlayerId, Report, Roster, never_goes_back }

const busy_inbox = 32  // This only affects speed.

pub data Rules {
  sight: Distance = 100,
  lookahead: Tick = 15,  // How long before two peers meet they're introduced.
  timeout: Tick = 20,    // How old a peer's newest report may be before the peer is forgotten.
  recheck: Tick = 50,    // The ticks between routine searches. With 0, there are none.
  cap: Cap? = none,      // With none, a client may have any number of contacts.
}

pub type Client {
  rules: Rules,
  motion: Motion,
  known: Roster,
  last_search: Tick? = none,  // This is none until the client has searched from where it appeared.
  pub readonly view: List<Sighting> = [],
  pub readonly contacts: Set<PlayerId> = Set(),
  atlas: Atlas? = none,  // It only has one at a tick when it's busy.
}
  claim if @atlas is some(its) { its.peers == @view and its.lookahead == @rules.lookahead }
  claim shows_everyone(@view, @known, @motion.position)
  claim has_all_in_sight(@contacts, @view, @rules.sight) or @rules.cap == @contacts.size
  claim if @rules.cap is some(cap) { @contacts.size <= cap }
  claim keeps_watch(@contacts, @view)
  claim every player in @contacts { is_wanted(player, @view, @rules.sight) }
  claim @known.timeout == @rules.timeout
  claim every method { never_goes_back(old @known, @known) }
  claim every method { @rules == old @rules and @known.owner == old @known.owner }

pub fn Client.new(player: PlayerId, motion: Motion, rules: Rules) -> Client {
  claim result.known.owner == player and result.rules == rules
  claim result.known.peers.is_empty() and result.is_fresh()

  Client { rules, motion, known: Roster(player, rules.timeout) }
}

fn sighting_of(peer: Peer, known: Roster, here: Point) -> Sighting {
  Sighting(here, peer.report, peer.report.motion_at(known.now), known.is_confirmed(peer))
}

// Whether `seen` puts the peer where its newest report says it should be by now.
spec fn shows(seen: Sighting, peer: Peer, known: Roster, here: Point) -> Bool {
  there = peer.report.position_at(known.now)
  seen.report == peer.report
    and seen.motion == Motion { position: there, velocity: peer.report.motion.velocity }
    and seen.squared_distance == squared_gap(here, there)
    and seen.sector == here.sector_of(there)
    and seen.is_confirmed == (peer.heard is some(tick) and known.now - tick <= known.timeout)
}

spec fn shows_everyone(view: [Sighting], known: Roster, here: Point) -> Bool {
  view.size == known.peers.size
    and every at, seen in view { shows(seen, known.peers.value_at(at), known, here) }
}

// The sender's own report. A search has none, since anyone may have passed it on.
spec fn own_word(message: Message) -> Report? {
  match message {
    :greeting(greeting, _) => greeting.report
    :reply(from, _) => from
    :search(_, _) => none
  }
}

spec fn is_word_from(message: Message, player: PlayerId, since: Int, known: Roster) -> Bool {
  own_word(message) is some(word)
    and known.accepts(word)
    and word.player == player
    and word.tick >= since
}

spec fn carries(message: Message, report: Report) -> Bool {
  match message {
    :greeting(greeting, introduced) => report == greeting.report or introduced.has(report)
    :search(greeting, _) => report == greeting.report
    :reply(from, introduced) => report == from or introduced.has(report)
  }
}

fn learn_from(edit known: Roster, message: Message) {
  claim every report: Report {
    if (old known).is_as_new_as(report) or (carries(message, report) and known.accepts(report)) {
      known.is_as_new_as(report)
    }
  }

  claim every report: Report {
    if known.holds(report) { (old known).holds(report) or carries(message, report) }
  }

  claim never_goes_back(old known, known)
  claim every player, _ in old known.peers { known.peers.has(player) }
  claim every player: PlayerId {
    every since: Int {
      known.has_heard(player, since)
        == ((old known).has_heard(player, since) or is_word_from(message, player, since, known))
    }
  }

  match message {
    :greeting(greeting, introduced) => {
      known.learn(greeting.report, :firsthand)
      for report in introduced { known.learn(report, :secondhand) }
    }
    :search(greeting, _) => known.learn(greeting.report, :secondhand)
    :reply(from, introduced) => {
      known.learn(from, :firsthand)
      for report in introduced { known.learn(report, :secondhand) }
    }
  }
}

// Moves on to a new tick, reads what has arrived, and chooses contacts again.
pub fn Client.update(edit self, now: Tick, motion: Motion, inbox: [Message]) {
  require now >= @known.now
  claim never panics

  // No live peer is forgotten, however far the client or the peer has gone.
  claim every player, peer in old @known.peers {
    if now - peer.report.tick <= @known.timeout { @known.peers.has(player) }
  }

  // Every live report in the inbox is taken in, unless one that's as new is, and none is made up.
  claim every message in inbox {
    every report: Report {
      if carries(message, report) and @known.accepts(report) { @known.is_as_new_as(report) }
    }
  }

  claim every report: Report {
    if @known.holds(report) {
      (old @known).holds(report) or any message in inbox { carries(message, report) }
    }
  }

  // A peer has been heard from lately just if its own greeting or reply came, now or before.
  claim every player: PlayerId {
    every since in now - @known.timeout..=now {
      @known.has_heard(player, since)
        == ((old @known).has_heard(player, since)
          or any message in inbox { is_word_from(message, player, since, @known) })
    }
  }

  // Contacts are chosen from the new position, and a teleport's search is still owed.
  claim @motion == motion and @known.now == now
  claim @is_fresh() == (old self).is_fresh()

  // A cap that's exceeded is filled exactly. Any other changes nothing, not even the order.
  claim if @rules.cap is some(cap) and contacts.choose(@view, @rules.sight).size > cap {
    @contacts.size == cap
      and identical(@contacts, contacts.trim(contacts.choose(@view, @rules.sight), @view, cap))
  } else {
    identical(@contacts, contacts.choose(@view, @rules.sight))
  }

  @known.advance(now)
  for message in inbox { learn_from(edit @known, message) }
  @motion = motion
  @view = @known.peers.map((_, peer) => sighting_of(peer, @known, motion.position))
  chosen = contacts.choose(@view, @rules.sight)

  // An atlas only pays for many messages, and it can't rule out peers who are in sight.
  is_busy = inbox.size > busy_inbox + 4 * chosen.size
  @contacts = if @rules.cap is some(cap) { contacts.trim(chosen, @view, cap) } else { chosen }
  @atlas = if is_busy { Atlas.of(@view, @rules.lookahead) } else { none }
}

// Whether the peer's newest report, carried forward to now, puts it within sight.
pub spec fn Client.believes_in_sight(self, player: PlayerId) -> Bool {
  @known.peers.get(player) is some(peer)
    and squared_gap(@motion.position, peer.report.position_at(@known.now))
      <= @rules.sight * @rules.sight
}

pub fn Client.sees(self, player: PlayerId) -> Bool {
  claim result == @believes_in_sight(player)
  claim never panics

  at = @known.peers.position(player) else return false
  @view[at].squared_distance <= @rules.sight * @rules.sight
}

spec fn Client.is_own(self, report: Report) -> Bool {
  report.player == @known.owner and report.tick == @known.now and report.motion == @motion
}

// A neighbor goes by this to tell who is converging with the client, and whom it has already.
spec fn Client.is_told_by(self, greeting: Greeting) -> Bool {
  @is_own(greeting.report) and greeting.contacts == @contacts
}

fn Client.report(self) -> Report {
  Report { player: @known.owner, tick: @known.now, motion: @motion }
}

fn Client.greeting(self) -> Frozen<Greeting> {
  var reach: [Int?; geometry.sector_count] = [none; geometry.sector_count]
  for index, sector in Sector.all {
    reach[index] = contacts.find_nearest(@view, sector).map(at => @view[at].squared_distance)
  }

  Frozen.of(Greeting { report: @report(), contacts: @contacts, reach })
}

// A contact in sight greets back, and is told in the reply. One that's watched from afar may never
// do that, so it's told unasked of everyone known here who will meet it.
spec fn Client.is_news_for(self, contact: PlayerId, told: [Report]) -> Bool {
  (every report in told { @known.holds(report) }) and every watched in @view {
    every other in @view {
      if watched.report.player == contact
          and watched.squared_distance > @rules.sight * @rules.sight
          and other.report.player != contact
          and @will_meet(watched.report, other.report) {
        told.has(other.report)
      }
    }
  }
}

pub fn Client.greet(self) -> List<Envelope> {
  claim never panics
  claim result.map(envelope => envelope.to) == @contacts.keys()
  claim every sent in result {
    sent.message is :greeting(its, told) and @is_told_by(its) and @is_news_for(sent.to, told)
  }

  greeting = @greeting()
  @contacts.keys().map(to => Envelope { to, message: :greeting(greeting, @news_for(to)) })
}

fn Client.news_for(self, contact: PlayerId) -> List<Report> {
  proved require @contacts.has(contact)
  claim never panics
  claim @is_news_for(contact, result)

  at = @known.peers.position(contact) else panic("every contact is a known peer")
  seen = @view[at]
  introduced = introductions.unasked(@view, seen, @rules.sight, @rules.lookahead)
  prove every other in @view {
    if @will_meet(seen.report, other.report) {
      seen.motion.converges(other.motion, @rules.sight, @rules.lookahead)
    }
  } by {
    meeting_is_seen(self, seen.report, other.report, seen.motion, other.motion)
  }

  introduced
}

fn Client.asker(self, greeting: Greeting) -> Asker {
  Asker { greeting, motion: greeting.report.motion_at(@known.now) }
}

// Whether two players who keep their reported courses are in sight now, or within the lookahead.
spec fn Client.will_meet(self, one: Report, other: Report) -> Bool {
  any tick in @known.now..=@known.now + @rules.lookahead {
    squared_gap(one.position_at(tick), other.position_at(tick)) <= @rules.sight * @rules.sight
  }
}

// The greeter is told of everyone known here who will meet it, and who isn't its contact yet.
spec fn Client.tells_all(self, greeting: Greeting, told: [Report]) -> Bool {
  every player, peer in @known.peers {
    if player != greeting.report.player
        and not greeting.contacts.has(player)
        and @will_meet(greeting.report, peer.report) {
      told.has(peer.report)
    }
  }
}

// Whether `sent` will do as the reply to a greeting. Others' reports are passed on just as they
// are, and only a contact, who is greeted anyway, may go without a reply.
spec fn Client.is_reply_to(self, greeting: Greeting, sent: Envelope?) -> Bool {
  match sent {
    some(Envelope { to, message: :reply(from, told) }) => to == greeting.report.player
      and @is_own(from)
      and @tells_all(greeting, told)
      and every report in told { @known.holds(report) }
    some(_) => false
    none => @contacts.has(greeting.report.player) and @tells_all(greeting, [])
  }
}

proof fn meeting_is_seen(client: Client, one: Report, other: Report, a: Motion, b: Motion) {
  require one.tick <= client.known.now, other.tick <= client.known.now
  require a == Motion { ..one.motion, position: one.position_at(client.known.now) }
  require b == Motion { ..other.motion, position: other.position_at(client.known.now) }
  claim if client.will_meet(one, other) {
    any tick in 0..=client.rules.lookahead {
      geometry.are_near_after(a, b, client.rules.sight, tick)
    }
  }

  spec now = client.known.now
  prove every tick in now..=now + client.rules.lookahead {
    geometry.are_near_after(a, b, client.rules.sight, tick - now)
      == (squared_gap(one.position_at(tick), other.position_at(tick))
        <= client.rules.sight * client.rules.sight)
  } by {
    geometry.stages_add_up(one.motion, now - one.tick, tick - now)
    geometry.stages_add_up(other.motion, now - other.tick, tick - now)
  }
}

fn Client.reply(self, greeting: Greeting) -> Envelope? {
  proved require greeting.report.tick <= @known.now
  claim @is_reply_to(greeting, result)

  to = greeting.report.player
  asker = @asker(greeting)
  shortlist = @atlas.map(its => {
    query = Query { from: asker.motion, sight: @rules.sight, reach: greeting.reach }
    its.shortlist(query, peer => asker.lacks(peer.report))
  })

  peers = if shortlist is some(few) { few[..] } else { @view[..] }
  introduced = introductions.choose(peers, asker, @rules.sight, @rules.lookahead)
  prove every seen in @view {
    if asker.lacks(seen.report) and @will_meet(greeting.report, seen.report) {
      introduced.has(seen.report)
    }
  } by {
    meeting_is_seen(self, greeting.report, seen.report, asker.motion, seen.motion)
  }

  // A contact is greeted anyway, but one who is watching from afar needs a sign of life.
  if introduced.is_empty() and @contacts.has(to) { return none }
  Envelope { to, message: :reply(@report(), introduced) }
}

// The next `update` gives the new position. Old contacts stay, as lookouts and as a way to search.
pub fn Client.teleport(edit self) {
  claim @is_fresh() and @knows_same_as(old self)

  @last_search = none
}

// Whether it has yet to search from where it joined or teleported.
pub fn Client.is_fresh(self) -> Bool { @last_search is none }

pub spec fn Client.has_searched_at(self, now: Tick) -> Bool { @last_search == now }

// Whether the two differ in nothing but when they last searched.
pub spec fn Client.knows_same_as(self, other: Client) -> Bool {
  identical(self, Client { ..other, last_search: @last_search })
}

pub fn Client.is_search_due(self) -> Bool {
  claim if @is_fresh() { result }

  // Nothing makes a client wait longer than `recheck`. Being alone only ever hastens a search.
  claim if @last_search is some(last) {
    if 0 < @rules.recheck <= @known.now - last {
      result
    } else {
      result == (@contacts.is_empty() and @known.now - last >= @rules.timeout / 4)
    }
  }

  waited = @known.now - (@last_search else return true)
  if @contacts.is_empty() and waited >= @rules.timeout / 4 { return true }

  // Groups that have lost touch have no neighbor in common, so only a search can join them again.
  @rules.recheck > 0 and waited >= @rules.recheck
}

// Starts a search at the nearest known peer, and at `entry`, which is any player who is online.
pub fn Client.search(edit self, entry: PlayerId?) -> List<Envelope> {
  claim result.is_empty() == (entry is none and @view.is_empty())
  claim never panics
  claim @has_searched_at(@known.now) and @knows_same_as(old self)
  claim if entry is some(player) {
    any sent in result { sent.to == player }
  }

  claim every peer in @view {
    any nearest in @view {
      nearest.squared_distance <= peer.squared_distance and result[0].to == nearest.report.player
    }
  }

  // A new search isn't held back by how near an earlier one came.
  claim every sent in result {
    sent.message is :search(greeting, gap) and @is_told_by(greeting) and gap == Int.max_value()
  }

  @last_search = @known.now
  var starts = List<PlayerId>()
  if @view.min_by(peer => peer.squared_distance) is some(nearest) {
    starts.push(nearest.report.player)
  }

  if entry is some(player) { starts.push_unique(player) }
  greeting = @greeting()
  starts.map(to => Envelope { to, message: :search(greeting, Int.max_value()) })
}

// A search goes on unchanged to the known peer who is nearest to the seeker. It only stops if
// nobody is nearer than both this client and `gap`.
spec fn Client.is_next_hop(self, greeting: Frozen<Greeting>, gap: Int, sent: Envelope?) -> Bool {
  seeker = greeting.report
  match sent {
    some(Envelope { to, message: :search(passed, left) }) => identical(passed, greeting)
      and to != seeker.player
      and left < squared_gap(seeker.motion.position, @motion.position)
      and is_nobody_nearer(@view, seeker, left)
      and any peer in @view {
        peer.report.player == to
          and squared_gap(seeker.motion.position, peer.motion.position) == left
      }
    some(_) => false
    none => is_nobody_nearer(
      @view,
      seeker,
      min(gap, squared_gap(seeker.motion.position, @motion.position)),
    )
  }
}

spec fn is_nobody_nearer(view: [Sighting], seeker: Report, gap: Int) -> Bool {
  every peer in view {
    peer.report.player == seeker.player
      or squared_gap(seeker.motion.position, peer.motion.position) >= gap
  }
}

fn Client.forward(self, greeting: Frozen<Greeting>, gap: Int) -> Envelope? {
  claim if result is some(sent) { sent.message is :search(_, left) and 0 <= left < gap }
  claim @is_next_hop(greeting, gap, result)

  seeker = greeting.report
  target = seeker.motion.position
  var next: PlayerId? = none, least = min(gap, target.squared_distance(@motion.position))
  shortlist = @atlas.map(its => its.shortlist_near(seeker, least))
  peers = if shortlist is some(few) { few[..] } else { @view[..] }
  spec limit = least
  for at, peer in peers {
    invariant if next is none { least == limit } else { 0 <= least < limit }
    invariant is_nobody_nearer(peers[..at], seeker, least)
    invariant if next is some(to) {
      to != seeker.player and any held in @view {
        held.report.player == to and squared_gap(target, held.motion.position) == least
      }
    }

    distance = target.squared_distance(peer.motion.position)
    if peer.report.player != seeker.player and distance < least {
      next = peer.report.player
      least = distance
    }
  }

  Envelope { to: try next, message: :search(greeting, least) }
}

// What to send because of a message that the last `update` read.
pub fn Client.answer(self, message: Message) -> List<Envelope> {
  claim never panics
  claim if message is :greeting(greeting, _) | :search(greeting, _)
      and greeting.report.tick <= @known.now {
    @is_reply_to(greeting, result.first()) or @is_reply_to(greeting, none)
  }

  claim if message is :search(greeting, gap) and greeting.report.tick <= @known.now {
    @is_next_hop(greeting, gap, result.last()) or @is_next_hop(greeting, gap, none)
  }

  // Nothing else is sent, so no position is made up or changed on its way through this client.
  claim every sent in result {
    match message {
      :greeting(greeting, _) => @is_reply_to(greeting, sent)
      :search(greeting, gap) => @is_reply_to(greeting, sent) or @is_next_hop(greeting, gap, sent)
      :reply(_, _) => false
    }
  }

  // Answers can't echo back and forth, since none is a greeting and a reply gets no answer.
  claim every sent in result {
    sent.message is not :greeting(_, _) and message is not :reply(_, _)
  }

  // A search never multiplies, and its gap shrinks at each hop, so it ends.
  claim result.count(sent => sent.message is :search(_, _)) <= 1
  claim every sent in result {
    if sent.message is :search(_, next) { message is :search(_, gap) and 0 <= next < gap }
  }

  greeting = match message {
    :greeting(its, _) | :search(its, _) => its
    :reply(_, _) => return []
  }

  if greeting.report.tick > @known.now { return [] }
  var sent = List<Envelope>()

  // Each hop of a search replies, so that the seeker can go on from there if the search is lost.
  if @reply(greeting) is some(reply) { sent.push(reply) }
  if message is :search(_, gap) and @forward(greeting, gap) is some(onward) { sent.push(onward) }

  sent
}
