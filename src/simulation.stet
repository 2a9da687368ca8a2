// Plays a script: moves the players, runs their clients over the network, and keeps score.
import random
import ./client { Client, Rules }
import ./encounters { Arrival, Encounter, Outcome, Pair, Presence, Referee }
import ./geometry { Motion, Point, Tick }
import ./lobby { Lobby }
import ./messages { Message }
import ./network { Network }
import ./roster { PlayerId }
import ./script { Action, Script }
import ./tally { Tally, counts_tick }
import ./uplink { Uplink }
import ./wandering { Roaming }

// One player's connections, over all the ticks for which it was online.
pub data Connections {
  tally: Tally = Tally {},
  at_end: List<PlayerId>? = none,  // The contacts that it chose, or none if it ended offline.
}

// What one player sent, over the ticks for which it was online, from the warmup's own tick on.
pub data Load {
  sent: Tally = Tally {},
  ticks_behind: Int = 0,  // Those that it ended with messages waiting.
  longest_wait: Int = 0,
}

// The counts of unsent messages cover the whole run.
pub data Uploads { replaced: Int, dropped: Int, waiting: Int, loads: List<Load> }

pub data Results {
  encounters: List<Encounter>,
  connections: List<Connections>,
  messages_sent: Int,
  messages_lost: Int,
  searches: Int,
  uploads: Uploads? = none,  // This is none if no budget was given.
}

type Player { client: Client, motion: Motion, arrival: Arrival, roaming: Roaming? }

type World {
  rules: Rules,
  online: Map<PlayerId, Player> = Map(),
  uplinks: List<Uplink>,
  network: Network,
  lobby: Lobby,
  // Crowds have their own, so that losses and rules don't change their paths.
  crowd_rng: random.Rng,
  referee: Referee,
  connections: List<Connections>,
  loads: List<Load>,
  searches: Int = 0,
}

fn World.new(plan: Script, seed: Int) -> World {
  World {
    rules: plan.settings.rules,
    uplinks: List.filled(
      plan.names.size,
      Uplink(plan.settings.budget, plan.settings.rules.timeout),
    ),
    network: Network(plan.names.size, plan.settings.latency, random.stream(seed, 0)),
    lobby: Lobby(random.stream(seed, 1)),
    crowd_rng: random.stream(seed, 2),
    referee: Referee(plan.settings.rules.sight, plan.settings.warmup),
    connections: List.filled(plan.names.size, Connections {}),
    loads: List.filled(plan.names.size, Load {}),
  }
}

spec fn World.owes_search(self, id: PlayerId) -> Bool {
  @online.get(id) is some(player) and player.client.is_fresh()
}

fn World.move_players(edit self) {
  for _, edit player in @online {
    player.motion = player.motion.after(1)
    player.arrival = :walk
    if player.roaming is some(roaming) {
      player.motion.velocity = roaming.steer(player.motion, edit @crowd_rng)
    }
  }
}

fn World.join(edit self, id: PlayerId, position: Point, roaming: Roaming?) {
  motion = Motion { position }
  @online[id] = Player { client: Client(id, motion, @rules), motion, arrival: :join, roaming }
  @lobby.add(id)
}

fn World.apply(edit self, action: Action) {
  // A join or a teleport makes a search due, and only a disconnect takes that back.
  claim if action is :join(id, _) | :join_crowd(id, _) | :teleport(id, _) { @owes_search(id) }
  claim every id: PlayerId {
    if (old self).owes_search(id) and action != :disconnect(id) { @owes_search(id) }
  }

  // No other event makes such a search due, since it overtakes the player's line.
  claim every id: PlayerId {
    if @owes_search(id) and not (old self).owes_search(id) {
      action is :join(who, _) | :join_crowd(who, _) | :teleport(who, _) and who == id
    }
  }

  // No event but its own disconnect or join costs a client a contact, however far it jumps.
  claim every id, before in old @online {
    (action is :join(who, _) | :join_crowd(who, _) | :disconnect(who) and who == id)
      or (@online.get(id) is some(after) and after.client.knows_same_as(before.client))
  }

  // A player's budget is changed by its own budget event, and by nothing else.
  claim @uplinks.size == old @uplinks.size
  claim every id, before in old @uplinks {
    @uplinks[id].budget
      == if action is :budget(who, its) and who == id { its } else { before.budget }
  }

  // No event makes a message vanish from the counts.
  claim every id, before in old @uplinks { @uplinks[id].unsent() == before.unsent() }

  match action {
    :join(id, position) => @join(id, position, none)
    :join_crowd(id, roaming) => {
      position = roaming.random_point(edit @crowd_rng)
      @join(id, position, roaming)
    }
    :walk(id, velocity) => {
      @online[id].motion.velocity = velocity
      @online[id].roaming = none
    }
    :teleport(id, position) => {
      edit player = @online[id]
      player.motion = Motion { position }
      player.client.teleport()
      if player.arrival is :walk { player.arrival = :teleport }
    }
    :disconnect(id) => {
      @online.swap_remove(id)
      @lobby.remove(id)
      @uplinks[id].disconnect()
    }
    :link_loss(id, percent) => @network.set_link_loss(id, percent)
    :loss(percent) => @network.loss = percent
    :budget(id, budget) => @uplinks[id].budget = budget
  }
}

// One client's turn. Returns whether it started a search.
fn Player.act(
  edit self,
  id: PlayerId,
  now: Tick,
  inbox: [Message],
  edit uplink: Uplink,
  edit network: Network,
  edit lobby: Lobby,
) -> Bool {
  claim if (old self).client.is_fresh() { result and @client.has_searched_at(now) }
  claim after Client.search(_, _) returned sent {
    Uplink.write(envelopes: sent) called or Uplink.write_urgent(envelopes: sent) called
  }

  // The client greets, it answers every message, and all that it says is handed to its uplink.
  claim Client.greet called
  claim every received in inbox { Client.answer(message: received) called }
  claim after Client.greet(_) returned sent { Uplink.write(envelopes: sent) called }
  claim after Client.answer(_, _) returned sent { Uplink.write(envelopes: sent) called }

  // The uplink then has its turn, and all that leaves it is handed to the network.
  claim after Uplink.write(_, _) returned _ { Uplink.flush called }
  claim after Uplink.write_urgent(_, _) returned _ { Uplink.flush called }
  claim after Uplink.flush(_, _, _) returned sent { Network.send(envelopes: sent) called }

  // Only the search that a join or a teleport made due is urgent, and only at this tick.
  claim before Uplink.write_urgent(_, sent) { Client.search returned sent }
  claim if not (old self).client.is_fresh() { Uplink.write_urgent never called }
  claim if (old self).client.is_fresh() { Uplink.write_urgent called }
  claim not @client.is_fresh()

  // The network carries no more than the budget.
  claim uplink.budget == old uplink.budget and uplink.is_flushed()
  claim network.sent == old network.sent + uplink.last_sent
  claim if uplink.budget is some(most) { uplink.last_sent <= most }

  @client.update(now, @motion, inbox)
  uplink.write(@client.greet())
  for message in inbox { uplink.write(@client.answer(message)) }
  is_searching = @client.is_search_due()
  if is_searching {
    is_urgent = @client.is_fresh()
    search = @client.search(lobby.entry_for(id))
    if is_urgent { uplink.write_urgent(search) } else { uplink.write(search) }
  }

  network.send(now, id, uplink.flush(now, @client.contacts))
  is_searching
}

fn World.run_clients(edit self, now: Tick) {
  // Each search that's owed starts at this tick.
  claim every id: PlayerId {
    if (old self).owes_search(id) {
      @online.get(id) is some(player) and player.client.has_searched_at(now)
    }
  }

  // No player sends more than its budget.
  claim every id, before in old @uplinks {
    if @online.has(id) and before.budget is some(most) { @uplinks[id].last_sent <= most }
  }

  @network.deliver(now)
  for id, edit player in @online {
    inbox = @network.take_inbox(id)
    if player.act(id, now, inbox, edit @uplinks[id], edit @network, edit @lobby) { @searches += 1 }
  }
}

// Whether each has the other within sight, by its own estimate of where the other is.
spec fn World.are_in_touch(self, pair: Pair) -> Bool {
  @online.get(pair.0) is some(one)
    and @online.get(pair.1) is some(two)
    and one.client.believes_in_sight(pair.1)
    and two.client.believes_in_sight(pair.0)
}

fn World.score_encounters(edit self, now: Tick) {
  proved require @referee.is_ready_for(now)
  claim @referee.is_ready_for(now + 1)

  // A new client gets neither credit nor blame for what happened before it joined.
  claim every id, player in @online {
    if player.arrival is :join { @referee.has_none_before(id, now) }
  }

  // Nothing else splits an encounter in two.
  claim every pair: Pair {
    if encounters.restarts(old @referee, @referee, pair) {
      @online.get(pair.0)?.arrival == :join or @online.get(pair.1)?.arrival == :join
    }
  }

  // An encounter is missed until the two are in touch, and then it's late by the ticks before that.
  claim every pair: Pair {
    if @referee.current(pair) is some(each) {
      earlier: Outcome? = if each.start == now {
        none
      } else {
        (old @referee).current(pair)?.outcome
      }

      each.follows(earlier, now, @are_in_touch(pair))
    }
  }

  // From the warmup on, each tick out of touch shows in exactly one figure. No other tick shows.
  claim every pair: Pair {
    if @referee.current(pair) is some(each) {
      earlier = if each.start < now and (old @referee).current(pair) is some(was) {
        was.ticks_listed()
      } else {
        0
      }

      each.ticks_listed()
        == earlier + if now < @referee.warmup or @are_in_touch(pair) { 0 } else { 1 }
    }
  }

  // Scoring changes nothing that the clients or the network go by.
  claim identical(self, World { ..old self, referee: @referee })

  present = @online.map((id, player) => {
    Presence { player: id, position: player.motion.position, arrival: player.arrival }
  })

  // A player may have left and joined again since the last tick.
  @referee.end_encounters(id => @online.get(id) is some(player) and player.arrival is :join)
  @referee.observe(now, present, (from, to) => @online[from].client.sees(to))
}

// Whether `peer` has the player as a contact, without being one of the player's own.
spec fn is_watcher(peer_id: PlayerId, peer: Player, id: PlayerId, player: Player) -> Bool {
  peer.client.contacts.has(id) and not player.client.contacts.has(peer_id)
}

// A player's own contacts, and everyone else online who has it as a contact.
spec fn connection_count(online: Map<PlayerId, Player>, id: PlayerId) -> Int {
  player = online.get(id) else return 0
  player.client.contacts.size + online.count((other, peer) => is_watcher(other, peer, id, player))
}

// For each player, the connections that only the other end chose, if there are any.
fn count_watchers(online: Map<PlayerId, Player>) -> Map<PlayerId, Int> {
  claim every id, player in online {
    player.client.contacts.size + (result.get(id) else 0) == connection_count(online, id)
  }

  var watchers = Map<PlayerId, Int>()
  for peer_id, peer in online {
    invariant every id, player in online {
      (watchers.get(id) else 0)
          + _rest.entry_list().count(entry => is_watcher(entry.key, entry.value, id, player))
        == online.count((other, its) => is_watcher(other, its, id, player))
    }

    spec before = watchers
    for contact in peer.client.contacts {
      invariant every id, player in online {
        (watchers.get(id) else 0) - (before.get(id) else 0)
          == if is_watcher(peer_id, peer, id, player) and not _rest.has(id) { 1 } else { 0 }
      }

      if online.get(contact) is some(watched) and not watched.client.contacts.has(peer_id) {
        watchers.increment(contact)
      }
    }
  }

  watchers
}

fn World.count_connections(edit self) {
  // This is scoring too, so it changes nothing that the clients or the network go by.
  claim identical(self, World { ..old self, connections: @connections })

  // Each player who is online has this tick's connections counted once, and nobody else has any.
  claim @connections.size == old @connections.size
  claim every id, before in old @connections {
    if @online.has(id) {
      counts_tick(before.tally, @connections[id].tally, connection_count(@online, id))
    } else {
      @connections[id] == before
    }
  }

  watchers = count_watchers(@online)
  for id, player in @online {
    invariant every other, before in old @connections {
      if @online.has(other) and not _rest.has(other) {
        counts_tick(before.tally, @connections[other].tally, connection_count(@online, other))
      } else {
        @connections[other] == before
      }
    }

    @connections[id].tally.add_tick(player.client.contacts.size + (watchers.get(id) else 0))
  }
}

fn World.measure_loads(edit self, now: Tick) {
  // This is scoring too, so it changes nothing that the clients or the network go by.
  claim identical(self, World { ..old self, loads: @loads })

  for id, _ in @online {
    uplink = @uplinks[id]
    edit load = @loads[id]
    load.sent.add_tick(uplink.last_sent)
    if uplink.wait(now) is some(wait) {
      load.ticks_behind += 1
      load.longest_wait = max(load.longest_wait, wait)
    }
  }
}

fn World.uploads(self) -> Uploads {
  Uploads {
    replaced: @uplinks.sum(uplink => uplink.replaced),
    dropped: @uplinks.sum(uplink => uplink.dropped),
    waiting: @uplinks.sum(uplink => uplink.waiting()),
    loads: @loads,
  }
}

fn play(plan: Script, seed: Int) -> World {
  var world = World(plan, seed), next_event = 0
  for now in 0..plan.settings.ticks {
    world.move_players()
    while plan.events.get(next_event) is some(event) and event.tick == now {
      world.apply(event.action)
      next_event += 1
    }

    world.run_clients(now)
    world.score_encounters(now)
    world.count_connections()
    if now >= plan.settings.warmup { world.measure_loads(now) }
  }

  world
}

pub fn run(plan: Script, seed: Int) -> Results {
  var world = play(plan, seed)
  for id, player in world.online {
    world.connections[id].at_end = player.client.contacts.keys().sorted()
  }

  Results {
    encounters: world.referee.encounters,
    connections: world.connections,
    messages_sent: world.network.sent,
    messages_lost: world.network.lost,
    searches: world.searches,
    uploads: if plan.has_budget() { world.uploads() } else { none },
  }
}
