// How a client answers a greeting or a search, with a reply that makes introductions.
part of client

fn Client.asker(self, greeting: Greeting) -> Asker {
  Asker { greeting, motion: greeting.report.motion_at(@known.now) }
}

// The greeter is told of everyone known here who will meet it, and who isn't its contact yet.
spec fn Client.tells_all(self, greeting: Greeting, told: [Report]) -> Bool {
  every player, peer in @known.peers {
    if player != greeting.report.player
        and not greeting.contacts.has(player)
        and @will_meet(greeting.report, peer.report) {
      told.has(peer.report)
    }
  }
}

// Whether `sent` will do as the reply to a greeting. Others' reports are passed on just as they
// are, and only a contact, who is greeted anyway, may go without a reply.
spec fn Client.is_reply_to(self, greeting: Greeting, sent: Envelope?) -> Bool {
  match sent {
    some(Envelope { to, message: :reply(from, told) }) => to == greeting.report.player
      and @is_own(from)
      and @tells_all(greeting, told)
      and every report in told { @known.holds(report) }
    some(_) => false
    none => @contacts.has(greeting.report.player) and @tells_all(greeting, [])
  }
}

fn Client.reply(self, greeting: Greeting) -> Envelope? {
  proved require greeting.report.tick <= @known.now
  claim @is_reply_to(greeting, result)

  to = greeting.report.player
  asker = @asker(greeting)
  query = Query { from: asker.motion, sight: @rules.sight, reach: greeting.reach }
  shortlist = @view.shortlist(query, peer => asker.lacks(peer.report))
  introduced = introductions.choose(shortlist.peers(), asker, @rules.sight, @rules.lookahead)
  prove every seen in @view.peers {
    if asker.lacks(seen.report) and @will_meet(greeting.report, seen.report) {
      introduced.has(seen.report)
    }
  } by {
    meeting_is_seen(self, greeting.report, seen.report, asker.motion, seen.motion)
  }

  // A contact is greeted anyway, but one who is watching from afar needs a sign of life.
  if introduced.is_empty() and @contacts.has(to) { return none }
  Envelope { to, message: :reply(@report(), introduced) }
}

// What to send because of a message that the last `update` read.
pub fn Client.answer(self, message: Message) -> List<Envelope> {
  claim never panics
  claim if message is :greeting(greeting, _) | :search(greeting, _)
      and greeting.report.tick <= @known.now {
    @is_reply_to(greeting, result.first()) or @is_reply_to(greeting, none)
  }

  claim if message is :search(greeting, gap) and greeting.report.tick <= @known.now {
    @is_next_hop(greeting, gap, result.last()) or @is_next_hop(greeting, gap, none)
  }

  // Nothing else is sent, so no position is made up or changed on its way through this client.
  claim every sent in result {
    match message {
      :greeting(greeting, _) => @is_reply_to(greeting, sent)
      :search(greeting, gap) => @is_reply_to(greeting, sent) or @is_next_hop(greeting, gap, sent)
      :reply(_, _) => false
    }
  }

  // Answers can't echo back and forth, since none is a greeting and a reply gets no answer.
  claim every sent in result {
    sent.message is not :greeting(_, _) and message is not :reply(_, _)
  }

  // A search never multiplies, and its gap shrinks at each hop, so it ends.
  claim result.count(sent => sent.message is :search(_, _)) <= 1
  claim every sent in result {
    if sent.message is :search(_, next) { message is :search(_, gap) and 0 <= next < gap }
  }

  greeting = match message {
    :greeting(its, _) | :search(its, _) => its
    :reply(_, _) => return []
  }

  if greeting.report.tick > @known.now { return [] }
  var sent = List<Envelope>()

  // Each hop of a search replies, so that the seeker can go on from there if the search is lost.
  if @reply(greeting) is some(reply) { sent.push(reply) }
  if message is :search(_, gap) and @forward(greeting, gap) is some(onward) { sent.push(onward) }

  sent
}
