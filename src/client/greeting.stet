// The greeting that a client sends to each of its contacts at every tick.
part of client

// A neighbor goes by this to tell who is converging with the client, and whom it has already.
spec fn Client.is_told_by(self, greeting: Greeting) -> Bool {
  @is_own(greeting.report) and greeting.contacts == @contacts
}

fn Client.greeting(self) -> Frozen<Greeting> {
  var reach: Reach = [none; geometry.sector_count]
  for index, sector in Sector.all {
    reach[index] =
      contacts.find_nearest(@view.peers, sector).map(at => @view.peers[at].squared_distance)
  }

  Frozen.of(Greeting { report: @report(), contacts: @contacts, reach })
}

// A contact in sight greets back, and is told in the reply. One that's watched from afar may never
// do that, so it's told unasked of everyone known here who will meet it.
spec fn Client.is_news_for(self, contact: PlayerId, told: [Report]) -> Bool {
  (every report in told { @known.holds(report) }) and every watched in @view.peers {
    every other in @view.peers {
      if watched.report.player == contact
          and watched.squared_distance > @rules.sight * @rules.sight
          and other.report.player != contact
          and @will_meet(watched.report, other.report) {
        told.has(other.report)
      }
    }
  }
}

pub fn Client.greet(self) -> List<Envelope> {
  claim never panics
  claim result.map(envelope => envelope.to) == @contacts.keys()
  claim every sent in result {
    sent.message is :greeting(its, told) and @is_told_by(its) and @is_news_for(sent.to, told)
  }

  greeting = @greeting()
  @contacts.keys().map(to => Envelope { to, message: :greeting(greeting, @news_for(to)) })
}

fn Client.news_for(self, contact: PlayerId) -> List<Report> {
  proved require @contacts.has(contact)
  claim never panics
  claim @is_news_for(contact, result)

  at = @known.peers.position(contact) else panic("every contact is a known peer")
  seen = @view.peers[at]
  introduced = introductions.unasked(@view.peers, seen, @rules.sight, @rules.lookahead)
  prove every other in @view.peers {
    if @will_meet(seen.report, other.report) {
      seen.motion.converges(other.motion, @rules.sight, @rules.lookahead)
    }
  } by {
    meeting_is_seen(self, seen.report, other.report, seen.motion, other.motion)
  }

  introduced
}
