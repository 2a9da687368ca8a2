// What a client learns from a message. Only the sender of a greeting or a reply counts as heard
// from.
import ./messages { Message }
import ./roster { PlayerId, Report, Roster, never_goes_back }

// The sender's own report. A search has none, since anyone may have passed it on.
spec fn own_word(message: Message) -> Report? {
  match message {
    :greeting(greeting, _) => greeting.report
    :reply(from, _) => from
    :search(_, _) => none
  }
}

pub spec fn is_word_from(message: Message, player: PlayerId, since: Int, known: Roster) -> Bool {
  own_word(message) is some(word)
    and known.accepts(word)
    and word.player == player
    and word.tick >= since
}

pub spec fn carries(message: Message, report: Report) -> Bool {
  match message {
    :greeting(greeting, introduced) => report == greeting.report or introduced.has(report)
    :search(greeting, _) => report == greeting.report
    :reply(from, introduced) => report == from or introduced.has(report)
  }
}

pub fn learn_from(edit known: Roster, message: Message) {
  claim every report: Report {
    if (old known).is_as_new_as(report) or (carries(message, report) and known.accepts(report)) {
      known.is_as_new_as(report)
    }
  }

  claim every report: Report {
    if known.holds(report) { (old known).holds(report) or carries(message, report) }
  }

  claim never_goes_back(old known, known)
  claim every player, _ in old known.peers { known.peers.has(player) }
  claim every player: PlayerId {
    every since: Int {
      known.has_heard(player, since)
        == ((old known).has_heard(player, since) or is_word_from(message, player, since, known))
    }
  }

  match message {
    :greeting(greeting, introduced) => {
      known.learn(greeting.report, :firsthand)
      for report in introduced { known.learn(report, :secondhand) }
    }
    :search(greeting, _) => known.learn(greeting.report, :secondhand)
    :reply(from, introduced) => {
      known.learn(from, :firsthand)
      for report in introduced { known.learn(report, :secondhand) }
    }
  }
}
