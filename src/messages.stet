// What clients say to each other. Any message may be lost, late or out of order.
import ./roster { PlayerId, Report }

pub type Message =
  | greeting(Report)  // Goes to each contact, at every tick.
  | reply(Report)

pub data Envelope { to: PlayerId, message: Message }
