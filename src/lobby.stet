// The one central service. It knows who is online, and never where they are.
import random
import ./roster { PlayerId }

pub type Lobby { rng: random.Rng, by_seniority: List<PlayerId> = [] }

pub fn Lobby.new(rng: random.Rng) -> Lobby { Lobby { rng } }
pub fn Lobby.add(edit self, player: PlayerId) { @by_seniority.push(player) }
pub fn Lobby.remove(edit self, player: PlayerId) { @by_seniority.retain(each => each != player) }

// Names a player who has been online for longer, if there is one. So a round of searches links
// everyone to the most senior player, where free choice could leave separate groups.
pub fn Lobby.entry_for(edit self, player: PlayerId) -> PlayerId? {
  rank = @by_seniority.find(player) else panic("only a player who is online asks")
  @rng.choice(if rank == 0 { @by_seniority[1..] } else { @by_seniority[..rank] })
}

test "the lobby names another player who is online, and a senior one if it can" (seed: Int) {
  var lobby = Lobby(random.new(seed))
  lobby.add(5)
  expect lobby.entry_for(5) is none
  lobby.add(3)
  lobby.add(4)
  expect lobby.entry_for(3) == 5
  lobby.remove(3)
  expect lobby.entry_for(5) == 4
}

test "the lobby spreads its picks over all of the senior players" {
  var lobby = Lobby(random.new(1))
  for player in 0..5 { lobby.add(player) }
  expect Set.of(List.filled_by(100, _ => lobby.entry_for(3))) == Set.of([0, 1, 2])
}
