// The one central service. It knows who is online, and never where they are.
import random
import ./roster { PlayerId }

pub type Lobby {
  rng: random.Rng,
  by_seniority: List<PlayerId> = [],   // One who leaves keeps its place here until somebody asks.
  ranks: Map<PlayerId, Size> = Map(),  // Each online player's position in `by_seniority`.
}

pub fn Lobby.new(rng: random.Rng) -> Lobby { Lobby { rng } }

pub fn Lobby.add(edit self, player: PlayerId) {
  @ranks[player] = @by_seniority.size
  @by_seniority.push(player)
}

pub fn Lobby.remove(edit self, player: PlayerId) { @ranks.swap_remove(player) }

// One pass does for all who left at a tick, however many they are.
fn Lobby.close_ranks(edit self) {
  @by_seniority = @ranks.entry_list().sorted_by(each => each.value).map(each => each.key)
  for rank, player in @by_seniority { @ranks[player] = rank }
}

// Names a player who has been online for longer, if there is one. So a round of searches links
// everyone to the most senior player, where free choice could leave separate groups.
pub fn Lobby.entry_for(edit self, player: PlayerId) -> PlayerId? {
  if @by_seniority.size > @ranks.size { @close_ranks() }
  rank = @ranks.get(player) else panic("only a player who is online asks")
  @rng.choice(if rank == 0 { @by_seniority[1..] } else { @by_seniority[..rank] })
}

test "the lobby names another player who is online, and a senior one if it can" (seed: Int) {
  var lobby = Lobby(random.new(seed))
  lobby.add(5)
  expect lobby.entry_for(5) is none
  lobby.add(3)
  lobby.add(4)
  expect lobby.entry_for(3) == 5
  lobby.remove(3)
  expect lobby.entry_for(5) == 4
}

test "the lobby spreads its picks over all of the senior players" {
  var lobby = Lobby(random.new(1))
  for player in 0..5 { lobby.add(player) }
  expect Set.of(List.filled_by(100, _ => lobby.entry_for(3))) == Set.of([0, 1, 2])
}

type Who = Int where 0 <= it <= 5

test "whoever comes and goes, the lobby picks as it would from a plain list" (
  steps: List<(Who, Bool)>,
  seed: Int,
) {
  var lobby = Lobby(random.new(seed)), rng = random.new(seed), online = List<PlayerId>()
  for (player, is_asking) in steps {
    match online.find(player) {
      none => {
        lobby.add(player)
        online.push(player)
      }
      some(0) if is_asking => expect lobby.entry_for(player) == rng.choice(online[1..])
      some(rank) if is_asking => expect lobby.entry_for(player) == rng.choice(online[..rank])
      some(_) => {
        lobby.remove(player)
        online.retain(each => each != player)
      }
    }
  }
}
