# Notes

## Open questions
None.

## Rules that must always hold
Rules 4 and 5 speak of what a client writes. Any message may still wait, be replaced or dropped, or get lost.

1. Every position other than a client's own is in exactly one of its sectors, even on a boundary.
2. An older secondhand position never replaces a newer one.
3. A client is connected to everyone it knows within sight, unless its cap leaves them out. Whatever the distance or the cap, it's connected to the nearest peer it knows in each sector, and to the nearest there that it has heard from directly. So it never drops its only live contact in a sector merely for being far away.
4. A neighbor who knows that two players' paths are converging introduces them. If it has a player in sight, it only tells that player when it's greeted by it, or reached by its search.
5. A teleport starts a fresh search, being alone never delays a search, and no search goes around forever.
6. No client has more contacts than the cap, and one that leaves anyone out has exactly that many.
7. No player sends more than its budget in a tick, and every message written counts exactly once: as sent, replaced, dropped or still waiting.
8. A far peer gets its turn like a near one. Only a join's or a teleport's search ever overtakes a place in line.
9. A cap that's never exceeded changes nothing in the report, and a budget that's never exceeded only adds its own lines.
10. The report's table counts every encounter that began from the warmup on once: as on time, late or missed. From the warmup on, each tick at which two players in sight are out of touch shows in exactly one figure: late, missed or lost touch. No earlier tick shows in any.
11. A connection between two online players counts once at each of its ends, whichever of them chose it.
12. Scoring never changes what clients do: their contacts, messages and searches.

## Other rules
### The world
- The world ends a billion units from the origin along each axis.
- A player at exactly the sight distance is in sight.
- The sectors are divided by the axes and the diagonals. A boundary belongs to the sector that's clockwise from it.
- A player on a client's very spot is in no sector, and can't displace a lookout. It's in sight, so it's a contact anyway, unless a cap leaves it out.
- At each tick, players move, then that tick's events happen in the script's order, then clients act, and then encounters are scored.
- A teleport ends a scripted walk. A crowd's member who teleports heads back toward its square, and one who is told to `walk` stops wandering.
- A player who joins again remembers nobody, and its link keeps its loss. It starts new encounters, even if it disconnected at that same tick.

### Clients
- Two players are neighbors if either has the other as a contact. A client makes introductions to its neighbors and to a player whose search reaches it, and not to a peer that it merely knows of.
- All clients share the game's clock. A position is dated by the player who was there, and one dated in the future is ignored. A greeting or a search that's dated so gets no answer.
- Of two peers equally near in a sector, one is the lookout. If both were chosen and a cap spares just one, it's one who has been heard from directly, and then the one who first joined sooner.
- The lobby answers at once, loses nothing, and knows of a disconnect at once. It names another online player at random, and one who has been online for longer than the asker if it can.
- With `recheck 0`, players who join together can, rarely, stand in sight forever without meeting.

### Scripts
- Events may be written in any order of time. A setting applies to the whole run, wherever it's written, and if it's repeated, the last one counts.
- An event after the last tick, a join by a player who is online, and any other event for one who isn't, are mistakes.
- A warmup after the last tick is reported at the line of the last `warmup`, and only if the script has no other mistake.
- A `budget` setting with a bad value is a mistake even if `--budget` takes its place.

### The report
- A message that arrives for an offline player is dropped, and isn't counted as lost.
- A contact who has disconnected counts as a connection of the player who chose it, until it's dropped.
- The warmup doesn't affect the counts of connections, messages and searches.
- Of two encounters with the same figure, a list puts the earlier first, and then the one whose players first joined sooner.
- If nobody sent anything from the warmup on, the peak of 0 names the first player to join, even one who had left by then.
- Late introductions, missed encounters, lost touch and players over budget don't change the exit code.
