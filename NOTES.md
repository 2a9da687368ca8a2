# Notes

## Open questions
None.

## Rules that must always hold
1. Every position other than mine is in exactly one of my sectors, even on a boundary.
2. An older secondhand position never replaces a newer one.
3. I'm connected to everyone I know within sight, unless my cap leaves them out, and always to the nearest peer I know in each sector.
4. I never drop my only live contact in a sector merely because it's far away, even under a cap.
5. A neighbor who knows that my path and another's are converging introduces us. If it has me in sight, it only does so when I greet it or my search reaches it.
6. When I teleport, I start a fresh search, and no search goes around forever.
7. The report's table counts every encounter that began from the warmup on once: as on time, late or missed. From the warmup on, each tick at which two players in sight are out of touch shows in exactly one figure: late, missed or lost touch. No earlier tick shows in any.
8. A connection between two online players counts once at each of its ends, whichever of them chose it.
9. Scoring never changes what clients do: their contacts, messages and searches.
10. No player sends more than its budget in a tick.
11. Every message written counts exactly once: as sent, replaced, dropped or still waiting.
12. A far peer gets its turn like a near one. Only a join's or a teleport's search ever overtakes a place in line.
13. A budget that's never exceeded only adds its own lines to the report. With no budget, the report has none of them.
14. No client ever has more contacts than the cap, and one that leaves anyone out has exactly that many.
15. With no cap, or one that's never exceeded, the report is exactly the same.
16. A cap never leaves out a lookout. The next farthest goes in its place.
17. A cap spares a sector's nearest peer that has been heard from directly, while a nearer one is only a rumor.
18. Being alone never makes a client wait longer to search.
19. What's done for speed, for a busy player or for those who have left, never changes a report.

## Other rules
- A player finds its first peer through a lobby, which knows only who is online, and names one of them at random.
- The crowd may rely on routine searches to stay together, and each of them asks the lobby. With `recheck 0`, players who join together can, rarely, stand in sight forever without meeting, though nothing is lost.
- There are eight sectors, divided by the axes and the diagonals. A boundary belongs to the sector that's clockwise from it.
- A player on my very spot isn't at an "other position". It's in no sector and can't displace a lookout. It's in sight, so it's a contact anyway, unless a cap leaves it out.
- A peer is live until its newest known position is older than the timeout.
- Two players are neighbors if either has the other as a contact. A client makes introductions to its neighbors and to a player whose search reaches it, and not to a peer that it merely knows of.
- All clients share the game's clock. A position is dated by the player who was there, and one dated in the future is ignored. A greeting or a search that's dated so gets no answer.
- A player at exactly the sight distance is in sight.
- Two paths converge if keeping their courses brings the players within sight during the lookahead, even where they slide along the world's edge.
- A search is no sign that its sender can be reached, even at its first hop, so it counts as secondhand.
- A converging peer is known from its introduction, but only becomes a contact once it's thought to be in sight, or is a lookout.
- Of two peers equally near in a sector, one is the lookout. If both were chosen and a cap spares just one, it's one who has been heard from directly, and then the one who first joined sooner.
- A client with no contacts searches once a quarter of the timeout, rounded down, or `recheck` ticks have passed since its last search, whichever comes sooner. With `recheck 0`, it goes by the quarter alone.
- The lobby answers at once, loses nothing, and knows of a disconnect at once. It names a player who has been online for longer than the asker, if there is one.
- At each tick, players move, then that tick's events happen in the script's order, then clients act, and then encounters are scored. Events may be written in any order of time.
- A carriage return always ends a script's line, so one between the words of a line doesn't count as a space. `0 join ann`, a carriage return and `0 0` is a mistake.
- A setting applies to the whole run, wherever it's written. If it's repeated, the last one counts.
- An event after the last tick, a join by a player who is online, and any other event for one who isn't, are mistakes.
- A warmup after the last tick is a mistake, at the line of the last `warmup`. Any other mistake in the script is reported first.
- A teleport ends a scripted walk. A crowd's member who teleports heads back toward its square, and one who is told to `walk` stops wandering.
- A player who joins again remembers nobody, and its link keeps its loss.
- A message's loss is decided when it's sent. One that arrives for an offline player is dropped, and isn't counted as lost.
- A player who disconnects and joins again at one tick has nothing waiting, since the disconnect dropped its line. So if all that it writes at that tick fits, it all leaves as written.
- Rules 5 and 6 speak of what a client writes, and not of what leaves. Under a budget, an introduction or a search may wait or be dropped, and an introduction goes with a message that's replaced, just as either may be lost.
- A message that replaces another is as old as its own writing, so the timeout starts again for it, though its place keeps its age.
- A routine search, and one that's passed on for another player, wait their turn. What's left of a join's or a teleport's search stays at the front, until a later one overtakes it.
- A `budget` setting with a bad value is a mistake even if `--budget` takes its place.
- The world ends a billion units from the origin along each axis, and players slide along that edge.
- An encounter ends when the run does, or when a player disconnects, and is missed if the two haven't been in touch by then. A player who joins again starts new encounters, even at the same tick.
- A contact who has disconnected counts as a connection of the player who chose it, until it's dropped.
- The warmup doesn't affect the counts of connections, messages and searches.
- Of two encounters with the same figure, a list puts the earlier first, and then the one whose players first joined sooner.
- If nobody sent anything after the warmup, the peak of 0 names the first player to join, even one who had left by then.
- Late introductions, missed encounters, lost touch and players over budget don't change the exit code.
