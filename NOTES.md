# Notes

## Open questions
- **How does a player find its first peer?** The spec rules out a server that holds positions, and names no other way in. Here a lobby knows only who is online, and names one of them at random.
- **How many sectors are there?** Eight, divided by the axes and the diagonals. A boundary belongs to the sector that's clockwise from it.
- **Is a player on my very spot at an "other position"?** Taken as no. It has no direction, so it's in no sector and can't displace a lookout. It's in sight, so it's a contact anyway.
- **What is "live"?** Disconnects are silent, so a client can only go by what it hears. A peer is live until its newest known position is older than the timeout.
- **When is an introduction late?** When two players are in sight of each other for a tick or more before each has the other as a contact. If that never happens while they're in sight, the encounter is missed.

## Rules that must always hold
1. Every position other than mine is in exactly one of my sectors, even on a boundary.
2. An older secondhand position never replaces a newer one.
3. I'm connected to everyone I know within sight, and to the nearest peer I know in each sector.
4. I never drop my only live contact in a sector merely because it's far away.
5. A neighbor who knows that my path and another's are converging introduces us.
6. When I teleport, I start a fresh search, and no search goes around forever.
7. The report counts every encounter once: as on time, late or missed.
