# lookout

This program lets a game's publisher test whether a crowd of players can find each other with no server that holds their positions. You write a script of movements, losses and disconnects. The program plays it on a simulated network, where each player's client learns of others only through its neighbors, and reports who met late, who never met, and how many connections it took.

## A first run
This script is examples/first.txt. Each line begins with the tick at which it happens. By default, a run lasts 100 ticks and a player sees 100 units.

    # Ann and Bob walk toward each other, and Cy stands between them.
    0 join ann -300 0
    0 join bob 300 0
    0 join cy 0 0
    20 walk ann 5 0
    20 walk bob -5 0

    # Dee starts far away, and then drops in beside Cy.
    0 join dee 0 2000
    40 teleport dee 0 90

Build the program with `stet build`, and then play the script:

    tmp/main examples/first.txt

It prints this report:

    4 players, 100 ticks

    Encounters      total   on time      late    missed mean late
    by walk             5         5         0         0         -
    by teleport         1         0         1         0       1.0
    by join             0         0         0         0         -

    Late introductions: 1
      tick 40: cy and dee, by teleport, 1 tick late

    Missed encounters: 0

    Lost touch: 0

    Connections per player: mean 2.5, peak 3 (ann)
    Messages: 1124 sent, 0 lost
    Searches: 9

Five times, two players walked into sight of each other, and each time both knew of it at once. Nobody could see Dee's teleport coming, so she and Cy found each other a tick late.

There are two larger scripts in examples/. With no file, the script is read from standard input. The same script and seed give the same report.

| Option | Meaning |
|-|-|
| `--players` | Adds a line for each player, such as `cy: mean 2.9, peak 3, ends with ann bob dee` |
| `--top N` | Shows the worst N in each list. The default is 10 |
| `--seed N` | Takes the place of the script's `seed` setting |
| `--budget N` | Takes the place of the script's `budget` setting |

The exit code is 1 for a mistake in the script, 2 for a wrong option or an unreadable file, and 3 if output was lost.

## Reading the report
An *encounter* is a run of ticks in which two players really are in sight of each other. They're *in touch* at a tick when each, by its own estimate of where the other is, has the other within sight. Knowing of each other from afar isn't enough. The encounter is *on time* if they're in touch at its first tick, *late* by the ticks until they first are, and *missed* if they never are. Teleports and joins have their own rows, since nobody can see them coming.

An encounter is listed under *lost touch* if the two were in touch, and at a later tick of it weren't. Its figure adds up all such ticks, however many gaps there were. It still counts once in the table, as on time or late. Each list has the largest figure first, and `--top` sets how many it shows.

An encounter that began before the `warmup` stays out of the table and the late and missed lists. Each of its ticks out of touch, from the warmup's own tick on, counts as lost touch, even if the two were never in touch. It's listed with its real first tick and cause.

A player's *connections* at a tick are its own contacts, together with every online player who has it as a contact. A peer who is both counts once. Every mean and peak uses that count, but `ends with` and `ends alone` speak only of the contacts that the player chose.

**Being in touch has a limit.** It goes by estimates, and a peer's last position is kept until the timeout. So a player who joins again may count as in touch by a position from its last visit, before anyone has heard from it.

## Scripts
Each line is a setting or an event, and `#` starts a comment. A line ends with a carriage return, a line feed, or the two in that order. Numbers are whole, and all but the seed are at most a billion. x grows to the east, and y to the north.

| Setting, with its default | Meaning |
|-|-|
| `ticks 100` | The length of the run, which starts at tick 0 |
| `warmup 0` | Encounters that begin before this tick count only for lost touch from then on, and earlier ticks are left out of a budget's figures, apart from `Unsent`. It can't be after the last tick |
| `sight 100` | How far a player sees |
| `lookahead 15` | How many ticks before they meet two players are introduced |
| `latency 1 2` | The least and the most ticks that a message takes |
| `timeout 20` | How old a peer's newest position may be before the peer is forgotten. Keep it at several times the latency |
| `recheck 50` | The ticks between a client's routine searches. 0 turns them off. A client with no contacts waits no longer than a quarter of the timeout, rounded down, even then |
| `contacts N` | The most contacts that a client may have, at least 16. By default there's no cap |
| `seed 1` | Decides the losses, the delays, the lobby's picks and the crowds' paths |
| `budget N` | The most messages that each player may send in one tick. By default there's no limit. The option `--budget N` takes this setting's place |

| Event | Meaning |
|-|-|
| `TICK join NAME X Y` | A player comes online, standing still |
| `TICK crowd NAME COUNT X Y RADIUS SPEED` | NAME1, NAME2 and so on join, and wander in a square that reaches RADIUS each way from X Y, at up to SPEED along each axis. They may go one step outside it before they turn back |
| `TICK walk NAME EAST NORTH` | The player moves this far at each later tick. `0 0` stops it |
| `TICK teleport NAME X Y` | The player jumps there |
| `TICK disconnect NAME` | The player vanishes without telling its peers. It may join again |
| `TICK loss PERCENT` | From now on, the network loses this share of messages |
| `TICK loss NAME PERCENT` | That player's link loses this share as well, in both directions |
| `TICK budget NAME N` | From now on that player has its own budget, in place of everyone's, even after it joins again |

In `walk`, `teleport`, `disconnect`, `loss` and `budget`, `fan*` names everyone online whose name starts with `fan`.

## What a client does
- It keeps the newest position and course that it has heard for each peer, and assumes that the peer has carried on that way.
- It connects to everyone it knows within sight, and to a *lookout*, the nearest peer it knows, in each of eight compass sectors. If it has only heard of that peer secondhand, it also keeps a *backup*, the nearest one there that it has heard from directly. A cap on its contacts, described below, may leave out some of those in sight.
- It greets each contact at every tick. The contact introduces anyone whose path is converging with the client's, and anyone who would be a nearer lookout. A contact who is out of sight may never greet back, so the greeting to it names anyone whose path is converging with its own.
- It searches when it joins or teleports, when it's alone, and now and then besides. A search starts at the nearest known peer and at a player named by a lobby, which knows only who is online. It's passed from peer to peer toward the client's position, and each of them makes introductions.

These rules are in src/client.stet and src/client/, and src/simulation.stet runs them.

## Capping contacts
With `contacts N`, a client still chooses its contacts afresh at each tick. If that gives more than N, it leaves out the farthest, by its own estimate, until N remain. Of two equally far, the one who first joined later goes first. The rest keep their order.

**A cap never leaves a sector without its lookout,** however far away that is. The lookout's backup, if it has one, is spared too. The next farthest goes in place of one who is spared, even if it's in sight. That spares at most two in each sector, so a cap of 16 always has room for them.

A peer who is left out isn't greeted or listed under `ends with`, and a waiting greeting to it is dropped. But it's still known: the two can be in touch, it's introduced to others, and it gets a reply to each greeting, like any peer who isn't a contact. So a cap can mean more messages, and not fewer. A contact in sight only gets introductions by greeting back or searching, so a player whom everyone leaves out can't pass on what it knows until it's asked. A player whom many others choose may still have more than N connections.

## Upload budgets
A *budget* is the most messages, of any kind, that a player may send in one tick. Clients choose contacts and write messages in the same way with or without one. If a player had nothing left waiting, and all that it writes at a tick fits, it all leaves. Otherwise:
1. Waiting messages that were written more than `timeout` ticks ago are dropped, and so are waiting greetings to peers who are no longer its contacts.
2. Each new message joins the end of the player's *line*. But a greeting that finds a greeting to the same peer there replaces it and takes its place, even if both are from this tick, and so does a reply that finds a reply. Searches are never replaced.
3. The messages of a search that the player's join or teleport started at this tick move to the front, in their order.
4. Messages leave from the front, as many as the budget allows.

A message leaves just as it was written. Only then does it count as sent, and get its loss and delay, so a lost one still uses budget. A disconnect drops the player's whole line. A search is counted when it starts. These rules are in src/uplink.stet.

If any budget is given, these lines follow `Searches:`:

    Unsent: 120 replaced, 3 dropped, 16 still waiting
    Sent per player and tick: mean 3.2, peak 9 (ann)

    Over budget: 1
      mid: longest wait 5 ticks, behind for 57 ticks

`Unsent` covers the whole run, and the other figures leave out ticks before the warmup. The mean and the peak go over each player's ticks online. A player is *behind* at a tick if it ends that tick with messages waiting. Its *wait* is then the number of ticks, that one included, since the oldest place in its line was first taken, even if that was before the warmup. Replacing a message doesn't renew its place. The list has every player who was behind, with the longest wait first, and then whoever first joined sooner.

To find how little upload a script can live on, try several budgets on it:

    for budget in 3 6 12 24; do
      echo "budget $budget"
      tmp/main examples/festival.txt --budget $budget --top 0 | grep -E '^(by walk|Lost|Sent|Over)'
    done

## Speed
On one core, 10,000 scattered players take about 45 seconds for 200 ticks. Where everyone sees everyone, the time grows with the cube of their number, and 300 take about 35 seconds for 100 ticks. In a line from north to south it grows with the square, and 40,000 take about a second for each tick.

Players who have left cost no time. A player who is everybody's lookout costs about as much per message as any other, since it arranges its peers by where they are (src/atlas.stet). That saves little if they have many different courses, and the lookahead is long enough for them to cross the whole crowd.

## What's proved
A proof covers every script and every order of messages, where a test covers only the cases that it tries. The three rules of the brief, SPEC.md, are proved:
1. A client never drops its only live contact in a sector merely for being far away.
2. An older secondhand position never replaces a newer one.
3. Every position other than a client's own falls in exactly one sector, even on a boundary.

It's also proved that a client writes an introduction when a neighbor who greets it is about to meet someone it knows, that it keeps to its cap and its budget, and that the score counts each pair in sight once at each tick.

It isn't proved that a whole crowd finds each other. That depends on the script, and it's what a run measures. Reading the script, carrying the messages and printing the report are only tested. The rest of this section, and the next, give the exact limits.

**For one client,** whatever messages it gets and in whatever order. "In sight" and "nearest" go by the client's estimate of where each peer is. "Greets", "is told" and "goes to" speak of the messages that it writes, which may still wait, be replaced or dropped, or get lost.
- The estimate is where the peer would be by now if it had kept the course in its newest report, sliding along the world's edge if it reached it.
- Every position but the client's own is in exactly one sector, even on a boundary.
- An older position never replaces a newer one, even after the newer one has been forgotten. Every newer one that arrives within the timeout is taken in, and none is made up or changed as it's passed on.
- The client's contacts include the nearest peer it knows in each sector, however far away and whatever its cap. Unless it's at its cap, they include everyone it knows within sight. Any other contact is as near as any in its sector that it has heard from directly.
- It never has more contacts than its cap, and has exactly that many if it leaves anyone out. The rest keep their order, and a cap that isn't exceeded leaves its contacts as they would be with none.
- A cap leaves out the farthest first, and of two equally far, the later joiner. The only peers it may spare are the nearest in each sector, and the nearest there that has been heard from directly. Which of several equally near lookouts it spares, and that it spares no more of them than it needs, is only tested.
- A peer is only forgotten once its newest position is older than the timeout.
- If the client has heard directly from anyone in a sector, the nearest of those is a contact. A cap may leave out the others, even for a nearer peer who is only known secondhand.
- A peer counts as heard from directly exactly when a greeting or a reply of its own has arrived that's no older than the timeout. An introduction or a search doesn't count, and a delayed message never shortens that time.
- The client greets every contact with its true position, course and contacts.
- A greeter is told of every known peer who isn't its contact yet and who, if both keep their reported courses, is in its sight now or at any tick of the lookahead. Telling it of nearer lookouts, and of nobody else, is only tested.
- A contact who is out of sight is told, in each greeting, of every known peer who will meet it in that way.
- A search is due once `recheck` ticks have passed since the last one, unless that's 0, so being alone never delays it. Short of a join or a teleport, it's due sooner just when the client has no contacts and a quarter of the timeout has passed.
- A search starts at the nearest known peer and at the player whom the lobby named. At each hop it goes to the one known peer who is nearest to where the seeker was when it began, for as long as that gets it nearer, and so it can't go around forever.
- No message can crash a client.

**For one player's line,** at each tick:
- No more messages leave than the budget, and none waits while some of the budget is unused.
- Every message that's handed to it counts once: as sent, replaced, dropped or still waiting. A disconnect counts all that wait as dropped.
- If nothing was waiting and everything fits, it all leaves unchanged and in order, and nothing is replaced or dropped.
- Short of a disconnect, a waiting message is dropped just when it's older than the timeout, or is a greeting to a former contact.
- Any other waiting message keeps its place and that place's age, whoever it's for. A greeting or a reply may give the place to another of its kind to the same peer, and a search never does.
- Nothing overtakes a waiting message, unless a join or a teleport started a search at this tick. Then just as many messages get ahead as that search has. That they're the search's own is only tested.

**For the simulator:**
- No script is accepted whose warmup is after its last tick.
- A join or a teleport makes a search due, and no other event but a disconnect takes that back. When the clients next act, that search is started and handed to the player's line.
- Applying an event changes nothing that a client knows, unless it's that player's own join or disconnect. So a teleport doesn't make it forget anyone.
- In its turn, a client greets its contacts and answers each message in the inbox that it's given, and all of that is handed to its line. All that leaves the line is handed to the network, which counts no more as sent than the player's budget.
- No event changes a player's budget but a `budget` event for that player.
- At each tick, the *referee*, which keeps the score, counts every pair in sight once, and no other pair. It carries on the pair's encounter from the tick before, or else starts one. A player who has just joined starts new ones, and no encounter is dropped. Whether an encounter is by walk, teleport or join is only tested.
- An encounter that began from the warmup on is missed until the two are first in touch, by their clients' estimates, and is then on time, or late by the ticks before that. An earlier one is none of the three.
- From the warmup on, each tick of an encounter at which the two are out of touch is counted in exactly one figure: late, missed or lost touch. It's lost touch if the encounter began before the warmup. An earlier tick, or one in touch, is counted in none. Choosing the encounters for each list, and printing their figures, is only tested.
- At each tick that's scored, an online player's connections, whichever end chose them, are counted once in its total and its peak, and an offline player's counts stay as they are.
- Scoring a tick changes nothing but the score: no client, no message and no random choice.

## What's only tested
- Tests cover what joins those proofs up. The simulator moves the players, applies the script, runs the clients and scores them in that order. It gives the clients and the referee the true positions, carries the messages, and gives each client its inbox and the lobby's pick. Whole runs' encounters, with their causes, and connection counts are compared with a simple model. That model takes from the simulator each tick's contacts, and the reports that each client holds.
- The rest of the line's rules are compared with a simple model: the order in which new messages join it, which of them replace others, that a message leaves as it was written, and the waits.
- Tests cover which budget a player starts with, and that its line is given the timeout and the client's contacts and is told of a disconnect. They also cover a budget's figures in the report, and that a budget that's never exceeded leaves the rest of a whole run's report alone.
- Tests check that the clients and the referee are given the script's settings, such as the sight, the cap and the warmup. They also check that players are numbered in the order in which they first joined, and that a cap that's never exceeded leaves a whole run's report alone.
- Turning the score into the report's table, lists and means is only tested, and so is leaving the warmup's encounters out of that table.
- A busy client answers from a shortlist of its peers, and what's proved above holds for it too. That it writes exactly what it would from all of them is only tested.
- A script compares processor times, to check that neither a busy player nor those who have left slow a run down.
- Reading scripts, the network's losses and delays, the lobby and the crowds' paths are only tested, and so is that a routine search starts when it's due.
- Tests check that the crowd as a whole comes together, and mends itself after losses, blackouts and disconnects. A lookout is the nearest peer that a client *knows*, and on rare occasions it hasn't been told of a nearer one, or of anyone in that sector. Coming together relies on the routine searches, even if nothing is lost.

Overflow and indexes outside the client, and that a client's clock never runs backward, are checked at run time where they aren't proved safe.

`stet prove` checks the proofs, and `stet test --scripts` runs the tests. A module's tests are beside it in src/. Tests of whole runs are in src/runs/, with a file for each group of rules, and the scripts in test/ try the built program.
