# Reviews

## 2027-01-08, at e528400
Two bugs, both of speed. No wrong report and no panic was found. In the scripts below, a semicolon stands for a line end.

### Bugs
**1. A long script takes minutes if many players have come and gone, however few are online.** Here a player joins every 10 ticks and stays for 40, so only four are online at any tick:

    awk -v names=86400 'BEGIN {
      print "ticks 864050"
      for (i = 0; i < 86400; i++) {
        print i * 10, "join p" i % names, i % 7 * 10, 0
        print i * 10 + 40, "disconnect p" i % names
      }
    }' | tmp/main --top 0

- Right: about 5 seconds. With `names=10`, the same visits take 4.6, and give the same table, messages and searches. A log of one day in a quiet zone, at ten ticks a second, would look like this.
- Seen: 160 seconds. With 5,000, 10,000 and 20,000 visitors, and ticks to match, it takes 1, 3.3 and 12. README.md warns only of players who are online together.

**2. A very large crowd takes minutes for its first tick, however scattered it is.** Take `ticks 1; 0 crowd f 1000000 0 0 10000000 1`.

- Right: seconds. A crowd of 100,000 takes 0.5, and each player sends at most one message. README.md warns only of packed crowds, and of lines from north to south.
- Seen: 118 seconds. This matters less, since a long run of so many would be slow anyway.

### For the owner to decide
These follow README.md and NOTES.md, but could mislead a publisher.
- **Should lost touch after the warmup count, if the encounter began before it?** In `ticks 200; warmup 10; 0 crowd f 10 0 0 10 0; 30 loss 100`, all 45 pairs are out of touch for the last 150 ticks, and the report says `Lost touch: 0`. Budgets are flattered too: `ticks 200; 0 crowd f 30 0 0 20 0; 19 budget f* 1` lists 426 under lost touch, and none with `warmup 20`.
- **Should a warmup that covers the whole run be a mistake,** as an event after the last tick is? `warmup 500; 0 crowd f 10 0 0 10 0; 0 loss 100` with `--budget 0` runs for the default 100 ticks, and reports nothing missed and `Over budget: 0`.

### What was tried
- 3,000 drawn scripts gave the same whole report as a plain model in Python. They mixed caps, budgets, losses, stars, teleports, joining again within a tick, ties, a sight of 0, a timeout of 1 and the world's edge. The model was written after reading the code, and makes the same random draws, so it checks that the rules are carried out, and not that they're good ones.
- All 24 given cases pass, and README.md's example prints what it shows.
- In 160 runs of 60 standing players, with and without a cap, nobody was missed or lost touch. 1,000 packed players on a cap of 16 all met.
- The gaps that the owner has accepted. With `recheck 0`, 4,800 small standing crowds missed nobody. With `recheck 0` and a cap of 16, a far newcomer who walked into a crowd of 25 was at worst late for 24 of them, by a mean of under 2 ticks. On a budget of 1, a newcomer took a mean of 53 ticks to meet a crowd of 30. The report showed both.
- Odd names, control characters, signed numbers, a folder, a link, a pipe, a latency above the timeout, a billion empty ticks, and the report piped back in. Each was played, or refused with the right exit code.

## 2027-01-08, at 48184d0
A second review of the same code, so the two bugs above still stand. It found two more, both of speed, and no wrong report or panic. The times are from up to four runs at once, on four cores.

### Bugs
**1. One player who is everybody's lookout turns seconds into minutes.** Here 5,000 players stand in a wide ring, each in sight of just two others, and `mid` stands at its center:

    awk 'BEGIN {
      print "ticks 500"
      print "0 join mid 0 0"
      for (i = 0; i < 5000; i++) {
        angle = i * 6.283185 / 5000
        print 0, "join p" i, int(70000 * cos(angle)), int(70000 * sin(angle))
      }
    }' | tmp/main --top 0

- Right: about 26 seconds, which is what it takes without `mid`. Both runs send 21 million messages and have a mean of 8 connections. Finding such a busy player is what the report's peak is for, and README.md warns only of packed crowds, and of lines from north to south.
- Seen: 198 seconds.
- A road from west to east with one bystander is worse. Take `ticks 500; 0 join ann 0 -500`, and join p1 to p10000 at tick 0, at `90 0`, `180 0` and so on. It was stopped unfinished after 560 seconds. With Ann at `0 500`, where she's hardly anyone's lookout, it takes 17. With 2,500 players and 3,000 ticks, the two take 285 and 17, though the first sends under twice as many messages. `contacts 16` doesn't help.

**2. Steering many small parties by `name*` is slow.** Here 10,000 parties of four are each steered at every tick:

    awk 'BEGIN {
      print "ticks 30"
      for (s = 0; s < 10000; s++) print 0, "crowd s" s "_ 4", s % 50 * 1000, int(s / 50) * 1000, 20, 0
      for (t = 1; t < 30; t++)
        for (s = 0; s < 10000; s++) print t, "walk s" s "_*", (s + t) % 3 - 1, s * t % 3 - 1
    }' | tmp/main

- Right: at most 47 seconds. That's the time with a line for each member, which makes the script four times as long, and gives the same report.
- Seen: 132 seconds. With 2,500 parties and 200 ticks, it's 76 against 42. This matters less, since such a run is slow anyway.

### For the owner to decide
These follow README.md and NOTES.md, but could mislead a publisher.
- **Should a client who is alone search at least as often as `recheck` says?** It waits a quarter of the timeout instead, so under a long timeout, the player who most needs to search does so least. `ticks 300; timeout 1200; recheck 10; 0 join ann 0 0; 0 join bob 5 0; 0 loss 100; 1 loss 0` gives `Searches: 2`, and the two are missed for all 300 ticks, though the network only failed for one. `recheck 1` changes nothing. With the default timeout, they're 7 ticks late. README.md warns only of a timeout that's too short.
- **Should a player who joins again be in touch before anyone has heard from it?** In `latency 1 1; 0 join ann 0 0; 0 join bob 5 0; 50 disconnect bob; 60 join bob 90 0; 60 budget bob 0; 69 disconnect bob`, Bob sends nothing on his second visit, and Ann never learns of it. It's reported as on time, with no lost touch, since she still places him where his first visit ended.

### What was tried
- The scheme against the true positions, with no loss, in six layouts of 100 players: even, towns, a road, a line, a grid and a ring. In 120 standing runs, nobody was missed. Of 61,452 sectors with anyone in them, every one ended with a lookout, and just one of those wasn't the nearest player. In 120 more runs, where half the players walked straight, all 42,326 encounters after the warmup were on time.
- A teleport from one end of a line of up to 1,600 players to the other was at worst 14 ticks late.
- 300 drawn scripts kept their whole report when scaled by a million, moved near the world's corner, renamed, or written in another order of ticks. In 300 more, a crowd's totals of encounters didn't change with the loss, latency, timeout, cap or budget.
- 3,000 scripts with the least and greatest settings, seeds, positions and speeds all ran to the end.
- README.md's loop over budgets, a list of a million encounters, 100,000 players who disconnect at once, 864,000 ticks of a small crowd, and a timeout or a lookahead of a billion.
- Wrong and repeated options, a full disk, a line cut short, a repeated join, a byte order mark in the middle, a no-break space, and numbers such as `1,000` and `1e3`.
