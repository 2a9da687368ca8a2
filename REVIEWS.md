# Reviews

## 2027-01-08, at e528400
Two bugs, both of speed. No wrong report and no panic was found. In the scripts below, a semicolon stands for a line end.

### Bugs
**1. A long script takes minutes if many players have come and gone, however few are online.** Here a player joins every 10 ticks and stays for 40, so only four are online at any tick:

    awk -v names=86400 'BEGIN {
      print "ticks 864050"
      for (i = 0; i < 86400; i++) {
        print i * 10, "join p" i % names, i % 7 * 10, 0
        print i * 10 + 40, "disconnect p" i % names
      }
    }' | tmp/main --top 0

- Right: about 5 seconds. With `names=10`, the same visits take 4.6, and give the same table, messages and searches. A log of one day in a quiet zone, at ten ticks a second, would look like this.
- Seen: 160 seconds. With 5,000, 10,000 and 20,000 visitors, and ticks to match, it takes 1, 3.3 and 12. README.md warns only of players who are online together.

**2. A very large crowd takes minutes for its first tick, however scattered it is.** Take `ticks 1; 0 crowd f 1000000 0 0 10000000 1`.

- Right: seconds. A crowd of 100,000 takes 0.5, and each player sends at most one message. README.md warns only of packed crowds, and of lines from north to south.
- Seen: 118 seconds. This matters less, since a long run of so many would be slow anyway.

### For the owner to decide
These follow README.md and NOTES.md, but could mislead a publisher.
- **Should lost touch after the warmup count, if the encounter began before it?** In `ticks 200; warmup 10; 0 crowd f 10 0 0 10 0; 30 loss 100`, all 45 pairs are out of touch for the last 150 ticks, and the report says `Lost touch: 0`. Budgets are flattered too: `ticks 200; 0 crowd f 30 0 0 20 0; 19 budget f* 1` lists 426 under lost touch, and none with `warmup 20`.
- **Should a warmup that covers the whole run be a mistake,** as an event after the last tick is? `warmup 500; 0 crowd f 10 0 0 10 0; 0 loss 100` with `--budget 0` runs for the default 100 ticks, and reports nothing missed and `Over budget: 0`.

### What was tried
- 3,000 drawn scripts gave the same whole report as a plain model in Python. They mixed caps, budgets, losses, stars, teleports, joining again within a tick, ties, a sight of 0, a timeout of 1 and the world's edge. The model was written after reading the code, and makes the same random draws, so it checks that the rules are carried out, and not that they're good ones.
- All 24 given cases pass, and README.md's example prints what it shows.
- In 160 runs of 60 standing players, with and without a cap, nobody was missed or lost touch. 1,000 packed players on a cap of 16 all met.
- The gaps that the owner has accepted. With `recheck 0`, 4,800 small standing crowds missed nobody. With `recheck 0` and a cap of 16, a far newcomer who walked into a crowd of 25 was at worst late for 24 of them, by a mean of under 2 ticks. On a budget of 1, a newcomer took a mean of 53 ticks to meet a crowd of 30. The report showed both.
- Odd names, control characters, signed numbers, a folder, a link, a pipe, a latency above the timeout, a billion empty ticks, and the report piped back in. Each was played, or refused with the right exit code.
