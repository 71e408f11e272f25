# Reviews

## 2027-01-08, at b52a363
One bug, of speed, in a rare case. No wrong answer or panic was found. In the scripts here, `;` is a new line.

### Bug: restoring by name can take minutes after a second recovery
Cargo that only an earlier report has is restored. Its server then hands in a log without it, and a second recovery strands the copies. None "was committed", so the operator has to name each one:

    n=200000
    say() { echo "$1" | tr ';' '\n'; }
    name() { seq -f "at $1 restore cluster 0 entry %.0f term 1" 3 $((n + 2)); }
    {
      say 'servers a b c d e f g;wait;crash b c d e f g'
      seq -f 'at a write crate %.0f' $n
      say 'plan;crash a;wait;restart f g;plan;approve 2;wait 200;isolate a b c d e;crash f'
      name g
      say 'restart b c d e;wait;restart a;wait;heal;wait;crash g;wait'
      say 'restart f;plan;approve 3;wait;restart g;wait;at f stranded'
      name f
    } > tmp/slow.txt
    time tmp/main tmp/slow.txt | tail -1

- **Right:** a second or two. The ticket for `restore` (8d44aae) says "Restoring or listing 200,000 entries takes seconds at most". Without `restart a`, this script restores the same cargo in 1.4 s.
- **Seen:** 49 s, of which all but 1.3 s is in the last `name f`. It's 14 s for 100,000 entries and 197 s for 400,000. All the cargo is taken in the end.

### For the owner to decide
Each is as README.md, NOTES.md or a ticket says, but could hurt a user.
1. **"No old server is still awaited" can be the last line of `report` while some are.** `servers a b c d e; wait; crash a b c; plan; approve 1; wait; crash d; plan; approve 2; wait; write off d; report`. It's true of the second recovery alone, and a, b and c are "Not heard from" further up. Should it name its cluster?
2. **A cut-off leader calls restored cargo "not restored".** `servers a b c; wait; isolate a b; at a write tea; wait; plan; approve 1; wait; heal; wait; at c voters c x y; wait; isolate c; wait; at x restore; wait; at c stranded`. The cluster has committed the tea, so an operator who now retypes it enters it twice.
3. **Cargo that was listed as stranded can leave the list without a word.** `servers a b c d e f g; wait; crash b c d e f g; at a write tea; plan; crash a; wait; restart f g; plan; approve 2; wait; at g stranded; isolate a b c d e; restart b c d e; wait; restart a; wait; heal; wait; at g stranded`. The tea first "may have been committed", and then is gone, and can't be named. Should it stay, as "was never committed"?
4. **A write that was taken can be dropped without a word.** `servers a b c; wait; isolate a; at a write tea; wait; heal; wait`. The last that's said of the tea is "a takes it as entry 3".
5. **Losing the coordinator for good can stop a cluster that has its majority back.** `servers a b c d e; wait; crash a b c; plan; approve 1; wait 9; crash coordinator; restart a b; wait 5000; status`. Four of five are up, but d and e stay held, and `cancel` and `plan` are refused.
6. **A blank server alone can replace a working cluster,** since it starts outside every cut. `servers a b c; wait; at a write tea; wait; isolate a b c; at a voters a b c d; plan`. The plan keeps nothing. It says "kept: none", and gives no other warning.
7. **A typo at the keyboard ends the run,** such as `aprove 1`, and nothing of it is kept.

NOTES.md's open question stands: after the last write-off, cargo that "may have been committed" stays so, and a plain `restore` skips it. The gaps that the owner settled in 52f9774 aren't listed again.

### What was tried
- The 21 given cases, which all match.
- 200,000 random sessions through the built command, with up to 60% loss, and with crashes, cuts, changes of voters, restores and write-offs. About 120,000 had a recovery, and 35,000 had more than one. A separate checker read the output for verdicts against the commits announced, `stranded` against `report`, and the write-offs' headings and refusals. With no loss, it checked that a cluster which "isn't broken" does commit. With up to 10%, it ended by bringing everyone back and restoring, and found all committed cargo in the log just once.
- Odd text: control characters, Unicode spaces, cargo that looks like a copy or a change of voters, servers named `write` and `off`, CRLF, a byte order mark, bad UTF-8, a 100 MB line, and extreme numbers and options.
- Size: 200,000 entries through two recoveries (1 s), 1,001 servers (6 s), 500 recoveries in a row (2 s) and 10 million ticks (4 s).
- Four slips in a scratch copy, with which all 243 claims are still proved: `write off` takes a tick, `write off` ignores three or more names, `stranded` calls everything "was never committed", and a verdict is printed with another's words. The committed program has none of them.
