# Reviews

## 2027-01-08, at b52a363
One bug, of speed, in a rare case. No wrong answer or panic was found. In the scripts here, `;` is a new line.

### Bug: restoring by name can take minutes after a second recovery
Cargo that only an earlier report has is restored. Its server then hands in a log without it, and a second recovery strands the copies. None "was committed", so the operator has to name each one:

    n=200000
    say() { echo "$1" | tr ';' '\n'; }
    name() { seq -f "at $1 restore cluster 0 entry %.0f term 1" 3 $((n + 2)); }
    {
      say 'servers a b c d e f g;wait;crash b c d e f g'
      seq -f 'at a write crate %.0f' $n
      say 'plan;crash a;wait;restart f g;plan;approve 2;wait 200;isolate a b c d e;crash f'
      name g
      say 'restart b c d e;wait;restart a;wait;heal;wait;crash g;wait'
      say 'restart f;plan;approve 3;wait;restart g;wait;at f stranded'
      name f
    } > tmp/slow.txt
    time tmp/main tmp/slow.txt | tail -1

- **Right:** a second or two. The ticket for `restore` (8d44aae) says "Restoring or listing 200,000 entries takes seconds at most". Without `restart a`, this script restores the same cargo in 1.4 s.
- **Seen:** 49 s, of which all but 1.3 s is in the last `name f`. It's 14 s for 100,000 entries and 197 s for 400,000. All the cargo is taken in the end.

### For the owner to decide
Each is as README.md, NOTES.md or a ticket says, but could hurt a user.
1. **"No old server is still awaited" can be the last line of `report` while some are.** `servers a b c d e; wait; crash a b c; plan; approve 1; wait; crash d; plan; approve 2; wait; write off d; report`. It's true of the second recovery alone, and a, b and c are "Not heard from" further up. Should it name its cluster?
2. **A cut-off leader calls restored cargo "not restored".** `servers a b c; wait; isolate a b; at a write tea; wait; plan; approve 1; wait; heal; wait; at c voters c x y; wait; isolate c; wait; at x restore; wait; at c stranded`. The cluster has committed the tea, so an operator who now retypes it enters it twice.
3. **Cargo that was listed as stranded can leave the list without a word.** `servers a b c d e f g; wait; crash b c d e f g; at a write tea; plan; crash a; wait; restart f g; plan; approve 2; wait; at g stranded; isolate a b c d e; restart b c d e; wait; restart a; wait; heal; wait; at g stranded`. The tea first "may have been committed", and then is gone, and can't be named. Should it stay, as "was never committed"?
4. **A write that was taken can be dropped without a word.** `servers a b c; wait; isolate a; at a write tea; wait; heal; wait`. The last that's said of the tea is "a takes it as entry 3".
5. **Losing the coordinator for good can stop a cluster that has its majority back.** `servers a b c d e; wait; crash a b c; plan; approve 1; wait 9; crash coordinator; restart a b; wait 5000; status`. Four of five are up, but d and e stay held, and `cancel` and `plan` are refused.
6. **A blank server alone can replace a working cluster,** since it starts outside every cut. `servers a b c; wait; at a write tea; wait; isolate a b c; at a voters a b c d; plan`. The plan keeps nothing. It says "kept: none", and gives no other warning.
7. **A typo at the keyboard ends the run,** such as `aprove 1`, and nothing of it is kept.

NOTES.md's open question stands: after the last write-off, cargo that "may have been committed" stays so, and a plain `restore` skips it. The gaps that the owner settled in 52f9774 aren't listed again.

### What was tried
- The 21 given cases, which all match.
- 200,000 random sessions through the built command, with up to 60% loss, and with crashes, cuts, changes of voters, restores and write-offs. About 120,000 had a recovery, and 35,000 had more than one. A separate checker read the output for verdicts against the commits announced, `stranded` against `report`, and the write-offs' headings and refusals. With no loss, it checked that a cluster which "isn't broken" does commit. With up to 10%, it ended by bringing everyone back and restoring, and found all committed cargo in the log just once.
- Odd text: control characters, Unicode spaces, cargo that looks like a copy or a change of voters, servers named `write` and `off`, CRLF, a byte order mark, bad UTF-8, a 100 MB line, and extreme numbers and options.
- Size: 200,000 entries through two recoveries (1 s), 1,001 servers (6 s), 500 recoveries in a row (2 s) and 10 million ticks (4 s).
- Four slips in a scratch copy, with which all 243 claims are still proved: `write off` takes a tick, `write off` ignores three or more names, `stranded` calls everything "was never committed", and a verdict is printed with another's words. The committed program has none of them.

## 2027-01-08, at 3917c4f
A second look at the same code. One more bug of speed, akin to the one above, which is still open. No wrong answer, lost cargo or panic was found. Again, `;` is a new line.

### Bug: after a second recovery, refusing names takes minutes
It needs only two recoveries and a long log, with no copies and no earlier report. An operator's list of names may be out of date, or have the wrong cluster's number. Here all the named cargo was kept:

    n=200000
    say() { echo "$1" | tr ';' '\n'; }
    {
      say 'servers a b c d e;wait'
      seq -f 'at a write crate %.0f' $n
      say 'wait 8000;crash a b c;plan;approve 1;wait'
      say 'crash d;plan;approve 2;wait'
      seq -f 'at e restore cluster 0 entry %.0f term 1' 3 $((n + 2))
    } > tmp/slow.txt
    time tmp/main tmp/slow.txt | tail -1

- **Right:** about a second, as it is without the line that has `crash d` (0.9 s). The ticket for `restore` (8d44aae) says "Restoring or listing 200,000 entries takes seconds at most".
- **Seen:** 188 s, and 46 s for 100,000 entries. Each answer is the right one, "isn't stranded cargo". A fix for the first review's bug should be timed on this script too.

### For the owner to decide
These are new, and none breaks a written rule.
1. **A plan makes retired servers voters again, and calls their removal half finished.** `servers a b c; wait; at a voters a d e; wait; at a write tea; wait; crash d e; plan`. The removal of b and c is committed, and is among the entries that the plan keeps. Yet it says "b has a half-finished membership change, which the plan drops", and the same of c. Those two are then a majority of the new cluster, so taking the machines away breaks it. Should the plan say that they had been removed?
2. **Retired servers alone can replace a working cluster.** In that script, put `isolate a d e` for `crash d e`. The plan is drawn from b and c, though no present voter answered, and it strands all the cargo since their removal. It's like the blank server above, but any removed server that's left running will do.
3. **Heavy loss can make a healthy cluster look broken.** `servers a b c; wait 1000; plan; approve 1; wait 1000`, with `--seed 436 --loss 60`. Nothing is down or cut off, and c leads. But only b's answer arrives, so a and c are shut out for good. Of 500 seeds, none got such a plan at 50% loss, 3 at 60%, 32 at 70% and 182 at 80%. Should README.md say to run `plan` again when the network is bad?
4. **`isolate` can mend a cut.** `servers a b c; wait; isolate a; at a write tea; wait 10; isolate a b; wait`. The second cut joins a to b again, and the tea is committed. README.md gives only `heal` as mending one.
5. **A tab in cargo is shown as `�`,** in `log` and the other tables, as when a line is pasted from a spreadsheet. So is any other control character, and no command shows the text as it was written.

### What was tried
- 30,000 random sessions with an operator that reads the answers, at up to 85% loss, with crashes, cuts, changes of voters and write-offs. Writes came in bursts of up to 520, so that servers were caught part of the way through copying a log. About 25,000 had a recovery, and 16,000 had more than one. From each server's `log`, a separate checker worked out each loss report's rows, holders and missing servers, all of `stranded`, and what `restore` should take, by name too. All matched, and no verdict was false.
- 3,000 of those scripts against the program as it was at each of the last three tickets, less the later commands. The output is the same, but for the rows of findings that the oldest of those tickets changed.
- 4,000 plans drawn with no loss. None was for a cluster that would have gone on to commit.
- Every Unicode character at the start, middle and end of cargo, and every space or control character between a command's words.
- A script through a link, a loop of links, a named pipe and a folder, a file name that isn't UTF-8, output fed back as input, a full disk, and closed input or output.
- Size: a million entries stranded and restored (6 s, 1.5 GB), 200,000 on 51 servers (9 s, 2.9 GB), 200,000 through 30 recoveries (10 s) or 2,000 restarts (1 s), 200,000 with a `wait` after each (2 to 8 s), and 500 changes of voters (2 s). Ticks are slower while a follower is down and behind: 20,000 lines of 2 KB, with a `wait` after each, take 27 s.
- What README.md calls proved wasn't checked again.
