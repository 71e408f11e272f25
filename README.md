# salvage

A riverboat company keeps its cargo log on a cluster of servers, which stops working if it loses its majority. When those servers are gone for good, salvage proposes a new cluster made of the ones that are left, and starts it once an operator approves. It shuts out old members that reappear, reports what may have been lost, and can put that cargo back without entering it twice. The servers follow Raft, on a simulated network that a script drives.

## Running a recovery
Build the program, and run the shortest example:

    stet build
    tmp/main examples/tea.txt

It prints each line of the script after `>`, followed by what happened. First, three servers start, and two of them take some tea while they're cut off from the third. Two are a majority, so the tea gets *committed*, which means that a server has marked it as final. An entry that has only reached a majority doesn't count. Then those two servers are lost.

```text
> servers a b c
> wait
  [9] a leads cluster 0 in term 1
  [13] a commits entry 2 in cluster 0
> isolate a b
> at a write tea
  a takes it as entry 3.
> wait
  [110] a commits entry 3 in cluster 0
> crash a b
```

The operator asks for a plan. A separate node, the *coordinator*, surveys the current cluster, and the servers that answer in time are the *survivors*. The plan keeps the *best history*, which is the most up-to-date survivor's log that has every entry which any of them knows to be committed. It calls the rest of that log *uncertain*, and keeps that too. Once the operator approves, each survivor holds still, or refuses the plan if it has changed since the survey. When all are holding, they join the new cluster, which starts with that whole history committed.

```text
> plan
  [300] plan 1 is drawn up
  Plan 1: replace cluster 0 with cluster 1, whose voters are c.
    survivor  term  entries  committed  voters
    c         1     2        2          a b c
  The best history is c's log.
  Known committed, and kept: entries 1 to 2.
  Uncertain, and kept: none.
  Stranded, and not kept: none.
  Not heard from: a b.
  May have been lost: anything from entry 3 on that only they hold.
  To go ahead: approve 1
> approve 1
> wait
  [309] c holds still for plan 1
  [312] plan 1 is applied
  [313] c joins cluster 1
  [337] c leads cluster 1 in term 3
  [342] c commits entry 4 in cluster 1
```

When the lost servers turn up, they're shut out and hand in their logs. The loss report now shows that the tea is *stranded*, which means that it's in a log of the old cluster and the recovery didn't keep it. The operator restores it.

```text
> restart a b
> heal
> wait
  [408] b is shut out
  [409] a is shut out
  [409] b hands in its log
  [410] a hands in its log
> report
  Loss report: cluster 1 replaced cluster 0.
  Known committed, and kept: entries 1 to 2.
  Uncertain, and kept: none.
  Stranded, and not kept:
    entry 3  term 1  tea  was committed  on a b
  Every server of cluster 0 has reported, so no other entry that it committed is lost.
> at c restore
  c takes cluster 0 entry 3 term 1 as entry 5.
  Restored: 0. Waiting: 1. Not restored: 0.
> wait
  [502] c commits entry 5 in cluster 1
> at c stranded
  cluster 0  entry 3  term 1  tea  was committed  restored as entry 5
  Restored: 1. Waiting: 0. Not restored: 0.
```

There are three longer scripts in examples/. In flood.txt three of five servers are lost, in interrupted.txt nodes crash in the middle of a recovery, and in half-changed.txt the logs disagree and a change of voters is half finished.

With no file, the program reads standard input a line at a time, so you can read a plan before you approve it. The option `--seed 7` picks other delays and timeouts, and `--loss 10` drops 10% of the packets. The same options give the same run. The program exits with 1 for a mistake in the script, and with 2 for a wrong option or an unreadable file.

## Commands
A line that starts with `#` is a comment. Time passes only in `wait` and `plan`, and each event is stamped with its tick.

| Command | What it does |
|-|-|
| `servers NAME...` | Starts cluster 0. This comes first. |
| `at NAME write TEXT` | Gives a line of cargo to the leader that NAME follows. |
| `at NAME voters NAME...` | Asks that leader to change the voters. A new name starts a blank server. |
| `wait`, `wait TICKS` | Lets 100 ticks pass, or that many. |
| `crash NAME...`, `restart NAME...` | Stops or starts servers, or the `coordinator`. They keep what they've saved. |
| `isolate NAME...`, `heal` | Cuts these off from all the rest, or mends every cut. |
| `plan` | Surveys the survivors for 100 ticks, and proposes a new cluster. |
| `approve NUMBER`, `cancel` | Approves that plan, or withdraws one that hasn't been applied. |
| `wait until decided` | Waits until the approved plan is applied or refused, for at most 500 ticks. |
| `report` | Prints the loss report. |
| `write off NAME...` | Stops the loss reports waiting for these old servers, which are gone for good. |
| `at NAME stranded` | Lists the stranded cargo, and how much of it the leader that NAME follows has back. |
| `at NAME restore` | Gives that leader a copy of all that "was committed" and has no copy in its log. |
| `at NAME restore cluster 0 entry 5 term 1` | Restores just that cargo, whatever its verdict. |
| `status`, `log NAME` | Shows every server, or one server's log. |

## Warnings for operators
**`approve` shuts out for good any server that has come back since the plan was drawn up.** Run `plan` again first to take it in. If so many are back that they can elect a leader, that cancels the old plan and draws up no new one.

**Heavy packet loss can make a healthy cluster look broken,** so run `plan` again before approving.

**Every survivor becomes a voter,** even one that was being added or had been removed. The plan names each survivor that had been removed or has a half-finished change of voters. It also warns if no survivor is known to be a current voter, though it can still be approved.

**A plan with no warning can still replace a working cluster.** It knows only what its survivors do, and they may all have missed a change of voters.

**A write-off changes no verdict.** A written-off server may be the only one that knew of a commit, so an entry that "may have been committed" stays that way, even when nobody is awaited.

**Use `restore`, and don't retype cargo.** A restored copy carries its *origin*, which is the cluster, entry and term where the cargo was first stranded, so it's always safe to run `restore` again. Retyped cargo has no origin, and a leader that's cut off may call restored cargo "not restored".

**A copy that's "waiting" isn't committed yet.** Like any write, a later leader may overwrite it without a word, so `wait` and `restore` again until none is waiting. It also changes a survivor, so a plan that was drawn up before it is refused.

**A later `isolate` can mend an earlier cut.** After `isolate a` and then `isolate a b`, a reaches b again.

## What's proved
The rules are numbered as in NOTES.md. The first ten are proved for any number of servers, any crashes and changes of voters, and a network that loses, repeats and reorders whatever it likes.

1. A plan keeps, in its place, every entry that a survivor knows to be committed, and calls no other entry "known committed". It chooses the best history as described above, and leaves out no survivor.
2. Servers hold still for a plan, or join its cluster, only after an `approve` that names it.
3. A plan is applied only if each survivor's disk is still exactly as the plan describes it.
4. A server that a recovery left behind never joins a later cluster, and its votes never count there.
5. Once a plan is applied, each of its survivors has either joined or is still held for it. No cluster is replaced twice.
6. A recovery keeps, or else finds to be stranded, every entry in an old server's log, unless it names that server as not heard from or written off. It also accounts for all that the recovery before it kept, and for each server's last report for a plan, unless that server has since handed in its log. It calls nothing stranded that it keeps.
7. Two servers of one cluster never disagree about a committed entry, and never lead in the same term.
8. In a plan or a loss report, "was committed" and "was never committed" are true of the whole old cluster, including the servers that haven't been heard from.
9. A plan's voters and its history come from the answers to its own survey alone.
10. No log ever holds two copies with one origin.
11. Only stranded cargo is restored, with its text unchanged, and only into the current cluster. Unless the command names it, it or a stranded copy of it was committed.
12. Cargo counts as restored only if the leader that's asked, which is in the current cluster, has committed a copy.
13. A server is written off only by a `write off` that names it, and only if an applied plan left it behind. No crash or later recovery undoes that.
14. Writing off changes no server, sends nothing and takes no time.
15. A plan finds a survivor's last change of voters finished just when its known committed entries have the change's start, or that survivor's last membership entry, and an end of the change. It finds a survivor removed, or its warning due, just when NOTES.md says so.

### Where the proofs stop
- They say what never happens, and cover only the steps that don't panic.
- They cover each action, and not the whole command around it.
- They assume that a node saves each step whole before it sends anything. Damaged disks, torn writes and nodes that lie aren't simulated either.
- Rules 1 to 10 and 13 are about the real servers and coordinator, as driven by src/safety/fleet.stet. They assume that a blank server's name isn't already in the log that its cluster started with.
- Rule 8 doesn't cover `stranded`, which may show a copy's verdict in place of the original's.
- When cargo is found by way of a stranded copy, the program checks on every call that the copy has the named origin.

A claim about one node is beside its code. The claims about all the nodes are in src/safety/, none of which runs in the command. Start with fleet.stet, theorems.stet and verdicts.stet, since the other files there are steps toward those. A new action of a server or the coordinator is covered only once fleet.stet calls it.

## What's only tested
The tests run examples, and random faults in clusters of one to nine servers (src/world.tests) under an auditor that sees every disk (src/audit/). They're the only check of the following.
- Things get done: a leader is elected, survivors get a plan, an interrupted recovery ends, and old members are shut out and hand in their logs.
- The program judges rightly whether the survivors can still elect a leader.
- The simulator drives the nodes only as fleet.stet does, and gives each blank server a new name.
- Each command is read correctly, takes its action and no other, and gives the right answer or refusal.
- The printed text of plans, loss reports and events is true. That includes which heading a missing server is under, and when a cluster's search is called over.
- `stranded` lists all the stranded cargo, once each, in order and with the right verdict. All of it can be named, and `restore` skips none that was committed.
- Later ticks treat a copy as a write, and a write-off changes no verdict and no later tick.
- Naming 200,000 pieces of cargo takes seconds. That's rule 16, which test/naming.sh times.
