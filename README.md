# salvage

Restarts a cargo log's cluster after most of its servers are lost for good. The survivors report what they have, and an operator approves a plan for a new cluster. Old members that reappear are shut out, a loss report says what they had, and that cargo can be restored, once only. The servers follow Raft, on a simulated network that a script drives.

    stet build
    tmp/main examples/flood.txt          # three of five are lost, and come back
    tmp/main examples/interrupted.txt    # a stale plan, and crashes in mid-recovery
    tmp/main examples/half-changed.txt   # logs that disagree, and a half-finished change
    tmp/main examples/flood.txt --seed 7 --loss 10

The first ends with its loss report, and then restores the stranded cargo through a crash:

    > report
      Loss report: cluster 1 replaced cluster 0.
      Known committed, and kept: entries 1 to 3.
      Uncertain, and kept: none.
      Stranded, and not kept:
        entry 4  term 1  12 barrels of molasses  was committed  on cairo memphis natchez
        entry 5  term 2  (natchez was elected)   was committed  on cairo memphis natchez
        entry 6  term 2  2 mules                 was committed  on cairo memphis natchez
      Every server of cluster 0 has reported, so no other entry that it committed is lost.
    > at dubuque restore
      dubuque takes cluster 0 entry 4 term 1 as entry 7.
      dubuque takes cluster 0 entry 6 term 2 as entry 8.
      Restored: 0. Waiting: 2. Not restored: 0.
    > crash dubuque vicksburg
    > restart dubuque vicksburg
    > wait
      [941] dubuque leads cluster 1 in term 5
      [948] dubuque commits entries 7 to 9 in cluster 1
    > at dubuque restore
      Restored: 2. Waiting: 0. Not restored: 0.
    > at dubuque stranded
      cluster 0  entry 4  term 1  12 barrels of molasses  was committed  restored as entry 7
      cluster 0  entry 6  term 2  2 mules                 was committed  restored as entry 8
      Restored: 2. Waiting: 0. Not restored: 0.

`--seed` picks the delays and timeouts, and `--loss` is the percentage of packets to drop. The same options give the same run. It exits with 1 for a mistake in the script, and 2 for a wrong option or an unreadable file.

## Commands
With no file it reads standard input a line at a time, so you can read a plan before you approve it. A line that starts with `#` is a comment. Time passes only in `wait` and `plan`, and events are stamped with their tick.

| Command | What it does |
|-|-|
| `servers NAME...` | Starts cluster 0. This comes first. |
| `at NAME write TEXT` | Gives a line of cargo to the leader that NAME follows. |
| `at NAME voters NAME...` | Asks that leader to change the voters. A new name starts a blank server. |
| `wait`, `wait TICKS` | Lets 100 ticks pass, or that many. |
| `crash NAME...`, `restart NAME...` | Stops or starts servers, or the `coordinator`. They keep what they've saved. |
| `isolate NAME...`, `heal` | Cuts these off from all the rest, or mends every cut. |
| `plan` | Surveys the survivors for 100 ticks, and proposes a new cluster. |
| `approve NUMBER`, `cancel` | Approves that plan, or withdraws one that hasn't been applied. |
| `wait until decided` | Waits until the approved plan is applied or refused, for at most 500 ticks. |
| `report` | Prints the loss report. |
| `write off NAME...` | Stops the loss reports waiting for these old servers, which are gone for good. |
| `at NAME stranded` | Lists the stranded cargo, and how much of it the leader that NAME follows has back. |
| `at NAME restore` | Gives that leader a copy of all that "was committed" and has no copy in its log. |
| `at NAME restore cluster 0 entry 5 term 1` | Restores just that cargo, whatever its verdict. |
| `status`, `log NAME` | Shows every server, or one server's log. |

**`approve` shuts out any server that has come back since the plan was drawn up,** for good. Run `plan` again first to take it in. If so many are back that they can elect a leader, that cancels the old plan and draws up no new one.

**Heavy packet loss can make a healthy cluster look broken,** so run `plan` again before approving.

A later `isolate` can rejoin servers that an earlier one parted: after `isolate a` and then `isolate a b`, a reaches b again. Control characters in cargo, tabs included, are shown as `�`.

## Reading a plan
Every survivor becomes a voter, so look for these lines before you approve.

| Line | When it's printed |
|-|-|
| `b has a half-finished membership change, which the plan drops: ...` | The plan's known committed entries don't show that the last change of voters in b's log has ended. |
| `b had been removed, and the plan makes it a voter again.` | Some known committed membership entry names b, and the last of them doesn't, on either side of any arrow. |
| `Warning: no survivor is known to be a current voter, so cluster 0 may still be working.` | No survivor is among the voters of the best history's last membership entry, or those after its arrow. A blank log has none. The plan can still be approved. |

A plan knows only what its survivors do. If none of them heard of a change of voters, it says nothing of that change, so a plan with no warning can still replace a working cluster.

## How a recovery works
1. The coordinator collects each survivor's term, vote, log and commit point. The best history is the most up-to-date log that has everything known to be committed (src/plan.stet).
2. After approval, it asks each survivor to hold still. One that differs from its report refuses, which ends the plan (src/server.stet).
3. When all are holding, it saves its decision and tells them to join. A held server keeps asking for the outcome, so a crash only delays it (src/coordinator.stet).
4. Raft's messages carry their cluster's number. A server of an older cluster is told that it's shut out, and hands in its log for the report (src/loss.stet).

Each recovery has a loss report of its own, which speaks only for the cluster that it replaced. If a later one drops entries that an earlier one kept, because no survivor had copied them yet, it lists them as stranded `on coordinator`.

If a plan is canceled or refused, and one of its survivors is lost before the next, what that server reported still counts as evidence for that cluster. Its entries that aren't kept are listed, and its commits count toward every verdict:

    entry 3  term 1  tea  was committed  on d (as of plan 1)

It may have moved on since, so it's still named as not heard from, unless it's written off. Once it's a survivor again, or hands in its log, that log takes the report's place.

## Writing off servers
`write off b c` says that those old servers are gone for good. It prints nothing and takes no time, and it lasts through crashes and later recoveries. Their loss report then ends:

    Not heard from: a.
    Written off: b c.
    May have been lost: anything from entry 4 on that only they hold.

Once a is written off too, or hands in its log, the first line goes, and the report ends with `No server of cluster 0 is still awaited.` A written-off server that turns up is shut out like any other. Its log then counts, and it's no longer shown as written off.

**A write-off changes no verdict.** A written-off server may be the only one that knew of a commit, so an entry that "may have been committed" stays that way, even when nobody is awaited.

The command is refused, and writes off nobody, if the coordinator is down, or else if it names a server that no applied plan's report now lists as not heard from.

## Restoring stranded cargo
Cargo that the loss reports list as stranded is known by its *origin*: the replaced cluster, with the entry's number and term there. A copy carries that origin in the log, so it's always safe to run `restore` again (src/stranded.stet). Cargo that you retype with `write` isn't a copy, and doesn't count as restored.

**A leader that's cut off may call restored cargo "not restored",** so use `restore`, and don't retype it.

A copy is "waiting" until the leader has committed it, and then "restored". Like any write, a waiting copy may be overwritten by a later leader, so `wait` and `restore` again until none is waiting. It also changes a survivor, so a plan that was drawn up before it is refused.

A copy that a later recovery keeps still counts. One that it strands is the same cargo, with its first origin, and can be restored again, by that origin or by the copy's own cluster, number and term. Cargo takes the strongest verdict among its stranded original and copies. The loss reports go on listing restored cargo as stranded.

The three commands take no time. They're refused, for the first reason that applies, if the coordinator is down, NAME is down, its cluster has been replaced or it can't reach a leader. Named cargo is also refused if it isn't stranded, or the leader already has it.

## What's proved, and what's tested
The rules are numbered as in NOTES.md. A plan's *survivors* are the servers that answered its survey in time, and the rest of the old cluster is *left behind*. An entry is *committed* if some server has marked it so, or if its cluster started with it. Reaching a majority isn't enough.

**Proved of the servers and the coordinator together,** for any number of servers, any crashes and changes of voters, and a network that loses, repeats and reorders whatever it likes:

1. A plan keeps, in its place, every entry that a survivor reported as committed, and calls no other entry "known committed". Its history is the most up-to-date survivor's log that has them all, and the rest of that history is called uncertain. Each report is just what was on that server's disk, and no survivor is left out. One that joins has the whole history committed from then on.
2. A plan is approved only by an `approve` that names it. Servers are asked to hold still only for an approved plan, and join its cluster only once it's applied.
3. A plan is applied only if each survivor's disk is still exactly as the plan describes it. It's applied as soon as all have told the coordinator, since it last started, that they're holding. Before then, one refusal or a `cancel` ends it.
4. A server that's left behind never gets into a later cluster, and none of its votes or other Raft messages ever counts there. Only a server whose cluster has been replaced is shut out, and it stays out.
5. Once a plan is applied, each of its survivors has either joined or is still held for it. A held server changes nothing on its disk until it's told what became of that plan. No cluster is replaced twice.
6. A recovery calls nothing stranded that it keeps. It either keeps, or finds to be stranded, every entry in:
   - a survivor's log
   - the log of a server that's left behind, unless it's named as not heard from or written off
   - the history that the recovery before it kept
   - a server's last report for a plan to replace that cluster, unless it has since handed in its log.
7. Two servers of one cluster never disagree about a committed entry, and never lead in the same term. No server forgets or changes an entry that it knows to be committed, and no leader asks it to.
8. In a plan or a loss report, "was committed" and "was never committed" are true of the whole old cluster, including the servers that haven't been heard from or have moved on since they reported. This doesn't cover `stranded`, which may show a copy's verdict in place of the original's.
9. A plan's voters and its history come from the answers to its own survey alone.
10. No log ever holds two copies with one origin, whatever is restored, however often, and through any later recoveries.

Each verdict in a plan or a loss report is proved to rest on what the coordinator has of the logs in rule 6:

| Verdict | What it rests on |
|-|-|
| was committed | One of those logs has it committed. |
| was never committed | One of them has committed another entry in its place, or a later term's entry before it. Or the plan is applied, every old server is a survivor or has handed in its log, and none has committed it. |
| may have been committed | None of them has committed it, and either some old server is named as not heard from or written off, or the plan isn't applied yet. |

**Proved of the simulator's actions.** A write, a restore or a change of voters that's made at one server changes no server of another cluster. Also:

11. Only cargo that an applied plan stranded is restored, with its text and origin unchanged. Unless the command names it, it or a stranded copy of it was committed. Restoring it adds just that copy to one log of the current cluster, and changes no disk if it's refused.
12. Cargo counts as restored only if the leader that's asked has committed a copy, as waiting only if it has an uncommitted one, and as not restored only if it has none. That leader is in the current cluster, though one that's cut off may be out of date.
13. A server is written off only by a `write off` that names it. The coordinator writes off all those named if each was left behind by an applied plan, and has neither handed in its log nor been written off. Otherwise it writes off nobody. No crash or later recovery undoes a write-off.
14. Writing off changes no server, sends nothing and takes no time.

**Proved of what a plan points out.**

15. The survivors that it finds removed are just those that "Reading a plan" describes. It never finds a survivor's change half finished if its known committed entries have that survivor's last membership entry and the end of that change. Otherwise it always does, if that entry has an arrow. What it finds of any other last entry is only tested.

It also finds that the warning is due just when "Reading a plan" says so.

**Where the proofs stop.**
- They cover each action, and not the whole command around it. That a command is read correctly, takes its action and no other, and prints the answer is only tested. So is all the text of plans, loss reports and events.
- Rules 1 to 10 and 13 are about the real servers and coordinator, as driven by src/safety/fleet.stet. That the simulator (src/world.stet) drives them in no other way is only tested.
- They assume that a blank server's name isn't already in the log that its cluster started with. That the simulator keeps to this is only tested.
- They assume that a node saves each step whole before it sends anything. Damaged disks, torn writes and nodes that lie aren't simulated either.
- When cargo is found by way of a stranded copy, that the copy has the named origin is checked on every call.
- They say what never happens, and cover only the steps that don't panic.

**Also only tested,** by examples and by random faults in clusters of one to nine servers, with an auditor that sees every disk (src/world.tests):
- That things get done: a leader is elected, survivors get a plan, an interrupted recovery ends, and old members are shut out and hand in their logs.
- Judging whether the survivors can still elect a leader.
- That the printed events really happened, and that `voters` turns away just the servers of other clusters.
- That `stranded` lists all the stranded cargo, once each, in order and with the right verdict, that all of it can be named, and that `restore` skips none that was committed.
- Which refusal is given, and that later ticks treat a copy as a write.
- That a loss report puts each missing server under the right heading, and that a write-off changes no verdict and no later tick.
- That a report calls a cluster's search over just when it is.

Rule 16, that naming 200,000 pieces of cargo takes seconds, is only timed, by test/naming.sh.

### Finding your way in the proofs
A claim about one node is beside its code. The rest is in src/safety/, none of which runs in the command.

| File | What it has |
|-|-|
| fleet.stet, theorems.stet, verdicts.stet | The rules above, as claims about all the nodes. Start here. A new action of a server or the coordinator is covered only once fleet.stet calls it. |
| rules.stet | Raft's rules for one server, which src/raft.stet is proved to follow. |
| history.stet | Why elections and commits that keep those rules never disagree. |
| cluster.stet, elections.stet, replication.stet, steps.stet | Why each step keeps such a history. |
| tracking.stet | What ties a history to each cluster of real servers. |
