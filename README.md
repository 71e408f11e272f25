# salvage

Restarts a cargo log's cluster after most of its servers are lost for good. The survivors report what they have, and an operator approves a plan for a new cluster. Old members that reappear are shut out, a loss report says what they had, and that cargo can be restored, once only. The servers follow Raft, on a simulated network that a script drives.

    stet build
    tmp/main examples/flood.txt          # three of five are lost, and come back
    tmp/main examples/interrupted.txt    # a stale plan, and crashes in mid-recovery
    tmp/main examples/half-changed.txt   # logs that disagree, and a half-finished change
    tmp/main examples/flood.txt --seed 7 --loss 10

The first ends with its loss report, and then restores the stranded cargo through a crash:

    > report
      Loss report: cluster 1 replaced cluster 0.
      Known committed, and kept: entries 1 to 3.
      Uncertain, and kept: none.
      Stranded, and not kept:
        entry 4  term 1  12 barrels of molasses  was committed  on cairo memphis natchez
        entry 5  term 2  (natchez was elected)   was committed  on cairo memphis natchez
        entry 6  term 2  2 mules                 was committed  on cairo memphis natchez
      Every old server has reported, so no other committed entry is lost.
    > at dubuque restore
      dubuque takes cluster 0 entry 4 term 1 as entry 7.
      dubuque takes cluster 0 entry 6 term 2 as entry 8.
      Restored: 0. Waiting: 2. Not restored: 0.
    > crash dubuque vicksburg
    > restart dubuque vicksburg
    > wait
      [941] dubuque leads cluster 1 in term 5
      [948] dubuque commits entries 7 to 9 in cluster 1
    > at dubuque restore
      Restored: 2. Waiting: 0. Not restored: 0.
    > at dubuque stranded
      cluster 0  entry 4  term 1  12 barrels of molasses  was committed  restored as entry 7
      cluster 0  entry 6  term 2  2 mules                 was committed  restored as entry 8
      Restored: 2. Waiting: 0. Not restored: 0.

`--seed` picks the delays and timeouts, and `--loss` is the percentage of packets to drop. The same options give the same run. It exits with 1 for a mistake in the script, and 2 for a wrong option or an unreadable file.

## Commands
With no file it reads standard input a line at a time, so you can read a plan before you approve it. A line that starts with `#` is a comment. Time passes only in `wait` and `plan`, and events are stamped with their tick.

| Command | What it does |
|-|-|
| `servers NAME...` | Starts cluster 0. This comes first. |
| `at NAME write TEXT` | Gives a line of cargo to the leader that NAME follows. |
| `at NAME voters NAME...` | Asks that leader to change the voters. A new name starts a blank server. |
| `wait`, `wait TICKS` | Lets 100 ticks pass, or that many. |
| `crash NAME...`, `restart NAME...` | Stops or starts servers, or the `coordinator`. They keep what they've saved. |
| `isolate NAME...`, `heal` | Cuts these off from all the rest, or mends every cut. |
| `plan` | Surveys the survivors for 100 ticks, and proposes a new cluster. |
| `approve NUMBER`, `cancel` | Approves that plan, or withdraws one that hasn't been applied. |
| `wait until decided` | Waits until the approved plan is applied or refused, for at most 500 ticks. |
| `report` | Prints the loss report. |
| `write off NAME...` | Stops the loss reports waiting for these old servers, which are gone for good. |
| `at NAME stranded` | Lists the stranded cargo, and how much of it the leader that NAME follows has back. |
| `at NAME restore` | Gives that leader a copy of all that "was committed" and has no copy in its log. |
| `at NAME restore cluster 0 entry 5 term 1` | Restores just that cargo, whatever its verdict. |
| `status`, `log NAME` | Shows every server, or one server's log. |

**`approve` shuts out any server that has come back since the plan was drawn up,** for good. Run `plan` again first to take it in. If so many are back that they can elect a leader, that cancels the old plan and draws up no new one.

## How a recovery works
1. The coordinator collects each survivor's term, vote, log and commit point. The best history is the most up-to-date log that has everything known to be committed (src/plan.stet).
2. After approval, it asks each survivor to hold still. One that differs from its report refuses, which ends the plan (src/server.stet).
3. When all are holding, it saves its decision and tells them to join. A held server keeps asking for the outcome, so a crash only delays it (src/coordinator.stet).
4. Raft's messages carry their cluster's number. A server of an older cluster is told that it's shut out, and hands in its log for the report (src/loss.stet).

Each recovery has a loss report of its own. If a later one drops entries that an earlier one kept, because no survivor had copied them yet, it lists them as stranded `on coordinator`.

If a plan is canceled or refused, and one of its survivors is lost before the next, what that server reported still counts as evidence for that cluster. Its entries that aren't kept are listed, and its commits count toward every verdict:

    entry 3  term 1  tea  was committed  on d (as of plan 1)

It may have moved on since, so it's still named as not heard from, unless it's written off. Once it's a survivor again, or hands in its log, that log takes the report's place.

## Writing off servers
`write off b c` says that those old servers are gone for good. It prints nothing and takes no time, and it lasts through crashes and later recoveries. Their loss report then ends:

    Not heard from: a.
    Written off: b c.
    May have been lost: anything from entry 4 on that only they hold.

Once a is written off too, or hands in its log, the first line goes, and the report ends with `No old server is still awaited.` A written-off server that turns up is shut out like any other. Its log then counts, and it's no longer shown as written off.

**A write-off changes no verdict.** A written-off server may be the only one that knew of a commit, so an entry that "may have been committed" stays that way, even when nobody is awaited.

The command is refused, and writes off nobody, if the coordinator is down, or else if it names a server that no applied plan's report now lists as not heard from.

## Restoring stranded cargo
Cargo that the loss reports list as stranded is known by its *origin*: the replaced cluster, with the entry's number and term there. A copy carries that origin in the log, so it's always safe to run `restore` again (src/stranded.stet). Cargo that you retype with `write` isn't a copy, and doesn't count as restored.

A copy is "waiting" until the leader has committed it, and then "restored". Like any write, a waiting copy may be overwritten by a later leader, so `wait` and `restore` again until none is waiting. It also changes a survivor, so a plan that was drawn up before it is refused.

A copy that a later recovery keeps still counts. One that it strands is the same cargo, with its first origin, and can be restored again, by that origin or by the copy's own cluster, number and term. Cargo takes the strongest verdict among its stranded original and copies. The loss reports go on listing restored cargo as stranded.

The three commands take no time. They're refused, for the first reason that applies, if the coordinator is down, NAME is down, its cluster has been replaced or it can't reach a leader. Named cargo is also refused if it isn't stranded, or the leader already has it.

## What's proved, and what's tested
These are proved of the servers and the coordinator together, for any number of servers, any crashes and membership changes, and a network that loses, repeats and reorders whatever it likes. They're numbered as in NOTES.md.

1. A server answers a survey with just what's on its disk, and every server whose answer arrives in time is in the plan. The plan keeps every entry that a survivor reported as committed, in its place, and calls no other entry known. Its history is the most up-to-date survivor's log that does so, and a survivor that joins has all of it committed from then on.
2. A plan is approved only by an `approve` command that names it. No server is asked to hold for any other plan. A server joins only when it's told to, and is told to only once the plan is applied.
3. A plan is applied only if each survivor's disk is, at that moment, exactly as the plan describes it. It's applied as soon as all have said that they're holding, since the coordinator last started, and one refusal or a `cancel` before then ends it.
4. A server that's left behind never gets into a later cluster, and none of its Raft messages, votes included, ever counts there. Only a server whose cluster has been replaced is shut out, and it stays out.
5. A held server changes nothing on its disk until it's told what became of that very plan. Nobody is released from a plan that was applied, so each of its survivors has either joined or is still held for it. A plan only ever replaces the current cluster, so none is replaced twice.
6. Every entry of a survivor, or of any server that's still in the old cluster, is either kept or found to be stranded, unless that server is named as not heard from or written off. Every entry that one recovery kept is kept or found to be stranded by the next. Every entry in the last report that a server made for a plan is kept or found to be stranded by any later plan for that cluster, unless the server has handed in its log. Nothing that's kept is called stranded.
7. Two servers of one cluster never disagree about a committed entry, and never lead in the same term. No server forgets or changes an entry that it knows to be committed. A follower would panic first, and it's proved that no leader asks it to.
8. "Was committed" and "was never committed" are true of the whole old cluster, including the servers that haven't been heard from or have moved on since they reported. That holds while a plan is on offer, and once it's applied.
9. A plan's voters and its history come from the answers to its own survey alone.
10. No log ever holds two copies with one origin, whatever is restored, however often, and through any later recoveries.

The uncertain entries are proved to be exactly the kept ones past those known to be committed. Each verdict is proved to rest on the logs of the survivors and of the old servers that came back, on the others' last reports for a plan for that cluster, and on the history that their cluster started with:

| Verdict | What it rests on |
|-|-|
| was committed | One of those logs has it committed. |
| was never committed | One of them has committed another entry in its place, or a later term's entry before it. Or the plan is applied, every old server is a survivor or has handed in its log, and none has committed it. |
| may have been committed | None of them has committed it, and either some old server is named as not heard from or written off, or the plan isn't applied yet. |

Of the simulator, it's proved that a write, a restore or a change of voters that's made at one server changes no server of another cluster. These are proved of its commands:

11. Whatever is restored is stranded by an applied plan, and has the text and origin that it's stranded with. Either the command names it, or one of the logs above has committed it or a stranded copy of it. Restoring it adds just that copy to one log of the current cluster, and changes no disk if it's refused.
12. Cargo counts as restored only if the leader that's asked has committed a copy at that entry, as waiting only if it has an uncommitted one there, and as not restored only if it has none. The leader that's found for these commands is in the current cluster. That the commands ask that leader, and print its answers, is only tested.
13. A server is written off only by a `write off` that names it. The coordinator accepts that just if each server named was left behind by an applied plan, and has neither handed in its log nor been written off. It then writes off all of them, and otherwise none, and no crash or later recovery undoes that.
14. Writing off changes no server, sends nothing and takes no time.

**Where the proofs stop.**
- They're about the real servers and coordinator, as driven by src/safety/fleet.stet. That the command's simulator (src/world.stet) drives them in no other way is only tested.
- They assume that a blank server's name isn't already in its cluster's founding log. That the simulator keeps to this is only tested.
- They assume that a node saves each step whole before it sends anything. Damaged disks, torn writes and nodes that lie aren't simulated either.
- They say what never happens, and cover only the steps that don't panic.

**Only tested,** by examples and by random faults in clusters of one to nine servers, with an auditor that sees every disk (src/world.tests):
- That things get done: a leader is elected, survivors get a plan, an interrupted recovery ends, and old members are shut out and hand in their logs.
- Judging whether the survivors can still elect a leader.
- That the events which it prints really happened, and that it refuses just the outsiders as voters.
- That all the stranded cargo is listed, once each, in order and with its strongest verdict, that all of it can be named, and that `restore` skips none that was committed.
- Which refusal is given, and that later ticks treat a copy as a write.
- That a loss report puts each missing server under the right heading, and that a write-off changes no verdict and no later tick.
- Reading the script, and the printed text.

### Finding your way in the proofs
A claim about one node is beside its code. The rest is in src/safety/, none of which runs in the command.

| File | What it has |
|-|-|
| fleet.stet, theorems.stet, verdicts.stet | The rules above, as claims about all the nodes. Start here. A new action of a server or the coordinator is covered only once fleet.stet calls it. |
| rules.stet | Raft's rules for one server, which src/raft.stet is proved to follow. |
| history.stet | Why elections and commits that keep those rules never disagree. |
| cluster.stet, elections.stet, replication.stet, steps.stet | Why each step keeps such a history. |
| tracking.stet | What ties a history to each cluster of real servers. |
