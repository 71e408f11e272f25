# salvage

Restarts a cargo log's cluster after most of its servers are lost for good. The survivors report what they have, and an operator approves a plan for a new cluster. Old members that reappear are shut out, and a loss report says what they had. The servers follow Raft, on a simulated network that a script drives.

    stet build
    tmp/main examples/flood.txt          # three of five are lost, and come back
    tmp/main examples/interrupted.txt    # a stale plan, and crashes in mid-recovery
    tmp/main examples/half-changed.txt   # logs that disagree, and a half-finished change
    tmp/main examples/flood.txt --seed 7 --loss 10

The first ends like this:

    > report
      Loss report: cluster 1 replaced cluster 0.
      Known committed, and kept: entries 1 to 3.
      Uncertain, and kept: none.
      Stranded, and not kept:
        entry 4  term 1  12 barrels of molasses  was committed  on cairo memphis natchez
        entry 5  term 2  (natchez was elected)   was committed  on cairo memphis natchez
        entry 6  term 2  2 mules                 was committed  on cairo memphis natchez
      Every old server has reported, so no other committed entry is lost.

`--seed` picks the delays and timeouts, and `--loss` is the percentage of packets to drop. The same options give the same run. It exits with 1 for a mistake in the script, and 2 for a wrong option or an unreadable file.

## Commands
With no file it reads standard input a line at a time, so you can read a plan before you approve it. A line that starts with `#` is a comment. Time passes only in `wait` and `plan`, and events are stamped with their tick.

| Command | What it does |
|-|-|
| `servers NAME...` | Starts cluster 0. This comes first. |
| `at NAME write TEXT` | Gives a line of cargo to the leader that NAME follows. |
| `at NAME voters NAME...` | Asks that leader to change the voters. A new name starts a blank server. |
| `wait`, `wait TICKS` | Lets 100 ticks pass, or that many. |
| `crash NAME...`, `restart NAME...` | Stops or starts servers, or the `coordinator`. They keep what they've saved. |
| `isolate NAME...`, `heal` | Cuts these off from all the rest, or mends every cut. |
| `plan` | Surveys the survivors for 100 ticks, and proposes a new cluster. |
| `approve NUMBER`, `cancel` | Approves that plan, or withdraws one that hasn't been applied. |
| `wait until decided` | Waits until the approved plan is applied or refused, for at most 500 ticks. |
| `report` | Prints the loss report. |
| `status`, `log NAME` | Shows every server, or one server's log. |

## How a recovery works
1. The coordinator collects each survivor's term, vote, log and commit point. The best history is the most up-to-date log that has everything known to be committed (src/plan.stet).
2. After approval, it asks each survivor to hold still. One that differs from its report refuses, which ends the plan (src/server.stet).
3. When all are holding, it saves its decision and tells them to join. A held server keeps asking for the outcome, so a crash only delays it (src/coordinator.stet).
4. Raft's messages carry their cluster's number. A server of an older cluster is told that it's shut out, and hands in its log for the report (src/loss.stet).

## What's proved, and what's tested
Proved of each node's rules, for any messages in any order:
- A plan keeps every entry that a survivor reported as committed, in its place, and calls no other entry known. Its history is the most up-to-date survivor's log that does so. A server that joins starts with all of that history.
- The coordinator applies a plan only if the operator approved it and every survivor said that it's holding for it. A survivor's refusal before then ends the plan. Nobody is told to join under a plan that wasn't applied.
- A server holds, and joins, only if it's exactly as the plan describes it. There's no other way for it to change cluster.
- A server's Raft messages bear its own cluster's number, and it neither counts another cluster's votes nor gives that cluster one. A server that's shut out stays out.
- Every entry that a survivor reported or an old member handed in is either kept or found to be stranded, and every other old member is named as not heard from.

Checked at run time: a server never overwrites an entry that it knows to be committed. It would panic first.

Only tested, by examples and by random faults with an auditor that sees every disk (src/world.tests): that these rules add up across a cluster. That covers Raft's agreement, that an interrupted recovery ends with all of its survivors or none, that a cluster is replaced only once, and that survivors do get a plan and commit again. Collecting the reports, the verdicts such as "was committed", the simulator and the printed text are also only tested.

Not simulated: damaged disks, torn writes and nodes that lie. A node saves each step whole before it sends anything.
