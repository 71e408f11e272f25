# Notes

## Rules that must always hold
1. Every entry that a survivor knows to be committed is kept, in its place.
2. Nothing is applied until the operator has approved that very plan.
3. A plan is refused if any survivor has changed since it was drawn up.
4. Members of the old cluster can never vote in the new one.
5. However a recovery is interrupted, it ends with all of its survivors in the new cluster or none of them, and a cluster is only ever replaced once.
6. Nothing is lost silently: an entry that a survivor or a returning server holds, or that an earlier recovery kept, is either kept or listed as stranded. So is every entry in the last report that a server made for a plan, by its cluster's recovery, unless that server has handed in a later log.
7. Two servers of one cluster never disagree about a committed entry.
8. "Was committed" and "was never committed" are always true of the old cluster, however old the report that they rest on.
9. An earlier report never makes its server a voter, and never changes what a plan keeps.
10. No log ever holds two copies with one origin, through any retries, crashes, changes of leader and later recoveries.
11. Only stranded cargo is restored, with its text unchanged, and only into the current cluster. Unless it "was committed", the operator has to name it.
12. Cargo is called restored only if the current cluster has committed its copy.
13. Only a server of a replaced cluster is ever written off, and only by a command that names it.
14. Writing off changes nothing on any server.
15. A plan never calls a change half finished that it knows to have finished, and names every survivor that it knows to have been removed.
16. Naming 200,000 pieces of cargo in a row takes seconds, whether they're taken or refused, after later recoveries too.

## Other rules
- A survivor is any server of the current cluster that answers the survey. Each becomes a voter, even one that was being added or had been removed.
- A change of voters is known by the entry that began it, and is finished once a known committed entry ends it, whichever leader or recovery wrote that entry.
- A survivor sheds its old identity as it joins under an approved plan. Every other server stays a member of the old cluster for good.
- Uncertain entries of the best history are kept, since they may have been acknowledged. The new cluster commits them, and the loss report lists them.
- A replaced cluster is never recovered again, even if the whole new one is lost. Its members' logs still show in the loss report.
- A majority that's only cut off can go on committing until word of the new cluster reaches it. Those entries are stranded.
- A second recovery lists what it drops of the first one's history, and only `restore` puts that cargo back. The history is always a survivor's log, even a blank one.
- An entry that no server marked as committed "was never committed", even if it reached a majority.
- There's no plan if the survivors can still elect a leader, or if they disagree about a committed entry.
- "Changed" means any change of term, vote, log, commit point or cluster. A restart alone isn't one.
- A server's return doesn't refuse a plan unless it changes a survivor, since one that kept coming and going could block a recovery for ever.
- Only a server's report for the last plan that it was in counts, and only for that plan's old cluster. A survey that ends without a plan adds no report and removes none. A crash of the coordinator removes none.
- Among an entry's holders, a server with an earlier report stands where it would if it had handed in its log.
- An earlier report changes neither the "Known committed" line nor the "May have been lost" line, so an entry under "Uncertain" can say "was committed".
- A held server takes no writes, and waits for the coordinator however long that takes. A leader that's released has to be elected again.
- Cargo that a leader has taken but not committed is dropped without a word if a later leader overwrites it. Only the leader that commits an entry announces that.
- The verdicts shown with a plan are as of its survey. If a survivor has moved on since, the plan will be refused.
- `plan` cancels any plan that's still open, even if it then finds no new one.
- Plan N founds cluster N. Numbers aren't reused, so a refused plan leaves a gap.
- A request goes only to a leader of the same cluster as the server that it's made at.
- A blank server starts outside every cut, even if its leader is isolated.
- The name of a server of another cluster is refused as a voter. To reuse the machine, add it blank under a new name.
- Stranded cargo is what the loss reports list now, so a plan that's only on offer strands none. If a server hands in a log without an entry of its earlier report, `stranded` no longer lists or counts that cargo, though a copy of it stays in the log.
- Cargo that one recovery kept and the next one drops has its origin in the cluster that the later one replaced.
- A survivor that has yet to join is still in the old cluster, so `stranded` and `restore` tell it that its cluster has been replaced.
- A written-off server's earlier report still counts, and the coordinator goes on asking for its log.
- A write-off covers just the servers that it names. If a cut-off old majority then starts a blank server, that one is "Not heard from", even after "No server of cluster 0 is still awaited".
- An unknown server is a mistake even while the coordinator is down. Entry 0, or a cluster that never was, just isn't stranded cargo.
- A refused request is printed, and the script goes on. A mistake in the script ends the run.
- Names are ASCII letters, digits, `-` and `_`, and no server may be called `coordinator`.
- A row whose cargo is over 100 characters, with any `(from ...)`, is printed whole, but isn't lined up with the rest.
- Nothing is kept from one run to the next.
