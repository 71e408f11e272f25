# Notes

## Rules that must always hold
1. Every entry that a survivor knows to be committed is kept, in its place.
2. Nothing is applied until the operator has approved that very plan.
3. A plan is refused if any survivor has changed since it was drawn up.
4. Members of the old cluster can never vote in the new one.
5. However a recovery is interrupted, it ends with all of its survivors in the new cluster or none of them, and a cluster is only ever replaced once, even if the whole new one is lost.
6. Nothing is lost silently: an entry that a survivor or a returning server holds, or that an earlier recovery kept, is either kept or listed as stranded. So is every entry in the last report that a server made for a plan, by its cluster's recovery, unless that server has handed in a later log.
7. Two servers of one cluster never disagree about a committed entry.
8. "Was committed" and "was never committed" are always true of the old cluster, however old the report that they rest on.
9. An earlier report never makes its server a voter, and never changes what a plan keeps.
10. No log ever holds two copies with one origin, through any retries, crashes, changes of leader and later recoveries.
11. Only stranded cargo is restored, with its text unchanged, and only into the current cluster. Unless it "was committed", the operator has to name it.
12. Cargo is called restored only if the current cluster has committed its copy.
13. Only a server of a replaced cluster is ever written off, and only by a command that names it.
14. Writing off changes nothing on any server.
15. A plan never calls a change half finished that it knows to have finished, and names every survivor that it knows to have been removed.
16. Naming 200,000 pieces of cargo in a row takes seconds, whether they're taken or refused, after later recoveries too.

## Other rules
### Plans
- `plan` first cancels any plan that's still open. There's no new one if nobody answers, or if the survivors disagree about a committed entry.
- Plan N founds cluster N. Numbers aren't reused, so a refused plan leaves a gap.
- A plan and its verdicts are as of its survey. A survivor has "changed" if its term, vote, log, commit point or cluster has. A restart alone isn't a change, and nor is another server's return, which could otherwise block a recovery for ever.
- A held server takes no writes, and waits for the coordinator however long that takes. A leader that's released has to be elected again.
- A change of voters is known by the entry that began it, and is finished once a known committed entry ends it, whichever leader or recovery wrote that entry. A plan points out a survivor whose last change isn't finished.
- A survivor "had been removed" if some known committed membership entry names it, and the last of them doesn't, on either side of any arrow.
- A plan has a warning if no survivor is among the voters of the best history's last membership entry, or those after its arrow. That history may be a blank log, which has none.

### Loss reports
- Each recovery has a report of its own, which speaks only for the cluster that it replaced. What it drops of the history that this cluster started with is stranded `on coordinator`, and has its origin in this cluster.
- An entry "was committed" if a log that counts has it committed. It "was never committed" if one has committed another entry in its place or a later term's entry before it, or if the plan is applied, no log is missing and none has committed it. Otherwise it "may have been committed".
- A majority that's only cut off can go on committing until word of the new cluster reaches it. Those entries are stranded.
- A missing server's report for the last plan that it was in counts for that plan's old cluster, through crashes and write-offs, until it hands in its log. A survey that ends without a plan neither adds a report nor removes one.
- Such a server is still not heard from, and is shown as `d (as of plan 1)` in its usual place among an entry's holders. Its commits count toward verdicts alone, so an entry under "Uncertain" can say "was committed".
- `write off` writes off nobody if the coordinator is down, or else if it names a server that no applied plan's report lists as not heard from. A written-off server is still asked for its log, and is no longer shown as written off once it hands that in.
- A report says that no server of its cluster is still awaited once all the missing ones are written off. If a cut-off old majority then starts a blank server, that one is "Not heard from".

### Stranded cargo
- Stranded cargo is what the loss reports list now, restored or not, so a plan that's only on offer strands none. If a server hands in a log without an entry of its earlier report, `stranded` no longer lists or counts that cargo, though a copy of it stays in the log.
- A copy that a later recovery keeps still counts. One that it strands is the same cargo, and can be named by its origin or by its own place. Cargo takes the strongest verdict among its stranded original and copies.
- `stranded` and `restore` are refused, for the first reason that applies, if the coordinator is down, NAME is down, its cluster has been replaced or it can't reach a leader. A survivor is in the replaced cluster until it joins. Named cargo is also refused if it isn't stranded, as entry 0 never is, or if the leader already has it.

### Scripts and the simulation
- A refused request is printed, and the script goes on. A mistake, such as an unknown server, comes before any refusal and ends the run. Nothing is kept from one run to the next.
- Names are ASCII letters, digits, `-` and `_`, and no server may be called `coordinator`.
- A request goes only to a leader of the same cluster as the server that it's made at. Only the leader that commits an entry announces that.
- `voters` refuses a server of another cluster. To reuse the machine, add it blank under a new name. A blank server starts outside every cut, even if its leader is isolated.
- Control characters in cargo, tabs included, are shown as `�`. A row whose cargo is over 100 characters, with any `(from ...)`, is printed whole, but isn't lined up with the rest.
