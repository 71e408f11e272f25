# Notes

## Open questions about the spec
- **Survivors were members of the old cluster too, so may they vote in the new one?** We read "members of the old cluster" as anyone who still has the old cluster's identity. A survivor gives that up when it joins under an approved plan. Every other server keeps it for good.
- **Are uncertain entries kept?** Those in the best history are, since they may have been acknowledged. The new cluster commits them, and the loss report lists them so that someone can check each one.
- **What if the whole new cluster is lost, and only old members are left?** They get no plan, since a cluster that has been replaced is never recovered again. Their logs still show in the loss report.
- **What if the missing servers are only cut off?** Nothing can tell that from a loss, so it's the operator's call. If they're a majority, they can go on committing until word of the new cluster reaches them, and those entries are reported as stranded.

## Rules that must always hold
1. Every entry that a survivor knows to be committed is kept, in its place.
2. Nothing is applied until the operator has approved that very plan.
3. A plan is refused if any survivor has changed since it was drawn up.
4. Members of the old cluster can never vote in the new one.
5. However a recovery is interrupted, it ends with all of its survivors in the new cluster or none of them, and a cluster is only ever replaced once.
6. Nothing is lost silently: an entry that a survivor or a returning server holds is either kept or listed as stranded.
7. Two servers of one cluster never disagree about a committed entry.

## Other rules
- A survivor is any server of the current cluster that answers the survey. Each becomes a voter, even one that was being added or had been removed.
- There's no plan if the survivors can still elect a leader, or if they disagree about a committed entry.
- "Changed" means any change of term, vote, log, commit point or cluster. A restart alone isn't one, and nor is the return of a server that isn't in the plan.
- A held server takes no writes, and waits for the coordinator however long that takes. A leader that's released has to be elected again.
- An entry "was committed" if some server of the old cluster marked it so. One that merely reached a majority wasn't.
- The verdicts shown with a plan are as of its survey. If a survivor has moved on since, the plan will be refused.
- `plan` cancels any plan that's still open, even if it then finds no new one.
- Plan N founds cluster N. Numbers aren't reused, so a refused plan leaves a gap.
- The name of a server of another cluster is refused as a voter. To reuse the machine, add it blank under a new name.
- A refused request is printed, and the script goes on. A mistake in the script ends the run.
- Names are ASCII letters, digits, `-` and `_`, and no server may be called `coordinator`.
- Nothing is kept from one run to the next.
