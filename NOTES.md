# Notes

## Open questions about the spec
- **Survivors were members of the old cluster too, so may they vote in the new one?** We read "members of the old cluster" as anyone who still has the old cluster's identity. A survivor gives that up when it joins under an approved plan. Every other server keeps it for good.
- **Are uncertain entries kept?** Those in the best history are, since they may have been acknowledged. The new cluster commits them, and the loss report lists them so that someone can check each one.
- **What if the whole new cluster is lost, and only old members are left?** They get no plan, since a cluster that has been replaced is never recovered again. Their logs still show in the loss report.
- **What if the missing servers are only cut off?** Nothing can tell that from a loss, so it's the operator's call. If they're a majority, they can go on committing until word of the new cluster reaches them, and those entries are reported as stranded.
- **Should a plan be refused if the missing servers come back before it's approved?** It isn't, unless that changes a survivor. So `approve` can shut out a healthy majority. The alternative is to survey again on approval.
- **Should a second recovery restore what the first one kept?** The history is always a survivor's log, even if the only survivor is a blank server. The coordinator still has the earlier history, and lists what's dropped of it as stranded. It could put that back instead.
- **Is a server still a survivor if it reported for one plan, and was lost before the next?** We say no. Its report goes with the plan that was canceled or refused, so what only it had committed isn't kept or listed, and it's just named as not heard from. The alternative is to keep such reports, as evidence or as history.
- **Was an entry committed if it reached a majority, but no server marked it so?** We say that it "was never committed", since nobody can have been told that it was. Raft's own definition would call it committed. It's listed either way.

## Rules that must always hold
1. Every entry that a survivor knows to be committed is kept, in its place.
2. Nothing is applied until the operator has approved that very plan.
3. A plan is refused if any survivor has changed since it was drawn up.
4. Members of the old cluster can never vote in the new one.
5. However a recovery is interrupted, it ends with all of its survivors in the new cluster or none of them, and a cluster is only ever replaced once.
6. Nothing is lost silently: an entry that a survivor or a returning server holds, or that an earlier recovery kept, is either kept or listed as stranded.
7. Two servers of one cluster never disagree about a committed entry.

## Other rules
- A survivor is any server of the current cluster that answers the survey. Each becomes a voter, even one that was being added or had been removed.
- There's no plan if the survivors can still elect a leader, or if they disagree about a committed entry.
- "Changed" means any change of term, vote, log, commit point or cluster. A restart alone isn't one, and nor is the return of a server that isn't in the plan.
- A held server takes no writes, and waits for the coordinator however long that takes. A leader that's released has to be elected again.
- Cargo that a leader has taken but not committed is dropped without a word if a later leader overwrites it. Only the leader that commits an entry announces that.
- The verdicts shown with a plan are as of its survey. If a survivor has moved on since, the plan will be refused.
- `plan` cancels any plan that's still open, even if it then finds no new one.
- Plan N founds cluster N. Numbers aren't reused, so a refused plan leaves a gap.
- A request goes only to a leader of the same cluster as the server that it's made at.
- A blank server starts outside every cut, even if its leader is isolated.
- The name of a server of another cluster is refused as a voter. To reuse the machine, add it blank under a new name.
- A refused request is printed, and the script goes on. A mistake in the script ends the run.
- Names are ASCII letters, digits, `-` and `_`, and no server may be called `coordinator`.
- A row whose cargo is over 100 characters is printed whole, but isn't lined up with the rest.
- Nothing is kept from one run to the next.
