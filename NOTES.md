# Notes

## Open questions about the spec
- **Survivors were members of the old cluster too, so may they vote in the new one?** We read "members of the old cluster" as anyone who still has the old cluster's identity. A survivor gives that up when it joins under an approved plan. Every other server keeps it for good.
- **Are uncertain entries kept?** Those in the best history are, since they may have been acknowledged. The new cluster commits them, and the loss report lists them so that someone can check each one.

## Rules that must always hold
1. Every entry that a survivor knows to be committed is kept, in its place.
2. Nothing is applied until the operator has approved that very plan.
3. A plan is refused if any survivor has changed since it was drawn up.
4. Members of the old cluster can never vote in the new one.
5. However a recovery is interrupted, it ends with all of its survivors in the new cluster or none of them, and a cluster is only ever replaced once.
6. Nothing is lost silently: an entry that a survivor or a returning server holds is either kept or listed as stranded.
7. Two servers of one cluster never disagree about a committed entry.
