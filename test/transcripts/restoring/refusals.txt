> servers a b c d e
> wait
  [8] a leads cluster 0 in term 1
  [14] a commits entry 2 in cluster 0
> isolate a b c
> at a write tea
  a takes it as entry 3.
> wait
  [108] a commits entry 3 in cluster 0
> at d restore
  Refused: d can't reach a leader.
> plan
  [300] plan 1 is drawn up
  Plan 1: replace cluster 0 with cluster 1, whose voters are d e.
    survivor  term  entries  committed  voters
    d         1     2        2          a b c d e
    e         1     2        2          a b c d e
  The best history is d's log.
  Known committed, and kept: entries 1 to 2.
  Uncertain, and kept: none.
  Stranded, and not kept: none.
  Not heard from: a b c.
  May have been lost: anything from entry 3 on that only they hold.
  To go ahead: approve 1
> approve 1
> wait 200
  [306] d holds still for plan 1
  [307] e holds still for plan 1
  [310] plan 1 is applied
  [312] e joins cluster 1
  [313] d joins cluster 1
  [349] d leads cluster 1 in term 3
  [355] d commits entry 4 in cluster 1
> at a restore
  Refused: a's cluster has been replaced.
> at b stranded
  Refused: b's cluster has been replaced.
> crash a
> at a restore
  Refused: a is down.
> heal
> wait
  [506] c is shut out
  [508] b is shut out
  [510] c hands in its log
  [511] b hands in its log
> crash coordinator
> at a restore
  Refused: coordinator is down.
> at d stranded
  Refused: coordinator is down.
> restart coordinator
> isolate coordinator
> at d restore
  d takes cluster 0 entry 3 term 1 as entry 5.
  Restored: 0. Waiting: 1. Not restored: 0.
> crash coordinator
> restart coordinator
> wait
  [607] d commits entry 5 in cluster 1
> at d restore
  Restored: 1. Waiting: 0. Not restored: 0.
