> servers a b c d e
> wait
  [8] a leads cluster 0 in term 1
  [14] a commits entry 2 in cluster 0
> isolate a b c
> at a write rum
  a takes it as entry 3.
> wait
  [108] a commits entry 3 in cluster 0
> crash a b c
> heal
> plan
  [300] plan 1 is drawn up
  Plan 1: replace cluster 0 with cluster 1, whose voters are d e.
    survivor  term  entries  committed  voters
    d         1     2        2          a b c d e
    e         1     2        2          a b c d e
  The best history is d's log.
  Known committed, and kept: entries 1 to 2.
  Uncertain, and kept: none.
  Stranded, and not kept: none.
  Not heard from: a b c.
  May have been lost: anything from entry 3 on that only they hold.
  To go ahead: approve 1
> approve 1
> wait
  [307] d holds still for plan 1
  [308] e holds still for plan 1
  [311] plan 1 is applied
  [314] d joins cluster 1
  [315] e joins cluster 1
  [355] d leads cluster 1 in term 3
  [359] d commits entry 4 in cluster 1
> write off a b c
> report
  Loss report: cluster 1 replaced cluster 0.
  Known committed, and kept: entries 1 to 2.
  Uncertain, and kept: none.
  Stranded, and not kept: none.
  Written off: a b c.
  May have been lost: anything from entry 3 on that only they hold.
  No server of cluster 0 is still awaited.
> restart b
> wait
  [403] b is shut out
  [406] b hands in its log
> report
  Loss report: cluster 1 replaced cluster 0.
  Known committed, and kept: entries 1 to 2.
  Uncertain, and kept: none.
  Stranded, and not kept:
    entry 3  term 1  rum  was committed  on b
  Written off: a c.
  May have been lost: anything from entry 3 on that only they hold.
  No server of cluster 0 is still awaited.
> at d restore
  d takes cluster 0 entry 3 term 1 as entry 5.
  Restored: 0. Waiting: 1. Not restored: 0.
> wait
  [510] d commits entry 5 in cluster 1
> at d stranded
  cluster 0  entry 3  term 1  rum  was committed  restored as entry 5
  Restored: 1. Waiting: 0. Not restored: 0.
> restart a c
> wait
  [601] a is shut out
  [602] a hands in its log
  [603] c is shut out
  [605] c hands in its log
> report
  Loss report: cluster 1 replaced cluster 0.
  Known committed, and kept: entries 1 to 2.
  Uncertain, and kept: none.
  Stranded, and not kept:
    entry 3  term 1  rum  was committed  on a b c
  Every server of cluster 0 has reported, so no other entry that it committed is lost.
