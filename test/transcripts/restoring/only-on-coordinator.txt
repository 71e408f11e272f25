> servers a b c
> wait
  [9] a leads cluster 0 in term 1
  [13] a commits entry 2 in cluster 0
> at a write tea
  a takes it as entry 3.
> wait
  [108] a commits entry 3 in cluster 0
> crash b c
> plan
  [300] plan 1 is drawn up
  Plan 1: replace cluster 0 with cluster 1, whose voters are a.
    survivor  term  entries  committed  voters
    a         1     3        3          a b c
  The best history is a's log.
  Known committed, and kept: entries 1 to 3.
  Uncertain, and kept: none.
  Stranded, and not kept: none.
  Not heard from: b c.
  May have been lost: anything from entry 4 on that only they hold.
  To go ahead: approve 1
> approve 1
> wait 200
  [306] a holds still for plan 1
  [310] plan 1 is applied
  [313] a joins cluster 1
  [337] a leads cluster 1 in term 3
  [342] a commits entry 5 in cluster 1
> at a voters a f
  a starts the change.
> crash a
> plan
  [600] plan 2 is drawn up
  Plan 2: replace cluster 1 with cluster 2, whose voters are f.
    survivor  term  entries  committed  voters
    f         0     0        0
  The best history is f's log.
  Known committed, and kept: none.
  Uncertain, and kept: none.
  Stranded, and not kept:
    entry 1  term 0  (voters: a b c)  was committed  on coordinator
    entry 2  term 1  (a was elected)  was committed  on coordinator
    entry 3  term 1  tea              was committed  on coordinator
  Not heard from: a.
  May have been lost: anything from entry 1 on that only they hold.
  Warning: no survivor is known to be a current voter, so cluster 1 may still be working.
  To go ahead: approve 2
> approve 2
> wait
  [607] f holds still for plan 2
  [609] plan 2 is applied
  [610] f joins cluster 2
  [659] f leads cluster 2 in term 2
  [664] f commits entry 2 in cluster 2
> report
  Loss report: cluster 1 replaced cluster 0.
  Known committed, and kept: entries 1 to 3.
  Uncertain, and kept: none.
  Stranded, and not kept: none.
  Not heard from: b c.
  May have been lost: anything from entry 4 on that only they hold.
  Loss report: cluster 2 replaced cluster 1.
  Known committed, and kept: none.
  Uncertain, and kept: none.
  Stranded, and not kept:
    entry 1  term 0  (voters: a b c)  was committed  on coordinator
    entry 2  term 1  (a was elected)  was committed  on coordinator
    entry 3  term 1  tea              was committed  on coordinator
  Not heard from: a.
  May have been lost: anything from entry 1 on that only they hold.
> at f restore
  f takes cluster 1 entry 3 term 1 as entry 3.
  Restored: 0. Waiting: 1. Not restored: 0.
> wait
  [704] f commits entry 3 in cluster 2
> log f
  entry 1  term 1  (voters: f)                          committed
  entry 2  term 2  (f was elected)                      committed
  entry 3  term 2  tea (from cluster 1 entry 3 term 1)  committed
