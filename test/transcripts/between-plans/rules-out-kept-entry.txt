> servers a b c d e
> wait
  [8] a leads cluster 0 in term 1
  [14] a commits entry 2 in cluster 0
> isolate a
> at a write salt
  a takes it as entry 3.
> wait 200
  [132] d leads cluster 0 in term 2
  [137] d commits entry 3 in cluster 0
> at b write tea
  d takes it as entry 4.
> wait
  [306] d commits entry 4 in cluster 0
> crash c d e
> crash a b
> restart a b
> heal
> plan
  [500] plan 1 is drawn up
  Plan 1: replace cluster 0 with cluster 1, whose voters are a b.
    survivor  term  entries  committed  voters
    a         2     3        2          a b c d e
    b         2     4        4          a b c d e
  The best history is b's log.
  Known committed, and kept: entries 1 to 4.
  Uncertain, and kept: none.
  Stranded, and not kept:
    entry 3  term 1  salt  was never committed  on a
  Not heard from: c d e.
  May have been lost: anything from entry 5 on that only they hold.
  To go ahead: approve 1
> crash b
> plan
  [500] plan 1 is canceled
  [600] plan 2 is drawn up
  Plan 2: replace cluster 0 with cluster 2, whose voters are a.
    survivor  term  entries  committed  voters
    a         2     3        2          a b c d e
  The best history is a's log.
  Known committed, and kept: entries 1 to 2.
  Uncertain, and kept:
    entry 3  term 1  salt  was never committed  on a
  Stranded, and not kept:
    entry 3  term 2  (d was elected)  was committed  on b (as of plan 1)
    entry 4  term 2  tea              was committed  on b (as of plan 1)
  Not heard from: b c d e.
  May have been lost: anything from entry 3 on that only they hold.
  To go ahead: approve 2
> approve 2
> wait
  [606] a holds still for plan 2
  [608] plan 2 is applied
  [609] a joins cluster 2
  [638] a leads cluster 2 in term 4
  [643] a commits entry 5 in cluster 2
> report
  Loss report: cluster 2 replaced cluster 0.
  Known committed, and kept: entries 1 to 2.
  Uncertain, and kept:
    entry 3  term 1  salt  was never committed  on a
  Stranded, and not kept:
    entry 3  term 2  (d was elected)  was committed  on b (as of plan 1)
    entry 4  term 2  tea              was committed  on b (as of plan 1)
  Not heard from: b c d e.
  May have been lost: anything from entry 3 on that only they hold.
