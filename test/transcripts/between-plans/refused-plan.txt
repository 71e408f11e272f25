> servers a b c d e
> wait
  [8] a leads cluster 0 in term 1
  [14] a commits entry 2 in cluster 0
> crash c d e
> isolate a
> at a write salt
  a takes it as entry 3.
> crash a
> restart a
> heal
> plan
  [200] plan 1 is drawn up
  Plan 1: replace cluster 0 with cluster 1, whose voters are a b.
    survivor  term  entries  committed  voters
    a         1     3        2          a b c d e
    b         1     2        2          a b c d e
  The best history is a's log.
  Known committed, and kept: entries 1 to 2.
  Uncertain, and kept:
    entry 3  term 1  salt  may have been committed  on a
  Stranded, and not kept: none.
  Not heard from: c d e.
  May have been lost: anything from entry 3 on that only they hold.
  To go ahead: approve 1
> isolate a
> restart c d e
> wait 200
  [226] b leads cluster 0 in term 2
  [229] b commits entry 3 in cluster 0
> at b write tea
  b takes it as entry 4.
> wait
  [410] b commits entry 4 in cluster 0
> approve 1
> wait until decided
  [509] plan 1 is refused: b has changed since it was drawn up
> crash a c d e
> heal
> plan
  [609] plan 2 is drawn up
  Plan 2: replace cluster 0 with cluster 2, whose voters are b.
    survivor  term  entries  committed  voters
    b         2     4        4          a b c d e
  The best history is b's log.
  Known committed, and kept: entries 1 to 4.
  Uncertain, and kept: none.
  Stranded, and not kept:
    entry 3  term 1  salt  was never committed  on a (as of plan 1)
  Not heard from: a c d e.
  May have been lost: anything from entry 5 on that only they hold.
  To go ahead: approve 2
> approve 2
> wait
  [612] b holds still for plan 2
  [615] plan 2 is applied
  [618] b joins cluster 2
  [642] b leads cluster 2 in term 4
  [647] b commits entry 6 in cluster 2
> report
  Loss report: cluster 2 replaced cluster 0.
  Known committed, and kept: entries 1 to 4.
  Uncertain, and kept: none.
  Stranded, and not kept:
    entry 3  term 1  salt  was never committed  on a (as of plan 1)
  Not heard from: a c d e.
  May have been lost: anything from entry 5 on that only they hold.
