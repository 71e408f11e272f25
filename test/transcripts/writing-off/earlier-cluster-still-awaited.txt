> servers a b c d e
> wait
  [8] a leads cluster 0 in term 1
  [14] a commits entry 2 in cluster 0
> crash a b c
> plan
  [200] plan 1 is drawn up
  Plan 1: replace cluster 0 with cluster 1, whose voters are d e.
    survivor  term  entries  committed  voters
    d         1     2        2          a b c d e
    e         1     2        2          a b c d e
  The best history is d's log.
  Known committed, and kept: entries 1 to 2.
  Uncertain, and kept: none.
  Stranded, and not kept: none.
  Not heard from: a b c.
  May have been lost: anything from entry 3 on that only they hold.
  To go ahead: approve 1
> approve 1
> wait
  [209] d holds still for plan 1
  [209] e holds still for plan 1
  [210] plan 1 is applied
  [211] e joins cluster 1
  [214] d joins cluster 1
  [256] d leads cluster 1 in term 3
  [259] d commits entry 4 in cluster 1
> crash d
> plan
  [400] plan 2 is drawn up
  Plan 2: replace cluster 1 with cluster 2, whose voters are e.
    survivor  term  entries  committed  voters
    e         3     4        4          d e
  The best history is e's log.
  Known committed, and kept: entries 1 to 4.
  Uncertain, and kept: none.
  Stranded, and not kept: none.
  Not heard from: d.
  May have been lost: anything from entry 5 on that only they hold.
  To go ahead: approve 2
> approve 2
> wait
  [406] e holds still for plan 2
  [407] plan 2 is applied
  [410] e joins cluster 2
  [459] e leads cluster 2 in term 5
  [464] e commits entry 6 in cluster 2
> write off d
> report
  Loss report: cluster 1 replaced cluster 0.
  Known committed, and kept: entries 1 to 2.
  Uncertain, and kept: none.
  Stranded, and not kept: none.
  Not heard from: a b c.
  May have been lost: anything from entry 3 on that only they hold.
  Loss report: cluster 2 replaced cluster 1.
  Known committed, and kept: entries 1 to 4.
  Uncertain, and kept: none.
  Stranded, and not kept: none.
  Written off: d.
  May have been lost: anything from entry 5 on that only they hold.
  No server of cluster 1 is still awaited.
> restart d
> wait
  [504] d is shut out
  [506] d hands in its log
> report
  Loss report: cluster 1 replaced cluster 0.
  Known committed, and kept: entries 1 to 2.
  Uncertain, and kept: none.
  Stranded, and not kept: none.
  Not heard from: a b c.
  May have been lost: anything from entry 3 on that only they hold.
  Loss report: cluster 2 replaced cluster 1.
  Known committed, and kept: entries 1 to 4.
  Uncertain, and kept: none.
  Stranded, and not kept: none.
  Every server of cluster 1 has reported, so no other entry that it committed is lost.
