> servers a b c d e
> wait
  [8] a leads cluster 0 in term 1
  [14] a commits entry 2 in cluster 0
> crash c d e
> at a voters a b c
  a starts the change.
> wait
> plan
  [300] plan 1 is drawn up
  Plan 1: replace cluster 0 with cluster 1, whose voters are a b.
    survivor  term  entries  committed  voters
    a         1     3        2          a b c d e -> a b c
    b         1     3        2          a b c d e -> a b c
  a has a half-finished membership change, which the plan drops: from a b c d e to a b c.
  b has a half-finished membership change, which the plan drops: from a b c d e to a b c.
  The best history is a's log.
  Known committed, and kept: entries 1 to 2.
  Uncertain, and kept:
    entry 3  term 1  (voters: a b c d e -> a b c)  may have been committed  on a b
  Stranded, and not kept: none.
  Not heard from: c d e.
  May have been lost: anything from entry 3 on that only they hold.
  To go ahead: approve 1
> approve 1
> wait 200
  [308] a holds still for plan 1
  [308] b holds still for plan 1
  [312] plan 1 is applied
  [314] a joins cluster 1
  [314] b joins cluster 1
  [372] b leads cluster 1 in term 4
  [377] b commits entry 5 in cluster 1
> crash b
> plan
  [600] plan 2 is drawn up
  Plan 2: replace cluster 1 with cluster 2, whose voters are a.
    survivor  term  entries  committed  voters
    a         4     5        5          a b
  The best history is a's log.
  Known committed, and kept: entries 1 to 5.
  Uncertain, and kept: none.
  Stranded, and not kept: none.
  Not heard from: b.
  May have been lost: anything from entry 6 on that only they hold.
  To go ahead: approve 2
