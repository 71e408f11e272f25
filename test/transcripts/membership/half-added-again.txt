> servers a b c
> wait
  [9] a leads cluster 0 in term 1
  [13] a commits entry 2 in cluster 0
> at a voters a d e
  a starts the change.
> wait
  [113] a commits entry 3 in cluster 0
  [115] a commits entry 4 in cluster 0
> crash d e
> at a voters a b d
  a starts the change.
> wait
> plan
  [400] plan 1 is drawn up
  Plan 1: replace cluster 0 with cluster 1, whose voters are a b c.
    survivor  term  entries  committed  voters
    a         1     5        4          a d e -> a b d
    b         1     5        4          a d e -> a b d
    c         1     3        2          a b c -> a d e
  a has a half-finished membership change, which the plan drops: from a d e to a b d.
  b has a half-finished membership change, which the plan drops: from a d e to a b d.
  b had been removed, and the plan makes it a voter again.
  c had been removed, and the plan makes it a voter again.
  The best history is a's log.
  Known committed, and kept: entries 1 to 4.
  Uncertain, and kept:
    entry 5  term 1  (voters: a d e -> a b d)  may have been committed  on a b
  Stranded, and not kept: none.
  Not heard from: d e.
  May have been lost: anything from entry 5 on that only they hold.
  To go ahead: approve 1
