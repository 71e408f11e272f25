> servers a b c
> wait
  [9] a leads cluster 0 in term 1
  [13] a commits entry 2 in cluster 0
> at a voters a d e
  a starts the change.
> wait
  [113] a commits entry 3 in cluster 0
  [115] a commits entry 4 in cluster 0
> at a write tea
  a takes it as entry 5.
> wait
  [208] a commits entry 5 in cluster 0
> isolate a d e
> plan
  [400] plan 1 is drawn up
  Plan 1: replace cluster 0 with cluster 1, whose voters are b c.
    survivor  term  entries  committed  voters
    b         1     3        2          a b c -> a d e
    c         1     3        2          a b c -> a d e
  b has a half-finished membership change, which the plan drops: from a b c to a d e.
  c has a half-finished membership change, which the plan drops: from a b c to a d e.
  The best history is b's log.
  Known committed, and kept: entries 1 to 2.
  Uncertain, and kept:
    entry 3  term 1  (voters: a b c -> a d e)  may have been committed  on b c
  Stranded, and not kept: none.
  Not heard from: a d e.
  May have been lost: anything from entry 3 on that only they hold.
  Warning: no survivor is known to be a current voter, so cluster 0 may still be working.
  To go ahead: approve 1
