> servers a b c
> wait
  [9] a leads cluster 0 in term 1
  [13] a commits entry 2 in cluster 0
> at a voters a d e
  a starts the change.
> wait
  [113] a commits entry 3 in cluster 0
  [115] a commits entry 4 in cluster 0
> at a write tea
  a takes it as entry 5.
> wait
  [208] a commits entry 5 in cluster 0
> crash d e
> plan
  [400] plan 1 is drawn up
  Plan 1: replace cluster 0 with cluster 1, whose voters are a b c.
    survivor  term  entries  committed  voters
    a         1     5        5          a d e
    b         1     3        2          a b c -> a d e
    c         1     3        2          a b c -> a d e
  b had been removed, and the plan makes it a voter again.
  c had been removed, and the plan makes it a voter again.
  The best history is a's log.
  Known committed, and kept: entries 1 to 5.
  Uncertain, and kept: none.
  Stranded, and not kept: none.
  Not heard from: d e.
  May have been lost: anything from entry 6 on that only they hold.
  To go ahead: approve 1
> approve 1
> wait
  [406] a holds still for plan 1
  [406] b holds still for plan 1
  [409] c holds still for plan 1
  [412] plan 1 is applied
  [413] b joins cluster 1
  [413] c joins cluster 1
  [414] a joins cluster 1
  [474] b leads cluster 1 in term 4
  [476] b commits entry 7 in cluster 1
> status
  server  state     cluster  term  entries  committed  voters
  a       follower  1        4     7        7          a b c
  b       leader    1        4     7        7          a b c
  c       follower  1        4     7        7          a b c
  d       down      0        1     5        5          a d e
  e       down      0        1     5        5          a d e
> crash a c
> plan
  [600] plan 2 is drawn up
  Plan 2: replace cluster 1 with cluster 2, whose voters are b.
    survivor  term  entries  committed  voters
    b         4     7        7          a b c
  The best history is b's log.
  Known committed, and kept: entries 1 to 7.
  Uncertain, and kept: none.
  Stranded, and not kept: none.
  Not heard from: a c.
  May have been lost: anything from entry 8 on that only they hold.
  To go ahead: approve 2
