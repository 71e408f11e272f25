> servers a b c
> wait
  [9] a leads cluster 0 in term 1
  [13] a commits entry 2 in cluster 0
> at a write tea
  a takes it as entry 3.
> wait
  [108] a commits entry 3 in cluster 0
> isolate a b c
> at a voters a b c d
  a starts the change.
> plan
  [210] a commits entry 4 in cluster 0
  [217] a commits entry 5 in cluster 0
  [300] plan 1 is drawn up
  Plan 1: replace cluster 0 with cluster 1, whose voters are d.
    survivor  term  entries  committed  voters
    d         0     0        0
  The best history is d's log.
  Known committed, and kept: none.
  Uncertain, and kept: none.
  Stranded, and not kept: none.
  Not heard from: a b c.
  May have been lost: anything from entry 1 on that only they hold.
  Warning: no survivor is known to be a current voter, so cluster 0 may still be working.
  To go ahead: approve 1
> approve 1
> wait
  [308] d holds still for plan 1
  [311] plan 1 is applied
  [315] d joins cluster 1
  [340] d leads cluster 1 in term 2
  [345] d commits entry 2 in cluster 1
> heal
> wait
  [407] a is shut out
  [408] b is shut out
  [409] c is shut out
  [410] a hands in its log
  [410] c hands in its log
  [410] b hands in its log
> report
  Loss report: cluster 1 replaced cluster 0.
  Known committed, and kept: none.
  Uncertain, and kept: none.
  Stranded, and not kept:
    entry 1  term 0  (voters: a b c)             was committed  on a b c
    entry 2  term 1  (a was elected)             was committed  on a b c
    entry 3  term 1  tea                         was committed  on a b c
    entry 4  term 1  (voters: a b c -> a b c d)  was committed  on a b c
    entry 5  term 1  (voters: a b c d)           was committed  on a b c
  Every server of cluster 0 has reported, so no other entry that it committed is lost.
