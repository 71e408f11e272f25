> servers a b c
> wait
  [9] a leads cluster 0 in term 1
  [13] a commits entry 2 in cluster 0
> isolate a b
> at a write tea
  a takes it as entry 3.
> wait
  [110] a commits entry 3 in cluster 0
> plan
  [300] plan 1 is drawn up
  Plan 1: replace cluster 0 with cluster 1, whose voters are c.
    survivor  term  entries  committed  voters
    c         1     2        2          a b c
  The best history is c's log.
  Known committed, and kept: entries 1 to 2.
  Uncertain, and kept: none.
  Stranded, and not kept: none.
  Not heard from: a b.
  May have been lost: anything from entry 3 on that only they hold.
  To go ahead: approve 1
> approve 1
> wait 200
  [306] c holds still for plan 1
  [308] plan 1 is applied
  [312] c joins cluster 1
  [337] c leads cluster 1 in term 3
  [342] c commits entry 4 in cluster 1
> heal
> wait
  [507] b is shut out
  [508] a is shut out
  [508] b hands in its log
  [511] a hands in its log
> at c write tea
  c takes it as entry 5.
> at c write tea (from cluster 0 entry 3 term 1)
  c takes it as entry 6.
> wait
  [602] c commits entries 5 to 6 in cluster 1
> at c stranded
  cluster 0  entry 3  term 1  tea  was committed  not restored
  Restored: 0. Waiting: 0. Not restored: 1.
> at c restore
  c takes cluster 0 entry 3 term 1 as entry 7.
  Restored: 0. Waiting: 1. Not restored: 0.
> wait
  [702] c commits entry 7 in cluster 1
> at c stranded
  cluster 0  entry 3  term 1  tea  was committed  restored as entry 7
  Restored: 1. Waiting: 0. Not restored: 0.
> log c
  entry 1  term 0  (voters: a b c)                      committed
  entry 2  term 1  (a was elected)                      committed
  entry 3  term 2  (voters: c)                          committed
  entry 4  term 3  (c was elected)                      committed
  entry 5  term 3  tea                                  committed
  entry 6  term 3  tea (from cluster 0 entry 3 term 1)  committed
  entry 7  term 3  tea (from cluster 0 entry 3 term 1)  committed
