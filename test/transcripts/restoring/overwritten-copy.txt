> servers a b c d e f g
> wait
  [10] a leads cluster 0 in term 1
  [15] a commits entry 2 in cluster 0
> isolate a b c d
> at a write tea
  a takes it as entry 3.
> wait
  [112] a commits entry 3 in cluster 0
> plan
  [300] plan 1 is drawn up
  Plan 1: replace cluster 0 with cluster 1, whose voters are e f g.
    survivor  term  entries  committed  voters
    e         1     2        2          a b c d e f g
    f         1     2        2          a b c d e f g
    g         1     2        2          a b c d e f g
  The best history is e's log.
  Known committed, and kept: entries 1 to 2.
  Uncertain, and kept: none.
  Stranded, and not kept: none.
  Not heard from: a b c d.
  May have been lost: anything from entry 3 on that only they hold.
  To go ahead: approve 1
> approve 1
> wait 200
  [307] e holds still for plan 1
  [308] f holds still for plan 1
  [308] g holds still for plan 1
  [310] plan 1 is applied
  [311] f joins cluster 1
  [312] e joins cluster 1
  [314] g joins cluster 1
  [347] e leads cluster 1 in term 3
  [352] e commits entry 4 in cluster 1
> heal
> wait
  [506] a is shut out
  [506] b is shut out
  [508] a hands in its log
  [509] c is shut out
  [509] d is shut out
  [509] b hands in its log
  [512] d hands in its log
  [513] c hands in its log
> isolate e
> at e restore
  e takes cluster 0 entry 3 term 1 as entry 5.
  Restored: 0. Waiting: 1. Not restored: 0.
> wait 200
  [664] f leads cluster 1 in term 5
  [669] f commits entry 5 in cluster 1
> at f stranded
  cluster 0  entry 3  term 1  tea  was committed  not restored
  Restored: 0. Waiting: 0. Not restored: 1.
> heal
> wait
> at e stranded
  cluster 0  entry 3  term 1  tea  was committed  not restored
  Restored: 0. Waiting: 0. Not restored: 1.
> at e restore
  f takes cluster 0 entry 3 term 1 as entry 6.
  Restored: 0. Waiting: 1. Not restored: 0.
> wait
  [910] f commits entry 6 in cluster 1
> at g restore
  Restored: 1. Waiting: 0. Not restored: 0.
> log e
  entry 1  term 0  (voters: a b c d e f g)              committed
  entry 2  term 1  (a was elected)                      committed
  entry 3  term 2  (voters: e f g)                      committed
  entry 4  term 3  (e was elected)                      committed
  entry 5  term 5  (f was elected)                      committed
  entry 6  term 5  tea (from cluster 0 entry 3 term 1)  committed
