> servers a b c d e f g
> wait
  [10] a leads cluster 0 in term 1
  [15] a commits entry 2 in cluster 0
> crash b c d e f g
> at a write crate 1
  a takes it as entry 3.
> at a write crate 2
  a takes it as entry 4.
> plan
  [200] plan 1 is drawn up
  Plan 1: replace cluster 0 with cluster 1, whose voters are a.
    survivor  term  entries  committed  voters
    a         1     4        2          a b c d e f g
  The best history is a's log.
  Known committed, and kept: entries 1 to 2.
  Uncertain, and kept:
    entry 3  term 1  crate 1  may have been committed  on a
    entry 4  term 1  crate 2  may have been committed  on a
  Stranded, and not kept: none.
  Not heard from: b c d e f g.
  May have been lost: anything from entry 3 on that only they hold.
  To go ahead: approve 1
> crash a
> wait
> restart f g
> plan
  [300] plan 1 is canceled
  [400] plan 2 is drawn up
  Plan 2: replace cluster 0 with cluster 2, whose voters are f g.
    survivor  term  entries  committed  voters
    f         1     2        2          a b c d e f g
    g         1     2        2          a b c d e f g
  The best history is f's log.
  Known committed, and kept: entries 1 to 2.
  Uncertain, and kept: none.
  Stranded, and not kept:
    entry 3  term 1  crate 1  may have been committed  on a (as of plan 1)
    entry 4  term 1  crate 2  may have been committed  on a (as of plan 1)
  Not heard from: a b c d e.
  May have been lost: anything from entry 3 on that only they hold.
  To go ahead: approve 2
> approve 2
> wait 200
  [406] g holds still for plan 2
  [407] f holds still for plan 2
  [410] plan 2 is applied
  [411] g joins cluster 2
  [413] f joins cluster 2
  [448] g leads cluster 2 in term 3
  [453] g commits entry 4 in cluster 2
> isolate a b c d e
> crash f
> at g restore cluster 0 entry 3 term 1
  g takes cluster 0 entry 3 term 1 as entry 5.
> at g restore cluster 0 entry 4 term 1
  g takes cluster 0 entry 4 term 1 as entry 6.
> restart b c d e
> wait
  [638] b leads cluster 0 in term 2
  [644] b commits entry 3 in cluster 0
> restart a
> wait
> heal
> wait
  [807] b is shut out
  [807] c is shut out
  [807] d is shut out
  [807] e is shut out
  [809] a is shut out
  [809] d hands in its log
  [810] b hands in its log
  [810] c hands in its log
  [811] e hands in its log
  [812] a hands in its log
> crash g
> wait
> restart f
> plan
  [1100] plan 3 is drawn up
  Plan 3: replace cluster 2 with cluster 3, whose voters are f.
    survivor  term  entries  committed  voters
    f         3     4        4          f g
  The best history is f's log.
  Known committed, and kept: entries 1 to 4.
  Uncertain, and kept: none.
  Stranded, and not kept: none.
  Not heard from: g.
  May have been lost: anything from entry 5 on that only they hold.
  To go ahead: approve 3
> approve 3
> wait
  [1107] f holds still for plan 3
  [1111] plan 3 is applied
  [1112] f joins cluster 3
  [1139] f leads cluster 3 in term 5
  [1144] f commits entry 6 in cluster 3
> restart g
> wait
  [1202] g is shut out
  [1203] g hands in its log
> at f stranded
  cluster 0  entry 3  term 1  crate 1  was never committed  not restored
  cluster 0  entry 4  term 1  crate 2  was never committed  not restored
  Restored: 0. Waiting: 0. Not restored: 2.
> at f restore cluster 0 entry 3 term 1
  f takes cluster 0 entry 3 term 1 as entry 7.
> at f restore cluster 0 entry 4 term 1
  f takes cluster 0 entry 4 term 1 as entry 8.
