> servers a b c d e f g
> wait
  [10] a leads cluster 0 in term 1
  [15] a commits entry 2 in cluster 0
> isolate g
> at a write tea
  a takes it as entry 3.
> wait
  [110] a commits entry 3 in cluster 0
> isolate f g
> at a write 2 mules
  a takes it as entry 4.
> wait
  [209] a commits entry 4 in cluster 0
> crash a b c e
> heal
> plan
  [400] plan 1 is drawn up
  Plan 1: replace cluster 0 with cluster 1, whose voters are d f g.
    survivor  term  entries  committed  voters
    d         1     4        4          a b c d e f g
    f         1     3        3          a b c d e f g
    g         1     2        2          a b c d e f g
  The best history is d's log.
  Known committed, and kept: entries 1 to 4.
  Uncertain, and kept: none.
  Stranded, and not kept: none.
  Not heard from: a b c e.
  May have been lost: anything from entry 5 on that only they hold.
  To go ahead: approve 1
> crash d
> plan
  [400] plan 1 is canceled
  [500] plan 2 is drawn up
  Plan 2: replace cluster 0 with cluster 2, whose voters are f g.
    survivor  term  entries  committed  voters
    f         1     3        3          a b c d e f g
    g         1     2        2          a b c d e f g
  The best history is f's log.
  Known committed, and kept: entries 1 to 3.
  Uncertain, and kept: none.
  Stranded, and not kept:
    entry 4  term 1  2 mules  was committed  on d (as of plan 1)
  Not heard from: a b c d e.
  May have been lost: anything from entry 4 on that only they hold.
  To go ahead: approve 2
> crash f g
> plan
  [500] plan 2 is canceled
  [600] there's no plan: no server of the current cluster answered
> restart g
> plan
  [700] plan 3 is drawn up
  Plan 3: replace cluster 0 with cluster 3, whose voters are g.
    survivor  term  entries  committed  voters
    g         1     2        2          a b c d e f g
  The best history is g's log.
  Known committed, and kept: entries 1 to 2.
  Uncertain, and kept: none.
  Stranded, and not kept:
    entry 3  term 1  tea      was committed  on d (as of plan 1) f (as of plan 2)
    entry 4  term 1  2 mules  was committed  on d (as of plan 1)
  Not heard from: a b c d e f.
  May have been lost: anything from entry 3 on that only they hold.
  To go ahead: approve 3
> approve 3
> wait
  [709] g holds still for plan 3
  [711] plan 3 is applied
  [714] g joins cluster 3
  [745] g leads cluster 3 in term 3
  [750] g commits entry 4 in cluster 3
> restart e
> wait
  [804] e is shut out
  [806] e hands in its log
> report
  Loss report: cluster 3 replaced cluster 0.
  Known committed, and kept: entries 1 to 2.
  Uncertain, and kept: none.
  Stranded, and not kept:
    entry 3  term 1  tea      was committed  on d (as of plan 1) e f (as of plan 2)
    entry 4  term 1  2 mules  was committed  on d (as of plan 1) e
  Not heard from: a b c d f.
  May have been lost: anything from entry 3 on that only they hold.
