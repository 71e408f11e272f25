> servers a b c d e
> wait
  [8] a leads cluster 0 in term 1
  [14] a commits entry 2 in cluster 0
> isolate e
> at a write tea
  a takes it as entry 3.
> wait
  [108] a commits entry 3 in cluster 0
> crash a b c
> heal
> plan
  [300] plan 1 is drawn up
  Plan 1: replace cluster 0 with cluster 1, whose voters are d e.
    survivor  term  entries  committed  voters
    d         1     3        3          a b c d e
    e         1     2        2          a b c d e
  The best history is d's log.
  Known committed, and kept: entries 1 to 3.
  Uncertain, and kept: none.
  Stranded, and not kept: none.
  Not heard from: a b c.
  May have been lost: anything from entry 4 on that only they hold.
  To go ahead: approve 1
> crash d
> plan
  [300] plan 1 is canceled
  [400] plan 2 is drawn up
  Plan 2: replace cluster 0 with cluster 2, whose voters are e.
    survivor  term  entries  committed  voters
    e         1     2        2          a b c d e
  The best history is e's log.
  Known committed, and kept: entries 1 to 2.
  Uncertain, and kept: none.
  Stranded, and not kept:
    entry 3  term 1  tea  was committed  on d (as of plan 1)
  Not heard from: a b c d.
  May have been lost: anything from entry 3 on that only they hold.
  To go ahead: approve 2
> approve 2
> wait 200
  [407] e holds still for plan 2
  [408] plan 2 is applied
  [411] e joins cluster 2
  [450] e leads cluster 2 in term 3
  [455] e commits entry 4 in cluster 2
> report
  Loss report: cluster 2 replaced cluster 0.
  Known committed, and kept: entries 1 to 2.
  Uncertain, and kept: none.
  Stranded, and not kept:
    entry 3  term 1  tea  was committed  on d (as of plan 1)
  Not heard from: a b c d.
  May have been lost: anything from entry 3 on that only they hold.
> at e restore
  e takes cluster 0 entry 3 term 1 as entry 5.
  Restored: 0. Waiting: 1. Not restored: 0.
> wait
  [605] e commits entry 5 in cluster 2
> restart a b c d
> wait 200
  [701] a is shut out
  [702] b is shut out
  [704] c is shut out
  [704] d is shut out
  [704] a hands in its log
  [705] d hands in its log
  [706] b hands in its log
  [706] c hands in its log
> at e restore
  Restored: 1. Waiting: 0. Not restored: 0.
> at e stranded
  cluster 0  entry 3  term 1  tea  was committed  restored as entry 5
  Restored: 1. Waiting: 0. Not restored: 0.
