> servers a b c d e
> wait
  [8] a leads cluster 0 in term 1
  [14] a commits entry 2 in cluster 0
> isolate a b c
> at a write tea
  a takes it as entry 3.
> wait
  [108] a commits entry 3 in cluster 0
> crash b c
> at a write rum
  a takes it as entry 4.
> at a write salt
  a takes it as entry 5.
> plan
  [300] plan 1 is drawn up
  Plan 1: replace cluster 0 with cluster 1, whose voters are d e.
    survivor  term  entries  committed  voters
    d         1     2        2          a b c d e
    e         1     2        2          a b c d e
  The best history is d's log.
  Known committed, and kept: entries 1 to 2.
  Uncertain, and kept: none.
  Stranded, and not kept: none.
  Not heard from: a b c.
  May have been lost: anything from entry 3 on that only they hold.
  To go ahead: approve 1
> approve 1
> wait 200
  [306] e holds still for plan 1
  [308] d holds still for plan 1
  [310] plan 1 is applied
  [312] d joins cluster 1
  [314] e joins cluster 1
  [350] d leads cluster 1 in term 3
  [355] d commits entry 4 in cluster 1
> heal
> wait
  [506] a is shut out
  [508] a hands in its log
> at d restore
  d takes cluster 0 entry 3 term 1 as entry 5.
  Restored: 0. Waiting: 1. Not restored: 2.
> at d restore cluster 0 entry 5 term 1
  d takes cluster 0 entry 5 term 1 as entry 6.
> at e restore cluster 0 entry 5 term 1
  Refused: d already has it as entry 6.
> at d restore cluster 0 entry 2 term 1
  Refused: cluster 0 entry 2 term 1 isn't stranded cargo.
> at d restore cluster 0 entry 4 term 2
  Refused: cluster 0 entry 4 term 2 isn't stranded cargo.
> wait
  [610] d commits entries 5 to 6 in cluster 1
> at d stranded
  cluster 0  entry 3  term 1  tea   was committed            restored as entry 5
  cluster 0  entry 4  term 1  rum   may have been committed  not restored
  cluster 0  entry 5  term 1  salt  may have been committed  restored as entry 6
  Restored: 2. Waiting: 0. Not restored: 1.
> restart b c
> wait
  [703] b is shut out
  [703] c is shut out
  [707] b hands in its log
  [707] c hands in its log
> at d restore
  Restored: 2. Waiting: 0. Not restored: 1.
> at d restore cluster 0 entry 4 term 1
  d takes cluster 0 entry 4 term 1 as entry 7.
> at d stranded
  cluster 0  entry 3  term 1  tea   was committed        restored as entry 5
  cluster 0  entry 4  term 1  rum   was never committed  waiting as entry 7
  cluster 0  entry 5  term 1  salt  was never committed  restored as entry 6
  Restored: 2. Waiting: 1. Not restored: 0.
