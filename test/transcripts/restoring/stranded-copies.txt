> servers a b c d e f g
> wait
  [10] a leads cluster 0 in term 1
  [15] a commits entry 2 in cluster 0
> isolate a b c d
> at a write tea
  a takes it as entry 3.
> at a write rum
  a takes it as entry 4.
> wait
  [112] a commits entries 3 to 4 in cluster 0
> crash b c d
> at a write salt
  a takes it as entry 5.
> plan
  [300] plan 1 is drawn up
  Plan 1: replace cluster 0 with cluster 1, whose voters are e f g.
    survivor  term  entries  committed  voters
    e         1     2        2          a b c d e f g
    f         1     2        2          a b c d e f g
    g         1     2        2          a b c d e f g
  The best history is e's log.
  Known committed, and kept: entries 1 to 2.
  Uncertain, and kept: none.
  Stranded, and not kept: none.
  Not heard from: a b c d.
  May have been lost: anything from entry 3 on that only they hold.
  To go ahead: approve 1
> approve 1
> wait 200
  [306] e holds still for plan 1
  [307] f holds still for plan 1
  [309] g holds still for plan 1
  [311] plan 1 is applied
  [314] f joins cluster 1
  [314] g joins cluster 1
  [315] e joins cluster 1
  [349] f leads cluster 1 in term 3
  [351] f commits entry 4 in cluster 1
> heal
> wait
  [507] a is shut out
  [508] a hands in its log
> at e restore cluster 0 entry 3 term 1
  f takes cluster 0 entry 3 term 1 as entry 5.
> wait
  [607] f commits entry 5 in cluster 1
> isolate e f
> at e write nails
  f takes it as entry 6.
> at e restore
  f takes cluster 0 entry 4 term 1 as entry 7.
  Restored: 1. Waiting: 1. Not restored: 1.
> at e restore cluster 0 entry 5 term 1
  f takes cluster 0 entry 5 term 1 as entry 8.
> wait
  [708] f commits entries 6 to 8 in cluster 1
> plan
  [900] plan 2 is drawn up
  Plan 2: replace cluster 1 with cluster 2, whose voters are g.
    survivor  term  entries  committed  voters
    g         3     5        5          e f g
  The best history is g's log.
  Known committed, and kept: entries 1 to 5.
  Uncertain, and kept: none.
  Stranded, and not kept: none.
  Not heard from: e f.
  May have been lost: anything from entry 6 on that only they hold.
  To go ahead: approve 2
> approve 2
> wait 200
  [907] g holds still for plan 2
  [911] plan 2 is applied
  [912] g joins cluster 2
  [952] g leads cluster 2 in term 5
  [957] g commits entry 7 in cluster 2
> heal
> wait
  [1107] e is shut out
  [1108] f is shut out
  [1108] e hands in its log
  [1109] f hands in its log
> report
  Loss report: cluster 1 replaced cluster 0.
  Known committed, and kept: entries 1 to 2.
  Uncertain, and kept: none.
  Stranded, and not kept:
    entry 3  term 1  tea   was committed            on a
    entry 4  term 1  rum   was committed            on a
    entry 5  term 1  salt  may have been committed  on a
  Not heard from: b c d.
  May have been lost: anything from entry 3 on that only they hold.
  Loss report: cluster 2 replaced cluster 1.
  Known committed, and kept: entries 1 to 5.
  Uncertain, and kept: none.
  Stranded, and not kept:
    entry 6  term 3  nails                                 was committed  on e f
    entry 7  term 3  rum (from cluster 0 entry 4 term 1)   was committed  on e f
    entry 8  term 3  salt (from cluster 0 entry 5 term 1)  was committed  on e f
  Every server of cluster 1 has reported, so no other entry that it committed is lost.
> at g stranded
  cluster 0  entry 3  term 1  tea    was committed  restored as entry 5
  cluster 0  entry 4  term 1  rum    was committed  not restored
  cluster 0  entry 5  term 1  salt   was committed  not restored
  cluster 1  entry 6  term 3  nails  was committed  not restored
  Restored: 1. Waiting: 0. Not restored: 3.
> at g restore cluster 1 entry 7 term 3
  g takes cluster 0 entry 4 term 1 as entry 8.
> at g restore cluster 0 entry 4 term 1
  Refused: g already has it as entry 8.
> at g restore
  g takes cluster 0 entry 5 term 1 as entry 9.
  g takes cluster 1 entry 6 term 3 as entry 10.
  Restored: 1. Waiting: 3. Not restored: 0.
> wait
  [1202] g commits entries 8 to 10 in cluster 2
> log g
  entry 1   term 0  (voters: a b c d e f g)                committed
  entry 2   term 1  (a was elected)                        committed
  entry 3   term 2  (voters: e f g)                        committed
  entry 4   term 3  (f was elected)                        committed
  entry 5   term 3  tea (from cluster 0 entry 3 term 1)    committed
  entry 6   term 4  (voters: g)                            committed
  entry 7   term 5  (g was elected)                        committed
  entry 8   term 5  rum (from cluster 0 entry 4 term 1)    committed
  entry 9   term 5  salt (from cluster 0 entry 5 term 1)   committed
  entry 10  term 5  nails (from cluster 1 entry 6 term 3)  committed
