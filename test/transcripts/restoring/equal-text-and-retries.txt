> servers a b c d e
> wait
  [8] a leads cluster 0 in term 1
  [14] a commits entry 2 in cluster 0
> at a stranded
  Restored: 0. Waiting: 0. Not restored: 0.
> isolate a b c
> at a write tea
  a takes it as entry 3.
> at a write 2 mules
  a takes it as entry 4.
> at a write tea
  a takes it as entry 5.
> wait
  [108] a commits entries 3 to 5 in cluster 0
> plan
  [300] plan 1 is drawn up
  Plan 1: replace cluster 0 with cluster 1, whose voters are d e.
    survivor  term  entries  committed  voters
    d         1     2        2          a b c d e
    e         1     2        2          a b c d e
  The best history is d's log.
  Known committed, and kept: entries 1 to 2.
  Uncertain, and kept: none.
  Stranded, and not kept: none.
  Not heard from: a b c.
  May have been lost: anything from entry 3 on that only they hold.
  To go ahead: approve 1
> approve 1
> wait 200
  [306] d holds still for plan 1
  [307] e holds still for plan 1
  [310] plan 1 is applied
  [312] e joins cluster 1
  [313] d joins cluster 1
  [349] d leads cluster 1 in term 3
  [355] d commits entry 4 in cluster 1
> at d restore
  Restored: 0. Waiting: 0. Not restored: 0.
> heal
> wait
  [506] a is shut out
  [506] c is shut out
  [507] c hands in its log
  [508] a hands in its log
  [509] b is shut out
  [513] b hands in its log
> at d stranded
  cluster 0  entry 3  term 1  tea      was committed  not restored
  cluster 0  entry 4  term 1  2 mules  was committed  not restored
  cluster 0  entry 5  term 1  tea      was committed  not restored
  Restored: 0. Waiting: 0. Not restored: 3.
> at d restore
  d takes cluster 0 entry 3 term 1 as entry 5.
  d takes cluster 0 entry 4 term 1 as entry 6.
  d takes cluster 0 entry 5 term 1 as entry 7.
  Restored: 0. Waiting: 3. Not restored: 0.
> at e restore
  Restored: 0. Waiting: 3. Not restored: 0.
> at e stranded
  cluster 0  entry 3  term 1  tea      was committed  waiting as entry 5
  cluster 0  entry 4  term 1  2 mules  was committed  waiting as entry 6
  cluster 0  entry 5  term 1  tea      was committed  waiting as entry 7
  Restored: 0. Waiting: 3. Not restored: 0.
> wait
  [609] d commits entries 5 to 7 in cluster 1
> at d stranded
  cluster 0  entry 3  term 1  tea      was committed  restored as entry 5
  cluster 0  entry 4  term 1  2 mules  was committed  restored as entry 6
  cluster 0  entry 5  term 1  tea      was committed  restored as entry 7
  Restored: 3. Waiting: 0. Not restored: 0.
> at d restore
  Restored: 3. Waiting: 0. Not restored: 0.
> log e
  entry 1  term 0  (voters: a b c d e)                      committed
  entry 2  term 1  (a was elected)                          committed
  entry 3  term 2  (voters: d e)                            committed
  entry 4  term 3  (d was elected)                          committed
  entry 5  term 3  tea (from cluster 0 entry 3 term 1)      committed
  entry 6  term 3  2 mules (from cluster 0 entry 4 term 1)  committed
  entry 7  term 3  tea (from cluster 0 entry 5 term 1)      committed
> report
  Loss report: cluster 1 replaced cluster 0.
  Known committed, and kept: entries 1 to 2.
  Uncertain, and kept: none.
  Stranded, and not kept:
    entry 3  term 1  tea      was committed  on a b c
    entry 4  term 1  2 mules  was committed  on a b c
    entry 5  term 1  tea      was committed  on a b c
  Every server of cluster 0 has reported, so no other entry that it committed is lost.
