> servers a b c
> wait
  [9] a leads cluster 0 in term 1
  [13] a commits entry 2 in cluster 0
> isolate a b
> at a write tea
  a takes it as entry 3.
> wait
  [110] a commits entry 3 in cluster 0
> crash a b
> plan
  [300] plan 1 is drawn up
  Plan 1: replace cluster 0 with cluster 1, whose voters are c.
    survivor  term  entries  committed  voters
    c         1     2        2          a b c
  The best history is c's log.
  Known committed, and kept: entries 1 to 2.
  Uncertain, and kept: none.
  Stranded, and not kept: none.
  Not heard from: a b.
  May have been lost: anything from entry 3 on that only they hold.
  To go ahead: approve 1
> approve 1
> wait
  [309] c holds still for plan 1
  [312] plan 1 is applied
  [313] c joins cluster 1
  [337] c leads cluster 1 in term 3
  [342] c commits entry 4 in cluster 1
> restart a b
> heal
> wait
  [408] b is shut out
  [409] a is shut out
  [409] b hands in its log
  [410] a hands in its log
> report
  Loss report: cluster 1 replaced cluster 0.
  Known committed, and kept: entries 1 to 2.
  Uncertain, and kept: none.
  Stranded, and not kept:
    entry 3  term 1  tea  was committed  on a b
  Every server of cluster 0 has reported, so no other entry that it committed is lost.
> at c restore
  c takes cluster 0 entry 3 term 1 as entry 5.
  Restored: 0. Waiting: 1. Not restored: 0.
> wait
  [502] c commits entry 5 in cluster 1
> at c stranded
  cluster 0  entry 3  term 1  tea  was committed  restored as entry 5
  Restored: 1. Waiting: 0. Not restored: 0.
