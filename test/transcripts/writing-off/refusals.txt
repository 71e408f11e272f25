> servers a b c d e
> wait
  [8] a leads cluster 0 in term 1
  [14] a commits entry 2 in cluster 0
> crash a b c
> write off a
  Refused: no loss report is waiting for a.
> plan
  [200] plan 1 is drawn up
  Plan 1: replace cluster 0 with cluster 1, whose voters are d e.
    survivor  term  entries  committed  voters
    d         1     2        2          a b c d e
    e         1     2        2          a b c d e
  The best history is d's log.
  Known committed, and kept: entries 1 to 2.
  Uncertain, and kept: none.
  Stranded, and not kept: none.
  Not heard from: a b c.
  May have been lost: anything from entry 3 on that only they hold.
  To go ahead: approve 1
> write off a
  Refused: no loss report is waiting for a.
> approve 1
> wait
  [209] d holds still for plan 1
  [209] e holds still for plan 1
  [210] plan 1 is applied
  [211] e joins cluster 1
  [214] d joins cluster 1
  [256] d leads cluster 1 in term 3
  [259] d commits entry 4 in cluster 1
> restart c
> wait
  [302] c is shut out
  [305] c hands in its log
> write off a d c
  Refused: no loss report is waiting for d.
> write off c
  Refused: no loss report is waiting for c.
> crash coordinator
> write off d
  Refused: coordinator is down.
> write off a
  Refused: coordinator is down.
> restart coordinator
> report
  Loss report: cluster 1 replaced cluster 0.
  Known committed, and kept: entries 1 to 2.
  Uncertain, and kept: none.
  Stranded, and not kept: none.
  Not heard from: a b.
  May have been lost: anything from entry 3 on that only they hold.
> isolate coordinator
> write off b
> write off a b
  Refused: no loss report is waiting for b.
> report
  Loss report: cluster 1 replaced cluster 0.
  Known committed, and kept: entries 1 to 2.
  Uncertain, and kept: none.
  Stranded, and not kept: none.
  Not heard from: a.
  Written off: b.
  May have been lost: anything from entry 3 on that only they hold.
