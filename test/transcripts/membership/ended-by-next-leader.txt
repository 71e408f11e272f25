> servers a b c d e
> wait
  [8] a leads cluster 0 in term 1
  [14] a commits entry 2 in cluster 0
> at a voters b c d
  a starts the change.
> wait 9
  [108] a commits entry 3 in cluster 0
> isolate a
> wait 200
  [144] c leads cluster 0 in term 2
  [147] c commits entries 3 to 4 in cluster 0
  [150] c commits entry 5 in cluster 0
> crash b c d e
> restart b
> heal
> plan
  [409] plan 1 is drawn up
  Plan 1: replace cluster 0 with cluster 1, whose voters are a b.
    survivor  term  entries  committed  voters
    a         2     4        3          b c d
    b         2     5        5          b c d
  a had been removed, and the plan makes it a voter again.
  The best history is b's log.
  Known committed, and kept: entries 1 to 5.
  Uncertain, and kept: none.
  Stranded, and not kept:
    entry 4  term 1  (voters: b c d)  was never committed  on a
  Not heard from: c d e.
  May have been lost: anything from entry 6 on that only they hold.
  To go ahead: approve 1
