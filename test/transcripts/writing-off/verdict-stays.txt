> servers a b c d e
> wait
  [8] a leads cluster 0 in term 1
  [14] a commits entry 2 in cluster 0
> at a write tea
  a takes it as entry 3.
> wait 5
> isolate a b c
> wait 9
  [108] a commits entry 3 in cluster 0
> crash a b c
> heal
> plan
  [214] plan 1 is drawn up
  Plan 1: replace cluster 0 with cluster 1, whose voters are d e.
    survivor  term  entries  committed  voters
    d         1     3        2          a b c d e
    e         1     3        2          a b c d e
  The best history is d's log.
  Known committed, and kept: entries 1 to 2.
  Uncertain, and kept:
    entry 3  term 1  tea  may have been committed  on d e
  Stranded, and not kept: none.
  Not heard from: a b c.
  May have been lost: anything from entry 3 on that only they hold.
  To go ahead: approve 1
> approve 1
> wait
  [217] d holds still for plan 1
  [217] e holds still for plan 1
  [221] plan 1 is applied
  [222] d joins cluster 1
  [223] e joins cluster 1
  [257] e leads cluster 1 in term 3
  [262] e commits entry 5 in cluster 1
> write off a b c
> report
  Loss report: cluster 1 replaced cluster 0.
  Known committed, and kept: entries 1 to 2.
  Uncertain, and kept:
    entry 3  term 1  tea  may have been committed  on d e
  Stranded, and not kept: none.
  Written off: a b c.
  May have been lost: anything from entry 3 on that only they hold.
  No server of cluster 0 is still awaited.
> restart a
> wait
  [316] a is shut out
  [318] a hands in its log
> report
  Loss report: cluster 1 replaced cluster 0.
  Known committed, and kept: entries 1 to 2.
  Uncertain, and kept:
    entry 3  term 1  tea  was committed  on d e a
  Stranded, and not kept: none.
  Written off: b c.
  May have been lost: anything from entry 3 on that only they hold.
  No server of cluster 0 is still awaited.
