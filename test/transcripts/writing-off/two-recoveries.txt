> servers a b c d e
> wait
  [8] a leads cluster 0 in term 1
  [14] a commits entry 2 in cluster 0
> at a write tea
  a takes it as entry 3.
> wait
  [107] a commits entry 3 in cluster 0
> crash a b c
> plan
  [300] plan 1 is drawn up
  Plan 1: replace cluster 0 with cluster 1, whose voters are d e.
    survivor  term  entries  committed  voters
    d         1     3        3          a b c d e
    e         1     3        3          a b c d e
  The best history is d's log.
  Known committed, and kept: entries 1 to 3.
  Uncertain, and kept: none.
  Stranded, and not kept: none.
  Not heard from: a b c.
  May have been lost: anything from entry 4 on that only they hold.
  To go ahead: approve 1
> approve 1
> wait
  [309] d holds still for plan 1
  [309] e holds still for plan 1
  [310] plan 1 is applied
  [312] d joins cluster 1
  [313] e joins cluster 1
  [345] e leads cluster 1 in term 3
  [349] e commits entry 5 in cluster 1
> crash d
> plan
  [500] plan 2 is drawn up
  Plan 2: replace cluster 1 with cluster 2, whose voters are e.
    survivor  term  entries  committed  voters
    e         3     5        5          d e
  The best history is e's log.
  Known committed, and kept: entries 1 to 5.
  Uncertain, and kept: none.
  Stranded, and not kept: none.
  Not heard from: d.
  May have been lost: anything from entry 6 on that only they hold.
  To go ahead: approve 2
> approve 2
> wait
  [506] e holds still for plan 2
  [510] plan 2 is applied
  [511] e joins cluster 2
  [536] e leads cluster 2 in term 5
  [541] e commits entry 7 in cluster 2
> write off d a
> report
  Loss report: cluster 1 replaced cluster 0.
  Known committed, and kept: entries 1 to 3.
  Uncertain, and kept: none.
  Stranded, and not kept: none.
  Not heard from: b c.
  Written off: a.
  May have been lost: anything from entry 4 on that only they hold.
  Loss report: cluster 2 replaced cluster 1.
  Known committed, and kept: entries 1 to 5.
  Uncertain, and kept: none.
  Stranded, and not kept: none.
  Written off: d.
  May have been lost: anything from entry 6 on that only they hold.
  No server of cluster 1 is still awaited.
