> servers a b c d e
> wait
  [8] a leads cluster 0 in term 1
  [14] a commits entry 2 in cluster 0
> at a write crate 1
  a takes it as entry 3.
> at a write crate 2
  a takes it as entry 4.
> wait 8000
  [107] a commits entries 3 to 4 in cluster 0
> crash a b c
> plan
  [8200] plan 1 is drawn up
  Plan 1: replace cluster 0 with cluster 1, whose voters are d e.
    survivor  term  entries  committed  voters
    d         1     4        4          a b c d e
    e         1     4        4          a b c d e
  The best history is d's log.
  Known committed, and kept: entries 1 to 4.
  Uncertain, and kept: none.
  Stranded, and not kept: none.
  Not heard from: a b c.
  May have been lost: anything from entry 5 on that only they hold.
  To go ahead: approve 1
> approve 1
> wait
  [8208] d holds still for plan 1
  [8209] e holds still for plan 1
  [8211] plan 1 is applied
  [8214] e joins cluster 1
  [8215] d joins cluster 1
  [8255] e leads cluster 1 in term 3
  [8260] e commits entry 6 in cluster 1
> crash d
> plan
  [8400] plan 2 is drawn up
  Plan 2: replace cluster 1 with cluster 2, whose voters are e.
    survivor  term  entries  committed  voters
    e         3     6        6          d e
  The best history is e's log.
  Known committed, and kept: entries 1 to 6.
  Uncertain, and kept: none.
  Stranded, and not kept: none.
  Not heard from: d.
  May have been lost: anything from entry 7 on that only they hold.
  To go ahead: approve 2
> approve 2
> wait
  [8408] e holds still for plan 2
  [8410] plan 2 is applied
  [8413] e joins cluster 2
  [8440] e leads cluster 2 in term 5
  [8445] e commits entry 8 in cluster 2
> at e restore cluster 0 entry 3 term 1
  Refused: cluster 0 entry 3 term 1 isn't stranded cargo.
> at e restore cluster 0 entry 4 term 1
  Refused: cluster 0 entry 4 term 1 isn't stranded cargo.
