> servers a b c d e
> wait
  [8] a leads cluster 0 in term 1
  [14] a commits entry 2 in cluster 0
> report
  No plan has been applied.
> cancel
  Refused: no plan is open.
> crash a b c
> plan
  [200] plan 1 is drawn up
  Plan 1: replace cluster 0 with cluster 1, whose voters are d e.
    survivor  term  entries  committed  voters
    d         1     2        2          a b c d e
    e         1     2        2          a b c d e
  The best history is d's log.
  Known committed, and kept: entries 1 to 2.
  Uncertain, and kept: none.
  Stranded, and not kept: none.
  Not heard from: a b c.
  May have been lost: anything from entry 3 on that only they hold.
  To go ahead: approve 1
> approve 2
  Refused: plan 2 isn't waiting for approval.
> status
  server  state          cluster  term  entries  committed  voters
  a       down           0        1     2        2          a b c d e
  b       down           0        1     2        2          a b c d e
  c       down           0        1     2        2          a b c d e
  d       seeking votes  0        1     2        2          a b c d e
  e       seeking votes  0        1     2        2          a b c d e
  Plan 1 is waiting for approval.
> isolate e
> approve 1
> wait until decided
  [209] d holds still for plan 1
  Plan 1 is approved, and is waiting for e.
> crash coordinator
> status
  server  state            cluster  term  entries  committed  voters
  a       down             0        1     2        2          a b c d e
  b       down             0        1     2        2          a b c d e
  c       down             0        1     2        2          a b c d e
  d       held for plan 1  0        1     2        2          a b c d e
  e       seeking votes    0        1     2        2          a b c d e
  The coordinator is down.
> cancel
  Refused: coordinator is down.
> restart coordinator
> cancel
  [700] plan 1 is canceled
> wait
  [705] d is released
> approve 1
  Refused: plan 1 isn't waiting for approval.
> status
  server  state          cluster  term  entries  committed  voters
  a       down           0        1     2        2          a b c d e
  b       down           0        1     2        2          a b c d e
  c       down           0        1     2        2          a b c d e
  d       seeking votes  0        1     2        2          a b c d e
  e       seeking votes  0        1     2        2          a b c d e
