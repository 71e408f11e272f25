> servers a b c
> wait
  [9] a leads cluster 0 in term 1
  [13] a commits entry 2 in cluster 0
> plan
  [200] there's no plan: the cluster isn't broken, since the survivors can elect a
> at a voters a b c f
  a starts the change.
> at a voters a
  Refused: a membership change is still under way.
> log f
  The log is empty.
> wait
  [208] a commits entry 3 in cluster 0
  [213] a commits entry 4 in cluster 0
> crash b c
> plan
  [400] plan 1 is drawn up
  Plan 1: replace cluster 0 with cluster 1, whose voters are a f.
    survivor  term  entries  committed  voters
    a         1     4        4          a b c f
    f         1     4        4          a b c f
  The best history is a's log.
  Known committed, and kept: entries 1 to 4.
  Uncertain, and kept: none.
  Stranded, and not kept: none.
  Not heard from: b c.
  May have been lost: anything from entry 5 on that only they hold.
  To go ahead: approve 1
> approve 1
> wait 200
  [406] a holds still for plan 1
  [408] f holds still for plan 1
  [410] plan 1 is applied
  [411] f joins cluster 1
  [412] a joins cluster 1
  [446] f leads cluster 1 in term 3
  [449] f commits entry 6 in cluster 1
> restart b
> wait
  [603] b is shut out
  [604] b hands in its log
> at a voters a f b
  Refused: b belongs to another cluster, and can never vote in a's.
> status
  server  state     cluster  term  entries  committed  voters
  a       follower  1        3     6        6          a f
  b       shut out  0        1     4        4          a b c f
  c       down      0        1     4        4          a b c f
  f       leader    1        3     6        6          a f
