# The leader survives the flood, and takes an entry that it can't commit.
> servers a b c d e
> wait
  [8] a leads cluster 0 in term 1
  [14] a commits entry 2 in cluster 0
> at a write 40 bales of cotton
  a takes it as entry 3.
> wait
  [107] a commits entry 3 in cluster 0
> crash c d e
> at a write 12 barrels of molasses
  a takes it as entry 4.
> wait
> plan
  [400] plan 1 is drawn up
  Plan 1: replace cluster 0 with cluster 1, whose voters are a b.
    survivor  term  entries  committed  voters
    a         1     4        3          a b c d e
    b         1     4        3          a b c d e
  The best history is a's log.
  Known committed, and kept: entries 1 to 3.
  Uncertain, and kept:
    entry 4  term 1  12 barrels of molasses  may have been committed  on a b
  Stranded, and not kept: none.
  Not heard from: c d e.
  May have been lost: anything from entry 4 on that only they hold.
  To go ahead: approve 1

# It takes one more before the plan is approved, so the plan is refused.
> at a write 9 crates of nails
  a takes it as entry 5.
> approve 1
> wait
  [407] plan 1 is refused: a has changed since it was drawn up
> plan
  [600] plan 2 is drawn up
  Plan 2: replace cluster 0 with cluster 2, whose voters are a b.
    survivor  term  entries  committed  voters
    a         1     5        3          a b c d e
    b         1     5        3          a b c d e
  The best history is a's log.
  Known committed, and kept: entries 1 to 3.
  Uncertain, and kept:
    entry 4  term 1  12 barrels of molasses  may have been committed  on a b
    entry 5  term 1  9 crates of nails       may have been committed  on a b
  Stranded, and not kept: none.
  Not heard from: c d e.
  May have been lost: anything from entry 4 on that only they hold.
  To go ahead: approve 2

# This time b is down when the plan is approved, and then the coordinator crashes, along with a.
> crash b
> approve 2
> wait
  [607] a holds still for plan 2
> crash coordinator a
> restart a b
> wait
  [702] b holds still for plan 2
> status
  server  state            cluster  term  entries  committed  voters
  a       held for plan 2  0        1     5        3          a b c d e
  b       held for plan 2  0        1     5        3          a b c d e
  c       down             0        1     3        3          a b c d e
  d       down             0        1     3        3          a b c d e
  e       down             0        1     3        3          a b c d e
  The coordinator is down.

# The coordinator picks up where it left off. b crashes just as the plan is applied.
> restart coordinator
> wait until decided
  [804] plan 2 is applied
> crash b
> wait
  [806] a joins cluster 2
> status
  server  state          cluster  term  entries  committed  voters
  a       seeking votes  2        2     6        6          a b
  b       down           0        1     5        3          a b c d e
  c       down           0        1     3        3          a b c d e
  d       down           0        1     3        3          a b c d e
  e       down           0        1     3        3          a b c d e

# b asks what became of the plan, and joins.
> restart b
> wait
  [907] b joins cluster 2
  [948] a leads cluster 2 in term 3
  [953] a commits entry 7 in cluster 2
> at b write 2 mules
  a takes it as entry 8.
> wait
  [1010] a commits entry 8 in cluster 2
> log b
  entry 1  term 0  (voters: a b c d e)     committed
  entry 2  term 1  (a was elected)         committed
  entry 3  term 1  40 bales of cotton      committed
  entry 4  term 1  12 barrels of molasses  committed
  entry 5  term 1  9 crates of nails       committed
  entry 6  term 2  (voters: a b)           committed
  entry 7  term 3  (a was elected)         committed
  entry 8  term 3  2 mules                 committed
> report
  Loss report: cluster 2 replaced cluster 0.
  Known committed, and kept: entries 1 to 3.
  Uncertain, and kept:
    entry 4  term 1  12 barrels of molasses  may have been committed  on a b
    entry 5  term 1  9 crates of nails       may have been committed  on a b
  Stranded, and not kept: none.
  Not heard from: c d e.
  May have been lost: anything from entry 4 on that only they hold.
