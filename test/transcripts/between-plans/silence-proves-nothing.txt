> servers a b c d e
> wait
  [8] a leads cluster 0 in term 1
  [14] a commits entry 2 in cluster 0
> crash c d e
> isolate a
> at a write salt
  a takes it as entry 3.
> crash a
> restart a
> heal
> plan
  [200] plan 1 is drawn up
  Plan 1: replace cluster 0 with cluster 1, whose voters are a b.
    survivor  term  entries  committed  voters
    a         1     3        2          a b c d e
    b         1     2        2          a b c d e
  The best history is a's log.
  Known committed, and kept: entries 1 to 2.
  Uncertain, and kept:
    entry 3  term 1  salt  may have been committed  on a
  Stranded, and not kept: none.
  Not heard from: c d e.
  May have been lost: anything from entry 3 on that only they hold.
  To go ahead: approve 1
> crash a
> plan
  [200] plan 1 is canceled
  [300] plan 2 is drawn up
  Plan 2: replace cluster 0 with cluster 2, whose voters are b.
    survivor  term  entries  committed  voters
    b         1     2        2          a b c d e
  The best history is b's log.
  Known committed, and kept: entries 1 to 2.
  Uncertain, and kept: none.
  Stranded, and not kept:
    entry 3  term 1  salt  may have been committed  on a (as of plan 1)
  Not heard from: a c d e.
  May have been lost: anything from entry 3 on that only they hold.
  To go ahead: approve 2
> approve 2
> wait
  [308] b holds still for plan 2
  [312] plan 2 is applied
  [314] b joins cluster 2
  [340] b leads cluster 2 in term 3
  [345] b commits entry 4 in cluster 2
> restart c d e
> wait
  [401] d is shut out
  [401] e is shut out
  [402] c is shut out
  [404] e hands in its log
  [404] c hands in its log
  [405] d hands in its log
> report
  Loss report: cluster 2 replaced cluster 0.
  Known committed, and kept: entries 1 to 2.
  Uncertain, and kept: none.
  Stranded, and not kept:
    entry 3  term 1  salt  may have been committed  on a (as of plan 1)
  Not heard from: a.
  May have been lost: anything from entry 3 on that only they hold.
> restart a
> wait
  [502] a is shut out
  [504] a hands in its log
> report
  Loss report: cluster 2 replaced cluster 0.
  Known committed, and kept: entries 1 to 2.
  Uncertain, and kept: none.
  Stranded, and not kept:
    entry 3  term 1  salt  was never committed  on a
  Every server of cluster 0 has reported, so no other entry that it committed is lost.
