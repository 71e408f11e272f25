# The leader and b are cut off, and then the leader starts to replace e with f.
> servers a b c d e
> wait
  [8] a leads cluster 0 in term 1
  [14] a commits entry 2 in cluster 0
> at a write 40 bales of cotton
  a takes it as entry 3.
> wait
  [107] a commits entry 3 in cluster 0
> isolate c d e
> at a voters a b c d f
  a starts the change.
> at a write 12 barrels of molasses
  a takes it as entry 5.
> wait
  [238] d leads cluster 0 in term 2
  [246] d commits entry 4 in cluster 0

# The other three elect a leader of their own, which commits something else.
> at c write 9 crates of nails
  d takes it as entry 5.
> wait
  [308] d commits entry 5 in cluster 0

# The flood takes a, d and e. The survivors' logs disagree.
> crash a d e
> heal
> wait
> plan
  [600] plan 1 is drawn up
  Plan 1: replace cluster 0 with cluster 1, whose voters are b c f.
    survivor  term  entries  committed  voters
    b         2     5        3          a b c d e -> a b c d f
    c         2     5        5          a b c d e
    f         2     5        3          a b c d e -> a b c d f
  b has a half-finished membership change, which the plan drops: from a b c d e to a b c d f.
  f has a half-finished membership change, which the plan drops: from a b c d e to a b c d f.
  The best history is c's log.
  Known committed, and kept: entries 1 to 5.
  Uncertain, and kept: none.
  Stranded, and not kept:
    entry 4  term 1  (voters: a b c d e -> a b c d f)  was never committed  on b f
    entry 5  term 1  12 barrels of molasses            was never committed  on b f
  Not heard from: a d e.
  May have been lost: anything from entry 6 on that only they hold.
  To go ahead: approve 1
> approve 1
> wait
  [607] b holds still for plan 1
  [607] c holds still for plan 1
  [609] f holds still for plan 1
  [610] plan 1 is applied
  [611] c joins cluster 1
  [613] f joins cluster 1
  [614] b joins cluster 1
  [646] c leads cluster 1 in term 4
  [648] c commits entry 7 in cluster 1

# A blank server can join the new cluster, but a comes back too late.
> at b voters b c f g
  c starts the change.
> restart a
> wait
  [701] a is shut out
  [703] a hands in its log
  [712] c commits entry 8 in cluster 1
  [717] c commits entry 9 in cluster 1
> status
  server  state     cluster  term  entries  committed  voters
  a       shut out  0        1     5        3          a b c d e -> a b c d f
  b       follower  1        4     9        9          b c f g
  c       leader    1        4     9        9          b c f g
  d       down      0        2     5        5          a b c d e
  e       down      0        2     5        5          a b c d e
  f       follower  1        4     9        9          b c f g
  g       follower  1        4     9        9          b c f g
> report
  Loss report: cluster 1 replaced cluster 0.
  Known committed, and kept: entries 1 to 5.
  Uncertain, and kept: none.
  Stranded, and not kept:
    entry 4  term 1  (voters: a b c d e -> a b c d f)  was never committed  on b f a
    entry 5  term 1  12 barrels of molasses            was never committed  on b f a
  Not heard from: d e.
  May have been lost: anything from entry 6 on that only they hold.
