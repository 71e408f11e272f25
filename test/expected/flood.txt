# Five servers keep a riverboat company's cargo log.
> servers cairo dubuque memphis natchez vicksburg
> wait
  [8] cairo leads cluster 0 in term 1
  [14] cairo commits entry 2 in cluster 0
> at cairo write 40 bales of cotton
  cairo takes it as entry 3.
> wait
  [107] cairo commits entry 3 in cluster 0

# The river rises, and cuts off two of them. The other three carry on, until they go under.
> isolate cairo memphis natchez
> at cairo write 12 barrels of molasses
  cairo takes it as entry 4.
> wait
  [210] cairo commits entry 4 in cluster 0
> crash cairo memphis natchez

# The two that are left can't elect a leader, so the operator steps in.
> at dubuque write 9 crates of nails
  Refused: dubuque can't reach a leader.
> plan
  [400] plan 1 is drawn up
  Plan 1: replace cluster 0 with cluster 1, whose voters are dubuque vicksburg.
    survivor   term  entries  committed  voters
    dubuque    1     3        3          cairo dubuque memphis natchez vicksburg
    vicksburg  1     3        3          cairo dubuque memphis natchez vicksburg
  The best history is dubuque's log.
  Known committed, and kept: entries 1 to 3.
  Uncertain, and kept: none.
  Stranded, and not kept: none.
  Not heard from: cairo memphis natchez.
  May have been lost: anything from entry 4 on that only they hold.
  To go ahead: approve 1
> approve 1
> wait
  [408] dubuque holds still for plan 1
  [408] vicksburg holds still for plan 1
  [411] plan 1 is applied
  [412] vicksburg joins cluster 1
  [415] dubuque joins cluster 1
  [480] dubuque leads cluster 1 in term 4
  [483] dubuque commits entry 5 in cluster 1
> at dubuque write 9 crates of nails
  dubuque takes it as entry 6.
> wait
  [511] dubuque commits entry 6 in cluster 1

# The three are dried out. Still cut off, they take themselves for the cluster.
> restart cairo memphis natchez
> wait
  [634] natchez leads cluster 0 in term 2
  [640] natchez commits entry 5 in cluster 0
> at memphis write 2 mules
  natchez takes it as entry 6.
> wait
  [707] natchez commits entry 6 in cluster 0

# Once the line is mended, they're shut out, and their logs show what was lost.
> heal
> wait
  [807] cairo is shut out
  [808] natchez is shut out
  [809] memphis is shut out
  [811] cairo hands in its log
  [811] natchez hands in its log
  [811] memphis hands in its log
> at dubuque voters dubuque vicksburg cairo
  Refused: cairo belongs to another cluster, and can never vote in dubuque's.
> status
  server     state     cluster  term  entries  committed  voters
  cairo      shut out  0        2     6        6          cairo dubuque memphis natchez vicksburg
  dubuque    leader    1        4     6        6          dubuque vicksburg
  memphis    shut out  0        2     6        6          cairo dubuque memphis natchez vicksburg
  natchez    shut out  0        2     6        6          cairo dubuque memphis natchez vicksburg
  vicksburg  follower  1        4     6        6          dubuque vicksburg
> report
  Loss report: cluster 1 replaced cluster 0.
  Known committed, and kept: entries 1 to 3.
  Uncertain, and kept: none.
  Stranded, and not kept:
    entry 4  term 1  12 barrels of molasses  was committed  on cairo memphis natchez
    entry 5  term 2  (natchez was elected)   was committed  on cairo memphis natchez
    entry 6  term 2  2 mules                 was committed  on cairo memphis natchez
  Every server of cluster 0 has reported, so no other entry that it committed is lost.

# The stranded cargo goes back into the log. Asking again after a crash doesn't enter it twice.
> at dubuque restore
  dubuque takes cluster 0 entry 4 term 1 as entry 7.
  dubuque takes cluster 0 entry 6 term 2 as entry 8.
  Restored: 0. Waiting: 2. Not restored: 0.
> crash dubuque vicksburg
> restart dubuque vicksburg
> wait
  [941] dubuque leads cluster 1 in term 5
  [948] dubuque commits entries 7 to 9 in cluster 1
> at dubuque restore
  Restored: 2. Waiting: 0. Not restored: 0.
> at dubuque stranded
  cluster 0  entry 4  term 1  12 barrels of molasses  was committed  restored as entry 7
  cluster 0  entry 6  term 2  2 mules                 was committed  restored as entry 8
  Restored: 2. Waiting: 0. Not restored: 0.
