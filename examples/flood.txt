# Five servers keep a riverboat company's cargo log.
servers cairo dubuque memphis natchez vicksburg
wait
at cairo write 40 bales of cotton
wait

# The river rises, and cuts off two of them. The other three carry on, until they go under.
isolate cairo memphis natchez
at cairo write 12 barrels of molasses
wait
crash cairo memphis natchez

# The two that are left can't elect a leader, so the operator steps in.
at dubuque write 9 crates of nails
plan
approve 1
wait
at dubuque write 9 crates of nails
wait

# The three are dried out. Still cut off, they take themselves for the cluster.
restart cairo memphis natchez
wait
at memphis write 2 mules
wait

# Once the line is mended, they're shut out, and their logs show what was lost.
heal
wait
at dubuque voters dubuque vicksburg cairo
status
report

# The stranded cargo goes back into the log. Asking again after a crash doesn't enter it twice.
at dubuque restore
crash dubuque vicksburg
restart dubuque vicksburg
wait
at dubuque restore
at dubuque stranded
