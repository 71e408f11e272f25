# The leader survives the flood, and takes an entry that it can't commit.
servers a b c d e
wait
at a write 40 bales of cotton
wait
crash c d e
at a write 12 barrels of molasses
wait
plan

# It takes one more before the plan is approved, so the plan is refused.
at a write 9 crates of nails
approve 1
wait
plan

# This time b is down when the plan is approved, and then the coordinator crashes, along with a.
crash b
approve 2
wait
crash coordinator a
restart a b
wait
status

# The coordinator picks up where it left off. b crashes just as the plan is applied.
restart coordinator
wait until decided
crash b
wait
status

# b asks what became of the plan, and joins.
restart b
wait
at b write 2 mules
wait
log b
report
