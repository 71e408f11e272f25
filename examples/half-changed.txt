# The leader and b are cut off, and then the leader starts to replace e with f.
servers a b c d e
wait
at a write 40 bales of cotton
wait
isolate c d e
at a voters a b c d f
at a write 12 barrels of molasses
wait

# The other three elect a leader of their own, which commits something else.
at c write 9 crates of nails
wait

# The flood takes a, d and e. The survivors' logs disagree.
crash a d e
heal
wait
plan
approve 1
wait

# A blank server can join the new cluster, but a comes back too late.
at b voters b c f g
restart a
wait
status
report
