# A drill.
servers a b c
wait 300

isolate a b
at a write tea
wait 300
plan
approve 1
wait
heal
wait
report
