servers a b c
wait
isolate a b
at a write tea
wait
crash a b
plan
approve 1
wait
restart a b
heal
wait
report
at c restore
wait
at c stranded
