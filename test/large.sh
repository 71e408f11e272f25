#!/bin/sh
# Recovers a long log and a wide cluster with the built program, $PROGRAM.
set -eu

# 50,000 entries survive, and 50,000 more are stranded.
{
  printf 'servers a b c d e\nwait\n'
  seq -f 'at a write early %.0f' 50000
  printf 'wait 2000\nisolate a b c\n'
  seq -f 'at a write late %.0f' 50000
  printf 'wait 2000\ncrash a b c\nplan\napprove 1\nwait\nrestart a b c\nheal\nwait\nreport\n'
} | "$PROGRAM" > out
grep -q 'Known committed, and kept: entries 1 to 50002\.' out
[ "$(grep -c 'late .* was committed  on a b c$' out)" = 50000 ]

# 50,000 entries are only in the report of a survivor that's lost between two plans.
{
  printf 'servers a b c d e\nwait\nisolate e\n'
  seq -f 'at a write tea %.0f' 50000
  printf 'wait 2000\ncrash a b c\nheal\nplan\ncrash d\nplan\n'
} | "$PROGRAM" > out
[ "$(grep -c 'tea .* was committed  on d (as of plan 1)$' out)" = 50000 ]

# 200,000 entries are stranded. Half of them are restored by name, and then the rest at once.
{
  printf 'servers a b c d e\nwait\nisolate a b c\n'
  seq -f 'at a write crate %.0f' 200000
  printf 'wait 8000\nplan\napprove 1\nwait 200\nheal\nwait\n'
  seq -f 'at d restore cluster 0 entry %.0f term 1' 3 2 200002
  printf 'at d restore\nwait 8000\nat d restore\nat d stranded\n'
} | "$PROGRAM" > out
[ "$(grep -c 'takes cluster 0' out)" = 200000 ]
[ "$(grep -c 'crate .* was committed  restored as entry' out)" = 200000 ]

# 51 of 101 servers are lost, are written off, and come back.
lost=$(seq -s ' ' -f 's%.0f' 51)
"$PROGRAM" > out <<SCRIPT
servers $(seq -s ' ' -f 's%.0f' 101)
wait
crash $lost
plan
approve 1
wait
write off $lost
report
restart $lost
wait 1000
report
SCRIPT
[ "$(grep -c 'joins cluster 1' out)" = 50 ]
[ "$(grep -c 'is shut out' out)" = 51 ]
grep -q 'commits entry 4 in cluster 1' out
grep -qxF "  Written off: $lost." out
