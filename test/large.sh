#!/bin/sh
# Recovers a long log and a wide cluster with the built program, $PROGRAM.
set -eu
. "$(dirname "$0")/helpers.sh"

{
  say 'servers a b c d e;wait'
  write_many 50000 early
  say 'wait 2000;isolate a b c'
  write_many 50000 late
  say 'wait 2000;crash a b c;plan;approve 1;wait;restart a b c;heal;wait;report'
} > in
run '50,000 entries survive, and 50,000 more are stranded'
expect_lines 2 'Known committed, and kept: entries 1 to 50002\.'  # in the plan and in the report
expect_lines 50000 'late .* was committed  on a b c$'

{
  say 'servers a b c d e;wait;isolate e'
  write_many 50000 tea
  say 'wait 2000;crash a b c;heal;plan;crash d;plan'
} > in
run "50,000 entries are only in the report of a survivor that's lost between two plans"
expect_lines 50000 'tea .* was committed  on d (as of plan 1)$'

{
  say 'servers a b c d e;wait;isolate a b c'
  write_many 200000 crate
  say 'wait 8000;plan;approve 1;wait 200;heal;wait'
  seq -f 'at d restore cluster 0 entry %.0f term 1' 3 2 200002
  say 'at d restore;wait 8000;at d restore;at d stranded'
} > in
run 'of 200,000 stranded entries, half are restored by name, and then the rest at once'
expect_lines 200000 'takes cluster 0'
expect_lines 200000 'crate .* was committed  restored as entry'

lost=$(servers_up_to 51)
{
  say "servers $(servers_up_to 101);wait;crash $lost;plan;approve 1;wait"
  say "write off $lost;report;restart $lost;wait 1000;report"
} > in
run '51 of 101 servers are lost, are written off, and come back'
expect_lines 50 'joins cluster 1'
expect_lines 51 'is shut out'
expect_lines 1 'commits entry 4 in cluster 1'
expect_lines 1 "^  Written off: $lost\.$"
