#!/bin/sh
# Names 200,000 pieces of cargo in a row with the built program, $PROGRAM, for each kind of name and
# each answer, before and after later recoveries. A run takes seconds, or minutes if each name
# searches a log.
set -eu
. "$(dirname "$0")/helpers.sh"

crates=200000
taken='takes cluster 0 entry'
had_already='already has it'
not_stranded="isn't stranded cargo"

# Prints this command for the first crate, and then one with the next entry's number for each other.
for_each_crate() {
  before=${1%% entry *}
  rest=${1#* entry }
  first=${rest%% *}
  seq -f "$before entry %.0f ${rest#* }" "$first" $((first + crates - 1))
}

# Breaks a cluster of just this server, by adding one that's lost at once, and approves this plan.
recover_again() {
  server=$1
  plan=$2
  say "wait;at $server voters $server x$plan;crash x$plan;plan;approve $plan;wait 200"
}

{
  say 'servers a b c d e;wait'
  write_many $crates crate
  say 'wait 8000;crash a b c;plan;approve 1;wait'
  for_each_crate 'at e restore cluster 0 entry 3 term 1'
  say 'crash d;plan;approve 2;wait'
  for_each_crate 'at e restore cluster 0 entry 3 term 1'
  recover_again e 3
  for_each_crate 'at e restore cluster 1 entry 3 term 1'
} > in
run 'cargo that was kept'
expect_lines 0 "$taken"
expect_lines 0 "$had_already"
expect_lines $((3 * crates)) "$not_stranded"

{
  say 'servers a b c;wait;isolate a b'
  write_many $crates crate
  say 'wait 8000;plan;approve 1;wait 200;heal;wait'
  recover_again c 2
  for_each_crate 'at c restore cluster 0 entry 3 term 1'
  recover_again c 3
  for_each_crate 'at c restore cluster 0 entry 3 term 1'
  for_each_crate 'at c restore cluster 0 entry 3 term 2' | sed 'a wait 1'
} > in
run 'stranded cargo, whose copies are kept'
expect_lines $crates "$taken"
expect_lines $crates "$had_already"
expect_lines $crates "$not_stranded"

# Only a's earlier report has the cargo, and a then hands in a log without it.
{
  say 'servers a b c d e f g;wait;crash b c d e f g'
  write_many $crates crate
  say 'plan;crash a;wait;restart f g;plan;approve 2;wait 200;isolate a b c d e;crash f'
  for_each_crate 'at g restore cluster 0 entry 3 term 1'
  say 'restart b c d e;wait;restart a;wait;heal;wait;crash g;wait'
  say 'restart f;plan;approve 3;wait;restart g;wait'
  for_each_crate 'at f restore cluster 0 entry 3 term 1'
  recover_again f 4
  for_each_crate 'at f restore cluster 0 entry 3 term 1'
  for_each_crate 'at f restore cluster 2 entry 5 term 3'
  for_each_crate 'at f restore cluster 0 entry 3 term 7'
} > in
run 'cargo whose copies alone are stranded'
expect_lines $((2 * crates)) "$taken"
expect_lines $((2 * crates)) "$had_already"
expect_lines $crates "$not_stranded"

{
  say "servers $(servers_up_to 701);crash $(servers_up_to 351);plan;approve 1;wait 20"
  say "crash $(servers_up_to 700);plan;approve 2;wait"
  for_each_crate 'at s701 restore cluster 0 entry 3 term 1'
} > in
run 'a wide cluster'
expect_lines 0 "$taken"
expect_lines 0 "$had_already"
expect_lines $crates "$not_stranded"
