#!/bin/sh
# Names 200,000 pieces of cargo in a row with the built program, $PROGRAM, for each kind of name and
# each answer, before and after later recoveries. A run takes seconds, or minutes if each name
# searches a log.
set -eu
n=200000

say() { echo "$1" | tr ';' '\n'; }
write_all() { seq -f 'at a write crate %.0f' $n; }

# name_all SERVER CLUSTER FIRST_ENTRY TERM
name_all() { seq -f "at $1 restore cluster $2 entry %.0f term $4" "$3" $(($3 + n - 1)); }

# recover_again SERVER PLAN breaks a cluster of one by adding a server that's lost at once.
recover_again() { say "wait;at $1 voters $1 x$2;crash x$2;plan;approve $2;wait 200"; }

# expect_answers TITLE TAKEN HAD_ALREADY NOT_STRANDED runs the file `in`, and counts whole rounds of
# names.
expect_answers() {
  timeout 30 "$PROGRAM" in > out || { echo "$1: exit code $?, where 124 is a timeout"; exit 1; }
  seen=
  for answer in 'takes cluster 0 entry' 'already has it' "isn't stranded cargo"; do
    seen="$seen $(grep -c "$answer" out || true)"
  done
  [ "$seen" = " $(($2 * n)) $(($3 * n)) $(($4 * n))" ] || { echo "$1: answers were$seen"; exit 1; }
}

{
  say 'servers a b c d e;wait'
  write_all
  say 'wait 8000;crash a b c;plan;approve 1;wait'
  name_all e 0 3 1
  say 'crash d;plan;approve 2;wait'
  name_all e 0 3 1
  recover_again e 3
  name_all e 1 3 1
} > in
expect_answers 'cargo that was kept' 0 0 3

{
  say 'servers a b c;wait;isolate a b'
  write_all
  say 'wait 8000;plan;approve 1;wait 200;heal;wait'
  recover_again c 2
  name_all c 0 3 1
  recover_again c 3
  name_all c 0 3 1
  name_all c 0 3 2 | sed 'a wait 1'
} > in
expect_answers 'stranded cargo, whose copies are kept' 1 1 1

# Only a's earlier report has the cargo, and a then hands in a log without it.
{
  say 'servers a b c d e f g;wait;crash b c d e f g'
  write_all
  say 'plan;crash a;wait;restart f g;plan;approve 2;wait 200;isolate a b c d e;crash f'
  name_all g 0 3 1
  say 'restart b c d e;wait;restart a;wait;heal;wait;crash g;wait'
  say 'restart f;plan;approve 3;wait;restart g;wait'
  name_all f 0 3 1
  recover_again f 4
  name_all f 0 3 1
  name_all f 2 5 3
  name_all f 0 3 7
} > in
expect_answers 'cargo whose copies alone are stranded' 2 2 1

servers_up_to() { seq -s ' ' -f 's%.0f' "$1"; }
{
  say "servers $(servers_up_to 701);crash $(servers_up_to 351);plan;approve 1;wait 20"
  say "crash $(servers_up_to 700);plan;approve 2;wait"
  name_all s701 0 3 1
} > in
expect_answers 'a wide cluster' 0 0 1
