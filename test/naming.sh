#!/bin/sh
# Names 200,000 pieces of cargo in a row with the built program, $PROGRAM. A run takes seconds, or
# minutes if each name searches a log.
set -eu
n=200000

say() { echo "$1" | tr ';' '\n'; }
write_all() { seq -f 'at a write crate %.0f' $n; }

# name_all SERVER CLUSTER FIRST_ENTRY TERM
name_all() { seq -f "at $1 restore cluster $2 entry %.0f term $4" "$3" $(($3 + n - 1)); }

# expect_answers TITLE TAKEN HAD_ALREADY NOT_STRANDED runs the file `in`, and counts whole rounds of
# names.
expect_answers() {
  timeout 30 "$PROGRAM" in > out || { echo "$1: exit code $?, where 124 is a timeout"; exit 1; }
  seen=
  for answer in 'takes cluster 0 entry' 'already has it' "isn't stranded cargo"; do
    seen="$seen $(grep -c "$answer" out || true)"
  done
  [ "$seen" = " $(($2 * n)) $(($3 * n)) $(($4 * n))" ] || { echo "$1: answers were$seen"; exit 1; }
}

{
  say 'servers a b c d e;wait'
  write_all
  say 'wait 8000;crash a b c;plan;approve 1;wait'
  say 'crash d;plan;approve 2;wait'
  name_all e 0 3 1
} > in
expect_answers 'cargo that was kept' 0 0 1

# Only a's earlier report has the cargo, and a then hands in a log without it.
{
  say 'servers a b c d e f g;wait;crash b c d e f g'
  write_all
  say 'plan;crash a;wait;restart f g;plan;approve 2;wait 200;isolate a b c d e;crash f'
  name_all g 0 3 1
  say 'restart b c d e;wait;restart a;wait;heal;wait;crash g;wait'
  say 'restart f;plan;approve 3;wait;restart g;wait'
  name_all f 0 3 1
} > in
expect_answers 'cargo whose copies alone are stranded' 2 0 0
