#!/bin/sh
# Tests the output and exit codes of the built program, $PROGRAM. It runs in an empty folder.
set -eu

# Runs a command, saves what it prints in the files out and err, and checks its exit code.
expect_exit() {
  expected_code=$1
  shift
  code=0
  "$@" > out 2> err || code=$?
  if [ "$code" != "$expected_code" ]; then
    echo "$*: expected exit code $expected_code, but got $code: $(cat err)"
    exit 1
  fi
}

expect_text() {
  grep -qF -- "$2" "$1" || { echo "expected '$2' in $1, but got: $(cat "$1")"; exit 1; }
}

cat > in <<'SCRIPT'
servers a b c d e
wait 500
isolate a b c
at a write tea
wait 500
crash a b c
plan
approve 1
wait 500
restart a b c
heal
wait 500
report
SCRIPT

# A seed repeats its run, and another gives a different run with the same outcome.
expect_exit 0 "$PROGRAM" in --seed 7 --loss 15
mv out first
expect_exit 0 "$PROGRAM" --seed 7 --loss 15 < in
diff first out
expect_exit 0 "$PROGRAM" in --seed 8 --loss 15
if cmp -s first out; then echo "the seed made no difference"; exit 1; fi
expect_text first 'tea  was committed  on a b c'
expect_text out 'tea  was committed  on a b c'

# An operator at the other end of a pipe sees the plan before they have to approve it.
mkfifo typed shown
timeout 20 "$PROGRAM" < typed > shown &
exec 3> typed 4< shown
printf 'servers a b c\nwait\ncrash b c\nplan\n' >&3
while read -r line <&4 && [ "$line" != 'To go ahead: approve 1' ]; do :; done
printf 'approve 1\nwait\n' >&3
exec 3>&-
cat <&4 > out
wait $!
expect_text out 'a joins cluster 1'

echo 'approve' > in
expect_exit 1 "$PROGRAM" in
expect_text err 'line 1'

expect_exit 2 "$PROGRAM" missing
expect_text err 'no such file or folder'

expect_exit 0 "$PROGRAM" --help
expect_text out usage
