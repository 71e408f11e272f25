# What the scripts that run $PROGRAM on large inputs share. Each writes a script to the file `in`.

# Prints commands that are separated by semicolons, one to a line.
say() { echo "$1" | tr ';' '\n'; }

# Prints the names from s1 up to this number.
servers_up_to() { seq -s ' ' -f 's%.0f' "$1"; }

# Prints a number of writes at server a, as in `write_many 3 crate`.
write_many() { seq -f "at a write $2 %.0f" "$1"; }

fail() {
  echo "$title: $1"
  exit 1
}

# Runs `in`, and saves what it prints in `out`. A check that then fails gives this title.
run() {
  title=$1
  timeout 30 "$PROGRAM" in > out || fail "exit code $?, where 124 is a timeout"
}

# Expects that this many lines of `out` match a pattern.
expect_lines() {
  found=$(grep -c -- "$2" out || true)
  [ "$found" = "$1" ] || fail "expected $1 lines that match '$2', but got $found"
}
