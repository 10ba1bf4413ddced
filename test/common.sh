# What the scripts in this folder share. It builds the bench in a new folder, $work. A run leaves its
# standard output in $work/out, and its standard error in $work/said if that's to be checked.
set -eu

work=$(mktemp -d)
trap 'rm -r "$work"' EXIT

stet build --lib c junction.stet -o "$work/c"

# With -ftrapv, any signed overflow stops the bench.
compile() { cc -O2 -ftrapv -Wall -Wextra -Werror -iquote "$work/c" -iquote hosts/c "$@"; }
link() { compile "$@" "$work/c/junction_rt.c" "$work/c/libjunction.a" -pthread; }
link hosts/c/*.c -o "$work/bench"

# Prints the last run's rows that match a pattern, with one space between their words.
rows() { awk '{ $1 = $1; print }' "$work/out" | grep -E "$1"; }
timeline='^ *[0-9]+:'
waits='^(cars|people|trams) '

# Expects a row to match each pattern.
expect_row() { for pattern; do [ -n "$(rows "$pattern")" ] || { echo "The bench never printed: $pattern"; exit 1; }; done; }

# Compares all the rows that match a pattern with standard input, which may have comments.
expect_rows() {
  sed 's/#.*//' | awk 'NF { $1 = $1; print }' > "$work/expected-rows"
  rows "$1" | diff "$work/expected-rows" -
}

# Runs the bench on the arguments after the first two, and expects this exit code and this message on
# standard error, with nothing on standard output.
expect_failure() {
  expected="$1 $2"
  shift 2
  code=0
  "$work/bench" "$@" > "$work/out" 2> "$work/said" || code=$?
  diff /dev/null "$work/out"
  [ "$code $(cat "$work/said")" = "$expected" ] || { echo "Expected '$expected', but got: $code $(cat "$work/said")"; exit 1; }
}

# Adds lines to the sample plan, and expects this exit code and message. With 2, the message has to
# name the first of those lines.
expect_refusal() {
  echo "$1" | cat plans/rush-hour.plan - > "$work/plan"
  place=
  if [ "$2" = 2 ]; then place="$work/plan:66: "; fi
  expect_failure "$2" "$place$3" "$work/plan"
}

# Runs the sample plan with these lines added, and checks the lamps and the waits that it prints.
run_with() { run_edited '' "$@"; }

# The same, but the first argument is a sed script that edits the sample plan.
run_edited() {
  sed "$1" plans/rush-hour.plan > "$work/plan"
  shift
  printf '%s\n' "$@" >> "$work/plan"
  "$work/bench" "$work/plan" > "$work/out"
  awk '
    function going(phase) { return substr($0, 9 + 3 * phase, 2) != ". " }
    /^ *[0-9]+:[0-9.]+ / {
      rows++
      main = going(1) + going(2) + going(3) + going(4)
      side = going(5) + going(6) + going(7) + going(8)
      if (main && side) bad = $0
      for (left = 1; left < 8; left += 2) if (going(left) && going(left + 1)) bad = $0
    }
    $1 == "calls" && $3 > $4 { bad = $0 }
    END { if (bad || rows < 500) { print "Bad run, of " rows " rows: " bad; exit 1 } }
  ' "$work/out"
}
