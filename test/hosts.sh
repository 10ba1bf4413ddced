#!/bin/sh
# Builds the library and the bench, and runs the bench on good and bad plans, and README.md's example.
set -eu

stet build --lib c junction.stet -o dist/c
cc -O2 -Wall -Wextra -Werror -iquote dist/c hosts/c/*.c dist/c/junction_rt.c dist/c/libjunction.a -pthread -o dist/bench

work=$(mktemp -d)
trap 'rm -r "$work"' EXIT

# Adds lines to the sample plan, and expects this exit code and message, with no other output.
expect_refusal() {
  echo "$1" | cat plans/rush-hour.plan - > "$work/plan"
  code=0
  dist/bench "$work/plan" > "$work/out" 2>&1 || code=$?
  said=$(sed "s|^$work/plan:[0-9]*: ||" "$work/out")
  [ "$code $said" = "$2 $3" ] || { echo "For '$1', the bench gave: $code $said"; exit 1; }
}

expect_refusal 'conflict west-left west' 1 \
  "The plan is refused: west-left and west conflict, but could be green together, because they're in different rings of the same group."
expect_refusal 'phase extra 1 3  5 4 2 3 1 5' 1 'The plan is refused: extra: the maximum green is less than the minimum.'
expect_refusal 'conflict east nowhere' 2 "there's no phase called nowhere"
expect_refusal 'phase east 1 3  5 9 2 3 1 5' 2 "there's already a phase called east"
expect_refusal 'phase walk:north 2 1  5 9 2 3 1 5
conflict east walk:north' 2 "a phase's name can't begin with walk:"
expect_refusal 'phase extra 3 3  5 9 2 3 1 5' 2 'the ring must be 1 or 2'
expect_refusal 'east cars nan' 2 'expected a number from 0 to 1e9, not nan'
expect_refusal 'north skip_within -1' 2 'expected a number from 0 to 1e9, not -1'
expect_refusal 'east min_red -1' 2 'expected a number from 0 to 1e9, not -1'
expect_refusal 'east cars 36001' 2 "the bench can't simulate more than one arrival in a tick"
expect_refusal 'east crosswalk 7' 2 'the line ends too soon'
expect_refusal 'east-left people 5' 2 'people need a crosswalk'
expect_refusal 'tram_lead 5 5' 2 'unexpected 5'
expect_refusal 'south stuck 600 300' 2 "a spell can't end before it starts"
expect_refusal 'north dead 50 49.9' 2 "a spell can't end before it starts"
expect_refusal 'east colour 3' 2 'unknown setting colour'
expect_refusal 'seed 1.5' 2 'expected a whole number'

# Wrong arguments get this message on standard error, and exit code 2.
expect_misuse() {
  message=$1
  shift
  code=0
  dist/bench "$@" > "$work/out" 2> "$work/said" || code=$?
  diff /dev/null "$work/out"
  [ "$code $(cat "$work/said")" = "2 $message" ] || { echo "For '$*', the bench gave: $code $(cat "$work/said")"; exit 1; }
}
usage='usage: bench [--no-priority] PLAN'
expect_misuse "$usage"
expect_misuse "$usage" --no-priority
expect_misuse "$usage" plans/rush-hour.plan --no-priority
expect_misuse "$work/missing: No such file or directory" "$work/missing"

# Whatever a phase is called, its conflict with a phase that runs beside it stops the plan. The names
# are all the words of the sample plan, each by itself and as a crosswalk.
sed 's/#.*//' plans/rush-hour.plan | tr -s ' ' '\n' | sed -n '/./ { p; s/^/walk:/p; }' | sort -u > "$work/names"
while read -r name; do
  for conflict in "east $name" "$name east"; do
    printf '%s\n' "phase $name 2 1  5 9 2 3 1 5" "conflict $conflict" | cat plans/rush-hour.plan - > "$work/plan"
    code=0
    dist/bench "$work/plan" > "$work/out" 2>&1 || code=$?
    case "$code $(cat "$work/out")" in
      "1 The plan is refused: ${conflict% *} and ${conflict#* } conflict, "*) ;;
      "2 $work/plan:$(($(wc -l < "$work/plan") - 1)): "*) ;;  # The name itself was refused.
      *) echo "The conflict '$conflict' was misread: $(head -n 1 "$work/out")"; exit 1 ;;
    esac
  done
done < "$work/names"

# Runs the sample plan with these lines added, and checks the lamps and the waits that it prints.
run_with() { run_edited '' "$@"; }

# The same, but the first argument is a sed script that edits the sample plan.
run_edited() {
  sed "$1" plans/rush-hour.plan > "$work/plan"
  shift
  printf '%s\n' "$@" >> "$work/plan"
  dist/bench "$work/plan" > "$work/out"
  awk '
    function going(phase) { return substr($0, 9 + 3 * phase, 2) != ". " }
    /^ *[0-9]+:[0-9.]+ / {
      rows++
      main = going(1) + going(2) + going(3) + going(4)
      side = going(5) + going(6) + going(7) + going(8)
      if (main && side) bad = $0
      for (left = 1; left < 8; left += 2) if (going(left) && going(left + 1)) bad = $0
    }
    $1 == "calls" && $3 > $4 { bad = $0 }
    END { if (bad || rows < 500) { print "Bad run, of " rows " rows: " bad; exit 1 } }
  ' "$work/out"
}

expect_line() { grep -q "$1" "$work/out" || { echo "The bench never printed: $1"; exit 1; }; }
expect_true() { awk "BEGIN { exit !($1) }" || { echo "Not so: $2 ($1)"; exit 1; }; }
mean_wait() { awk -v who="$1" '$1 == who { total += $3 * $4; count += $3 } END { print total / count }' "$work/out"; }
expect_priority() { for row; do expect_line "^priority $(echo "$row" | sed 's/ /  */g')\$"; done; }

# Prints all but the last table, and the blank line above it.
before_priority() { sed '/^Priority /,$d' "$work/out" | sed '$d'; }

# Counts the reds on east and west that were shorter than 6 seconds.
short_reds() {
  awk '
    { split($1, time, /[:.]/); tenths = time[1] * 600 + time[2] * 10 + time[3] }
    match($0, / (east|west): red /) { began[substr($0, RSTART, 5)] = tenths }
    match($0, / (east|west): green /) && (name = substr($0, RSTART, 5)) in began && tenths - began[name] < 60 { count++ }
    END { print count + 0 }
  ' "$work/out"
}

# If the sample plan's timeline or waits are meant to change, compare the runs and then update these sums.
grep -Ev 'skip_within|min_red' plans/rush-hour.plan > "$work/plan"
dist/bench "$work/plan" > "$work/out"
[ "$(before_priority | cksum)" = '1949136306 96981' ] || { echo 'The output with no skip_within has changed.'; exit 1; }
expect_priority 'east 14 9 0 0 0' 'west 16 2 5 0 0' 'north 0 0 0 7 0'
expect_line '15:00.0 .* south: the detector is stuck on'

grep -v min_red plans/rush-hour.plan > "$work/plan"
dist/bench "$work/plan" > "$work/out"
[ "$(cksum < "$work/out")" = '1698037174 98172' ] || { echo 'The output with no min_red has changed.'; exit 1; }
expect_priority 'east 14 2 0 0 0' 'west 16 0 3 0 0' 'north 0 0 0 3 7'
expect_line '^trams  *east  *14  *1\.1 '
expect_line '^trams  *west  *16  *0\.0 '
expect_true "$(grep -c ' north: skipped for a tram$' "$work/out") == 7" 'each skip has a row'
expect_true "$(short_reds) == 9" 'skipping alone gives nine short reds'

run_with '# nothing'
[ "$(cksum < "$work/out")" = '3792853239 98029' ] || { echo "The sample plan's output has changed."; exit 1; }
expect_true "$(short_reds) == 0" 'east and west get their min_red'
expect_priority 'east 14 1 1 0 0' 'west 16 0 5 0 0' 'north 0 0 0 4 8'
expect_line '^trams  *east  *14  *1\.0 '
expect_line '^trams  *west  *16  *0\.0 '
expect_line 'held for a tram'
for time in 12:43.6 40:22.9 46:19.6; do expect_line " $time .* west: yellow (the hold for a tram is over)"; done
expect_line 'yellow (cut short for a tram)'
expect_line '14:59.8 .* south: the detector is stuck on'  # A car is on it just before it sticks.
expect_line 'north: green (its detector has failed)'
sed -n '/^```text$/,/^```$/p' README.md | sed '/^```/d' > "$work/rows"
while IFS= read -r row; do
  sed 's/ *$//' "$work/out" | grep -qxF -- "$row" || { echo "README.md has a row that the bench never printed: $row"; exit 1; }
done < "$work/rows"
with_priority=$(mean_wait trams)
dist/bench --no-priority plans/rush-hour.plan > "$work/out"
expect_true "2 * $with_priority < $(mean_wait trams)" 'priority halves the wait of a tram'

# The sample plan gets no warning. A phase with neither recall nor silent_after gets one, in the plan's
# order, and the run is the same.
for option in '' --no-priority; do
  dist/bench $option plans/rush-hour.plan > "$work/expected" 2> "$work/said"
  diff /dev/null "$work/said"
  grep -Ev '^(west|north)-left +silent_after' plans/rush-hour.plan > "$work/plan"
  dist/bench $option "$work/plan" > "$work/out" 2> "$work/said"
  cmp "$work/expected" "$work/out"
  printf 'Warning: a dead detector on %s would never be noticed. Give it recall or silent_after.\n' west-left north-left |
    diff - "$work/said"
done

# A setting that's given twice keeps its last value.
run_with 'east min_red 60' 'east min_red 6'
dist/bench plans/rush-hour.plan | cmp - "$work/out"

# A tram that reaches a red at the last tick has stopped.
run_with 'run_for 2318.6'
expect_line '^trams  *east  *9  *0\.0  *0\.0  *1$'
expect_priority 'east 9 1 0 0 0'

# A road that rests in green is cut for one tram after another.
cat > "$work/plan" <<END
phase road 1 1  10 60 2.5 4 2 30
phase rail 1 2  5  20 0   3 2 15
road recall cars 1700
rail trams 6 tram_extension 10
END
dist/bench "$work/plan" > "$work/out" 2> "$work/said"
expect_priority 'road 0 0 0 11 0' 'rail 12 0 [0-9][0-9]* 0 0'

# A dead detector on one of the sample plan's left turns is noticed.
run_with 'west-left dead 60 3600'
expect_line 'west-left: the detector is silent'

# A second spell is tried as well as the sample's own.
run_with 'south stuck 2000 2600'
said=$(awk '/ south: the detector is / { printf "%s %s, ", $1, $NF }' "$work/out")
[ "$said" = '14:59.8 on, 25:00.0 again, 38:20.0 on, 43:20.0 again, ' ] || { echo "South's detector gave: $said"; exit 1; }

# A detector can't be stuck and dead at once, but one spell may start as the other ends.
expect_refusal 'south dead 600 1500' 2 'a stuck spell and a dead one overlap on south'
expect_line "^$work/plan:66: "
for spell in 'dead 1500 1600' 'dead 700 700' 'stuck 3600 5000'; do
  run_with "south $spell" 2> "$work/said"
  diff /dev/null "$work/said"
done

# A spell that no tick would see gets a warning, and the run is the same.
expect_untried() {
  run_with "south stuck $1" 2> "$work/said"
  dist/bench plans/rush-hour.plan | cmp - "$work/out"
  echo "Warning: the stuck spell on south at line 66 is never tried, since it $2." | diff - "$work/said"
}
expect_untried '4000 5000' "starts after the run's last tick"
expect_untried '100.01 100.1' 'falls between two ticks'

# A spell that ends as it starts is empty.
run_edited '/^south  *stuck /d' 'south stuck 600 600'
if grep 'south: the detector is stuck on' "$work/out"; then exit 1; fi

# With a tram every five seconds each way, the side street's queue doesn't build up.
run_edited '/^north  *dead /d' 'east trams 720' 'west trams 720' 'run_for 14400'
longest=$(awk '$1 == "cars" && $2 == "north" { print $5 }' "$work/out")
expect_true "$longest < 240" 'the side street keeps moving'
expect_true "$(short_reds) == 0" 'no tram shortens a min_red'

# A min_red of several cycles holds everybody up, and no wait passes its limit.
run_with 'north min_red 900' 'run_for 86400'
expect_true "$(awk '$1 == "calls" && $2 == "east" { print $3 }' "$work/out") > 800" 'the main street waits for it too'

# A whole day, with every street jammed.
run_with 'run_for 86400' 'east cars 3000' 'west cars 3000' 'north cars 3000 people 900' 'south cars 3000 people 900'

# The example in README.md does what it says.
sed -n '/^```c$/,/^```$/p' README.md | sed '/^```/d' > "$work/example.c"
cc -Wall -Wextra -Werror -iquote dist/c "$work/example.c" dist/c/junction_rt.c dist/c/libjunction.a -pthread -o "$work/example"
"$work/example" > "$work/out"
expect_line '^side is green at 18 s: a vehicle is waiting$'

cc -Wall -Wextra -Werror -iquote dist/c test/late_tram.c dist/c/junction_rt.c dist/c/libjunction.a -pthread -o "$work/late_tram"
"$work/late_tram"
