#!/bin/sh
# Checks what the library makes of long runs of random traffic: the sample plan's output, the rows of
# it that README.md shows, what priority gains, and that jams and strings of trams break no rule.
. test/common.sh

expect_true() { awk "BEGIN { exit !($1) }" || { echo "Not so: $2 ($1)"; exit 1; }; }
mean_wait() { awk -v who="$1" '$1 == who { total += $3 * $4; count += $3 } END { print total / count }' "$work/out"; }

# Counts the reds on east and west that were shorter than 6 seconds.
short_reds() {
  awk '
    { split($1, time, /[:.]/); tenths = time[1] * 600 + time[2] * 10 + time[3] }
    match($0, / (east|west): red /) { began[substr($0, RSTART, 5)] = tenths }
    match($0, / (east|west): green /) && (name = substr($0, RSTART, 5)) in began && tenths - began[name] < 60 { count++ }
    END { print count + 0 }
  ' "$work/out"
}

# If the sample plan's timeline or waits are meant to change, compare the runs and then update these sums.
grep -Ev 'skip_within|min_red' plans/rush-hour.plan > "$work/plan"
"$work/bench" "$work/plan" > "$work/out"
[ "$(cksum < "$work/out")" = '4071590684 97585' ] || { echo 'The output with no skip_within has changed.'; exit 1; }
expect_row '^priority east 14 9 0 0 0$' '^priority west 16 2 5 0 0$' '^priority north 0 0 0 7 0$'
expect_row '15:00.0 .* south: the detector is stuck on'

grep -v min_red plans/rush-hour.plan > "$work/plan"
"$work/bench" "$work/plan" > "$work/out"
[ "$(cksum < "$work/out")" = '1698037174 98172' ] || { echo 'The output with no min_red has changed.'; exit 1; }
expect_row '^priority east 14 2 0 0 0$' '^priority west 16 0 3 0 0$' '^priority north 0 0 0 3 7$'
expect_row '^trams east 14 1\.1 '
expect_row '^trams west 16 0\.0 '
expect_true "$(grep -c ' north: skipped for a tram$' "$work/out") == 7" 'each skip has a row'
expect_true "$(short_reds) == 9" 'skipping alone gives nine short reds'

run_with '# nothing'
[ "$(cksum < "$work/out")" = '3792853239 98029' ] || { echo "The sample plan's output has changed."; exit 1; }
expect_true "$(short_reds) == 0" 'east and west get their min_red'
expect_row '^priority east 14 1 1 0 0$' '^priority west 16 0 5 0 0$' '^priority north 0 0 0 4 8$'
expect_row '^trams east 14 1\.0 '
expect_row '^trams west 16 0\.0 '
expect_row 'held for a tram'
for time in 12:43.6 40:22.9 46:19.6; do expect_row "^$time .* west: yellow \(the hold for a tram is over\)"; done
expect_row 'yellow \(cut short for a tram\)'
expect_row '14:59.8 .* south: the detector is stuck on'  # A car is on it just before it sticks.
expect_row 'north: green \(its detector has failed\)'
sed -n '/^```text$/,/^```$/p' README.md | sed '/^```/d' > "$work/rows"
while IFS= read -r row; do
  sed 's/ *$//' "$work/out" | grep -qxF -- "$row" || { echo "README.md has a row that the bench never printed: $row"; exit 1; }
done < "$work/rows"
with_priority=$(mean_wait trams)
"$work/bench" --no-priority plans/rush-hour.plan > "$work/out"
expect_true "2 * $with_priority < $(mean_wait trams)" 'priority halves the wait of a tram'

# The same traffic arrives with priority and without, so their waits can be compared.
counts() { "$work/bench" "$@" plans/rush-hour.plan | grep -E "$waits" | awk '{ print $1, $2, $3 }'; }
counts > "$work/counts"
[ "$(wc -l < "$work/counts")" -eq 14 ] || { echo 'The sample plan should have 14 rows of waits.'; exit 1; }
counts --no-priority | diff "$work/counts" -

# A tram that reaches a red at the last tick has stopped.
run_with 'run_for 2318.6'
expect_row '^trams east 9 0\.0 0\.0 1$'
expect_row '^priority east 9 1 0 0 0$'

# A road that rests in green is cut for one tram after another.
cat > "$work/plan" <<END
phase road 1 1  10 60 2.5 4 2 30
phase rail 1 2  5  20 0   3 2 15
road recall cars 1700
rail trams 6 tram_extension 10
END
"$work/bench" "$work/plan" > "$work/out" 2> "$work/said"
expect_row '^priority road 0 0 0 11 0$' '^priority rail 12 0 [0-9][0-9]* 0 0$'

# With a tram every five seconds each way, the side street's queue doesn't build up.
run_edited '/^north  *dead /d' 'east trams 720' 'west trams 720' 'run_for 14400'
longest=$(awk '$1 == "cars" && $2 == "north" { print $5 }' "$work/out")
expect_true "$longest < 240" 'the side street keeps moving'
expect_true "$(short_reds) == 0" 'no tram shortens a min_red'

# A min_red of several cycles holds everybody up, and no wait passes its limit.
run_with 'north min_red 900' 'run_for 86400'
expect_true "$(awk '$1 == "calls" && $2 == "east" { print $3 }' "$work/out") > 800" 'the main street waits for it too'

# A whole day, with every street jammed.
run_with 'run_for 86400' 'east cars 3000' 'west cars 3000' 'north cars 3000 people 900' 'south cars 3000 people 900'
