#!/bin/sh
# Checks a plan file's stuck and dead spells: each is tried, rejected or warned of.
. test/common.sh

expect_refusal 'south stuck 600 300' 2 "a spell can't end before it starts"
expect_refusal 'north dead 50 49.9' 2 "a spell can't end before it starts"

# A dead detector on one of the sample plan's left turns is noticed.
run_with 'west-left dead 60 3600'
expect_row 'west-left: the detector is silent'

# A second spell is tried as well as the sample's own.
run_with 'south stuck 2000 2600'
said=$(awk '/ south: the detector is / { printf "%s %s, ", $1, $NF }' "$work/out")
[ "$said" = '14:59.8 on, 25:00.0 again, 38:20.0 on, 43:20.0 again, ' ] || { echo "South's detector gave: $said"; exit 1; }

# A detector can't be stuck and dead at once, but one spell may start as the other ends.
expect_refusal 'south dead 600 1500' 2 'a stuck spell and a dead one overlap on south'
for spell in 'dead 1500 1600' 'dead 700 700' 'stuck 3600 5000'; do
  run_with "south $spell" 2> "$work/said"
  diff /dev/null "$work/said"
done

# A spell that no tick would see gets a warning, and the run is the same.
expect_untried() {
  run_with "south stuck $1" 2> "$work/said"
  "$work/bench" plans/rush-hour.plan | cmp - "$work/out"
  echo "Warning: the stuck spell on south at line 66 is never tried, since it $2." | diff - "$work/said"
}
expect_untried '4000 5000' "starts after the run's last tick"
expect_untried '100.01 100.1' 'falls between two ticks'

# A spell that ends as it starts is empty.
run_edited '/^south  *stuck /d' 'south stuck 600 600'
if grep 'south: the detector is stuck on' "$work/out"; then exit 1; fi

# Whatever times a spell has within the run, its failure is either tried or rejected at its line.
# Only one that ends as it starts may change nothing.
for fault in 'stuck' 'cars 36000 dead'; do
  for from in 0 9.5 10 30; do
    for until in 0 9.5 10 30; do
      printf '%s\n' 'phase main 1 1  5 20 2 3 1 10' 'main recall silent_after 0.3' 'stuck_after 0.3' \
        "main $fault $from $until" 'run_for 40' > "$work/plan"
      sed "s/$from $until\$/0 0/" "$work/plan" > "$work/healthy"
      code=0
      "$work/bench" "$work/plan" > "$work/out" 2> "$work/said" || code=$?
      if [ -s "$work/out" ] && "$work/bench" "$work/healthy" | cmp -s - "$work/out"; then
        outcome=empty
      elif [ -s "$work/out" ]; then
        outcome=tried
      else
        outcome=$(cat "$work/said")
      fi

      case $(awk "BEGIN { print ($from < $until) - ($from > $until) }") in
        1) expected='0 tried' ;;
        0) expected='0 empty' ;;
        *) expected="2 $work/plan:4: a spell can't end before it starts" ;;
      esac
      [ "$code $outcome" = "$expected" ] || { echo "For '$fault $from $until', the bench gave: $code $outcome"; exit 1; }
    done
  done
done

# Whatever spells a detector has, it's stuck or dead at just the ticks that they cover, and each one
# that covers none is reported. The side street is always red, and is either empty or jammed.
for seed in $(seq 400); do
  awk -v seed="$seed" -v plan="$work/plan" -f test/spells.awk | sort > "$work/expected"
  code=0
  "$work/bench" "$work/plan" > "$work/out" 2> "$work/said" || code=$?
  { echo "exit $code"; cat "$work/said"; sed -En 's/^ *(0:[0-9.]+) .* side: the detector is (stuck on|silent)$/\1 \2/p' "$work/out"; } |
    sort | diff "$work/expected" - || { cat "$work/plan"; exit 1; }
done
