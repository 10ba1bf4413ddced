#!/bin/sh
# Checks how the bench reads its arguments and a plan file: what it refuses, what it warns of, and a
# setting that's given twice. Spells are in spells.sh.
. test/common.sh

usage='usage: bench [--no-priority] PLAN'
expect_failure 2 "$usage"
expect_failure 2 "$usage" --no-priority
expect_failure 2 "$usage" plans/rush-hour.plan --no-priority
expect_failure 2 "$work/missing: No such file or directory" "$work/missing"

expect_refusal 'conflict west-left west' 1 \
  "The plan is refused: west-left and west conflict, but could be green together, because they're in different rings of the same group."
expect_refusal 'phase extra 1 3  5 4 2 3 1 5' 1 'The plan is refused: extra: the maximum green is less than the minimum.'
expect_refusal 'conflict east nowhere' 2 "there's no phase called nowhere"
expect_refusal 'phase east 1 3  5 9 2 3 1 5' 2 "there's already a phase called east"
expect_refusal 'phase walk:north 2 1  5 9 2 3 1 5
conflict east walk:north' 2 "a phase's name can't begin with walk:"
expect_refusal 'phase extra 3 3  5 9 2 3 1 5' 2 'the ring must be 1 or 2'
expect_refusal 'east cars nan' 2 'expected a number from 0 to 1e9, not nan'
expect_refusal 'north skip_within -1' 2 'expected a number from 0 to 1e9, not -1'
expect_refusal 'east min_red -1' 2 'expected a number from 0 to 1e9, not -1'
expect_refusal 'east cars 36001' 2 "the bench can't simulate more than one arrival in a tick"
expect_refusal 'east crosswalk 7' 2 'the line ends too soon'
expect_refusal 'east-left people 5' 2 'people need a crosswalk'
expect_refusal 'tram_lead 5 5' 2 'unexpected 5'
expect_refusal 'east colour 3' 2 'unknown setting colour'
expect_refusal 'seed 1.5' 2 'expected a whole number'

# Whatever a phase is called, its conflict with a phase that runs beside it stops the plan. The names
# are all the words of the sample plan, each by itself and as a crosswalk.
sed 's/#.*//' plans/rush-hour.plan | tr -s ' ' '\n' | sed -n '/./ { p; s/^/walk:/p; }' | sort -u > "$work/names"
while read -r name; do
  for conflict in "east $name" "$name east"; do
    printf '%s\n' "phase $name 2 1  5 9 2 3 1 5" "conflict $conflict" | cat plans/rush-hour.plan - > "$work/plan"
    code=0
    "$work/bench" "$work/plan" > "$work/out" 2>&1 || code=$?
    case "$code $(cat "$work/out")" in
      "1 The plan is refused: ${conflict% *} and ${conflict#* } conflict, "*) ;;
      "2 $work/plan:$(($(wc -l < "$work/plan") - 1)): "*) ;;  # The name itself was refused.
      *) echo "The conflict '$conflict' was misread: $(head -n 1 "$work/out")"; exit 1 ;;
    esac
  done
done < "$work/names"

# The sample plan gets no warning. A phase with neither recall nor silent_after gets one, in the plan's
# order, and the run is the same.
for option in '' --no-priority; do
  "$work/bench" $option plans/rush-hour.plan > "$work/expected" 2> "$work/said"
  diff /dev/null "$work/said"
  grep -Ev '^(west|north)-left +silent_after' plans/rush-hour.plan > "$work/plan"
  "$work/bench" $option "$work/plan" > "$work/out" 2> "$work/said"
  cmp "$work/expected" "$work/out"
  printf 'Warning: a dead detector on %s would never be noticed. Give it recall or silent_after.\n' west-left north-left |
    diff - "$work/said"
done

# A setting that's given twice keeps its last value.
run_with 'east min_red 60' 'east min_red 6'
"$work/bench" plans/rush-hour.plan | cmp - "$work/out"
