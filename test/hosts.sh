#!/bin/sh
# Builds the library and the bench, and runs the bench on good and bad plans.
set -eu

stet build --lib c junction.stet -o dist/c
cc -O2 -Wall -Wextra -Werror -iquote dist/c hosts/c/*.c dist/c/junction_rt.c dist/c/libjunction.a -pthread -o dist/bench

work=$(mktemp -d)
trap 'rm -r "$work"' EXIT

# Adds a line to the sample plan, and expects this exit code and message, with no other output.
expect_refusal() {
  echo "$1" | cat plans/rush-hour.plan - > "$work/plan"
  code=0
  dist/bench "$work/plan" > "$work/out" 2>&1 || code=$?
  said=$(sed "s|^$work/plan:[0-9]*: ||" "$work/out")
  [ "$code $said" = "$2 $3" ] || { echo "For '$1', the bench gave: $code $said"; exit 1; }
}

expect_refusal 'conflict west-left west' 1 \
  "The plan is refused: west-left and west conflict, but could be green together, because they're in different rings of the same group."
expect_refusal 'phase extra 1 3  5 4 2 3 1 5' 1 'The plan is refused: extra: the maximum green is less than the minimum.'
expect_refusal 'conflict east nowhere' 2 "there's no phase called nowhere"
expect_refusal 'phase east 1 3  5 9 2 3 1 5' 2 "there's already a phase called east"
expect_refusal 'phase extra 3 3  5 9 2 3 1 5' 2 'the ring must be 1 or 2'
expect_refusal 'east cars nan' 2 'expected a number from 0 to 1e9, not nan'
expect_refusal 'east crosswalk 7' 2 'the line ends too soon'
expect_refusal 'east-left people 5' 2 'people need a crosswalk'
expect_refusal 'tram_lead 5 5' 2 'unexpected 5'

[ "$(dist/bench plans/rush-hour.plan)" = 'The plan is accepted.' ]
