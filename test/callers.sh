#!/bin/sh
# Builds and runs the C callers other than the bench: README.md's example, one with a late tram, and
# one that pins the numbers of the library's reasons and refusals.
. test/common.sh

sed -n '/^```c$/,/^```$/p' README.md | sed '/^```/d' > "$work/example.c"
link "$work/example.c" -o "$work/example"
"$work/example" > "$work/out"
expect_row '^side is green at 18 s: a vehicle is waiting$'

link test/late_tram.c -o "$work/late_tram"
"$work/late_tram"

compile -fsyntax-only test/codes.c
