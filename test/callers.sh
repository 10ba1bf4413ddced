#!/bin/sh
# Checks what a C caller relies on: README.md's example and commands, a late tram, and the numbers of
# the library's reasons and refusals.
. test/common.sh

sed -n '/^```c$/,/^```$/p' README.md | sed '/^```/d' > "$work/example.c"
link "$work/example.c" -o "$work/example"
"$work/example" > "$work/out"
expect_row '^side is green at 18 s: a vehicle is waiting$'

# README.md's commands run as shown. They build in dist/, which no other script uses.
mkdir -p dist
cp "$work/example.c" dist/example.c
sed -n '/^```sh$/,/^```$/p' README.md | sed '/^```/d' > "$work/commands"
sh -e "$work/commands" > "$work/out"
expect_row '^priority west 16 0 5 0 0$' '^side is green at 18 s: a vehicle is waiting$'

link test/late_tram.c -o "$work/late_tram"
"$work/late_tram"

compile -fsyntax-only test/codes.c
