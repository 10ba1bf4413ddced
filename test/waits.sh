#!/bin/sh
# Checks the bench's own simulation and counting, on small plans: its arrivals, what its detectors see,
# and its timeline and tables, against figures that were worked out by hand.
. test/common.sh

# This is the same bench, but for where its arrivals come from.
compile -Dadd_arrivals=listed_arrivals -c hosts/c/bench.c -o "$work/listed.o"
link "$work/listed.o" test/listed_arrivals.c hosts/c/report.c hosts/c/scenario.c hosts/c/street.c -o "$work/listed"

cat > "$work/two-streets" <<END
phase main 1 1  5 20 2 3 1 10
phase side 1 2  5 20 2 3 1 10
main tram_extension 10
side crosswalk 4 6
conflict main side walk:side
tram_lead 5
run_for 50
END

cat > "$work/arrivals" <<END
0 car 1     0 car 1.5    0 car 27     0 car 41
0 tram 12   0 tram 24    0 tram 48    0 tram 55
1 car 2     1 car 3      1 car 49.5
1 person 4  1 person 19  1 person 21  1 person 45
END

"$work/listed" "$work/two-streets" < "$work/arrivals" > "$work/out"
expect_rows "$timeline" <<END
0:01.0  G  .   main: green (a vehicle is waiting)          # Its cars leave at 3 and 5.
0:07.0  G  .   main: held for a tram, for up to 10.0 s     # The tram passes at 12.
0:12.1  y  .   main: yellow (no more traffic)
0:15.1  r  .   main: red (the yellow is over)
0:16.1  .  GW  side: green (a vehicle is waiting)          # Its cars leave at 18.1 and 20.1.
0:16.1  .  GW  side: walk (the button was pressed)
0:20.1  .  Gf  side: flashing (the walk time is over)
0:26.1  .  y   side: yellow (no more traffic)
0:26.1  .  y   side: don't walk (the crossing time is over)
0:29.1  .  r   side: red (the yellow is over)
0:30.1  G  .   main: green (a tram is coming)              # Its car leaves at 32.1.
0:35.1  y  .   main: yellow (no more traffic)
0:38.1  r  .   main: red (the yellow is over)
0:39.1  .  GW  side: green (the button was pressed)
0:39.1  .  GW  side: walk (the button was pressed)
0:43.1  .  Gf  side: flashing (the walk time is over)
0:49.1  .  y   side: yellow (no more traffic)
0:49.1  .  y   side: don't walk (the crossing time is over)
END

# The columns are the count, the mean, the longest, and how many are still waiting.
expect_rows "$waits" <<END
cars    main  4   4.9   9.0  1  # 2 + 3.5 + 5.1 + 9
cars    side  3  11.2  17.1  1  # 16.1 + 17.1 + 0.5, since the last meets a yellow
people  side  4   8.8  18.1  1  # 12.1 + 0 + 18.1 + 5
trams   main  3   2.7   6.1  1  # 0 + 6.1 + 2, and the last hasn't arrived
END

# With their ticks, main's turn takes 20.1 + 10.1 + 4.2 seconds, and side's 20.1 + 0.1 + 4.2.
expect_rows '^calls ' <<END
calls  main  11.1  58.8  # From 19, when the second tram comes within the lead.
calls  side  18.1  64.9  # From 21. The limit has 6.1 more, for a crossing.
END

# The columns are the trams, those that stopped, and the greens that were held, cut and skipped.
expect_rows '^[Pp]riority ' <<END
Priority        trams stopped held cut skipped
priority  main  3     2       1    0   0        # The one that's still waiting has stopped.
priority  side  0     0       0    0   0
END

# Without priority, main is green from 1 to 7, 25 to 30 and 48, and side from 11 to 21 and 34 to 44.
"$work/listed" --no-priority "$work/two-streets" < "$work/arrivals" > "$work/out"
expect_rows "$waits" <<END
cars    main  4   3.6   9.0  0  # 2 + 3.5 + 0 + 9, and the last leaves at the last tick
cars    side  3   7.8  12.0  1  # 11 + 12 + 0.5
people  side  4  10.0  15.0  1  # 7 + 15 + 13 + 5
trams   main  3   4.7  13.0  0  # 13 + 1 + 0
END

expect_rows '^priority ' <<END
priority  main  3  2  0  0  0
priority  side  0  0  0  0  0
END

# The side street is skipped, then has a turn that can't be cut, and is cut on the one after.
printf '%s\n' 'side skip_within 8' 'tram_lead 10' 'run_for 60' | cat "$work/two-streets" - > "$work/skipping"
cat > "$work/more-arrivals" <<END
0 tram 1  0 tram 16  0 tram 20  0 tram 30  0 tram 58
1 car 2   1 car 2    1 car 2    1 car 2
1 car 40  1 car 40   1 car 40   1 car 40
END

"$work/listed" "$work/skipping" < "$work/more-arrivals" > "$work/out"
expect_rows ': (green|yellow|held|skipped)' <<END
0:00.0  G  .   main: green (a tram is coming)
0:05.0  y  .   main: yellow (no more traffic)              # The next tram is too far off for a hold.
0:09.0  G  .   main: green (a tram is coming)
0:09.0  G  .   side: skipped for a tram                    # It's 7 seconds away now.
0:14.0  G  .   main: held for a tram, for up to 10.0 s
0:16.1  G  .   main: held for a tram, for up to 7.9 s
0:20.1  y  .   main: yellow (no more traffic)
0:24.1  .  G   side: green (a vehicle is waiting)          # Its last car leaves at 32.1.
0:34.1  .  y   side: yellow (no more traffic)
0:38.1  G  .   main: green (a tram is coming)              # That tram has stood since 30.
0:43.1  y  .   main: yellow (no more traffic)
0:47.1  .  G   side: green (a vehicle is waiting)
0:52.1  .  y   side: yellow (cut short for a tram)
0:56.1  G  .   main: green (a tram is coming)
END

expect_rows '^calls ' <<END
calls  main  18.0   58.8  # From the yellow at 20.1.
calls  side  22.1  129.8  # From 2, in spite of the skip. The limit is twice what it was.
END

expect_rows '^priority ' <<END
priority  main  5  1  1  0  0  # One green was held for two trams.
priority  side  0  0  0  1  1
END

# Whenever a run ends, the trams that stopped are those that met anything but a green.
trams='0 3 12 19.9 20 24 30 30 33.3 41 48 55'
{ printf '0 tram %s\n' $trams; printf '1 car %s\n' 2 3 25 26 44; } > "$work/tram-arrivals"
for option in '' --no-priority; do
  for end in $(for time in $trams; do awk "BEGIN { print $time, $time + 0.05, $time + 0.1, $time + 2 }"; done); do
    echo "run_for $end" | cat "$work/two-streets" - > "$work/plan"
    "$work/listed" $option "$work/plan" < "$work/tram-arrivals" > "$work/out" 2> "$work/said"
    awk -v trams="$trams" -v end="$end" '
      BEGIN { count = split(trams, arrival) }
      /^ *0:/ { for (i = 1; i <= count; i++) if (substr($1, 3) + 0 <= arrival[i]) light[i] = $2 }
      $1 == "priority" && $2 == "main" { printed = $4 }
      END {
        for (i = 1; i <= count; i++) stopped += arrival[i] <= end && light[i] != "G"
        if (printed != stopped) { print "By " end " s, " stopped " trams had stopped, and the bench counted " printed; exit 1 }
      }
    ' "$work/out"
  done
done

# A car that's there at the first tick is seen at once.
echo '0 car 0' | "$work/listed" "$work/two-streets" > "$work/out"
expect_rows "$timeline" <<END
0:00.0  G  .   main: green (a vehicle is waiting)
END

# The waits are the same whenever the first car comes.
waits_from() {
  awk -v shift="$1" '{ for (i = 3; i <= NF; i += 3) $i += shift - 1; print }' "$work/arrivals" > "$work/shifted"
  awk -v shift="$1" '$1 == "run_for" { $2 += shift - 1 } { print }' "$work/two-streets" > "$work/plan"
  "$work/listed" "$work/plan" < "$work/shifted" | grep -E "$waits|^calls "
}
waits_from 1 > "$work/expected"
for start in 0 0.1 0.2 2 3600; do waits_from "$start" | diff "$work/expected" -; done

# Without priority a tram is seen as a car is, so a dead detector misses it and stays silent.
printf '%s\n' 'main silent_after 5 dead 0 50' 'run_for 20' | cat "$work/two-streets" - > "$work/plan"
echo '0 tram 12' | "$work/listed" --no-priority "$work/plan" > "$work/out"
expect_rows "$timeline" <<END
0:05.0  G  .   main: green (its detector has failed)
0:05.0  G  .   main: the detector is silent
END

# The rest use the bench's own arrivals, on one street that's always green.
run_one_street() {
  printf '%s\n' 'phase main 1 1  5 20 2 3 1 10' 'main recall crosswalk 4 6' "$@" > "$work/plan"
  "$work/bench" "$work/plan" > "$work/out"
}

# 36,000 an hour is one at every tick, so 101 arrive in 10 seconds.
run_one_street 'main cars 36000 people 36000' 'run_for 10'
expect_rows "$waits" <<END
cars    main  101  4.8  9.6  96  # 5 leave, after 2 + 3.9 + 5.8 + 7.7 + 9.6. The rest add 9.5 * 96 / 2.
people  main  101  1.8  6.0   0  # The 61 who come from 4 on wait for the walk at 10: 6 * 61 / 2.
END

# These waits add up to more microseconds than 64 bits hold. Car n of the 750,000 that leave waits
# 2 + 1.9 * n seconds, and the rest wait half as long as the first of them, on average.
run_one_street 'main cars 36000' 'run_for 1500000'
expect_rows "$waits" <<END
cars  main  15000001  712500.1  1425000.1  14250001
END

# Nor does anything overflow when every time is the largest that a plan file can give. The side street
# has one green of 1e9 seconds to wait for.
cat > "$work/plan" <<END
phase main 1 1  1e9 1e9 1e9 1e9 1e9 1e9
phase side 1 2  1e9 1e9 1e9 1e9 1e9 1e9
main recall min_red 1e9 tram_extension 1e9 crosswalk 1e9 1e9 silent_after 1e9 stuck 1e9 1e9 dead 1e9 1e9
side crosswalk 1e9 1e9 people 36000
tram_lead 1e9
stuck_after 1e9
run_for 1500000
END
"$work/bench" "$work/plan" > "$work/out"
expect_rows "$waits" <<END
people  side  15000001  750000.0  1500000.0  15000001
END

# A person and a tram that wait at a red for stuck_after are reported.
cat > "$work/plan" <<END
phase main 1 1  60 60 2 3 1 60
phase side 1 2  5 20 2 3 1 10
main recall
side recall crosswalk 4 6 people 36000 trams 36000
stuck_after 10
run_for 70
END
"$work/bench" "$work/plan" > "$work/out"
expect_rows 'side: (the button is stuck|green|.*overdue)' <<END
0:10.0  G  .   side: the button is stuck
0:50.0  G  .   side: a tram is overdue, and has lost its priority
1:04.0  .  GW  side: green (a tram is coming)
1:04.1  .  GW  side: the overdue tram has gone
END

# A tram arrives 40 seconds after it's first seen.
run_one_street 'main trams 36000' 'run_for 41'
expect_rows "$waits" <<END
trams  main  11  0.0  0.0  0
END

# Over 100 hours, each count is within four standard deviations of its rate.
run_one_street 'main cars 400 people 100 trams 25' 'run_for 360000'
awk '
  BEGIN { expected["cars"] = 40000; expected["people"] = 10000; expected["trams"] = 2500 }
  $1 in expected && ($3 - expected[$1]) ^ 2 <= 16 * expected[$1] { good++ }
  END { exit good != 3 }
' "$work/out" || { echo 'The counts are far from their rates:'; tail "$work/out"; exit 1; }

# Without priority, no traffic on a street whose detector has failed can change the timeline.
timeline_with() {
  printf '%s\n' 'run_for 900' 'side cars 200' "$1" | cat "$work/two-streets" - > "$work/plan"
  "$work/bench" --no-priority "$work/plan" | grep -E "$timeline"
}
for fault in 'dead 0 901' 'dead 0 901 silent_after 30' 'stuck 0 901'; do
  timeline_with "main $fault" > "$work/empty"
  for traffic in 'cars 300' 'trams 60' 'cars 300 trams 60'; do
    timeline_with "main $fault $traffic" | cmp -s "$work/empty" - ||
      { echo "A detector with '$fault' saw '$traffic'."; exit 1; }
  done
done
