# Writes a plan whose side street has random spells, and prints what the bench should say of them,
# in any order. Times are in hundredths of a second, so a tick is 10.
function below(limit) { return int(rand() * limit) }
function write(text) { print text > plan; lines++ }
function covers(spell, time) { return from[spell] <= time && time < until[spell] }

# Half of the times are on a tick.
function draw_time(limit) { return below(2) ? below(limit) : 10 * below(limit / 10) }

function write_spells(count,  spell) {
  for (spell = 1; spell <= count; spell++) {
    kind[spell] = below(2) ? "stuck" : "dead"
    from[spell] = draw_time(600)
    until[spell] = from[spell] + draw_time(below(2) ? 20 : 200)
    write("side " kind[spell] " " from[spell] / 100 " " until[spell] / 100)
    line[spell] = lines
  }
}

function first_clash(count,  spell, other, time) {
  for (spell = 1; spell <= count; spell++)
    for (other = 1; other < spell; other++)
      for (time = from[spell]; time < until[spell]; time++)
        if (kind[other] != kind[spell] && covers(other, time)) return spell
}

BEGIN {
  srand(seed)
  count = 1 + below(6); run_for = 300 + draw_time(300); is_jammed = below(2); is_run_for_first = below(2)
  write("phase main 1 1  60 60 2 3 1 60")
  write("phase side 1 2  5 20 2 3 1 10")
  write("main recall")
  write("side silent_after 0.1 cars " 36000 * is_jammed)
  write("stuck_after 0.1")
  if (is_run_for_first) write("run_for " run_for / 100)
  write_spells(count)
  if (!is_run_for_first) write("run_for " run_for / 100)

  if (clash = first_clash(count)) {
    print "exit 2"
    print plan ":" line[clash] ": a stuck spell and a dead one overlap on side"
    exit
  }

  # The library reports a failure at the second tick of each stretch with the same reading.
  print "exit 0"
  for (time = 0; time <= run_for; time += 10) {
    is_on = is_jammed
    for (spell = 1; spell <= count; spell++) if (covers(spell, time)) { is_on = kind[spell] == "stuck"; is_tried[spell] = 1 }
    stretch = is_on == was_on ? stretch + 1 : 1
    if (stretch == 2) printf "0:%04.1f %s\n", time / 100, is_on ? "stuck on" : "silent"
    was_on = is_on; last_tick = time
  }

  for (spell = 1; spell <= count; spell++) {
    if (is_tried[spell] || from[spell] == until[spell]) continue
    why = from[spell] > last_tick ? "starts after the run's last tick" : "falls between two ticks"
    print "Warning: the " kind[spell] " spell on side at line " line[spell] " is never tried, since it " why "."
  }
}
