# A main street with trams runs east and west, and a side street crosses it. Times are in seconds.

#      name        ring  group  min  max  passage  yellow  red  fallback
phase  west-left   1     1      5    15   2        3       1    8
phase  east        1     1      10   40   2.5      4       2    30
phase  east-left   2     1      5    15   2        3       1    8
phase  west        2     1      10   40   2.5      4       2    30
phase  south-left  1     2      5    12   2        3       1    7
phase  north       1     2      7    28   2.5      3.5     2    20
phase  north-left  2     2      5    12   2        3       1    7
phase  south       2     2      7    28   2.5      3.5     2    20

# A crosswalk has a walk time and a crossing time.
east   crosswalk 7 12  recall  tram_extension 12
west   crosswalk 7 12  recall  tram_extension 12
north  crosswalk 5 16  silent_after 300
south  crosswalk 5 16  silent_after 300

# Without recall or silent_after, a dead detector would leave its cars waiting for good.
west-left   silent_after 900
east-left   silent_after 900
south-left  silent_after 900
north-left  silent_after 900

# These give way to a tram that will arrive in less than this, but never twice in a row.
west-left   skip_within 10
east-left   skip_within 10
south-left  skip_within 22
north       skip_within 22
north-left  skip_within 22
south       skip_within 22

# After a yellow, these stay red for at least this long, even if the side street is skipped.
east  min_red 6
west  min_red 6

tram_lead    25
stuck_after  300

# The first movement on a line conflicts with the rest. walk:east is the crosswalk beside east.
conflict  west-left   east   walk:east   south-left north north-left south  walk:north walk:south
conflict  east-left   west   walk:west   south-left north north-left south  walk:north walk:south
conflict  east                           south-left north north-left south  walk:north walk:south
conflict  west                           south-left north north-left south  walk:north walk:south
conflict  south-left  north  walk:north  walk:east walk:west
conflict  north-left  south  walk:south  walk:east walk:west
conflict  north                          walk:east walk:west
conflict  south                          walk:east walk:west

# The rest is the traffic to try the plan on, in arrivals per hour.
run_for  3600
seed     1

east        cars 480  people 60  trams 12
west        cars 420  people 60  trams 12
north       cars 240  people 25
south       cars 200  people 25
west-left   cars 60
east-left   cars 70
south-left  cars 40
north-left  cars 45

# South's detector sticks on for a while, and later north's goes dead.
south  stuck 600 1500
north  dead 2400 3300
