#!/bin/sh
# The player only walks, so by the 27th move the masterly rival is down to his last group, and the
# player still has all thirteen. His replies should take about two seconds in all.
set -eu

tr ';' '\n' > moves <<'END'
w 1000 1; w 700 3; w 700 5; w 1200 6; w 800 10; w 900 5; w 500 4; w 500 7; w 400 2
w 600 8; w 1200 7; w 500 8; w 900 7; w 800 9; w 700 6; w 800 7; w 600 6; w 500 6
w 300 9; w 1200 8; w 500 7; w 400 5; w 800 8; w 300 6; w 600 8; w 400 7; w 2000 11
END

# This limits processor time, in seconds, so a busy machine doesn't fail it.
ulimit -t 15
"$PROGRAM" --day 2 --rival masterly < moves > played

# Every move was allowed, and answered.
test "$(grep -c "^Madhab Babu's .* from " played)" -eq 27
