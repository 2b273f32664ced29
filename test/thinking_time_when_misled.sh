#!/bin/sh
# By the seventh move, the moves that look best at once are poor ones, which is the search's worst
# case. The masterly rival's reply should take less than his first six do together.
set -eu

tr ';' '\n' > moves <<'END'
w 900 9; w 600 3; w 300 5; w 1100 8; w 300 7; w 1100 7; w 1100 6
END

# Builds and machines differ, so the limit on processor time is three times what those six take.
head -n 6 moves | "$PROGRAM" --day 54 --rival masterly > played
times > spent
ulimit -t "$(awk -F '[ms]' 'NR == 2 { print int(3 * (60 * $1 + $2)) + 1 }' spent)"
"$PROGRAM" --day 54 --rival masterly < moves > played

grep "^Madhab Babu's " played > replies
diff - replies <<'END'
Madhab Babu's 800 from Bargarh take up a rope of Darpadalana. It needs 400
Madhab Babu's 2,000 from Bhubaneswar walk from post 8 to post 7.
Madhab Babu's 2,000 from Bhubaneswar walk from post 7 to post 6, beside the
Madhab Babu's 2,000 from Bhubaneswar take up a rope of Taladhwaja. Gongs ring,
Madhab Babu's 1,500 from Kolkata take up a rope of Taladhwaja. Conches sound,
Madhab Babu's 600 from Dhenkanal take up a rope of Nandighosha. It needs 1,000
Madhab Babu's 700 from Keonjhar take up a rope of Darpadalana. Gongs ring, 12
END
