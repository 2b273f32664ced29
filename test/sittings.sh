#!/bin/sh
# Plays a whole festival against the built program, and kills it after the news of every move. The
# sittings together have to print just what a single one does.
set -eu

tr ';' '\n' <<'END' | sed 's/^ //' > moves
pull 1000 darpadalana; pull 1100 darpadalana; pull 900 nandighosha; pull 600 taladhwaja
pull 1500 taladhwaja; pull 500 nandighosha; pull 300 darpadalana; walk 2000 to 10
pull 2000 nandighosha; home; pull 1000 darpadalana; pull 900 taladhwaja; pull 800 nandighosha
pull 700 darpadalana; pull 1500 darpadalana; pull 400 nandighosha; pull 200 nandighosha
walk 600 to 5; pull 1100 nandighosha; walk 1200 to 10; pull 1200 nandighosha
END

until_asked() {
  while IFS= read -r line; do
    printf '%s\n' "$line"
    case $line in 'Your move.'* | "Type 'home'"*) return ;; esac
  done
}

"$PROGRAM" --day 57 --rival gentle < moves | { until_asked > opening; cat > unbroken; }
grep -q 'win the festival!' unbroken

mkfifo typed printed
while IFS= read -r move; do
  "$PROGRAM" --day 57 --rival gentle --keep puri.txt < typed > printed &
  exec 3> typed 4< printed
  until_asked <&4 > opening
  echo "$move" >&3
  until_asked <&4 >> pieced

  # The last sitting ends by itself.
  expected=0 status=0
  grep -q 'win the festival!' pieced || { kill -KILL $!; expected=137; }
  wait $! 2> notice || status=$?
  test $status -eq $expected
  exec 3>&- 4<&-
done < moves

cmp unbroken pieced
{ echo 'day 57 gentle'; cat moves; } | cmp - puri.txt

# A line of ten megabytes is just another flaw.
{ echo 'day 57 gentle'; head -c 10000000 /dev/zero | tr '\0' 9; } > long.txt
status=0
"$PROGRAM" --keep long.txt < moves > played 2> complaint || status=$?
test $status -eq 2
test ! -s played
grep -q 'long.txt: line 2 ' complaint
