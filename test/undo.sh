#!/bin/sh
# Kills the built program as soon as it has told of an undo. The move has to stay gone, and the next
# sitting has to go on just as that one would have.
set -eu

printf 'day 2 masterly\nw 1000 1\nw 700 3\n' > puri.txt
printf 'undo\nw 700 3\n' | "$PROGRAM" --keep puri.txt | sed "1,/^You take back/d" > unbroken
test -s unbroken

mkfifo typed printed
"$PROGRAM" --keep puri.txt < typed > printed &
exec 3> typed 4< printed
echo undo >&3
while IFS= read -r line; do
  case $line in "You take back 'walk 700 to 3'."*) break ;; esac
done <&4

kill -KILL $!
status=0
wait $! 2> notice || status=$?
test $status -eq 137
printf 'day 2 masterly\nw 1000 1\n' | cmp - puri.txt

echo 'w 700 3' | "$PROGRAM" --keep puri.txt | sed -n '/^Your move/,$p' > later
sed 1d unbroken | cmp - later
