#!/bin/sh
# Plays whole festivals against the built program through pipes, a line at a time, taking every hint.
set -eu

play() {
  mkfifo typed
  { "$PROGRAM" "$@" < typed; echo "exit $?"; } | {
    exec 3> typed
    while IFS= read -r line; do
      printf '%s\n' "$line"
      case $line in
        'Your move.'*) echo hint | tee -a moves >&3 ;;
        "Type 'home'"*) echo home | tee -a moves >&3 ;;
        *'In your place, I should '*)
          move=${line#*I should }
          echo "${move%.*}" | tee -a moves >&3 ;;
      esac
    done
  }
  rm typed
}

for rival in gentle shrewd masterly; do
  : > moves
  play --day 4294967295 --rival $rival > played
  test "$(grep -c '^All three chariots have arrived' played)" -eq 2
  grep -qx 'exit 0' played

  # The same day and the same moves give the same game, word for word.
  { "$PROGRAM" --day 4294967295 --rival $rival < moves; echo "exit $?"; } | cmp - played
  grep -v '^A TURN AT THE ROPE' played | cksum >> games
  sed "/^Type 'home'/q" played | grep -e "^Madhab Babu's " -e 'In your place' | cksum >> choices
done

# On the first journey, his replies and hints are the ones that he has always given. Only new wording
# may change these.
cmp choices <<'END'
1468016391 2252
4272186864 2908
223708457 2384
END

# The option changes how he plays, and not just the title.
test "$(sort -u games | wc -l)" -eq 3

# Input that can't be read, here a folder, isn't taken for the end of the input.
status=0
"$PROGRAM" < . > played 2> complaint || status=$?
test $status -eq 2
grep -q '^rope: ' complaint

# A line of ten megabytes is just another mistake.
head -c 10000000 /dev/zero | tr '\0' 9 | "$PROGRAM" > played
grep -q "^Try 'walk" played
