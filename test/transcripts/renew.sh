# Prints every transcript afresh, by running the command on its first line. From the project's top:
#
#     stet build && sh test/transcripts/renew.sh
#
# Then read `git diff`. The wording may change, but his moves may not (rule 10 of NOTES.md). To add a
# transcript, start its file with the command that its failing test shows.
set -eu

program=$PWD/tmp/main
rope() { "$program" "$@"; }

scratch=$(mktemp -d)
trap 'rm -rf "$scratch"' EXIT
for transcript in test/transcripts/*.txt; do
  command=$(head -n 1 "$transcript")
  (cd "$(mktemp -d "$scratch/XXXXXX")"; printf '%s\n' "$command"; eval "$command") > "$scratch/new"
  cp "$scratch/new" "$transcript"
done
