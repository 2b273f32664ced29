# Reviews

## 2027-01-07, after `undo`
**No bug found.** One thing needs the owner's word.

### For the owner to decide
**`undo` doesn't mend a slip if a chariot rolled, even when it was his reply that rolled it.** With
`--day 12`, type `pull 800`, `walk 500 to 6` and `undo`. He answers the walk by rolling Darpadalana,
and `undo` says "A chariot has rolled, and chariots only move forward, so 'walk 500 to 6' stands."
Every earlier move then stands too, and so does the last move of any journey.

The ticket asks for the move to be taken back "along with anything that Madhab Babu played", and makes
no exception. The program refuses on purpose, because SPEC.md says that chariots move only forward,
and NOTES.md has it as an open question. It hurts most where a slip lets him finish a haul. In the
games below, about one move in eleven couldn't be taken back, and in three of five of those the roll
was his. The refusal doesn't make a roll final, since deleting the kept file's last line still takes
it back. I'd allow it: a move that's taken back was never made, so no chariot moves backward in play.

### What I tried
- 299 whole festivals, against all three rivals, with random and hinted moves, refused moves, 19,000
  moves taken back, and days up to 4294967295. A separate model of the rules agreed with every move,
  crowd, score, prompt and verdict, and the kept file was right after every line. The 243 against
  the gentle and shrewd rivals were also killed and resumed at random, and each matched, word for
  word, a single sitting without the moves that were taken back.
- The ticket's 7 cases and the 14 older ones, which all match.
- Kept files with a byte order mark, Windows line ends, no last newline, blank lines, bad bytes, a
  10 MB line, `undo`, `quit` or `hint`, or a second festival, and one cut short. Also links, odd
  names, a folder, and a file changed or removed during a sitting. Each was played or refused as
  README.md and NOTES.md say. I couldn't try a file that the user may not write, or a full disk.
- 200 races between an `undo` and another sitting's move, of which exactly one won each time, and 300
  kills during a stream of saves, which always left a whole file.
- Wrong options, odd numbers and commas, a 200 MB line, and the program piped into itself.
- His thinking time, which nothing limits. The slowest of 11,000 masterly replies took 2.5 seconds.

## 2027-01-07, a second look
**No bug found.** The question above, on `undo` after a roll, is still open, and its example still
behaves as described. This review looked where that one didn't.

### What I tried
- All that's printed about the road, against a separate model, in 11,700 whole festivals (76 of them
  masterly): each picture's labels, arrows, pins, ropes, captions and totals, the news word for word,
  when he makes a remark and the number in it, the list from `moves`, and the 80 columns. All agreed,
  and each of 32,000 hints was accepted when typed back.
- Lopsided play in those festivals: only walking, always pulling, all 11,200 at one post, and running
  out of groups so that he plays on alone, which happened five times.
- The setup of days 0 to 9999, against NOTES.md, and the 8 cases in turns.jsonl, which all match.
- A real terminal: Ctrl-D, also in mid-line, Ctrl-C while he thinks, a hang-up, a stop and continue,
  arrow keys and pasted lines. Also closed or full standard streams. No move that was told was lost.
- Making the kept file: 200 races between two new sittings, of which exactly one won each time, and
  400 kills just after starting. The next sitting always worked, and left no stray file.
- Saves that run out of room (by a limit on file size) or of open files, and `undo` after the folder
  was renamed, a link was pointed elsewhere or another sitting had moved. Each save that couldn't be
  made gave exit code 2 and left the file whole. Also 255-byte and non-UTF-8 names, a dangling or
  looping link, UTF-16, and stray carriage returns. A file that the user may not write is still untried.
- A hunt for slow masterly replies, using `undo` to follow the slowest of five walks at each turn.
  The worst of 3,000 took 1.8 seconds.
