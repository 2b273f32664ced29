// The player's history: an entry for each move that stands, and one for `home`.
part of session

// A move keeps a checkpoint, so that taking it back needs no search.
pub type Entry = move(spelling: Text, before: Checkpoint) | home

// All that a move and his reply can change, as it was before them.
pub type Checkpoint { game: Game, manners: Manners }
  claim @game.turn is :you

// What a typed line did to the history. An entry that was added is given by its own line.
pub type Change = added(line: Text) | removed_last

// A line that would play this entry again.
pub fn Entry.line(self) -> Text {
  match self {
    :move(spelling, _) => spelling
    :home => "home"
  }
}

fn Session.enter(edit self, take entry: Entry) -> Change {
  change = Change.added(entry.line())
  @history.push(entry)
  change
}

// Says whether this is that session with one more move, which is the next to be taken back.
spec fn Session.is_one_move_after(self, earlier: Session) -> Bool {
  @history.last() is some(:move(_, before))
    and earlier == Session {
      ..self,
      game: before.game,
      manners: before.manners,
      history: @history[..@history.size - 1],
    }
}

// A line adds one entry, takes one back, or changes nothing that a later sitting would need.
spec fn adds_or_takes_back_one_entry(before: Session, line: Str, after: Session) -> Bool {
  if after.journey != before.journey {
    after.history == before.history + [Entry.home]
  } else if commands.parse(line) returned :undo {
    after == before or before.is_one_move_after(after)
  } else if after.game != before.game {
    after.is_one_move_after(before) and after.ends_with_the_move_as_spelled()
  } else {
    after == Session { ..before, has_left: after.has_left }
  }
}

spec fn Session.ends_with_the_move_as_spelled(self) -> Bool {
  @history.last() is some(:move(spelling, _)) and commands.full_spelling returned spelling
}

// Unless a chariot has rolled, `undo` leaves no trace of the last move. It never waits for him.
spec fn undo_leaves_no_trace(before: Session, line: Str, after: Session) -> Bool {
  if commands.parse(line) returned :undo {
    search.best_move never called
      and if not before.game.is_over() {
        every earlier: Session {
          if before.is_one_move_after(earlier) and earlier.game.road == before.game.road {
            after == earlier
          }
        }
      }
  }
}

// The change that a response reports is exactly what happened to the history.
spec fn is_what_changed(change: Change?, before: [Entry], after: [Entry]) -> Bool {
  match change {
    some(:added(line)) => is_one_line_longer(after, before, line)
    some(:removed_last) => before.size > 0 and after == before[..before.size - 1]
    none => after == before
  }
}

pub spec fn is_one_line_longer(after: [Entry], before: [Entry], line: Str) -> Bool {
  after.last() is some(entry) and after == before + [entry] and match entry {
    :move(spelling, _) => line == spelling
    :home => line == "home"
  }
}
