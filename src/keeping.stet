// The file that --keep names, which holds the player's history, as history_text.stet writes it.
import io

// `contents` is what the file held when this sitting last read or saved it.
pub type KeptFile { path: Path, pub readonly contents: List<u8> }

// Returns none if there's no such file.
pub fn KeptFile.open(path: Path) -> KeptFile? {
  claim never uses files except [files.read]

  contents = io.read(path) catch io.Error { reason: :missing, .. } { return none }
  KeptFile { path, contents }
}

pub fn KeptFile.create(path: Path, heading: Str) -> KeptFile {
  contents = concat([heading, "\n"])
  io.save_new(path, contents)
  KeptFile { path, contents }
}

pub fn KeptFile.add(edit self, line: Str) {
  claim if succeeds { io.update returned _ }

  separator = if @contents.ends_with("\n") { "" } else { "\n" }
  @save(concat([@contents, separator, line, "\n"]))
}

// The other lines stay as they are, with their line ends.
pub fn KeptFile.remove_last_line(edit self) {
  claim if succeeds { io.update returned _ }

  // What's left is whole lines, and what's gone is just one.
  claim if succeeds {
    spec gone = (old @contents)[@contents.size..]
    old @contents == @contents + gone
      and @contents.last() == '\n'
      and gone.size > 0
      and not gone[..gone.size - 1].has('\n')
  }

  unended = @contents.strip_suffix("\n") else @contents[..]
  newline = unended.find_last('\n') else panic("the heading is never removed")
  @save(@contents[..newline + 1])
}

// The whole file is replaced in one step. If an append were cut short, 'walk 2000 to 10' could be
// left as 'walk 2000 to 1'.
fn KeptFile.save(edit self, take contents: List<u8>) {
  io.update(@path, found => {
    // Another sitting may have saved moves since, and those mustn't be overwritten.
    if found is none { fail io.error(@path, :missing) }
    if found != @contents[..] { fail io.error(@path, :changed) }
    contents
  })

  @contents = contents
}
