// The file that --keep names, which holds a festival's diary.
import io

// `contents` is what the file held when this sitting last read or saved it.
pub type KeptFile { path: Path, pub readonly contents: List<u8> }

// Returns none if there's no such file.
pub fn KeptFile.open(path: Path) -> KeptFile? {
  claim never uses files except [files.read]

  contents = io.read(path) catch io.Error { reason: :missing, .. } { return none }
  KeptFile { path, contents }
}

pub fn KeptFile.create(path: Path, heading: Str) -> KeptFile {
  contents = concat([heading, "\n"])
  io.save_new(path, contents)
  KeptFile { path, contents }
}

// The whole file is replaced in one step. If an append were cut short, 'walk 2000 to 10' could be
// left as 'walk 2000 to 1'.
pub fn KeptFile.add(edit self, line: Str) {
  claim if succeeds { io.update returned _ }

  separator = if @contents.ends_with("\n") { "" } else { "\n" }
  longer = concat([@contents, separator, line, "\n"])
  io.update(@path, found => {
    // Another sitting may have saved moves since, and those mustn't be overwritten.
    if found is none { fail io.error(@path, :missing) }
    if found != @contents[..] { fail io.error(@path, :changed) }
    longer
  })

  @contents = longer
}
