import system { FakeDisk }

with Fs, Disk, FileInfo, FileControl = FakeDisk.new()

fn holding(contents: Str) -> KeptFile {
  io.save("puri.txt", contents)
  KeptFile.open("puri.txt") else panic("it has just been saved")
}

test "the last line is removed however it ends, and the others stay as they were" {
  (first, second) = ("\u{feff}Day 12  gentle{each("\n", "\r\n")}", " P 800 {each("\n", "\r\n")}")
  var file = holding("{first}{second}w 2,000 10{each("\n", "\r\n", "\r", "")}")
  file.remove_last_line()
  expect io.read_text("puri.txt") == first + second
  file.remove_last_line()
  expect io.read_text("puri.txt") == first
  file.add("walk 1100 to 8")
  expect io.read_text("puri.txt") == first + "walk 1100 to 8\n"
}

test "a line isn't removed from a file that has changed since" {
  var file = holding("day 12 gentle\np 800\n")
  io.save("puri.txt", "day 12 gentle\np 800\nw 2000 10\n")
  expect file.remove_last_line() fails io.Error { reason: :changed, .. }
  expect io.read_text("puri.txt") == "day 12 gentle\np 800\nw 2000 10\n"
}
