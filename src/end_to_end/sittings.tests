// What the other tests in this folder share.
import codec
import sha256

pub const two_moves = "day 12 gentle\npull 800 taladhwaja\nwalk 2000 to 10\n"

// Stands for every character of an output that's too long to write out.
pub fn fingerprint(output: Str) -> Text { codec.hex(sha256.sha256(output)[..8]) }

// Puts each of these on a line of its own. They're separated by semicolons or line breaks.
pub fn one_per_line(entries: Str) -> Text { entries.replace("; ", "\n") + "\n" }
