// What people and crowds are called, wherever they're printed.

pub const rival = "Madhab Babu"

pub fn headcount(hundreds: Int) -> Text { (100 * hundreds).with_commas() }
