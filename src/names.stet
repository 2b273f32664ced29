// What people and crowds are called, wherever they're printed.
import ./pilgrims { group_count }

pub const rival = "Madhab Babu"

// One for each group, in the order that a Game keeps them.
pub const home_towns: [Str; group_count] = [
  "Pipili", "Konark", "Nayagarh", "Koraput", "Angul", "Jajpur", "Bhadrak", "Baripada", "Ranchi",
  "Balasore", "Sambalpur", "Raipur", "Cuttack",
  "Raghurajpur", "Gopalpur", "Khordha", "Rayagada", "Dhenkanal", "Keonjhar", "Bargarh", "Balangir",
  "Guwahati", "Rourkela", "Berhampur", "Kolkata", "Bhubaneswar",
]

pub fn headcount(hundreds: Int) -> Text { (100 * hundreds).with_commas() }
