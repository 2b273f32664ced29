// What people, places and crowds are called, wherever they're printed.
import ./festival { Journey }
import ./pilgrims { group_count }

pub const rival = "Madhab Babu"

// One for each group, in the order that a Game keeps them.
pub const home_towns: [Str; group_count] = [
  "Pipili", "Konark", "Nayagarh", "Koraput", "Angul", "Jajpur", "Bhadrak", "Baripada", "Ranchi",
  "Balasore", "Sambalpur", "Raipur", "Cuttack",
  "Raghurajpur", "Gopalpur", "Khordha", "Rayagada", "Dhenkanal", "Keonjhar", "Bargarh", "Balangir",
  "Guwahati", "Rourkela", "Berhampur", "Kolkata", "Bhubaneswar",
]

// A group's size as the player types it, as in 1100.
pub fn typed_size(hundreds: Int) -> Int { 100 * hundreds }

// A number of pilgrims as it's written in a sentence, as in 1,100.
pub fn headcount(hundreds: Int) -> Text { typed_size(hundreds).with_commas() }

// What stands at post 0, and what stands at the last post.
pub table road_ends(journey: Journey) -> (Str, Str) {
  :out     => ("Lion Gate", "Gundicha Temple")
  :home(_) => ("Gundicha Temple", "Lion Gate")
}

// When the chariots will next be pulled.
pub table next_time(journey: Journey) -> Str {
  :out     => "on the journey home"
  :home(_) => "next year"
}
