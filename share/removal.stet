// What a supervisor says about parcels that have left the line without finishing their stage.

// `not_found` is for a shortfall when the floor is counted.
pub table Cause | label: Str {
  seized        | "Seized"
  sent_back     | "Sent back"
  abandoned     | "Abandoned"
  not_found     | "Not found"
}

pub type RemovedCount = Int where 1 <= it <= 1_000_000, "Enter a whole number from 1 to 1,000,000."

pub type Note = Text where it.char_count() <= 200, "Keep the note to 200 characters."
