// Shifts, both as a supervisor plans them for every day and as they fall on one day.
import json { Json }
import time { Date, TimeOfDay }

pub type ShiftName = Text
  where not it.is_blank() and it.char_count() <= 20, "Enter a name of up to 20 characters."

// If `to` isn't after `from`, the shift ends on the next day.
pub data ShiftPlan { key id: Int, name: ShiftName, from: TimeOfDay, to: TimeOfDay }

// `day` is the day on which it starts. That, `from` and `to` are by the depot's clocks.
pub data Shift {
  name: ShiftName,
  day: Date,
  from: TimeOfDay,
  to: TimeOfDay,
  starts: Moment,
  ends: Moment,
} where starts < ends

// Everyone who is signed in may see all of these.
pub ShiftPlan is Json
pub Shift is Json

pub const max_shifts_a_day = 6

// A clerk can't be the first to report a shift whose day is further back than this.
pub const max_days_back = 14

pub const too_old_message: Text =
  "This shift is more than {max_days_back} days old, so a supervisor has to report it first."

pub fn Shift.overlaps(self, other: Shift) -> Bool { @starts < other.ends and other.starts < @ends }
