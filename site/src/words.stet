// How the screens word shifts, counts and waits.
import locale
import time { Date, TimeOfDay }
import ../../share/line { Stage, arrivals }
import ../../share/shift { Shift }

// "Mon Mar 1"
pub fn day(date: Date) -> Text {
  "{locale.date(date, :short_weekday)} {locale.date(date, :month_and_day)}"
}

// "Mon Mar 1 · Early"
pub fn shift_title(shift: Shift) -> Text { "{day(shift.day)} · {shift.name}" }

// "06:00–14:00"
pub fn hours(shift: Shift) -> Text { "{clock(shift.from)}–{clock(shift.to)}" }

fn clock(at: TimeOfDay) -> Text { "{at.hour.zero_pad(2)}:{at.minute.zero_pad(2)}" }

// What a stage's clerks count.
pub fn verb(stage: Stage) -> Text {
  if stage.id == arrivals.id { "arrived" } else { "finished" }
}
