// How the screens word shifts, counts and waits.
import locale
import time { Date, TimeOfDay }
import ../../share/line { Stage, arrivals }
import ../../share/shift { Shift }
import ../../src/flow { Wait }
import ../../src/removals { Listed }

// "Mon Mar 1"
pub fn day(date: Date) -> Text {
  "{locale.date(date, :short_weekday)} {locale.date(date, :month_and_day)}"
}

// "Mon Mar 1 · Early"
pub fn shift_title(shift: Shift) -> Text { "{day(shift.day)} · {shift.name}" }

// "06:00–14:00"
pub fn hours(shift: Shift) -> Text { "{clock(shift.from)}–{clock(shift.to)}" }

// "Early 06:00"
pub fn start_of(shift: Shift) -> Text { "{shift.name} {clock(shift.from)}" }

fn clock(at: TimeOfDay) -> Text { "{at.hour.zero_pad(2)}:{at.minute.zero_pad(2)}" }

// What a stage's clerks count.
pub fn verb(stage: Stage) -> Text {
  if stage.id == arrivals.id { "arrived" } else { "finished" }
}

pub fn names(stages: [Stage]) -> Text { locale.list(stages.map(stage => Text(stage.name))) }

pub fn parcels(count: Int) -> Text {
  if count == 1 { "1 parcel" } else { "{locale.number(count)} parcels" }
}

// This has a real minus sign, which is harder to miss than a hyphen.
pub fn signed(number: Int) -> Text {
  if number < 0 { "−{locale.number(-number)}" } else { locale.number(number) }
}

const hour_ms = 3_600_000

// A wait is only an estimate, so it's given to the hour.
pub fn about(wait_ms: Int) -> Text {
  if wait_ms < hour_ms { return "under 1 h" }
  "about {length((wait_ms + hour_ms / 2) / hour_ms)}"
}

// The limits are rounded outward, so that the true wait stays between them.
pub fn limits(wait: Wait) -> Text {
  (least, most) = (wait.at_least_ms / hour_ms, max(1, wait.at_most_ms.ceil_div(hour_ms)))
  if least == 0 { "up to {length(most)}" } else { "{length(least)} to {length(most)}" }
}

fn length(in_hours: Int) -> Text {
  if in_hours < 48 { return "{in_hours}\u{a0}h" }
  days = "{in_hours / 24}\u{a0}d"
  if in_hours % 24 == 0 { days } else { "{days}\u{a0}{in_hours % 24}\u{a0}h" }
}

pub fn backlog(size: Int) -> Text {
  if size < 0 { "Gap of {locale.number(-size)}" } else { "{locale.number(size)} waiting" }
}

pub fn removed(count: Int) -> Text { "{locale.number(count)} removed" }

// "130 Seized at Declaration in Mon Mar 1 · Early 06:00–14:00"
pub fn removal(listed: Listed) -> Text {
  Listed { count, cause, stage, shift, .. } = listed
  "{locale.number(count)} {cause.label} at {stage.name} in {shift_title(shift)} {hours(shift)}"
}
