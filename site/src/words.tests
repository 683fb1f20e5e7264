const minute_ms = 60_000

fn plain(text: Str) -> Text { text.replace("\u{a0}", " ") }

fn about_minutes(minutes: Int) -> Text { plain(about(minutes * minute_ms)) }

test about_minutes {
  59   => "under 1 h"
  60   => "about 1 h"
  89   => "about 1 h"
  90   => "about 2 h"
  2849 => "about 47 h"
  2850 => "about 2 d"
  2940 => "about 2 d 1 h"
}

fn limits_in_minutes(least: Int, most: Int) -> Text {
  (at_least_ms, at_most_ms) = (least * minute_ms, most * minute_ms)
  plain(limits(Wait { at_least_ms, likely_ms: at_least_ms, at_most_ms }))
}

// They're rounded outward, so that the true wait stays between them.
test limits_in_minutes {
  0, 0     => "up to 1 h"
  59, 61   => "up to 2 h"
  60, 540  => "1 h to 9 h"
  119, 541 => "1 h to 10 h"
}
