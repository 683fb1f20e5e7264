// The question about a count that looks like a slip, such as 6,000 for 600.
import calls
import locale
import widgets/dialog
import ../../share/line { Count, Stage }
import ../../share/shift { Shift }
import ../../src/slips
import ./words

// Asks about a count that looks like a slip. Any other is taken to be meant.
pub fn is_meant(count: Count, shift: Shift, stage: Stage) -> Bool {
  // A query alone gives up after 3 seconds of an outage, where a save keeps trying for 30.
  found = await calls.with_retries(
    () => await Server.slips.check(shift.starts, stage.id, count),
    tries: 6,
  )

  yardstick = found else return true

  figure = if yardstick.kind is :stage_total { "stage total" } else { "tally" }
  largest = "{locale.number(yardstick.count)}, in {words.shift_title(yardstick.shift)}"
  await dialog.confirm(
    "Save {locale.number(count)}? The largest recent {figure} here is {largest}.",
    detail: if yardstick.kind is :own_tally { only_own_note } else { "" },
    accept: "Save it",
    decline: "Change it",
  )
}

const only_own_note = "That leaves out your colleagues' tallies, which are private."
