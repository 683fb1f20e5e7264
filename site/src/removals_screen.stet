// One month's removals, and their totals. For a clerk the query is refused, and they get the error
// page.
import icons { Icon }
import locale
import time { YearMonth }
import extra/data_table { Column, column }
import ../../share/removal { Cause }
import ../../src/removals { Listed, StageTotals }
import ./layout { Shell }
import ./removal_dialogs { CancelDialog, RecordDialog }
import ./shift_link { ShiftLink }
import ./words

view RemovalsScreen(edit month: YearMonth? = none) at "/removals" in Shell {
  live listing = await Server.removals.list(@month)
  live month_name = locale.date(@listing.month.first_day(), :month_and_year)
  var is_recording = false
  var cancelling: Listed? = none

  <title>"Removals"</title>
  <header>
    <hgroup>
      <h1>"Removals"</h1>
      <p>"Parcels that left the line without finishing their stage."</p>
    </hgroup>
    <button class="primary" on.click={@is_recording = true}>"Record a removal"</button>
  </header>
  <section class="stack">
    <div class="row">
      <h2>"Totals for {@month_name}"</h2>
      <MonthPicker month={@month else @listing.month} on.pick={@month = value}/>
    </div>
    <TotalsTable totals={@listing.totals}/>
  </section>
  <section class="stack">
    <h2>"Removals in {@month_name}"</h2>
    <RemovalsTable
      key={@listing.month}
      listed={@listing.removals}
      zone_name={@listing.zone_name}
      on.choose={@cancelling = value}
    />
  </section>
  if @is_recording {
    <RecordDialog
      today={@listing.today}
      stages={@listing.totals.map(row => row.stage)}
      on.record={@month = value.year_month()}
      on.close={@is_recording = false}
    />
  }
  if @cancelling is some(chosen) {
    <CancelDialog listed={chosen} on.close={@cancelling = none}/>
  }
}

view MonthPicker(month: YearMonth, on.pick: YearMonth) {
  fn move_by(months: Int) {
    if month.plus_months(months) is some(next) { on.pick(next) }
  }

  <div class="row end month-picker">
    <button class="icon" aria-label="Earlier month" on.click={move_by(-1)}>
      <Icon name={icons.chevron_left}/>
    </button>
    <input type="month" aria-label="Month" value={month} on.change={on.pick(value)}/>
    <button class="icon" aria-label="Later month" on.click={move_by(1)}>
      <Icon name={icons.chevron_right}/>
    </button>
  </div>
}

// The rows keep the server's order, and each cell is drawn here.
fn plain_column(field: Str, label: Str, numeric: Bool = false) -> Column {
  column(field, label, sortable: false, numeric: numeric, has_data: false)
}

view TotalsTable(totals: List<StageTotals>) {
  live columns = [plain_column("stage", "Stage")]
    + Cause.all.map(cause => plain_column(cause.name, cause.label, numeric: true))
    + [plain_column("all", "All causes", numeric: true)]
  live table = data_table.table(totals, row => "{row.stage.id}", @columns)

  <data_table.Table table={@table} label="Totals" class="totals">
    view cell(row, field) {
      if field == "stage" {
        <span class="text">{row.stage.name}</span>
      } else if Cause.from_name(field) is some(cause) {
        "{locale.number(row.by_cause[Int(cause)])}"
      } else {
        <b>{locale.number(row.by_cause.sum())}</b>
      }
    }
  </data_table.Table>
}

view RemovalsTable(listed: List<Listed>, zone_name: Str, on.choose: Listed) {
  live columns = [
    plain_column("shift", "Shift"),
    plain_column("stage", "Stage"),
    plain_column("count", "Parcels", numeric: true),
    plain_column("cause", "Cause"),
    plain_column("by", "Recorded"),
    plain_column("cancelled", "Cancellation"),
  ]

  live table = data_table.table(listed, it => "{it.number}", @columns)

  <data_table.Table
    table={@table}
    label="Removals"
    class="removals"
    empty="There are none for this month's shifts."
  >
    view cell(it, field) {
      <div class="text">
        match field {
          "shift" => <ShiftCell listed={it}/>
          "stage" => "{it.stage.name}"
          "count" => if it.cancelled is none {
            <b>{locale.number(it.count)}</b>
          } else {
            <del class="muted">{locale.number(it.count)}</del>
          }
          "cause" => {
            <span>{it.cause.label}</span>
            if it.note is some(note) { <small class="muted">{note}</small> }
          }
          "by" => <Signature line={it.by} at={it.at} zone_name={zone_name}/>
          else => if it.cancelled is some(cancelled) {
            <Signature
              line="Cancelled by {cancelled.by}: {cancelled.reason}"
              at={cancelled.at}
              zone_name={zone_name}
            />
          } else {
            <button class="small" aria-label="Cancel {words.removal(it)}" on.click={on.choose(it)}>
              "Cancel"
            </button>
          }
        }
      </div>
    }
  </data_table.Table>
  <data_table.Footer table={@table}/>
}

// A cancelled removal's shift may have no screen.
view ShiftCell(listed: Listed) {
  if listed.cancelled is none {
    <ShiftLink shift={listed.shift}/>
  } else {
    <span>{words.shift_title(listed.shift)}</span>
  }
  <small class="muted">{words.hours(listed.shift)}</small>
}

view Signature(line: Str, at: Moment, zone_name: Str) {
  <span>{line}</span>
  <small class="muted">{locale.date_time(at, zone: zone_name)}</small>
}
