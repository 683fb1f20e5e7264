// A table of every reported shift.
import icons { Icon }
import locale
import extra/data_table { Column, FilterOption, Query, column }
import ../../share/line { Stage }
import ../../share/shift { Shift }
import ../../src/shift_log { Cell, Status }
import ./layout { Shell }
import ./shift_link { ShiftLink }
import ./words

view ShiftLogScreen(
  edit filter: Text = "",
  edit sort: Text = "",
  edit page: Int = 1,
  edit page_size: Int = 25,
) at "/shifts" in Shell {
  live log = await Server.shift_log.list(Query {
    filter: @filter,
    sort: @sort,
    page: @page,
    page_size: @page_size,
  })

  live query = Query { filter: @filter, sort: @sort, page: @page, page_size: @page_size }
  live columns = columns_for(@log.stages)
  live table = data_table.table(
    @log.page.rows,
    row => "{row.shift.starts}",
    @columns,
    @query,
    default_sort: "-shift",
    server_total: @log.page.total,
    is_loading: @log.page.query != @query,
    on.query: (_, @filter, @sort, @page, @page_size) = value.parts(),
  )

  <title>"Shifts"</title>
  <header>
    <hgroup>
      <h1>"Shifts"</h1>
      <p>"What each stage reported, and the backlog that it was left with."</p>
    </hgroup>
    <div class="row">
      <data_table.Filter table={@table} field="status"/>
      <a class="button" href="/shifts.csv" download><Icon name={icons.download}/>"Download"</a>
    </div>
  </header>
  <data_table.Table table={@table} label="Shifts" empty="No shift has been reported yet.">
    view cell(row, field) {
      match field {
        "shift" => <ShiftCell shift={row.shift}/>
        "status" => <StatusBadge status={row.status}/>
        else => if row.cells.get(field.to_int() else -1) is some(cell) { <StageCell cell={cell}/> }
      }
    }
  </data_table.Table>
  <data_table.Footer table={@table}/>
}

// A stage's column is named by its position.
fn columns_for(stages: [Stage]) -> List<Column> {
  statuses = Status.all.map(status => FilterOption { value: status.name, label: status.label })
  var columns: List<Column> = [
    column("shift", "Shift"),
    column("status", "Status", sortable: false, options: statuses, cell_class: "card-top"),
  ]

  for position, stage in stages {
    columns.push(column("{position}", stage.name, numeric: true, has_data: false))
  }

  columns
}

view ShiftCell(shift: Shift) {
  <div class="two-lines">
    <ShiftLink shift={shift} class="row-link"/>
    <small class="muted">"{shift.day.year} · {words.hours(shift)}"</small>
  </div>
}

view StatusBadge(status: Status) {
  <span
    class="status"
    class.danger={status is :gap}
    class.primary={status is :on_now}
    class.warning={status is :unreported}
    class.success={status is :complete}
  >
    {status.label}
  </span>
}

view StageCell(cell: Cell) {
  <div class="two-lines">
    if cell.count is some(count) {
      <b>{locale.number(count)}</b>
    } else {
      <span class="warning">"No tally"</span>
    }
    if cell.removed > 0 { <small>{words.removed(cell.removed)}</small> }
    if cell.backlog is some(backlog) {
      <small class={if backlog < 0 { "danger" } else { "muted" }}>
        {words.backlog(backlog)}
      </small>
    }
  </div>
}
