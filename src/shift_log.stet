// Every reported shift, as pages of a table and as a spreadsheet.
import csv
import fields
import extra/data_table { Query, ServerPage }
import server/backend { Now, User }
import ../share/line { Stage }
import ../share/shift { Shift }
import ./ledger { Ledger }
import ./state { State }

// A shift has the first of these that applies.
pub table Status | label: Str {
  gap            | "Reporting gap"
  on_now         | "On now"
  unreported     | "Tally missing"
  complete       | "Complete"
}

// One stage in one shift. `backlog` is as the shift ended, and Arrivals has none.
pub data Cell { count: Int?, backlog: Int? }

pub data Row { shift: Shift, status: Status, cells: List<Cell> }

pub Row is fields.Fields

pub data Log { stages: List<Stage>, page: ServerPage<Row> }

export query list(_user: User, db: State, now: Now, query: Query) -> Log {
  ledger = Ledger(db)
  wanted = query.filter_values("status")
  var rows = rows_of(ledger, now).filter(row => wanted.is_empty() or wanted.has(row.status.name))
  if query.order("-shift").is_descending { rows.reverse() }
  Log { stages: ledger.stages, page: query.page_of(rows) }
}

fn rows_of(ledger: Ledger, now: Moment) -> List<Row> {
  var rows = List<Row>()
  for i, step in ledger.steps() {
    cells = List.filled_by(ledger.stages.size, position => Cell {
      count: ledger.lines[i].counts[position],
      backlog: if position > 0 { some(step.backlog_at(position)) } else { none },
    })

    rows.push(Row { shift: step.shift, status: status_of(step.shift, cells, now), cells })
  }

  rows
}

fn status_of(shift: Shift, cells: [Cell], now: Moment) -> Status {
  if cells.any(cell => (cell.backlog else 0) < 0) { return :gap }
  if now < shift.ends { return :on_now }
  if cells.any(cell => cell.count is none) { :unreported } else { :complete }
}

// The oldest shift is first. A count is blank if nobody reported it.
pub fn spreadsheet(db: State, now: Moment) -> csv.Writer {
  ledger = Ledger(db)
  var sheet = csv.Writer.for_people(',')
  for title in ["Day", "Shift", "Status", "Arrived"] { sheet.write_cell(title) }
  for stage in ledger.stages[1..] {
    sheet.write_cell("{stage.name} finished")
    sheet.write_cell("{stage.name} backlog")
  }

  sheet.end_row()
  for row in rows_of(ledger, now) {
    for text in ["{row.shift.day}", row.shift.name, row.status.label] { sheet.write_cell(text) }
    for cell in row.cells {
      sheet.write_cell(if cell.count is some(count) { "{count}" } else { "" })
      if cell.backlog is some(backlog) { sheet.write_cell("{backlog}") }
    }

    sheet.end_row()
  }

  sheet
}
