// Every reported shift, as pages of a table and as a spreadsheet.
import csv
import fields
import extra/data_table { Query, ServerPage }
import server/backend { Now, User }
import ../share/line { Stage }
import ../share/shift { Shift }
import ./figures
import ./ledger { Ledger }
import ./state { State }

// A shift's row shows the first of these that applies, and a filter finds it by any that does.
pub table Status | label: Str {
  gap            | "Reporting gap"
  on_now         | "On now"
  unreported     | "Tally missing"
  complete       | "Complete"
}

// One stage in one shift. `backlog` is as the shift ended, and Arrivals has none.
pub data Cell { count: Int?, removed: Int, backlog: Int? }

// `cells` goes by position.
pub data Row { shift: Shift, status: Status, cells: List<Cell> }

pub Row is fields.Fields

pub data Log { stages: List<Stage>, page: ServerPage<Row> }

export query list(_user: User, db: State, now: Now, query: Query) -> Log {
  claim succeeds and figures.are_stages(result.stages, db)

  // Each row is one that the filters ask for. However it's ordered and paged, its backlogs count
  // every shift up to its own.
  spec shift_count = figures.reported_shifts(db).size
  claim if succeeds {
    every row in result.page.rows {
      any i in 0..shift_count {
        figures.is_row(row, db, i) and figures.is_listed(db, i, query, now)
      }
    }
  }

  // Every such shift is counted, just once.
  claim if succeeds {
    result.page.total == range_list(0, shift_count).count(i => figures.is_listed(db, i, query, now))
  }

  // With no filter, a page is empty only if there are no shifts.
  claim if succeeds and query.filter_values("status").is_empty() {
    result.page.rows.is_empty() == (result.page.total == 0)
  }

  filters = query.filter_values("status")
  all_rows = rows_of(db, now)
  prove every i, row in all_rows {
    is_wanted(row, filters, now) == figures.is_listed(db, i, query, now)
  } by {
    wanted_if_listed(row, db, i, query, now)
  }

  var rows = all_rows.filter(row => is_wanted(row, filters, now))
  if query.order("-shift").is_descending { rows.reverse() }
  Log { stages: db.stages_with_arrivals(), page: query.page_of(rows) }
}

fn is_wanted(row: Row, filters: [Text], now: Moment) -> Bool {
  filters.is_empty()
    or Status.all.any(it => filters.has(it.name) and it.applies_to(row.shift, row.cells, now))
}

proof fn wanted_if_listed(row: Row, db: State, i: Int, query: Query, now: Moment) {
  require 0 <= i < figures.reported_shifts(db).size and figures.is_row(row, db, i)

  claim is_wanted(row, query.filter_values("status"), now) == figures.is_listed(db, i, query, now)
}

fn rows_of(db: State, now: Moment) -> List<Row> {
  claim result.size == figures.reported_shifts(db).size
  claim every i, row in result { figures.is_row(row, db, i) }

  saved = Ledger(db)
  proof ledger.columns_are_saved_counts(saved, db, figures.reported_shifts(db))
  var rows = List<Row>()
  for i, step in saved.steps() {
    invariant rows.size == i and every done, row in rows { figures.is_row(row, db, done) }

    cells = List.filled_by(saved.stages.size, position => Cell {
      count: saved.reported[i].stages[position].tallied(),
      removed: saved.reported[i].stages[position].exit.removed,
      backlog: if position > 0 { some(step.backlog_at(position)) } else { none },
    })

    rows.push(Row { shift: step.shift, status: status_of(step.shift, cells, now), cells })
  }

  rows
}

fn status_of(shift: Shift, cells: [Cell], now: Moment) -> Status {
  Status.all.first_where(it => it.applies_to(shift, cells, now)) else panic("one always applies")
}

fn Status.applies_to(self, shift: Shift, cells: [Cell], now: Moment) -> Bool {
  has_gap = cells.any(cell => (cell.backlog else 0) < 0)
  lacks_tally = cells.any(cell => cell.count is none)
  match self {
    :gap => has_gap
    :on_now => now < shift.ends
    :unreported => shift.ends <= now and lacks_tally
    :complete => shift.ends <= now and not lacks_tally and not has_gap
  }
}

// The oldest shift is first. A count is blank if nobody reported it.
pub fn spreadsheet(db: State, now: Moment) -> csv.Writer {
  var sheet = csv.Writer.for_people(',')
  for title in ["Day", "Shift", "Status", "Arrived"] { sheet.write_cell(title) }
  for stage in db.stages {
    sheet.write_cell("{stage.name} finished")
    sheet.write_cell("{stage.name} backlog")
  }

  for stage in db.stages { sheet.write_cell("{stage.name} removed") }
  sheet.end_row()
  for row in rows_of(db, now) {
    for text in ["{row.shift.day}", row.shift.name, row.status.label] { sheet.write_cell(text) }
    for cell in row.cells {
      sheet.write_cell(if cell.count is some(count) { "{count}" } else { "" })
      if cell.backlog is some(backlog) { sheet.write_cell("{backlog}") }
    }

    for cell in row.cells[1..] { sheet.write_cell("{cell.removed}") }
    sheet.end_row()
  }

  sheet
}
