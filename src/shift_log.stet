// Every reported shift, as pages of a table and as a spreadsheet.
import csv
import fields
import extra/data_table { Query, ServerPage }
import server/backend { Now, User }
import ../share/line { Stage }
import ../share/shift { Shift }
import ./figures
import ./ledger { Ledger }
import ./state { State }

// A shift's row shows the first of these that applies, and a filter finds it by any that does.
pub table Status | label: Str {
  gap            | "Reporting gap"
  on_now         | "On now"
  unreported     | "Tally missing"
  complete       | "Complete"
}

// One stage in one shift. `backlog` is as the shift ended, and Arrivals has none.
pub data Cell { count: Int?, removed: Int, backlog: Int? }

pub data Row { shift: Shift, status: Status, cells: List<Cell> }

pub Row is fields.Fields

pub data Log { stages: List<Stage>, page: ServerPage<Row> }

export query list(_user: User, db: State, now: Now, query: Query) -> Log {
  // However it's filtered, ordered and paged, each row's backlogs count every shift up to its own.
  claim if succeeds {
    every row in result.page.rows {
      any i in 0..figures.reported_shifts(db).size { figures.is_row(row, db, i) }
    }
  }

  claim succeeds and figures.are_stages(result.stages, db)

  // Each row is one that the filters ask for, and every such shift is counted, just once.
  spec shift_count = figures.reported_shifts(db).size
  spec filters = query.filter_values("status")
  claim if succeeds {
    every row in result.page.rows {
      any i in 0..shift_count {
        figures.is_row(row, db, i) and figures.is_listed(db, i, filters, now)
      }
    }
  }

  claim if succeeds {
    result.page.total
      == range_list(0, shift_count).count(i => figures.is_listed(db, i, filters, now))
  }

  // With no filter, every reported shift is counted, and a page is empty only if there are none.
  claim if succeeds and query.filter_values("status").is_empty() {
    result.page.total == figures.reported_shifts(db).size
      and result.page.rows.is_empty() == (result.page.total == 0)
  }

  wanted = query.filter_values("status")
  all_rows = rows_of(db, now)
  prove every i, row in all_rows {
    is_wanted(row, wanted, now) == figures.is_listed(db, i, wanted, now)
  } by {
    wanted_if_listed(row, db, i, wanted, now)
  }

  var rows = all_rows.filter(row => is_wanted(row, wanted, now))
  if query.order("-shift").is_descending { rows.reverse() }
  Log { stages: db.stages_with_arrivals(), page: query.page_of(rows) }
}

fn is_wanted(row: Row, wanted: [Text], now: Moment) -> Bool {
  wanted.is_empty()
    or Status.all.any(it => wanted.has(it.name) and it.applies_to(row.shift, row.cells, now))
}

proof fn wanted_if_listed(row: Row, db: State, i: Int, wanted: [Text], now: Moment) {
  require 0 <= i < figures.reported_shifts(db).size and figures.is_row(row, db, i)

  claim is_wanted(row, wanted, now) == figures.is_listed(db, i, wanted, now)
}

fn rows_of(db: State, now: Moment) -> List<Row> {
  claim result.size == figures.reported_shifts(db).size
  claim every i, row in result { figures.is_row(row, db, i) }

  saved = Ledger(db)
  proof ledger.columns_are_saved_counts(saved, db, figures.reported_shifts(db))
  var rows = List<Row>()
  for i, step in saved.steps() {
    invariant rows.size == i and every done, row in rows { figures.is_row(row, db, done) }

    cells = List.filled_by(saved.stages.size, position => Cell {
      count: saved.lines[i].counts[position],
      removed: saved.lines[i].removed[position],
      backlog: if position > 0 { some(step.backlog_at(position)) } else { none },
    })

    rows.push(Row { shift: step.shift, status: status_of(step.shift, cells, now), cells })
  }

  rows
}

fn status_of(shift: Shift, cells: [Cell], now: Moment) -> Status {
  Status.all.first_where(it => it.applies_to(shift, cells, now)) else panic("one always applies")
}

fn Status.applies_to(self, shift: Shift, cells: [Cell], now: Moment) -> Bool {
  has_gap = cells.any(cell => (cell.backlog else 0) < 0)
  lacks_tally = cells.any(cell => cell.count is none)
  match self {
    :gap => has_gap
    :on_now => now < shift.ends
    :unreported => shift.ends <= now and lacks_tally
    :complete => shift.ends <= now and not lacks_tally and not has_gap
  }
}

// The oldest shift is first. A count is blank if nobody reported it.
pub fn spreadsheet(db: State, now: Moment) -> csv.Writer {
  var sheet = csv.Writer.for_people(',')
  for title in ["Day", "Shift", "Status", "Arrived"] { sheet.write_cell(title) }
  for stage in db.stages {
    sheet.write_cell("{stage.name} finished")
    sheet.write_cell("{stage.name} backlog")
  }

  for stage in db.stages { sheet.write_cell("{stage.name} removed") }
  sheet.end_row()
  for row in rows_of(db, now) {
    for text in ["{row.shift.day}", row.shift.name, row.status.label] { sheet.write_cell(text) }
    for cell in row.cells {
      sheet.write_cell(if cell.count is some(count) { "{count}" } else { "" })
      if cell.backlog is some(backlog) { sheet.write_cell("{backlog}") }
    }

    for cell in row.cells[1..] { sheet.write_cell("{cell.removed}") }
    sheet.end_row()
  }

  sheet
}
