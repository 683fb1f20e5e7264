// How a supervisor names the stages and puts them in order.
import calls { Edit, Seen }
import unicode
import server/backend { Staff }
import ../share/line { Stage, StageName, max_stages }
import ./state { State }

export query list(_: Staff, db: State) -> List<Stage> { db.stages }
export query is_order_fixed(_: Staff, db: State) -> Bool { db.is_order_fixed() }

export mutation add(_: Staff, edit db: State, name: StageName) {
  check_order_is_open(db)
  if db.stages.size >= max_stages {
    fail calls.invalid("There can be at most {max_stages} stages.")
  }

  db.last_stage_id += 1
  stage = Stage { id: db.last_stage_id, name }
  check_name_is_free(db, stage)
  db.stages.push(stage)
}

export mutation rename(_: Staff, edit db: State, id: Int, name: Edit<StageName>) -> StageName {
  position = position_of(db, id)
  renamed = Stage { id, name: name.over(db.stages[position].name) }
  check_name_is_free(db, renamed)
  db.stages[position].name = renamed.name
  renamed.name
}

// Puts a stage just ahead of `next_id`, or last if that's none.
export mutation move(_: Staff, edit db: State, id: Int, next_id: Int?) {
  check_order_is_open(db)
  if next_id == id { return }
  stage = db.stages.remove(position_of(db, id))
  position = if next_id is some(next) { position_of(db, next) } else { db.stages.size }
  db.stages.insert(position, stage)
}

// allow(mass-assignment): `seen` is only compared.
export mutation remove(_: Staff, edit db: State, seen: Seen<Stage>) {
  check_order_is_open(db)
  position = position_of(db, seen.value.id)
  seen.check_unchanged(db.stages[position])
  if db.stages.size == 1 { fail calls.invalid("There has to be at least one stage.") }
  if db.assignments.all().values().has(seen.value.id) {
    fail calls.invalid("People are assigned to {seen.value.name}. Move them first, under Team.")
  }

  _ = db.stages.remove(position)
}

fn check_order_is_open(db: State) {
  if db.is_order_fixed() {
    fail calls.invalid("There are tallies or removals, so the stages' order is fixed.")
  }
}

fn position_of(db: State, id: Int) -> Int {
  db.stages.find_where(stage => stage.id == id)
    else fail calls.not_found("That stage has been removed.")
}

fn check_name_is_free(db: State, stage: Stage) {
  wanted = unicode.name_key(stage.name)
  if db.stages_with_arrivals()
      .any(other => other.id != stage.id and unicode.name_key(other.name) == wanted) {
    fail calls.invalid("Another stage already has that name.")
  }
}
