// How a supervisor sets the daily shifts and the time zone.
import calls { Edit }
import tzdata
import unicode
import server/backend { Staff }
import ../share/shift { ShiftPlan, max_shifts_a_day }
import ./rota { Rota }
import ./state { State }

// `zone_name` is none while the form's field is blank.
pub data Schedule { zone_name: Text?, plans: List<ShiftPlan> }

fn Schedule.new(saved: Rota) -> Schedule {
  Schedule { zone_name: saved.zone_name, plans: saved.plans }
}

export query current(_: Staff, db: State) -> Schedule { Schedule(db.rota) }

export query zone_names(_: Staff, _db: State) -> List<Text> { tzdata.names() }

// allow(mass-assignment): a supervisor sets every field of a plan.
export mutation save(_: Staff, edit db: State, change: Edit<Schedule>) -> Schedule {
  wanted = change.over(Schedule(db.rota))
  zone_name = wanted.zone_name else ""
  if tzdata.load(zone_name) is none { fail calls.invalid("Choose a time zone from the list.") }
  check_plans(wanted.plans)
  db.rota = Rota { zone_name, plans: wanted.plans.sorted_by(plan => plan.from) }
  Schedule(db.rota)
}

fn check_plans(plans: [ShiftPlan]) {
  if not 1 <= plans.size <= max_shifts_a_day {
    fail calls.invalid("A day needs from 1 to {max_shifts_a_day} shifts.")
  }

  if Set.of(plans.map(plan => plan.id)).size < plans.size {
    fail calls.invalid("A shift is listed twice. Reload the page, and try again.")
  }

  if Set.of(plans.map(plan => unicode.name_key(plan.name))).size < plans.size {
    fail calls.invalid("Give each shift a different name.")
  }

  if rota.find_clash(plans) is some((first, second)) {
    fail calls.invalid(
      "{first.name} and {second.name} overlap. One has to end before the other starts."
    )
  }
}
