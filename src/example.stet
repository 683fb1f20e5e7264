// A made-up month at a depot, to show how the board is read. None of it is saved.
import random
import ../share/line { arrivals, usual_stages }
import ../share/shift { Shift }
import ./ledger { Ledger, ShiftFigures, StageFigures }
import ./rota { Rota, round_the_clock }

// Most parcels are flown in overnight. Declaration has been short of hands for the last two days.
pub fn ledger_at(now: Moment, zone_name: Str) -> Ledger {
  shifts = last_month(now, Rota { ..round_the_clock, zone_name })
  var dice = random.new(7), backlogs = [0; 3], reported = List<ShiftFigures>()
  for i, shift in shifts {
    is_short_handed = i >= shifts.size - 6
    capacities = [470, if is_short_handed { 290 } else { 480 }, 460]
    arriving = (if shift.name == "Night" { 640 } else { 260 }) + dice.below(120)

    // A stage only gets to some of what it's handed before the shift is over.
    var handed = arriving, stages: List<StageFigures> = [StageFigures(arriving)]
    for stage, capacity in capacities {
      finished = min(backlogs[stage] + handed * 4 / 10, capacity + dice.below(60))
      backlogs[stage] += handed - finished
      stages.push(StageFigures(finished))
      handed = finished
    }

    reported.push(ShiftFigures { shift, stages })
  }

  Ledger { stages: [arrivals] + usual_stages, reported }
}

fn last_month(now: Moment, rota: Rota) -> List<Shift> {
  days = rota.day_at(now - 768h).through(rota.day_at(now))
  rota.shifts_in(days).filter(shift => shift.ends <= now)
}
