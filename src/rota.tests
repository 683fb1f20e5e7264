fn date(text: Str) -> Date { Date.parse(text) else panic("a bad date") }

fn hours_on(rota: Rota, day: Str) -> List<Text> {
  rota.shifts_on(date(day)).map(
    it => "{it.name} {zone.format("%F %H:%M", it.starts)} {(it.ends - it.starts).ms() / 3_600_000}"
  )
}

test "a night shift ends on the next day, and follows the clocks when they change" {
  berlin = Rota { ..round_the_clock, zone_name: "Europe/Berlin" }
  expect hours_on(berlin, "2027-03-27")
    == ["Early 2027-03-27 05:00 8", "Late 2027-03-27 13:00 8", "Night 2027-03-27 21:00 7"]
  expect hours_on(berlin, "2027-10-30")[2] == "Night 2027-10-30 20:00 9"
}

test "a shift that ends when it starts lasts all day" {
  plans: List<ShiftPlan> = [ShiftPlan { id: 1, name: "Day", from: hour(8), to: hour(8) }]
  expect hours_on(Rota { zone_name: "UTC", plans }, "2027-03-01") == ["Day 2027-03-01 08:00 24"]
}

test "the first and last days of the calendar are safe" {
  rota = Rota { ..round_the_clock, zone_name: each("Pacific/Kiritimati", "Pacific/Pago_Pago") }
  expect rota.shifts_on(date(each("0000-01-01", "9999-12-31"))).size <= 3
}

type HalfHour = Int where 0 <= it < 48

fn plan_of(hours: (HalfHour, HalfHour)) -> ShiftPlan {
  (from, to) = (hours.0 * 1_800_000, hours.1 * 1_800_000)
  ShiftPlan {
    id: 1,
    name: "Any",
    from: TimeOfDay.from_ms_since_midnight(from),
    to: TimeOfDay.from_ms_since_midnight(to),
  }
}

fn has_overlap(rota: Rota, day: Date) -> Bool {
  shifts = rota.shifts_on(day) + rota.shifts_on(day.plus_days(1) else never)
  shifts.any(first => shifts.count(second => first.overlaps(second)) > 1)
}

test "plans clash just when their shifts overlap, and a change of the clocks adds no overlap" (
  first: (HalfHour, HalfHour),
  second: (HalfHour, HalfHour),
) {
  rota = Rota { zone_name: "Europe/Berlin", plans: [plan_of(first), plan_of(second)] }
  is_clash = find_clash(rota.plans) is not none
  expect has_overlap(rota, date("2027-03-01")) == is_clash
  for day in ["2027-03-27", "2027-03-28", "2027-10-30", "2027-10-31"] {
    expect is_clash or not has_overlap(rota, date(day))
  }
}

test "a planned shift is cut short at either end by those that are already reported" {
  (day, early) = (date("2027-03-01"), round_the_clock.shifts_on(date("2027-03-01"))[0])
  plans: List<ShiftPlan> = [plan_of((8, 14)), plan_of((24, 30))]
  fixed = Rota { zone_name: "UTC", plans }.shifts_on(day)
  fitted = round_the_clock.fit_around(early, fixed) else never
  expect fitted.from == hour(7) and fitted.to == hour(12) and fitted.ends - fitted.starts == 5h
  expect round_the_clock.fit_around(early, [early]) is none
}
