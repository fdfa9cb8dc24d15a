// Turns the ward's dates and times into real time.
part of plan_file

// A name such as GMT or Etc/GMT+1 can look like the ward's, and yet miss its change of the clocks.
fn ward_clocks(name: Str) -> zone.Zone {
  is_utc = name == "UTC" or name == "Etc/UTC"
  is_place = name.has('/') and not name.starts_with("Etc/")
  if (is_utc or is_place) and tzdata.load(name) is some(clocks) { return clocks }

  wanted = `"UTC" or a known place, such as "Europe/London"`
  fail InvalidPlan { message: "time_zone can't be \"{name}\": it has to be {wanted}" }
}

fn shift_span(date: time.Date, shift: Shift, clocks: zone.Zone) -> Span {
  claim is_span(result, date, shift, clocks)

  end_date = if shift.ends_next_day() { day_after(date) } else { date }
  Span {
    start: earliest(zone.LocalTime { date, time: shift.start }, clocks),
    end: latest(zone.LocalTime { date: end_date, time: shift.end }, clocks),
  }
}

fn day_after(date: time.Date) -> time.Date {
  date.plus_days(1) else panic("refuse_slips lets nothing run past the last date")
}

fn midnight(date: time.Date) -> zone.LocalTime {
  zone.LocalTime { date, time: time.TimeOfDay.from_ms_since_midnight(0) }
}

// When the clocks change, a time can be read in two ways. Starts take the earlier and ends the
// later, so that neither rest nor leave is cut short.
fn earliest(wall: zone.LocalTime, clocks: zone.Zone) -> Int {
  claim is_start(result, wall, clocks)

  match clocks.to_moment(wall) {
    :unique(moment) => moment.seconds()
    :ambiguous(a, b) | :skipped(a, b) => min(a, b).seconds()
  }
}

fn latest(wall: zone.LocalTime, clocks: zone.Zone) -> Int {
  claim is_end(result, wall, clocks)

  match clocks.to_moment(wall) {
    :unique(moment) => moment.seconds()
    :ambiguous(a, b) | :skipped(a, b) => max(a, b).seconds()
  }
}
