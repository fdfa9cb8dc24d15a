// Leave, and the warnings about leave that's outside the month.
import time
import ../main { report_of, run_on, saved }
import ./plans { Leave, Ward, need, night, person, saturdays, shift }

with main

test "nobody is rostered in any of their periods of leave" {
  var plan = copy saturdays
  plan.staff[1].leave = [
    Leave { first: "2027-01-25", last: "2027-02-06" },
    Leave { first: "2027-02-21", last: "2027-02-21" },
  ]
  expect run_on(plan) == 0
  expect saved().lines().filter(line => line.contains("Ben")) == [
    "2027-02-13,night,22:00,07:00,charge,Ben,",
    "2027-02-27,late,14:00,22:00,nurse,Ben,pinned",
  ]
}

// Ana's leave in March is typed in this year, and her leave in April is right.
fn wednesdays(year: Str) -> Ward {
  ana = person("Ana").on_leave("{year}-03-23", "{year}-03-27").on_leave("2027-04-01", "2027-04-05")
  Ward {
    month: "2027-03",
    time_zone: "Etc/UTC",
    shifts: [shift("night", "21:30-07:30", [need("nurse", "wed")])],
    staff: [ana],
  }
}

test "leave in the wrong year gets a warning, and the roster is still published" {
  expect report_of(wednesdays("2026")) == """
    Roster for 2027-03: 1 hole, where the old scheduler leaves 1.
    Both rosters passed the audit of leave, rest, pins, skills and contracted hours.

    COVERAGE (slots filled)
    Shift  Needed  Draft  Old  Published
    night       5      4    4          4
    Total       5      4    4          4

    WEEKEND FAIRNESS
    Nobody has a weekend shift that they could work.
    Staff  Old weekend shifts  Published  Old hours  Published  Contracted
    Ana                     0          0         40         40         160

    TRADES (made on the draft, in this order)
    None.

    HOLES (with what stops each person who has the skill)
    1. Wed 31 Mar night (nurse)
       Ana: on leave

    """
  expect saved().contains("2027-03-24,night,21:30,07:30,nurse,Ana,")
  expect Log.lines
    == ["mend-roster: warning: Ana's leave from 2026-03-23 to 2026-03-27 is outside 2027-03"]
}

test "a warning is given just if the roster is published, even without its report" {
  expect run_on(wednesdays("2026"), roster: "nowhere/roster.csv") == 1
  expect not Log.lines.any(line => line.contains("warning"))
  Stdout.lost = true
  expect run_on(wednesdays("2026")) == 3 and Log.lines.count(line => line.contains("warning")) == 1
  expect Log.lines[Log.lines.size - 1].contains("the roster is published, but not its report")
}

test "leave in the year 0, which Python lacks, gets a warning even in the last month there is" {
  var plan = Ward { ..wednesdays("0000"), month: "9999-12" }
  plan.shifts[0].end = "23:30"  // No night can start on the last day of all.
  expect run_on(plan) == 0
  expect Log.lines == [
    "mend-roster: warning: Ana's leave from 0000-03-23 to 0000-03-27 is outside 9999-12",
    "mend-roster: warning: Ana's leave from 2027-04-01 to 2027-04-05 is outside 9999-12",
  ]
}

// With a night on every day, the only leave that keeps nobody off a shift is outside the month.
test "every period of leave either keeps its person off a shift, or gets a warning" {
  month = try time.YearMonth.parse(each("2027-01", "2027-12", "2028-02"))
  days = [-365, -2, -1, 0, 1].filter_map(offset => month.first_day().plus_days(offset))
    + [0, 1, 2, 365].filter_map(offset => month.last_day().plus_days(offset))
  var periods = List<(time.Date, time.Date)>()
  for first in days {
    for last in days.filter(day => day >= first) { periods.push((first, last)) }
  }

  plan = Ward {
    month: "{month}",
    time_zone: "Pacific/Auckland",
    shifts: [night([need("nurse")])],
    staff: List.filled_by(periods.size, who => {
      person("P{who}", hours: 0).on_leave("{periods[who].0}", "{periods[who].1}")
    }),
  }

  expect run_on(plan) == 0

  var warnings = List<Text>()
  for who, (first, last) in periods {
    if Stdout.out.contains("P{who}: on leave") { continue }
    warnings.push("mend-roster: warning: P{who}'s leave from {first} to {last} is outside {month}")
  }

  expect Log.lines == warnings and warnings.size == 9
}
