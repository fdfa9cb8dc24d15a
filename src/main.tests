// These tests run the real main, with the real Python, on a fake disk.
import glue
import sim
import system { FakeDisk, FakeEnv, FakeLog, FakeStdout }
import time

// On the 6th, the draft gives the day to Ana and the late to Ben, who alone can work the night.
const saturdays = """
  \{
    "month": "2027-02", "time_zone": "UTC", "rest_hours": 11,
    "shifts": [
      \{"name": "day", "start": "07:00", "end": "15:00",
       "needs": [\{"skill": "aide", "count": 1, "days": ["sat"]}]},
      \{"name": "late", "start": "14:00", "end": "22:00",
       "needs": [\{"skill": "nurse", "count": 1, "days": ["sat"]}]},
      \{"name": "night", "start": "22:00", "end": "07:00",
       "needs": [\{"skill": "charge", "count": 1, "days": ["sat"]}]}
    ],
    "staff": [
      \{"name": "Ana", "skills": ["aide", "nurse"], "contracted_hours": 40},
      \{"name": "Ben", "skills": ["nurse", "charge"], "contracted_hours": 40,
       "leave": [\{"first": "2027-02-21", "last": "2027-02-21"}]},
      \{"name": "Zoë", "skills": ["aide"], "contracted_hours": 24}
    ],
    "pins": [\{"date": "2027-02-27", "shift": "late", "skill": "nurse", "staff": "Ben"}]
  }
  """

// London's clocks go forward in the night between Saturday the 27th and Sunday the 28th.
const weekends = """
  \{
    "month": "2027-03", "time_zone": "Europe/London", "rest_hours": 11,
    "shifts": [
      \{"name": "late", "start": "14:00", "end": "22:00",
       "needs": [\{"skill": "nurse", "count": 1, "days": ["sat"]}]},
      \{"name": "day", "start": "09:00", "end": "17:00",
       "needs": [\{"skill": "nurse", "count": 1, "days": ["sun"]}]}
    ],
    "staff": [\{"name": "Ana", "skills": ["nurse"], "contracted_hours": 160}]
  }
  """

with Env = FakeEnv.new(),
  Fs, Disk, FileInfo, FileControl = FakeDisk.new(),
  Log = FakeLog.new(),
  Stdout, Console = FakeStdout.new()

fn run_on(plan: Str, roster: Str = "roster.csv") -> u8 {
  Fs.files["plan.json"] = copy plan.bytes
  Fs.files["roster.csv"] = copy "last time's".bytes
  Env.arguments = ["plan.json", roster]
  main()
}

fn saved() -> Text { Fs.files["roster.csv"].utf8_lossy() }

// Expects the plan to be refused with nothing published or printed, and returns the reason.
fn refusal(plan: Str) -> Text {
  expect run_on(plan) == 2
  expect saved() == "last time's" and Stdout.out == ""
  Log.lines.join("\n").trim_prefix("mend-roster: plan.json: ")
}

test "the mended roster is published, with its pins and holes marked" {
  expect run_on(saturdays) == 0
  expect saved().starts_with("\u{feff}")
  expect saved().lines() == [
    "date,shift,start,end,skill,staff,note",
    "2027-02-06,day,07:00,15:00,aide,Zoë,",
    "2027-02-06,late,14:00,22:00,nurse,Ana,",
    "2027-02-06,night,22:00,07:00,charge,Ben,",
    "2027-02-13,day,07:00,15:00,aide,Zoë,",
    "2027-02-13,late,14:00,22:00,nurse,Ana,",
    "2027-02-13,night,22:00,07:00,charge,Ben,",
    "2027-02-20,day,07:00,15:00,aide,Zoë,",
    "2027-02-20,late,14:00,22:00,nurse,Ana,",
    "2027-02-20,night,22:00,07:00,charge,,HOLE",
    "2027-02-27,day,07:00,15:00,aide,Ana,",
    "2027-02-27,late,14:00,22:00,nurse,Ben,pinned",
    "2027-02-27,night,22:00,07:00,charge,,HOLE",
  ]
}

test "nobody is rostered in any of their periods of leave" {
  from_january = `"leave": [{"first": "2027-01-25", "last": "2027-02-06"}, `
  expect run_on(saturdays.replace(`"leave": [`, from_january)) == 0
  expect saved().lines().filter(line => line.contains("Ben")) == [
    "2027-02-13,night,22:00,07:00,charge,Ben,",
    "2027-02-27,late,14:00,22:00,nurse,Ben,pinned",
  ]
}

const wednesdays = """
  \{
    "month": "2027-03", "time_zone": "Etc/UTC", "rest_hours": 11,
    "shifts": [
      \{"name": "night", "start": "21:30", "end": "07:30",
       "needs": [\{"skill": "nurse", "count": 1, "days": ["wed"]}]}
    ],
    "staff": [
      \{"name": "Ana", "skills": ["nurse"], "contracted_hours": 160,
       "leave": [\{"first": "2026-03-23", "last": "2026-03-27"},
                 \{"first": "2027-04-01", "last": "2027-04-05"}]}
    ]
  }
  """

test "leave in the wrong year gets a warning, and the roster is still published" {
  expect run_on(wednesdays) == 0 and saved().contains("2027-03-24,night,21:30,07:30,nurse,Ana,")
  expect Log.lines
    == ["mend-roster: warning: Ana's leave from 2026-03-23 to 2026-03-27 is outside 2027-03"]
  expect Stdout.out.utf8_lossy() == """
    Roster for 2027-03: 1 hole, where the old scheduler leaves 1.
    Both rosters passed the audit of leave, rest, pins, skills and contracted hours.

    COVERAGE (slots filled)
    Shift  Needed  Draft  Old  Published
    night       5      4    4          4
    Total       5      4    4          4

    WEEKEND FAIRNESS
    Nobody has a weekend shift that they could work.
    Staff  Old weekend shifts  Published  Old hours  Published  Contracted
    Ana                     0          0         40         40         160

    TRADES (made on the draft, in this order)
    None.

    HOLES (with what stops each person who has the skill)
    1. Wed 31 Mar night (nurse)
       Ana: on leave

    """
}

test "a warning is given just if the roster is published, even without its report" {
  expect run_on(wednesdays, roster: "nowhere/roster.csv") == 1
  expect not Log.lines.any(line => line.contains("warning"))
  Stdout.lost = true
  expect run_on(wednesdays) == 3 and Log.lines.count(line => line.contains("warning")) == 1
}

test "leave in the year 0, which Python lacks, gets a warning even in the last month there is" {
  evenings = wednesdays.replace("07:30", "23:30")  // No night can start on the last day of all.
  expect run_on(evenings.replace("2026", "0000").replace(`"2027-03"`, `"9999-12"`)) == 0
  expect Log.lines == [
    "mend-roster: warning: Ana's leave from 0000-03-23 to 0000-03-27 is outside 9999-12",
    "mend-roster: warning: Ana's leave from 2027-04-01 to 2027-04-05 is outside 9999-12",
  ]
}

// With a night on every day, the only leave that keeps nobody off a shift is outside the month.
test "every period of leave either keeps its person off a shift, or gets a warning" {
  month = try time.YearMonth.parse(each("2027-01", "2027-12", "2028-02"))
  days = [-365, -2, -1, 0, 1].filter_map(offset => month.first_day().plus_days(offset))
    + [0, 1, 2, 365].filter_map(offset => month.last_day().plus_days(offset))
  var periods = List<(time.Date, time.Date)>()
  for first in days {
    for last in days.filter(day => day >= first) { periods.push((first, last)) }
  }

  staff = List.filled_by(periods.size, who => """
    \{"name": "P{who}", "skills": ["nurse"], "contracted_hours": 0,
     "leave": [\{"first": "{periods[who].0}", "last": "{periods[who].1}"}]}
    """)
  plan = """
    \{
      "month": "{month}", "time_zone": "Pacific/Auckland", "rest_hours": 11,
      "shifts": [
        \{"name": "night", "start": "22:00", "end": "06:00",
         "needs": [\{"skill": "nurse", "count": 1}]}
      ],
      "staff": [{staff.join(", ")}]
    }
    """
  expect run_on(plan) == 0

  var warnings = List<Text>()
  for who, (first, last) in periods {
    if Stdout.out.contains("P{who}: on leave") { continue }
    warnings.push("mend-roster: warning: P{who}'s leave from {first} to {last} is outside {month}")
  }

  expect Log.lines == warnings and warnings.size == 9
}

test "a last shift that's given a date and no time doesn't cost anyone their rest" {
  // Ana worked until 22:00 on the Sunday, so she can't start at 07:00 on Monday the 1st.
  mondays = saturdays.replace(`["sat"]}]},`, `["sat", "mon"]}]},`)
  expect run_on(mondays.replace(`"Ana",`, `"Ana", "last_shift_ended": "2027-01-31",`)) == 2
  expect Log.lines[0].contains("staff[0].last_shift_ended") and saved() == "last time's"
}

test "a plan with no time zone is refused, since a change of the clocks could cut a rest short" {
  expect refusal(weekends.replace(`"time_zone": "Europe/London",`, "")).contains("time_zone")
}

test "a London ward can't write GMT, which would count the hour that its clocks skip as rest" {
  expect refusal(weekends.replace("Europe/London", "GMT"))
    == `time_zone can't be "GMT": it has to be "UTC" or a known place, such as "Europe/London"`
}

test "the hour that the clocks skip isn't counted as rest" {
  expect run_on(weekends) == 0
  expect Stdout.out.utf8_lossy() == """
    Roster for 2027-03: 1 hole, where the old scheduler leaves 1.
    Both rosters passed the audit of leave, rest, pins, skills and contracted hours.

    COVERAGE (slots filled)
    Shift  Needed  Draft  Old  Published
    late        4      4    4          4
    day         4      3    3          3
    Total       8      7    7          7

    WEEKEND FAIRNESS
    Weekend shifts each, among those who can work one: old 7, published 7.
    Staff  Old weekend shifts  Published  Old hours  Published  Contracted
    Ana                     7          7         56         56         160

    TRADES (made on the draft, in this order)
    None.

    HOLES (with what stops each person who has the skill)
    1. Sun 28 Mar day (nurse)
       Ana: too close to Sat 27 Mar late (nurse)

    """
}

// Returns the plan for the weekends, with one more person after Ana.
fn weekends_with(person: Str) -> Text { weekends.replace("160}]", "160}, {person}]") }

test "a misspelled skill is refused, even if the person's others are fine" {
  (skills, wrong) = each((`["Nurse"]`, "Nurse"), (`["nurse", "chrage"]`, "chrage"))
  elif = `{"name": "Elif", "contracted_hours": 160, "skills": ` + skills + "}"
  expect refusal(weekends_with(elif))
    == "Elif has the skill \"{wrong}\", but no need of any shift is spelled that way"
}

test "a need for nobody keeps a skill, and a person may have none" {
  plan = weekends_with(`{"name": "Jon", "skills": [], "contracted_hours": 40}`)
    .replace("Europe/London", "UTC")
    .replace(`["sat"]}`, `["sat"]}, {"skill": "charge", "count": 0}`)
    .replace(`["nurse"],`, `["nurse", "charge"], "last_shift_ended": "2026-11-30T22:00",`)
  expect run_on(plan) == 0
  expect Stdout.out.utf8_lossy() == """
    Roster for 2027-03: 0 holes, where the old scheduler leaves 0.
    Both rosters passed the audit of leave, rest, pins, skills and contracted hours.

    COVERAGE (slots filled)
    Shift  Needed  Draft  Old  Published
    late        4      4    4          4
    day         4      4    4          4
    Total       8      8    8          8

    WEEKEND FAIRNESS
    Weekend shifts each, among those who can work one: old 8, published 8.
    Staff  Old weekend shifts  Published  Old hours  Published  Contracted
    Ana                     8          8         64         64         160
    Jon                     0          0          0          0          40

    TRADES (made on the draft, in this order)
    None.

    HOLES (with what stops each person who has the skill)
    None.

    """
}

test "an empty list of days is refused, since it would hide all of a need's holes" {
  plan = """
    \{
      "month": "2027-03", "time_zone": "Europe/London", "rest_hours": 11,
      "shifts": [
        \{"name": "day", "start": "09:00", "end": "17:00",
         "needs": [\{"skill": "nurse", "count": 1, "days": ["mon"]}]},
        \{"name": "night", "start": "21:30", "end": "07:30",
         "needs": [\{"skill": "charge", "count": 1, "days": []}]}
      ],
      "staff": [\{"name": "Ana", "skills": ["nurse", "charge"], "contracted_hours": 160}]
    }
    """
  expect refusal(plan)
    == `night's need for "charge" has an empty list of days: leave out "days" to mean every day`
}

test "a last shift that ends after the month's first day is refused" {
  (time_zone, ended) =
    each(("Europe/London", "2028-03-01T07:30"), ("Australia/Sydney", "2027-03-02T00:00"))
  ben = `{"name": "Ben", "skills": ["nurse"], "contracted_hours": 160, "last_shift_ended": `
  expect refusal(weekends_with(ben + "\"{ended}\"}").replace("Europe/London", time_zone))
    == "Ben's last_shift_ended is on {ended[..10]}, but can't be later than 2027-03-01"
}

test "a last shift may end in the last minute of the month's first day, by the ward's clocks" {
  tuesdays = """
    \{
      "month": "2027-03", "time_zone": "America/New_York", "rest_hours": 11,
      "shifts": [
        \{"name": "day", "start": "09:00", "end": "17:00",
         "needs": [\{"skill": "nurse", "count": 1, "days": ["tue"]}]}
      ],
      "staff": [
        \{"name": "Ana", "skills": ["nurse"], "contracted_hours": 160,
         "last_shift_ended": "2027-03-01T23:59"}
      ]
    }
    """
  expect run_on(tuesdays) == 0
  expect Stdout.out.utf8_lossy() == """
    Roster for 2027-03: 1 hole, where the old scheduler leaves 1.
    Both rosters passed the audit of leave, rest, pins, skills and contracted hours.

    COVERAGE (slots filled)
    Shift  Needed  Draft  Old  Published
    day         5      4    4          4
    Total       5      4    4          4

    WEEKEND FAIRNESS
    Nobody has a weekend shift that they could work.
    Staff  Old weekend shifts  Published  Old hours  Published  Contracted
    Ana                     0          0         32         32         160

    TRADES (made on the draft, in this order)
    None.

    HOLES (with what stops each person who has the skill)
    1. Tue 2 Mar day (nurse)
       Ana: too little rest after last month

    """
}

test "a plan that's missing or wrong exits with 2" {
  Env.arguments = ["x", "roster.csv"]
  expect main() == 2 and Log.lines == [`mend-roster: "x": no such file or folder`]
  expect run_on(`{"month": "2027-02", "time_zone": "UTC"}`) == 2
  expect Log.lines[1].contains("rest_hours")
  expect saved() == "last time's"
}

test "someone who's listed twice isn't rostered in their leave under a name that looks the same" {
  pasted = "\{\"name\": \"Ben\u{200b}\", \"skills\": [\"charge\"], \"contracted_hours\": 40},"
  expect run_on(saturdays.replace(`"staff": [`, `"staff": [` + pasted)) == 2
  expect Log.lines == ["mend-roster: plan.json: two of the staff are named Ben"]
  expect saved() == "last time's"
}

test "a name that can't be seen is refused, since its rows would look like unlisted holes" {
  expect run_on(saturdays.replace("Zoë", "\u{200b}")) == 2
  expect Log.lines[0].contains("can't be blank") and saved() == "last time's"
}

test "a pin during leave is refused" {
  expect run_on(saturdays.replace("2027-02-21", "2027-02-27")) == 2
  expect Log.lines == [
    "mend-roster: plan.json: the pins break the rules",
    "  Ben can't work Sat 27 Feb late (nurse, pinned): on leave",
  ]
  expect saved() == "last time's"
}

test "a pin for someone without the skill is refused" {
  expect run_on(saturdays.replace(`"staff": "Ben"`, `"staff": "Zoë"`)) == 2
  expect Log.lines[1..] == ["  Zoë can't work Sat 27 Feb late (nurse, pinned): lacks the skill"]
  expect saved() == "last time's"
}

test "the roster can't overwrite the plan" {
  expect run_on(saturdays, roster: "plan.json") == 2
  expect Fs.files["plan.json"] == saturdays.bytes
}

test "a roster that can't be saved exits with 1" {
  expect run_on(saturdays, roster: "nowhere/roster.csv") == 1 and Stdout.out == ""
}

test "a disk that fails at any point leaves last time's roster or the whole new one" {
  expect run_on(saturdays) == 0
  whole = saved()
  Fs.failing_changes = [each(0..10)]
  code = run_on(saturdays)
  expect code == 0 or code == 1
  expect saved() == whole or (code == 1 and saved() == "last time's")
}

test "a power cut at any point leaves last time's roster or the whole new one" {
  expect run_on(saturdays) == 0
  whole = saved()
  io.save("roster.csv", "last time's")
  changes = each(0..10)
  Disk.power_loss_after = changes
  code = main()
  Disk.restart(each(0..4))

  // The earliest cut comes before the plan is read.
  expect code == 0 or code == if changes == 0 { 2 } else { 1 }
  expect saved() == whole or (code != 0 and saved() == "last time's")
}

test "a command line without both files exits with 2" {
  Env.arguments = ["plan.json"]
  expect main() == 2 and Log.lines[0].contains("ROSTER")
}

test "nothing is published if the old scheduler gives no answer" {
  OldScheduler.schedule.answer_next(each(:timed_out, :canceled, :malformed))
  expect run_on(saturdays) == 1
  expect Log.lines == ["mend-roster: the old scheduler failed: it gave no answer"]
  expect saved() == "last time's"
}

test "nothing is published if the old scheduler's rosters don't fit the plan" {
  OldScheduler.schedule.answer_next(:ok(OldRosters { draft: [], repaired: [] }))
  expect run_on(saturdays) == 1
  expect Log.lines[1..] == ["  the roster doesn't match the plan's slots and staff"]
  expect saved() == "last time's"
}

test "nothing is published if the old scheduler fails" {
  OldScheduler.schedule.answer_next(:failed(glue.LibraryError { message: "oops" }))
  expect run_on(saturdays) == 1 and Log.lines == ["mend-roster: the old scheduler failed: oops"]
  expect saved() == "last time's"
}

// A call into Python panics if its process dies, as when it's killed for using too much memory.
type Killed {}

Killed is OldScheduler {
  fn schedule(self, _plan: Plan) -> OldScheduler.schedule { panic("its process ended") }
}

test "nothing is published if the old scheduler's process dies" with OldScheduler = Killed {} {
  sim.allow_panics(1)
  expect run_on(saturdays) == 1
  expect Log.lines == ["mend-roster: the old scheduler failed: it crashed"]
  expect saved() == "last time's"
}

test "nothing is published if the old scheduler breaks a rule" {
  var roster: List<Size?> = List.filled(12, none)
  roster[8] = 1
  OldScheduler.schedule.answer_next(:ok(OldRosters { draft: roster, repaired: roster }))
  expect run_on(saturdays) == 1
  expect Log.lines == [
    "mend-roster: the old scheduler broke the rules",
    "  Ben can't work Sat 20 Feb night (charge): on leave",
    "  Sat 27 Feb late (nurse, pinned) isn't held by the person who's pinned to it",
  ]
  expect saved() == "last time's"
}

test "a report that can't be printed exits with 3" {
  Stdout.lost = true
  expect run_on(saturdays) == 3 and saved().contains("Zoë")
}

test "the report shows the chain that the old repair missed, and what blocks the rest" {
  expect run_on(saturdays) == 0
  report = Stdout.out.utf8_lossy()
  expect report.starts_with("Roster for 2027-02: 2 holes, where the old scheduler leaves 3.\n")
  expect report.ends_with("""
    TRADES (made on the draft, in this order)
    1. Ben takes Sat 6 Feb night (charge)
       Ana takes Sat 6 Feb late (nurse) from Ben
       Zoë takes Sat 6 Feb day (aide) from Ana
       Ana takes Sat 27 Feb day (aide) from Zoë

    HOLES (with what stops each person who has the skill)
    1. Sat 20 Feb night (charge)
       Ben: on leave
    2. Sat 27 Feb night (charge)
       Ben: too close to Sat 27 Feb late (nurse, pinned)

    """)
}

test "a hole stays open sooner than a run of days, or a week's hours, passes its limit" {
  plan = """
    \{
      "month": "2027-02", "time_zone": "Europe/London", "rest_hours": 11,
      "limits": \{"days_in_a_row": 6, "hours_in_7_days": 48},
      "shifts": [
        \{"name": "day", "start": "09:00", "end": "17:00",
         "needs": [\{"skill": "nurse", "count": 1}]}
      ],
      "staff": [
        \{"name": "Ana", "skills": ["nurse"], "contracted_hours": 240}
      ]
    }
    """
  expect run_on(plan) == 0
  expect Stdout.out.utf8_lossy() == """
    Roster for 2027-02: 4 holes, where the old scheduler leaves 4.
    Both rosters passed the audit of leave, rest, pins, skills, contracted hours and limits.

    COVERAGE (slots filled)
    Shift  Needed  Draft  Old  Published
    day        28     24   24         24
    Total      28     24   24         24

    WEEKEND FAIRNESS
    Weekend shifts each, among those who can work one: old 4, published 4.
    Staff  Old weekend shifts  Published  Old hours  Published  Contracted
    Ana                     4          4        192        192         240

    RUNS OF WORK (the most for each person, in the published roster)
    Staff  Days in a row  Nights in a row  Hours in 7 days
    Ana                6                0               48

    TRADES (made on the draft, in this order)
    None.

    HOLES (with what stops each person who has the skill)
    1. Sun 7 Feb day (nurse)
       Ana: would work 13 days in a row (limit 6); would work 56 h in 7 days (limit 48)
    2. Sun 14 Feb day (nurse)
       Ana: would work 13 days in a row (limit 6); would work 56 h in 7 days (limit 48)
    3. Sun 21 Feb day (nurse)
       Ana: would work 13 days in a row (limit 6); would work 56 h in 7 days (limit 48)
    4. Sun 28 Feb day (nurse)
       Ana: would work 7 days in a row (limit 6); would work 56 h in 7 days (limit 48)

    """
}

test "a person's own limit on nights replaces the ward's" {
  plan = """
    \{
      "month": "2027-02", "time_zone": "Europe/London", "rest_hours": 11,
      "limits": \{"days_in_a_row": 3, "nights_in_a_row": 2},
      "shifts": [
        \{"name": "dark", "start": "22:00", "end": "06:00", "night": true,
         "needs": [\{"skill": "nurse", "count": 1, "days": ["thu", "fri", "sat", "sun"]}]}
      ],
      "staff": [
        \{"name": "Ana", "skills": ["nurse"], "contracted_hours": 160,
         "limits": \{"nights_in_a_row": 3}},
        \{"name": "Ben", "skills": ["nurse"], "contracted_hours": 160,
         "limits": \{"nights_in_a_row": 0}}
      ]
    }
    """
  expect run_on(plan) == 0
  expect Stdout.out.utf8_lossy() == """
    Roster for 2027-02: 4 holes, where the old scheduler leaves 4.
    Both rosters passed the audit of leave, rest, pins, skills, contracted hours and limits.

    COVERAGE (slots filled)
    Shift  Needed  Draft  Old  Published
    dark       16     12   12         12
    Total      16     12   12         12

    WEEKEND FAIRNESS
    Weekend shifts each, among those who can work one: old 4, published 4.
    Staff  Old weekend shifts  Published  Old hours  Published  Contracted
    Ana                     4          4         96         96         160
    Ben                     0          0          0          0         160

    RUNS OF WORK (the most for each person, in the published roster)
    Staff  Days in a row  Nights in a row  Hours in 7 days
    Ana                3                3               24
    Ben                0                0                0

    TRADES (made on the draft, in this order)
    None.

    HOLES (with what stops each person who has the skill)
    1. Sun 7 Feb dark (nurse)
       Ana: would work 4 days in a row (limit 3); would work 4 nights in a row (limit 3)
       Ben: would work 1 night in a row (limit 0)
    2. Sun 14 Feb dark (nurse)
       Ana: would work 4 days in a row (limit 3); would work 4 nights in a row (limit 3)
       Ben: would work 1 night in a row (limit 0)
    3. Sun 21 Feb dark (nurse)
       Ana: would work 4 days in a row (limit 3); would work 4 nights in a row (limit 3)
       Ben: would work 1 night in a row (limit 0)
    4. Sun 28 Feb dark (nurse)
       Ana: would work 4 days in a row (limit 3); would work 4 nights in a row (limit 3)
       Ben: would work 1 night in a row (limit 0)

    """
}

test "the hour that the clocks repeat counts toward the hours in seven days" {
  plan = """
    \{
      "month": "2027-10", "time_zone": "Europe/London", "rest_hours": 11,
      "limits": \{"hours_in_7_days": 37.5},
      "shifts": [
        \{"name": "night", "start": "20:00", "end": "08:30",
         "needs": [\{"skill": "nurse", "count": 1, "days": ["thu", "fri", "sat"]}]}
      ],
      "staff": [
        \{"name": "Ana", "skills": ["nurse"], "contracted_hours": 170}
      ]
    }
    """
  expect run_on(plan) == 0
  expect Stdout.out.utf8_lossy() == """
    Roster for 2027-10: 1 hole, where the old scheduler leaves 1.
    Both rosters passed the audit of leave, rest, pins, skills, contracted hours and limits.

    COVERAGE (slots filled)
    Shift  Needed  Draft  Old  Published
    night      14     13   13         13
    Total      14     13   13         13

    WEEKEND FAIRNESS
    Weekend shifts each, among those who can work one: old 4, published 4.
    Staff  Old weekend shifts  Published  Old hours  Published  Contracted
    Ana                     4          4      162.5      162.5         170

    RUNS OF WORK (the most for each person, in the published roster)
    Staff  Days in a row  Nights in a row  Hours in 7 days
    Ana                3                0             37.5

    TRADES (made on the draft, in this order)
    None.

    HOLES (with what stops each person who has the skill)
    1. Sat 30 Oct night (nurse)
       Ana: would be 6 h over contract; would work 38.5 h in 7 days (limit 37.5)

    """
}

test "last month's shifts count toward limits and rest, but not contracted hours" {
  plan = """
    \{
      "month": "2027-03", "time_zone": "Europe/London", "rest_hours": 11,
      "limits": \{"days_in_a_row": 3, "nights_in_a_row": 3},
      "shifts": [
        \{"name": "day", "start": "09:00", "end": "17:00",
         "needs": [\{"skill": "nurse", "count": 1, "days": ["mon", "tue"]}]},
        \{"name": "night", "start": "21:30", "end": "07:30", "night": true,
         "needs": [\{"skill": "nurse", "count": 1, "days": ["fri"]}]}
      ],
      "staff": [
        \{"name": "Ana", "skills": ["nurse"], "contracted_hours": 112,
         "last_shift_ended": "2027-02-20T17:00",
         "last_month": [
           \{"date": "2027-02-28", "shift": "night"}, \{"date": "2027-02-25", "shift": "night"},
           \{"date": "2027-02-26", "shift": "night"}, \{"date": "2027-02-27", "shift": "night"}
         ]}
      ]
    }
    """
  expect run_on(plan) == 0
  expect Stdout.out.utf8_lossy() == """
    Roster for 2027-03: 1 hole, where the old scheduler leaves 1.
    Both rosters passed the audit of leave, rest, pins, skills, contracted hours and limits.

    COVERAGE (slots filled)
    Shift  Needed  Draft  Old  Published
    day        10      9    9          9
    night       4      4    4          4
    Total      14     13   13         13

    WEEKEND FAIRNESS
    Nobody has a weekend shift that they could work.
    Staff  Old weekend shifts  Published  Old hours  Published  Contracted
    Ana                     0          0        112        112         112

    RUNS OF WORK (the most for each person, in the published roster)
    Staff  Days in a row  Nights in a row  Hours in 7 days
    Ana                2                1               48

    TRADES (made on the draft, in this order)
    None.

    HOLES (with what stops each person who has the skill)
    1. Mon 1 Mar day (nurse)
       Ana: too little rest after last month; would be 8 h over contract; would work 6 days in a row (limit 3)

    """
}

test "a shift is handed on to get someone within a limit" {
  plan = """
    \{
      "month": "2027-02", "time_zone": "Europe/London", "rest_hours": 11,
      "shifts": [
        \{"name": "ward", "start": "09:00", "end": "17:00",
         "needs": [\{"skill": "aide", "count": 1, "days": ["mon"]}]},
        \{"name": "clinic", "start": "09:00", "end": "17:00",
         "needs": [\{"skill": "nurse", "count": 1, "days": ["tue"]}]}
      ],
      "staff": [
        \{"name": "Ana", "skills": ["nurse", "aide"], "contracted_hours": 160,
         "limits": \{"days_in_a_row": 1}},
        \{"name": "Ben", "skills": ["aide"], "contracted_hours": 160}
      ]
    }
    """
  expect run_on(plan) == 0
  expect Stdout.out.utf8_lossy() == """
    Roster for 2027-02: 0 holes, where the old scheduler leaves 0.
    Both rosters passed the audit of leave, rest, pins, skills, contracted hours and limits.

    COVERAGE (slots filled)
    Shift   Needed  Draft  Old  Published
    ward         4      4    4          4
    clinic       4      3    4          4
    Total        8      7    8          8

    WEEKEND FAIRNESS
    Nobody has a weekend shift that they could work.
    Staff  Old weekend shifts  Published  Old hours  Published  Contracted
    Ana                     0          0         32         32         160
    Ben                     0          0         32         32         160

    RUNS OF WORK (the most for each person, in the published roster)
    Staff  Days in a row  Nights in a row  Hours in 7 days
    Ana                1                0                8
    Ben                1                0                8

    TRADES (made on the draft, in this order)
    1. Ana takes Tue 2 Feb clinic (nurse)
       Ben takes Mon 1 Feb ward (aide) from Ana

    HOLES (with what stops each person who has the skill)
    None.

    """
}

test "pins that break a limit along with last month's shifts are refused" {
  plan = """
    \{
      "month": "2027-03", "time_zone": "Europe/London", "rest_hours": 11,
      "limits": \{"days_in_a_row": 3},
      "shifts": [
        \{"name": "day", "start": "09:00", "end": "17:00",
         "needs": [\{"skill": "nurse", "count": 1}]}
      ],
      "staff": [
        \{"name": "Ana", "skills": ["nurse"], "contracted_hours": 160},
        \{"name": "Ben", "skills": ["nurse"], "contracted_hours": 160,
         "last_month": [
           \{"date": "2027-02-27", "shift": "day"}, \{"date": "2027-02-28", "shift": "day"}
         ]}
      ],
      "pins": [
        \{"date": "2027-03-01", "shift": "day", "skill": "nurse", "staff": "Ben"},
        \{"date": "2027-03-02", "shift": "day", "skill": "nurse", "staff": "Ben"}
      ]
    }
    """
  expect refusal(plan).lines() == [
    "the pins break the rules",
    "  Ben can't work Mon 1 Mar day (nurse, pinned): would work 4 days in a row (limit 3)",
    "  Ben can't work Tue 2 Mar day (nurse, pinned): would work 4 days in a row (limit 3)",
  ]
}

test "a limit on nights is refused when no shift is marked as a night" {
  plan = """
    \{
      "month": "2027-03", "time_zone": "Europe/London", "rest_hours": 11,
      "shifts": [
        \{"name": "night", "start": "21:30", "end": "07:30",
         "needs": [\{"skill": "nurse", "count": 1}]}
      ],
      "staff": [
        \{"name": "Ana", "skills": ["nurse"], "contracted_hours": 160,
         "limits": \{"nights_in_a_row": 4}}
      ]
    }
    """
  expect refusal(plan) == `Ana's limits have nights_in_a_row, but no shift is marked "night": true`
}

test "a shift of this month can't be listed as last month's" {
  plan = """
    \{
      "month": "2027-03", "time_zone": "Europe/London", "rest_hours": 11,
      "limits": \{"days_in_a_row": 6},
      "shifts": [
        \{"name": "day", "start": "09:00", "end": "17:00",
         "needs": [\{"skill": "nurse", "count": 1}]}
      ],
      "staff": [
        \{"name": "Ana", "skills": ["nurse"], "contracted_hours": 160,
         "last_month": [\{"date": "2027-03-01", "shift": "day"}]}
      ]
    }
    """
  expect refusal(plan)
    == `Ana's last_month has "day" on 2027-03-01, which isn't in the month before 2027-03`
}

test "nothing is published if the old scheduler breaks a limit" {
  var roster: List<Size?> = List.filled(8, none)
  roster[0] = 0
  roster[1] = 0
  OldScheduler.schedule.answer_next(:ok(OldRosters { draft: roster, repaired: roster }))
  expect run_on(weekends.replace("160", `160, "limits": {"days_in_a_row": 1}`)) == 1
  expect Log.lines[1]
    == "  Ana can't work Sat 6 Mar late (nurse): would work 2 days in a row (limit 1)"
  expect saved() == "last time's"
}

// On Mondays, Ana can work the day or take charge of the night, but not both.
const day_or_night = """
  \{
    "month": "2027-02", "time_zone": "Europe/London", "rest_hours": 11,
    "essential_skills": ["charge"],
    "shifts": [
      \{"name": "day", "start": "09:00", "end": "17:00",
       "needs": [\{"skill": "nurse", "count": 1, "days": ["mon"]}]},
      \{"name": "night", "start": "22:00", "end": "06:00",
       "needs": [\{"skill": "charge", "count": 1, "days": ["mon"]}]}
    ],
    "staff": [
      \{"name": "Ana", "skills": ["nurse", "charge"], "contracted_hours": 160}
    ]
  }
  """

test "an ordinary shift is left open to cover an essential one" {
  expect run_on(day_or_night) == 0
  expect saved().lines()[1..3]
    == ["2027-02-01,day,09:00,17:00,nurse,,HOLE", "2027-02-01,night,22:00,06:00,charge,Ana,"]
  expect Stdout.out.utf8_lossy() == """
    Roster for 2027-02: 4 holes, where the old scheduler leaves 4.
    Both rosters passed the audit of leave, rest, pins, skills and contracted hours.

    COVERAGE (slots filled)
    Shift  Needed  Draft  Old  Published
    day         4      4    4          0
    night       4      0    0          4
    Total       8      4    4          4

    WEEKEND FAIRNESS
    Nobody has a weekend shift that they could work.
    Staff  Old weekend shifts  Published  Old hours  Published  Contracted
    Ana                     0          0         32         32         160

    TRADES (made on the draft, in this order)
    1. Ana takes Mon 1 Feb night (charge)
       Ana gives up Mon 1 Feb day (nurse)
    2. Ana takes Mon 8 Feb night (charge)
       Ana gives up Mon 8 Feb day (nurse)
    3. Ana takes Mon 15 Feb night (charge)
       Ana gives up Mon 15 Feb day (nurse)
    4. Ana takes Mon 22 Feb night (charge)
       Ana gives up Mon 22 Feb day (nurse)

    HOLES (with what stops each person who has the skill)
    1. Mon 1 Feb day (nurse)
       Ana: too close to Mon 1 Feb night (charge)
    2. Mon 8 Feb day (nurse)
       Ana: too close to Mon 8 Feb night (charge)
    3. Mon 15 Feb day (nurse)
       Ana: too close to Mon 15 Feb night (charge)
    4. Mon 22 Feb day (nurse)
       Ana: too close to Mon 22 Feb night (charge)

    """
}

test "nobody moves if every skill is essential, or none is" {
  expect run_on(day_or_night.replace(`["charge"]`, each(`["charge", "nurse"]`, "[]"))) == 0
  expect Stdout.out.utf8_lossy() == """
    Roster for 2027-02: 4 holes, where the old scheduler leaves 4.
    Both rosters passed the audit of leave, rest, pins, skills and contracted hours.

    COVERAGE (slots filled)
    Shift  Needed  Draft  Old  Published
    day         4      4    4          4
    night       4      0    0          0
    Total       8      4    4          4

    WEEKEND FAIRNESS
    Nobody has a weekend shift that they could work.
    Staff  Old weekend shifts  Published  Old hours  Published  Contracted
    Ana                     0          0         32         32         160

    TRADES (made on the draft, in this order)
    None.

    HOLES (with what stops each person who has the skill)
    1. Mon 1 Feb night (charge)
       Ana: too close to Mon 1 Feb day (nurse)
    2. Mon 8 Feb night (charge)
       Ana: too close to Mon 8 Feb day (nurse)
    3. Mon 15 Feb night (charge)
       Ana: too close to Mon 15 Feb day (nurse)
    4. Mon 22 Feb night (charge)
       Ana: too close to Mon 22 Feb day (nurse)

    """
}

test "a misspelled essential skill is refused" {
  expect refusal(day_or_night.replace(`["charge"]`, `["Charge"]`))
    == `essential_skills has the skill "Charge", but no need of any shift is spelled that way`
}

test "of two who would give up as many shifts, the first in the staff list moves" {
  plan = """
    \{
      "month": "2027-02", "time_zone": "Europe/London", "rest_hours": 11,
      "essential_skills": ["charge", "charge"],
      "shifts": [
        \{"name": "day", "start": "09:00", "end": "17:00",
         "needs": [\{"skill": "nurse", "count": 1, "days": ["mon"]}]},
        \{"name": "night", "start": "22:00", "end": "06:00",
         "needs": [\{"skill": "charge", "count": 1, "days": ["sat"]}]}
      ],
      "staff": [
        \{"name": "Ben", "skills": ["nurse", "charge"], "contracted_hours": 24},
        \{"name": "Ana", "skills": ["nurse", "charge"], "contracted_hours": 32}
      ]
    }
    """
  expect run_on(plan) == 0
  expect Stdout.out.utf8_lossy() == """
    Roster for 2027-02: 1 hole, where the old scheduler leaves 1.
    Both rosters passed the audit of leave, rest, pins, skills and contracted hours.

    COVERAGE (slots filled)
    Shift  Needed  Draft  Old  Published
    day         4      4    4          3
    night       4      3    3          4
    Total       8      7    7          7

    WEEKEND FAIRNESS
    Weekend shifts each, among those who can work one: old 1 to 2, published 1 to 3.
    Staff  Old weekend shifts  Published  Old hours  Published  Contracted
    Ben                     2          3         24         24          24
    Ana                     1          1         32         32          32

    TRADES (made on the draft, in this order)
    1. Ben takes Sat 27 Feb night (charge)
       Ben gives up Mon 1 Feb day (nurse)

    HOLES (with what stops each person who has the skill)
    1. Mon 1 Feb day (nurse)
       Ben: would be 8 h over contract
       Ana: would be 8 h over contract

    """
}

test "the earliest shift that gets someone within a limit is given up" {
  plan = """
    \{
      "month": "2027-02", "time_zone": "Europe/London", "rest_hours": 11,
      "essential_skills": ["charge"],
      "limits": \{"days_in_a_row": 2},
      "shifts": [
        \{"name": "day", "start": "09:00", "end": "17:00",
         "needs": [\{"skill": "nurse", "count": 1, "days": ["mon", "tue"]}]},
        \{"name": "late", "start": "14:00", "end": "22:00",
         "needs": [\{"skill": "charge", "count": 1, "days": ["wed"]}]}
      ],
      "staff": [
        \{"name": "Ana", "skills": ["nurse", "charge"], "contracted_hours": 160}
      ]
    }
    """
  expect run_on(plan) == 0
  expect Stdout.out.utf8_lossy() == """
    Roster for 2027-02: 4 holes, where the old scheduler leaves 4.
    Both rosters passed the audit of leave, rest, pins, skills, contracted hours and limits.

    COVERAGE (slots filled)
    Shift  Needed  Draft  Old  Published
    day         8      8    8          4
    late        4      0    0          4
    Total      12      8    8          8

    WEEKEND FAIRNESS
    Nobody has a weekend shift that they could work.
    Staff  Old weekend shifts  Published  Old hours  Published  Contracted
    Ana                     0          0         64         64         160

    RUNS OF WORK (the most for each person, in the published roster)
    Staff  Days in a row  Nights in a row  Hours in 7 days
    Ana                2                0               16

    TRADES (made on the draft, in this order)
    1. Ana takes Wed 3 Feb late (charge)
       Ana gives up Mon 1 Feb day (nurse)
    2. Ana takes Wed 10 Feb late (charge)
       Ana gives up Mon 8 Feb day (nurse)
    3. Ana takes Wed 17 Feb late (charge)
       Ana gives up Mon 15 Feb day (nurse)
    4. Ana takes Wed 24 Feb late (charge)
       Ana gives up Mon 22 Feb day (nurse)

    HOLES (with what stops each person who has the skill)
    1. Mon 1 Feb day (nurse)
       Ana: would work 3 days in a row (limit 2)
    2. Mon 8 Feb day (nurse)
       Ana: would work 3 days in a row (limit 2)
    3. Mon 15 Feb day (nurse)
       Ana: would work 3 days in a row (limit 2)
    4. Mon 22 Feb day (nurse)
       Ana: would work 3 days in a row (limit 2)

    """
}

test "a move follows the chains, and may give up several shifts" {
  plan = """
    \{
      "month": "2027-02", "time_zone": "Europe/London", "rest_hours": 11,
      "essential_skills": ["charge"],
      "shifts": [
        \{"name": "day", "start": "09:00", "end": "17:00",
         "needs": [\{"skill": "nurse", "count": 1, "days": ["mon", "tue"]}]},
        \{"name": "night", "start": "22:00", "end": "06:00",
         "needs": [\{"skill": "charge", "count": 1, "days": ["mon"]}]}
      ],
      "staff": [
        \{"name": "Ana", "skills": ["nurse", "charge"], "contracted_hours": 160},
        \{"name": "Ben", "skills": ["nurse"], "contracted_hours": 48,
         "leave": [\{"first": "2027-02-22", "last": "2027-02-28"}]}
      ]
    }
    """
  expect run_on(plan) == 0
  expect Stdout.out.utf8_lossy() == """
    Roster for 2027-02: 2 holes, where the old scheduler leaves 2.
    Both rosters passed the audit of leave, rest, pins, skills and contracted hours.

    COVERAGE (slots filled)
    Shift  Needed  Draft  Old  Published
    day         8      8    8          6
    night       4      0    2          4
    Total      12      8   10         10

    WEEKEND FAIRNESS
    Nobody has a weekend shift that they could work.
    Staff  Old weekend shifts  Published  Old hours  Published  Contracted
    Ana                     0          0         48         32         160
    Ben                     0          0         32         48          48

    TRADES (made on the draft, in this order)
    1. Ana takes Mon 1 Feb night (charge)
       Ben takes Mon 1 Feb day (nurse) from Ana
    2. Ana takes Mon 8 Feb night (charge)
       Ben takes Mon 8 Feb day (nurse) from Ana
       Ben takes Tue 9 Feb day (nurse) from Ana
    3. Ana takes Mon 15 Feb night (charge)
       Ben takes Mon 15 Feb day (nurse) from Ana
    4. Ana takes Mon 22 Feb night (charge)
       Ana gives up Mon 22 Feb day (nurse)
       Ana gives up Tue 23 Feb day (nurse)

    HOLES (with what stops each person who has the skill)
    1. Mon 22 Feb day (nurse)
       Ana: too close to Mon 22 Feb night (charge)
       Ben: on leave
    2. Tue 23 Feb day (nurse)
       Ana: too close to Mon 22 Feb night (charge)
       Ben: on leave

    """
}

test "the chains run again after a move" {
  plan = """
    \{
      "month": "2027-02", "time_zone": "Europe/London", "rest_hours": 11,
      "essential_skills": ["charge"],
      "shifts": [
        \{"name": "long", "start": "08:00", "end": "20:00",
         "needs": [\{"skill": "nurse", "count": 1, "days": ["mon"]}]},
        \{"name": "round", "start": "09:00", "end": "13:00",
         "needs": [\{"skill": "charge", "count": 1, "days": ["tue"]}]},
        \{"name": "clinic", "start": "09:00", "end": "13:00",
         "needs": [\{"skill": "nurse", "count": 1, "days": ["wed"]}]}
      ],
      "staff": [
        \{"name": "Ana", "skills": ["nurse", "charge"], "contracted_hours": 48}
      ]
    }
    """
  expect run_on(plan) == 0
  expect Stdout.out.utf8_lossy() == """
    Roster for 2027-02: 3 holes, where the old scheduler leaves 4.
    Both rosters passed the audit of leave, rest, pins, skills and contracted hours.

    COVERAGE (slots filled)
    Shift   Needed  Draft  Old  Published
    long         4      2    2          1
    round        4      3    3          4
    clinic       4      3    3          4
    Total       12      8    8          9

    WEEKEND FAIRNESS
    Nobody has a weekend shift that they could work.
    Staff  Old weekend shifts  Published  Old hours  Published  Contracted
    Ana                     0          0         48         44          48

    TRADES (made on the draft, in this order)
    1. Ana takes Tue 23 Feb round (charge)
       Ana gives up Mon 1 Feb long (nurse)
    2. Ana takes Wed 24 Feb clinic (nurse)

    HOLES (with what stops each person who has the skill)
    1. Mon 1 Feb long (nurse)
       Ana: would be 8 h over contract
    2. Mon 15 Feb long (nurse)
       Ana: would be 8 h over contract
    3. Mon 22 Feb long (nurse)
       Ana: would be 8 h over contract

    """
}

test "essential holes are tried again, once other moves have made room for them" {
  plan = """
    \{
      "month": "2027-02", "time_zone": "Europe/London", "rest_hours": 11,
      "essential_skills": ["charge"],
      "shifts": [
        \{"name": "day", "start": "09:00", "end": "17:00",
         "needs": [\{"skill": "nurse", "count": 1, "days": ["mon", "tue", "thu", "fri"]}]},
        \{"name": "night", "start": "22:00", "end": "06:00",
         "needs": [\{"skill": "charge", "count": 1, "days": ["mon", "tue", "thu"]}]}
      ],
      "staff": [
        \{"name": "Ana", "skills": ["nurse", "charge"], "contracted_hours": 160}
      ]
    }
    """
  expect run_on(plan) == 0
  expect Stdout.out.utf8_lossy() == """
    Roster for 2027-02: 12 holes, where the old scheduler leaves 12.
    Both rosters passed the audit of leave, rest, pins, skills and contracted hours.

    COVERAGE (slots filled)
    Shift  Needed  Draft  Old  Published
    day        16     16   16          8
    night      12      0    0          8
    Total      28     16   16         16

    WEEKEND FAIRNESS
    Nobody has a weekend shift that they could work.
    Staff  Old weekend shifts  Published  Old hours  Published  Contracted
    Ana                     0          0        128        128         160

    TRADES (made on the draft, in this order)
    1. Ana takes Tue 2 Feb night (charge)
       Ana gives up Tue 2 Feb day (nurse)
    2. Ana takes Tue 9 Feb night (charge)
       Ana gives up Tue 9 Feb day (nurse)
    3. Ana takes Tue 16 Feb night (charge)
       Ana gives up Tue 16 Feb day (nurse)
    4. Ana takes Tue 23 Feb night (charge)
       Ana gives up Tue 23 Feb day (nurse)
    5. Ana takes Mon 1 Feb night (charge)
       Ana gives up Mon 1 Feb day (nurse)
    6. Ana takes Mon 8 Feb night (charge)
       Ana gives up Mon 8 Feb day (nurse)
    7. Ana takes Mon 15 Feb night (charge)
       Ana gives up Mon 15 Feb day (nurse)
    8. Ana takes Mon 22 Feb night (charge)
       Ana gives up Mon 22 Feb day (nurse)

    HOLES (with what stops each person who has the skill)
    1. Mon 1 Feb day (nurse)
       Ana: too close to Mon 1 Feb night (charge)
    2. Tue 2 Feb day (nurse)
       Ana: too close to Mon 1 Feb night (charge); too close to Tue 2 Feb night (charge)
    3. Thu 4 Feb night (charge)
       Ana: too close to Thu 4 Feb day (nurse); too close to Fri 5 Feb day (nurse)
    4. Mon 8 Feb day (nurse)
       Ana: too close to Mon 8 Feb night (charge)
    5. Tue 9 Feb day (nurse)
       Ana: too close to Mon 8 Feb night (charge); too close to Tue 9 Feb night (charge)
    6. Thu 11 Feb night (charge)
       Ana: too close to Thu 11 Feb day (nurse); too close to Fri 12 Feb day (nurse)
    7. Mon 15 Feb day (nurse)
       Ana: too close to Mon 15 Feb night (charge)
    8. Tue 16 Feb day (nurse)
       Ana: too close to Mon 15 Feb night (charge); too close to Tue 16 Feb night (charge)
    9. Thu 18 Feb night (charge)
       Ana: too close to Thu 18 Feb day (nurse); too close to Fri 19 Feb day (nurse)
    10. Mon 22 Feb day (nurse)
        Ana: too close to Mon 22 Feb night (charge)
    11. Tue 23 Feb day (nurse)
        Ana: too close to Mon 22 Feb night (charge); too close to Tue 23 Feb night (charge)
    12. Thu 25 Feb night (charge)
        Ana: too close to Thu 25 Feb day (nurse); too close to Fri 26 Feb day (nurse)

    """
}

// Three nurses share two places on a day shift, a clinic and a night, each on one day of the week.
fn trades_for(days: [Str; 3], clinic_count: Int, hours: [Int; 3]) -> List<Text> {
  plan = """
    \{
      "month": "2027-02", "time_zone": "Europe/London", "rest_hours": 11,
      "shifts": [
        \{"name": "day", "start": "09:00", "end": "17:00",
         "needs": [\{"skill": "nurse", "count": 2, "days": ["{days[0]}"]}]},
        \{"name": "clinic", "start": "09:00", "end": "13:00",
         "needs": [\{"skill": "nurse", "count": {clinic_count}, "days": ["{days[1]}"]}]},
        \{"name": "night", "start": "21:00", "end": "07:00",
         "needs": [\{"skill": "nurse", "count": 1, "days": ["{days[2]}"]}]}
      ],
      "staff": [
        \{"name": "Ana", "skills": ["nurse"], "contracted_hours": {hours[0]}},
        \{"name": "Ben", "skills": ["nurse"], "contracted_hours": {hours[1]}},
        \{"name": "Cy", "skills": ["nurse"], "contracted_hours": {hours[2]}}
      ]
    }
    """
  expect run_on(plan) == 0
  report = Stdout.out.utf8_lossy()
  expect report.starts_with("Roster for 2027-02: 0 holes, where the old scheduler leaves 1.\n")
  sections = report.split_text("\n\n").list()
  sections[3].lines()[1..].map(line => "{line}")
}

test "nobody hands on a shift that they take again further down" {
  expect trades_for(["tue", "mon", "wed"], clinic_count: 1, hours: [44, 38, 38]) == [
    "1. Ben takes Wed 24 Feb night (nurse)",
    "   Ana takes Tue 2 Feb day (nurse) from Cy",
    "   Cy takes Wed 3 Feb night (nurse) from Ana",
    "   Ana takes Mon 8 Feb clinic (nurse) from Ben",
  ]
}

test "a hole isn't taken by someone who already works that shift" {
  expect trades_for(["wed", "thu", "mon"], clinic_count: 2, hours: [39, 44, 54]) == [
    "1. Ana takes Wed 24 Feb day (nurse)",
    "   Cy takes Mon 1 Feb night (nurse) from Ana",
    "   Ana takes Thu 4 Feb clinic (nurse) from Cy",
    "   Ben takes Thu 18 Feb clinic (nurse) from Cy",
  ]
}

test "two people don't swap their places on one shift" {
  expect trades_for(["thu", "tue", "mon"], clinic_count: 1, hours: [47, 35, 40]) == [
    "1. Ben takes Thu 25 Feb day (nurse)",
    "   Cy takes Thu 11 Feb day (nurse) from Ben",
    "   Ben takes Mon 8 Feb night (nurse) from Cy",
    "   Cy takes Tue 2 Feb clinic (nurse) from Ben",
  ]
}
