// Rest in real time, and rest after last month.
import ../main { refusal, refusal_of_text, report_of }
import ./plans { Person, Ward, day, need, person, saturdays, weekends }

with main

test "the hour that the clocks skip isn't counted as rest" {
  expect report_of(weekends) == """
    Roster for 2027-03: 1 hole, where the old scheduler leaves 1.
    Both rosters passed the audit of leave, rest, pins, skills and contracted hours.

    COVERAGE (slots filled)
    Shift  Needed  Draft  Old  Published
    late        4      4    4          4
    day         4      3    3          3
    Total       8      7    7          7

    WEEKEND FAIRNESS
    Weekend shifts each, among those who can work one: old 7, published 7.
    Staff  Old weekend shifts  Published  Old hours  Published  Contracted
    Ana                     7          7         56         56         160

    TRADES (made on the draft, in this order)
    None.

    HOLES (with what stops each person who has the skill)
    1. Sun 28 Mar day (nurse)
       Ana: too close to Sat 27 Mar late (nurse)

    """
}

test "a plan with no time zone is refused, since a change of the clocks could cut a rest short" {
  source = weekends.json().replace(`"time_zone":"Europe/London",`, "")
  expect refusal_of_text(source).contains("time_zone")
}

test "a London ward can't write GMT, which would count the hour that its clocks skip as rest" {
  expect refusal(Ward { ..weekends, time_zone: "GMT" })
    == `time_zone can't be "GMT": it has to be "UTC" or a known place, such as "Europe/London"`
}

test "a last shift that's given a date and no time doesn't cost anyone their rest" {
  // Ana worked until 22:00 on the Sunday, so she can't start at 07:00 on Monday the 1st.
  var plan = copy saturdays
  plan.shifts[0].needs = [need("aide", "sat mon")]
  plan.shifts[1].needs = [need("nurse", "sat mon")]
  plan.staff[0].last_shift_ended = "2027-01-31"
  expect refusal(plan).contains("staff[0].last_shift_ended")
}

test "a last shift that ends after the month's first day is refused" {
  (time_zone, ended) =
    each(("Europe/London", "2028-03-01T07:30"), ("Australia/Sydney", "2027-03-02T00:00"))
  ben = Person { ..person("Ben"), last_shift_ended: ended }
  expect refusal(Ward { ..weekends, time_zone, staff: weekends.staff + [ben] })
    == "Ben's last_shift_ended is on {ended[..10]}, but can't be later than 2027-03-01"
}

test "a last shift may end in the last minute of the month's first day, by the ward's clocks" {
  plan = Ward {
    month: "2027-03",
    time_zone: "America/New_York",
    shifts: [day([need("nurse", "tue")])],
    staff: [Person { ..person("Ana"), last_shift_ended: "2027-03-01T23:59" }],
  }

  expect report_of(plan) == """
    Roster for 2027-03: 1 hole, where the old scheduler leaves 1.
    Both rosters passed the audit of leave, rest, pins, skills and contracted hours.

    COVERAGE (slots filled)
    Shift  Needed  Draft  Old  Published
    day         5      4    4          4
    Total       5      4    4          4

    WEEKEND FAIRNESS
    Nobody has a weekend shift that they could work.
    Staff  Old weekend shifts  Published  Old hours  Published  Contracted
    Ana                     0          0         32         32         160

    TRADES (made on the draft, in this order)
    None.

    HOLES (with what stops each person who has the skill)
    1. Tue 2 Mar day (nurse)
       Ana: too little rest after last month

    """
}
