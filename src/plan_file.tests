const hour = 3600

const sample = """
  \{
    "month": "2027-03", "time_zone": "Europe/London", "rest_hours": 11.5,
    "shifts": [
      \{"name": "night", "start": "22:00", "end": "06:00",
       "needs": [\{"skill": "nurse", "count": 2}]},
      \{"name": "clinic", "start": "09:00", "end": "12:30",
       "needs": [\{"skill": "aide", "count": 1, "days": ["mon", "sun"]}]}
    ],
    "staff": [
      \{"name": "Ana", "skills": ["nurse"], "contracted_hours": 150,
       "leave": [\{"first": "2027-03-02", "last": "2027-03-03"}]},
      \{"name": "Ben", "skills": ["nurse"], "contracted_hours": 37.25,
       "last_shift_ended": "2027-03-01T06:00"}
    ],
    "pins": [\{"date": "2027-03-01", "shift": "night", "skill": "nurse", "staff": "Ben"}]
  }
  """

fn instant(text: Str) -> Int { (time.parse(text) else panic("not a timestamp")).seconds() }

fn span(start: Str, end: Str) -> Span { Span { start: instant(start), end: instant(end) } }

fn plan_in(source: Str) -> Plan { read(source).plan }

// Returns why a plan is refused, or else "accepted".
fn verdict(source: Str) -> Text {
  _ = read(source) catch e { return e.message }
  "accepted"
}

// The verdict on the sample, once `from` is changed to `to`.
fn verdict_with(from: Str, to: Str) -> Text { verdict(sample.replace(from, to)) }

test "each need becomes slots on its days, in order of their starts" {
  plan = plan_in(sample)
  expect plan.rest == 11 * hour + 1800
  expect plan.slots.size == 31 * 2 + 5 + 4
  expect plan.slots[..4].map(slot => "{slot.date.day} {slot.shift} {slot.skill}")
    == ["1 clinic aide", "1 night nurse", "1 night nurse", "2 night nurse"]
  expect plan.slots[0].span == span("2027-03-01T09:00:00Z", "2027-03-01T12:30:00Z")
  expect plan.slots[1].span == span("2027-03-01T22:00:00Z", "2027-03-02T06:00:00Z")
}

test "any list of days is accepted but an empty one, whatever the count" {
  count = each(0, 1)
  for chosen in 0..128 {
    days = Weekday.all.filter(day => ((chosen >> Int(day)) & 1) == 1).map(day => "\"{day.name}\"")
    reason = verdict_with(`1, "days": ["mon", "sun"]`, "{count}, \"days\": [{days.join(", ")}]")
    expect if chosen == 0 { reason.starts_with("clinic's need") } else { reason == "accepted" }
  }
}

test "a weekend shift is one that starts on a Saturday or a Sunday" {
  var days = plan_in(sample).slots.filter(slot => slot.is_weekend).map(slot => Int(slot.date.day))
  days.dedup()
  expect days == [6, 7, 13, 14, 20, 21, 27, 28]
}

test "leave covers whole days, and a pin takes one slot" {
  plan = plan_in(sample)
  expect plan.staff[0].leave == [span("2027-03-02T00:00:00Z", "2027-03-04T00:00:00Z")]
  expect plan.staff[1].contracted == 37 * hour + 900
  expect plan.staff[1].last_shift_ended == instant("2027-03-01T06:00:00Z")
  expect plan.slots[1].pinned_to == 1
  expect plan.slots.count(slot => slot.pinned_to is not none) == 1
}

// Reads when Ben's last shift ended, from this text in place of the sample's.
fn last_shift_end(written: Str) -> Int? {
  plan = plan_in(sample.replace("2027-03-01T06:00", written)) catch _ { return none }
  plan.staff[1].last_shift_ended
}

test "the end of a last shift is never read as earlier than it was, whatever is left out" {
  (written, ended) = each(
    ("2027-02-28T22:45", "2027-02-28T22:45:00Z"),
    ("2027-02-28 22:45:00.000", "2027-02-28T22:45:00Z"),
    ("2027-02-28T24:00", "2027-03-01T00:00:00Z"),
    ("20270228T2245", "2027-02-28T22:45:00Z"),
    ("2027-W08-7T22:45", "2027-02-28T22:45:00Z"),
    ("2027-059T22:45", "2027-02-28T22:45:00Z"),
  )
  for size in 0..=written.size {
    if last_shift_end(written[..size]) is some(second) { expect second == instant(ended) }
  }
}

test "the end of a last shift is read exactly, or refused if it's partway through a second" (
  time_of_day: time.TimeOfDay,
) {
  whole = time.TimeOfDay { ..time_of_day, ms: 0 }
  second = instant("2027-02-28T00:00:00Z") + whole.ms_since_midnight() / 1000
  expect last_shift_end("2027-02-28T{whole}") == second
  expect time_of_day == whole or last_shift_end("2027-02-28T{time_of_day}") is none
}

test "a last shift may end on any day up to the month's first, and on none after" (day: time.Date) {
  expect (last_shift_end("{day}T07:30") is not none) == ("{day}" <= "2027-03-01")
}

// In Havana, 1 November 2020 had 25 hours.
test "the first day ends at the ward's midnight, however far that is from UTC's" {
  time_zone = each("UTC", "Pacific/Kiritimati", "Pacific/Pago_Pago", "America/Havana")
  month = each("2020-11", "2027-01", "2028-02")
  source = sample.replace("Europe/London", time_zone).replace("2027-03", month)
  for (ended, is_accepted) in [
    ("01T00:00", true),
    ("01T23:59:59", true),
    ("01T24:00", false),
    ("02T00:00", false),
    ("28T07:30", false),
  ] {
    _ = read(source.replace("01T06:00", ended)) catch e {
      expect not is_accepted and e.message.starts_with("Ben's last_shift_ended")
      continue
    }

    expect is_accepted
  }
}

// Reads Ana's leave, given as first and last days, in place of the sample's.
fn leave_in(time_zone: Str, periods: [(Str, Str)]) -> List<Span> {
  written = periods.map(((first, last)) => "\{\"first\": \"{first}\", \"last\": \"{last}\"}")
  source = sample.replace(`{"first": "2027-03-02", "last": "2027-03-03"}`, written.join(", "))
  plan_in(source.replace("Europe/London", time_zone)).staff[0].leave
}

test "every period of leave is kept, even if they overlap or are out of order" {
  periods = [
    ("2027-03-20", "2027-03-21"),
    ("2027-03-05", "2027-03-09"),
    ("2027-03-07", "2027-03-07"),
  ]
  expect leave_in("UTC", periods) == [
    span("2027-03-20T00:00:00Z", "2027-03-22T00:00:00Z"),
    span("2027-03-05T00:00:00Z", "2027-03-10T00:00:00Z"),
    span("2027-03-07T00:00:00Z", "2027-03-08T00:00:00Z"),
  ]
}

test "leave may run in from the month before, or begin in the month after" {
  expect leave_in("UTC", [("2026-12-24", "2027-03-02"), ("2027-04-01", "2027-04-30")]) == [
    span("2026-12-24T00:00:00Z", "2027-03-03T00:00:00Z"),
    span("2027-04-01T00:00:00Z", "2027-05-01T00:00:00Z"),
  ]
}

test "a day of leave has 23 or 25 hours when the clocks change" {
  expect leave_in("Europe/London", [("2027-03-28", "2027-03-28"), ("2027-10-31", "2027-10-31")])
    == [
      span("2027-03-28T00:00:00Z", "2027-03-28T23:00:00Z"),
      span("2027-10-30T23:00:00Z", "2027-11-01T00:00:00Z"),
    ]
}

// In 2024, Havana's clocks went from 00:00 to 01:00 on 10 March, and back again on 3 November.
test "a midnight that the clocks skip or repeat is read so as to lengthen the leave" {
  expect leave_in("America/Havana", [("2024-03-09", "2024-03-09"), ("2024-03-10", "2024-03-10")])
    == [
      span("2024-03-09T05:00:00Z", "2024-03-10T05:00:00Z"),
      span("2024-03-10T04:00:00Z", "2024-03-11T04:00:00Z"),
    ]
  expect leave_in("America/Havana", [("2024-11-02", "2024-11-02"), ("2024-11-03", "2024-11-03")])
    == [
      span("2024-11-02T04:00:00Z", "2024-11-03T05:00:00Z"),
      span("2024-11-03T04:00:00Z", "2024-11-04T05:00:00Z"),
    ]
}

// St John's went back across midnight in 2010, and Samoa skipped a whole day in 2011.
test "leave covers every moment at which the local calendar shows one of its days" {
  time_zone = each("America/St_Johns", "America/Sao_Paulo", "Pacific/Apia", "Australia/Lord_Howe")
  clocks = try tzdata.load(time_zone)
  var change = try time.parse("2010-01-01T00:00:00Z")
  for _ in 0..4 {
    change = try clocks.next_change(change)
    for offset in -1..=1 {
      day = try time.date(change).plus_days(offset)
      leave = leave_in(time_zone, [("{day}", "{day}")])[0]
      for quarter in -300..300 {
        now = change + 15m * quarter
        expect clocks.to_local(now).date != day or leave.start <= now.seconds() < leave.end
      }
    }
  }
}

test "every pin is kept, when one shift or one person has several" {
  pins = """
    "pins": [
      \{"date": "2027-03-31", "shift": "night", "skill": "nurse", "staff": "Ben"},
      \{"date": "2027-03-01", "shift": "night", "skill": "nurse", "staff": "Ana"},
    """
  pinned = plan_in(sample.replace(`"pins": [`, pins)).slots
    .filter_map(slot => { "{slot.date.day} {slot.shift} {try slot.pinned_to}" })
  expect pinned == ["1 night 0", "1 night 1", "31 night 1"]
}

test "the night on which the clocks go forward is an hour shorter" {
  night = try plan_in(sample).slots.first_where(slot => slot.date.day == 27)
  expect night.span == span("2027-03-27T22:00:00Z", "2027-03-28T05:00:00Z")
}

test "a time that the clocks skip or repeat is read so as to lengthen the shift" {
  source = sample.replace("09:00", "01:15").replace("12:30", "01:45")
  spring = try plan_in(source).slots.first_where(slot => slot.date.day == 28)
  expect spring.span == span("2027-03-28T00:15:00Z", "2027-03-28T01:45:00Z")
  autumn =
    try plan_in(source.replace("2027-03", "2027-10")).slots.first_where(slot => slot.date.day == 31)
  expect autumn.span == span("2027-10-31T00:15:00Z", "2027-10-31T01:45:00Z")
}

test "a shift that ends when it starts lasts a whole day" {
  expect plan_in(sample.replace("12:30", "09:00")).slots[0].span.length() == 24 * hour
}

// The zone database files each place under one of these. Its other names, such as GMT and EST, may
// stand for a ward's winter time all year round.
const regions: List<Text> = [
  "Africa", "America", "Antarctica", "Arctic", "Asia", "Atlantic", "Australia", "Brazil", "Canada",
  "Chile", "Europe", "Indian", "Mexico", "Pacific", "US",
]

test "of all the zones that there are, just UTC and those of places are accepted" {
  for name in tzdata.names() {
    reason = verdict_with("Europe/London", name)
    if regions.has(name.cut('/').0) or name == "UTC" or name == "Etc/UTC" {
      expect reason == "accepted"
    } else {
      expect reason.contains("time_zone") and reason.contains(`such as "Europe/London"`)
    }
  }
}

test "a mistake in the file is named" {
  expect verdict_with("Europe/London", "Mars")
    == `time_zone can't be "Mars": it has to be "UTC" or a known place, such as "Europe/London"`
  expect verdict_with("London", "Londn").starts_with(`time_zone can't be "Europe/Londn": `)
  expect verdict_with(`"Europe/London"`, "null").contains("time_zone")
  expect verdict_with("Ana", "ben ") == "two of the staff are named Ben"
  expect verdict_with("clinic", "Night") == "two of the shifts are named Night"
  expect verdict_with("Ana", " ").contains("can't be blank")
  expect verdict_with("Ana", `A\nna`).contains("control character")
  expect verdict_with("2027-03-03", "2027-03-01").contains("ends before it starts")
  expect verdict_with("2027-03-03", "9999-12-31") == "9999-12-31 is too late, as no day follows it"
  expect verdict_with("T06:00", "").contains("must be a date and a time")
  expect verdict_with("T06:00", "[GMT+08:00]").contains("must be a date and a time")
  expect verdict_with("12:30", "12:30:01").contains("whole minute")
  expect verdict_with(`"2027-03"`, `"0000-03"`).contains("year 0")
  expect verdict_with("150", "-1").contains("staff[0].contracted_hours")

  // If these were accepted, Ana would be rostered during her leave.
  expect verdict_with(`"leave"`, `"leaves"`).contains("leaves")
  expect verdict_with(`"2027-03-03"}]`, `"2027-03-03"}], "leave": []`) != "accepted"
}

// For each field at any depth, gives its name and the whole tree with that field left out.
fn omissions(tree: json.Tree) -> List<(Text, json.Tree)> {
  var found = List<(Text, json.Tree)>()
  match tree {
    :object(fields) => for at, name in fields.names {
      var without = copy tree
      _ = without.remove(name)
      found.push((name, without))
      for (inner, value) in omissions(fields.values[at]) {
        var changed = copy tree
        _ = changed.put(name, value)
        found.push((inner, changed))
      }
    }
    :list(items) => for at, item in items {
      for (inner, value) in omissions(item) {
        var changed = copy items
        changed[at] = value
        found.push((inner, :list(changed)))
      }
    }
    else => {}
  }

  found
}

test "a field that's left out is never guessed, and the refusal names it" {
  var optional = Set<Text>()
  for (name, tree) in omissions(json.parse(sample).tree()) {
    _ = read(tree.json()) catch e {
      expect e.message.contains(name)
      continue
    }

    _ = optional.add(name)
  }

  // Leaving one of these out just says that there's no such restriction.
  expect optional.keys() == ["days", "leave", "last_shift_ended", "pins"]
}

fn chars_with(property: Str) -> List<Char> {
  ranges = unicode.property_ranges(property) else panic("not a property")
  var chars = List<Char>()
  for range in ranges.chunks(2) {
    for code in range[0]..=range[1] { chars.push(Char.of(u32(code)) else panic("not a character")) }
  }

  chars
}

fn accepts_names(first: Str, second: Str) -> Bool {
  staff = [first, second].map(name => {
    "\{\"name\": {json.quote(name)}, \"skills\": [], \"contracted_hours\": 0}"
  })

  opening = `{"month": "2027-03", "time_zone": "UTC", "rest_hours": 0, "shifts": [], "staff": [`
  verdict(opening + staff.join(",") + "]}") == "accepted"
}

test "no invisible character and no kind of space makes a name, or tells two apart" {
  for unseen in chars_with("Default_Ignorable_Code_Point") {
    expect not accepts_names("Ana Lee", "{unseen} {unseen}")
    expect not accepts_names("Ana Lee", "{unseen} A{unseen}na {unseen} Lee{unseen}")
  }

  for space in chars_with("White_Space") {
    expect not accepts_names("Ana Lee", "{space}")
    expect not accepts_names("Ana Lee", "Ana{space}Lee")
    expect not accepts_names("Ana Lee", "{space}Ana {space}Lee{space}")
  }
}

test "names that can be told apart are accepted" {
  // Persian needs its zero-width non-joiner.
  expect accepts_names("Ana Lee", each("AnaLee", "Ana Lée", "Lee Ana", "علی\u{200c}رضا"))
}

test "a skill has to be spelled exactly as a need spells it" {
  spellings = ["café", "Café", "café ", "ca\u{200b}fé", "cafe\u{301}", "caf"]
  needed = spellings[each(0..6)]
  held = spellings[each(0..6)]
  source = sample.replace("aide", needed).replace(`["nurse"]`, "[\"{held}\", \"nurse\"]")
  if held == needed {
    expect plan_in(source).staff[0].skills == [held, "nurse"]
  } else {
    expect verdict(source)
      == "Ana has the skill \"{held}\", but no need of any shift is spelled that way"
  }
}

test "a pin has to name a person and a free slot" {
  expect verdict_with(`"staff": "Ben"`, `"staff": "Cy"`)
    == "Cy is pinned to 2027-03-01 night (nurse), but isn't on the staff"
  expect verdict_with(`"date": "2027-03-01"`, `"date": "2027-04-01"`)
    == "Ben is pinned to 2027-04-01 night (nurse), but the month has no such shift"
  pin = `{"date": "2027-03-01", "shift": "night", "skill": "nurse", "staff": "Ana"},`
  expect verdict_with(`"pins": [`, `"pins": [` + pin + pin)
    == "Ben is pinned to 2027-03-01 night (nurse), but other pins fill it"
}

test "a damaged file is read or refused, and never panics" (position: u16, new_byte: u8?) {
  var source = copy sample.bytes
  at = Int(position) % source.size
  if new_byte is some(byte) { source[at] = byte } else { source.truncate(at) }
  _ = read(source) catch _ {}
}

// Returns the sample with these dates and shifts as Ben's last month.
fn with_last_month(listed: [(Str, Str)], source: Str = sample) -> Text {
  entries = listed.map(((date, shift)) => "\{\"date\": \"{date}\", \"shift\": \"{shift}\"}")
  source.replace("37.25,", "37.25, \"last_month\": [{entries.join(", ")}],")
}

test "a night is a shift that's marked as one, whatever its name and times" {
  source = sample.replace(`"clinic",`, `"clinic", "night": true,`)
  plan = plan_in(with_last_month([("2027-02-28", "night"), ("2027-02-28", "clinic")], source))
  expect plan.slots.all(slot => slot.is_night == (slot.shift == "clinic"))
  expect plan.staff[1].last_month.map(duty => duty.is_night) == [false, true]
}

test "last month's days count back from its last, however long it is" {
  (month, first, last, days) = each(
    ("2027-03", "2027-02-01", "2027-02-28", 28),
    ("2028-03", "2028-02-01", "2028-02-29", 29),
    ("2027-01", "2026-12-01", "2026-12-31", 31),
  )
  source = with_last_month([(last, "clinic"), (first, "clinic")], sample.replace("2027-03", month))
  expect plan_in(source).staff[1].last_month.map(duty => Int(duty.day)) == [0, 1 - days]
}

test "last month's shifts are real time, on any day of the week" {
  source = with_last_month(
    [("2027-10-30", "night"), ("2027-10-30", "clinic")],
    sample.replace("2027-03", "2027-11"),
  )
  expect plan_in(source).staff[1].last_month.map(duty => duty.span.length()) == [9 * hour, 12_600]
}

test "rest is owed from the latest end, whichever field gives it" {
  listed = [("2027-02-28", "night"), ("2027-02-28", "clinic"), ("2027-02-03", "night")]
  (written, ended) = each(
    (`"2027-03-01T06:01"`, "2027-03-01T06:01:00Z"),
    (`"2027-03-01T05:59"`, "2027-03-01T06:00:00Z"),
    ("null", "2027-03-01T06:00:00Z"),
  )
  source = with_last_month(listed).replace(`"2027-03-01T06:00"`, written)
  expect plan_in(source).staff[1].last_shift_ended == instant(ended)
}

test "a slip in last month is refused, with the person and the field" {
  (date, shift, reason) = each(
    ("2027-02-27", "night", " more than once"),
    ("2027-02-28", "Night", ", but no shift is spelled that way"),
    ("2027-02-28", "", ", but no shift is spelled that way"),
    ("2027-03-01", "night", ", which isn't in the month before 2027-03"),
    ("2027-01-31", "night", ", which isn't in the month before 2027-03"),
    ("2026-02-28", "night", ", which isn't in the month before 2027-03"),
  )
  source = with_last_month([("2027-02-27", "night"), ("2027-02-27", "clinic"), (date, shift)])
  expect verdict(source) == "Ben's last_month has \"{shift}\" on {date}{reason}"
}

// Returns the sample with limits for the ward and for Ben.
fn with_limits(ward: Str, own: Str, marks_night: Bool = true) -> Text {
  sample
    .replace("11.5,", "11.5, \"limits\": \{{ward}},")
    .replace("37.25,", "37.25, \"limits\": \{{own}},")
    .replace(`"name": "night",`, "\"name\": \"night\", \"night\": {marks_night},")
}

test "a person's limits replace the ward's field by field, whether higher or lower" {
  ward = `"days_in_a_row": 6, "nights_in_a_row": 4, "hours_in_7_days": 37.5`
  usual = Limits { days: 6, nights: 4, hours: 135_000 }
  (own, expected) = each(
    (`"days_in_a_row": 1000`, Limits { ..usual, days: 1000 }),
    (`"nights_in_a_row": 0`, Limits { ..usual, nights: 0 }),
    (`"hours_in_7_days": 60`, Limits { ..usual, hours: 60 * hour }),
    (`"days_in_a_row": null`, usual),
  )
  expect plan_in(with_limits(ward, own)).staff.map(person => person.limits) == [usual, expected]
}

test "a plan sets a limit if the ward or anyone has one" {
  one = each(`"days_in_a_row": 0`, `"nights_in_a_row": 0`, `"hours_in_7_days": 0`)
  expect plan_in(with_limits(one, "")).sets_limits and plan_in(with_limits("", one)).sets_limits
  expect not plan_in(with_limits("", "")).sets_limits
}

test "a limit that's out of range or misspelled is refused" {
  (field, value) = each(
    ("days_in_a_row", "-1"),
    ("days_in_a_row", "1001"),
    ("nights_in_a_row", "2.5"),
    ("hours_in_7_days", "10000.01"),
    ("hours_in_7_days", "1.001"),
    ("hours_in_7_day", "48"),
  )
  written = "\"{field}\": {value}"
  for source in [with_limits(written, ""), with_limits("", written)] {
    expect verdict(source).contains(field)
  }

  // The library only quotes a name that's close to a field's. For any other, it gives the place.
  expect verdict(with_limits(`"hours_in_a_week": 48`, "")).starts_with(`"limits": line 2`)
}

test "a limit on nights is refused if no shift is marked as one" {
  slip = `limits have nights_in_a_row, but no shift is marked "night": true`
  nights = `"nights_in_a_row": 0`
  expect verdict(with_limits(nights, "", marks_night: false)) == "the ward's {slip}"
  expect verdict(with_limits("", nights, marks_night: false)) == "Ben's {slip}"
}

test "a slot is essential just if its skill is listed, in any order and however often" {
  (listed, count) = each(
    ("", 0),
    (`"aide"`, 9),
    (`"aide", "aide"`, 9),
    (`"aide", "nurse"`, 71),
    (`"nurse", "aide"`, 71),
  )
  plan = plan_in(sample.replace(`"shifts"`, `"essential_skills": [` + listed + `], "shifts"`))
  expect List.filled_by(plan.slots.size, at => Int(plan.is_essential(at))).sum() == count
}

test "an essential skill has to be spelled exactly as a need's is" {
  wrong = each("Nurse", "nurse ", "charge", "")
  expect verdict_with(`"shifts"`, `"essential_skills": ["aide", "` + wrong + `"], "shifts"`)
    == "essential_skills has the skill \"{wrong}\", but no need of any shift is spelled that way"
}

test "a need for nobody is enough to name an essential skill" {
  source = sample
    .replace(`"shifts"`, `"essential_skills": ["charge"], "shifts"`)
    .replace(`"count": 2}`, `"count": 2}, {"skill": "charge", "count": 0}`)
  expect plan_in(source).essential_skills == ["charge"]
}
