const hour = 3600

const sample = """
  \{
    "month": "2027-03", "time_zone": "Europe/London", "rest_hours": 11.5,
    "shifts": [
      \{"name": "night", "start": "22:00", "end": "06:00",
       "needs": [\{"skill": "nurse", "count": 2}]},
      \{"name": "clinic", "start": "09:00", "end": "12:30",
       "needs": [\{"skill": "aide", "count": 1, "days": ["mon", "sun"]}]}
    ],
    "staff": [
      \{"name": "Ana", "skills": ["nurse"], "contracted_hours": 150,
       "leave": [\{"first": "2027-03-02", "last": "2027-03-03"}]},
      \{"name": "Ben", "skills": ["nurse"], "contracted_hours": 37.25,
       "last_shift_ended": "2027-03-01T06:00"}
    ],
    "pins": [\{"date": "2027-03-01", "shift": "night", "skill": "nurse", "staff": "Ben"}]
  }
  """

fn instant(text: Str) -> Int { (time.parse(text) else panic("not a timestamp")).seconds() }

fn span(start: Str, end: Str) -> Span { Span { start: instant(start), end: instant(end) } }

// Returns why the sample is refused once `from` is changed to `to`.
fn refusal(from: Str, to: Str) -> Text {
  _ = read(sample.replace(from, to)) catch e { return e.message }
  "accepted"
}

test "each need becomes slots on its days, in order of their starts" {
  plan = read(sample)
  expect plan.rest == 11 * hour + 1800
  expect plan.slots.size == 31 * 2 + 5 + 4
  expect plan.slots[..4].map(slot => "{slot.date.day} {slot.shift} {slot.skill}")
    == ["1 clinic aide", "1 night nurse", "1 night nurse", "2 night nurse"]
  expect plan.slots[0].span == span("2027-03-01T09:00:00Z", "2027-03-01T12:30:00Z")
  expect plan.slots[1].span == span("2027-03-01T22:00:00Z", "2027-03-02T06:00:00Z")
}

test "a weekend shift is one that starts on a Saturday or a Sunday" {
  var days = read(sample).slots.filter(slot => slot.is_weekend).map(slot => Int(slot.date.day))
  days.dedup()
  expect days == [6, 7, 13, 14, 20, 21, 27, 28]
}

test "leave covers whole days, and a pin takes one slot" {
  plan = read(sample)
  expect plan.staff[0].leave == [span("2027-03-02T00:00:00Z", "2027-03-04T00:00:00Z")]
  expect plan.staff[1].contracted == 37 * hour + 900
  expect plan.staff[1].last_shift_ended == instant("2027-03-01T06:00:00Z")
  expect plan.slots[1].pinned_to == 1
  expect plan.slots.count(slot => slot.pinned_to is not none) == 1
}

test "the night on which the clocks go forward is an hour shorter" {
  night = try read(sample).slots.first_where(slot => slot.date.day == 27)
  expect night.span == span("2027-03-27T22:00:00Z", "2027-03-28T05:00:00Z")
}

test "a time that the clocks skip or repeat is read so as to lengthen the shift" {
  source = sample.replace("09:00", "01:15").replace("12:30", "01:45")
  spring = try read(source).slots.first_where(slot => slot.date.day == 28)
  expect spring.span == span("2027-03-28T00:15:00Z", "2027-03-28T01:45:00Z")
  autumn =
    try read(source.replace("2027-03", "2027-10")).slots.first_where(slot => slot.date.day == 31)
  expect autumn.span == span("2027-10-31T00:15:00Z", "2027-10-31T01:45:00Z")
}

test "a shift that ends when it starts lasts a whole day" {
  expect read(sample.replace("12:30", "09:00")).slots[0].span.length() == 24 * hour
}

test "a mistake in the file is named" {
  expect refusal("Europe/London", "Mars") == "there's no time zone named Mars"
  expect refusal("Ana", "ben ") == "two of the staff are named Ben"
  expect refusal("clinic", "Night") == "two of the shifts are named Night"
  expect refusal("Ana", " ").contains("can't be blank")
  expect refusal("Ana", `A\nna`).contains("control character")
  expect refusal("2027-03-03", "2027-03-01").contains("ends before it starts")
  expect refusal("2027-03-03", "9999-12-31") == "9999-12-31 is too late, as no day follows it"
  expect refusal("12:30", "12:30:01").contains("whole minute")
  expect refusal(`"2027-03"`, `"0000-03"`).contains("year 0")
  expect refusal("150", "-1").contains("staff[0].contracted_hours")

  // If this were skipped, Ana would be rostered during her leave.
  expect refusal(`"leave"`, `"leaves"`).contains("leaves")
}

test "a pin has to name a person and a free slot" {
  expect refusal(`"staff": "Ben"`, `"staff": "Cy"`)
    == "Cy is pinned to 2027-03-01 night (nurse), but isn't on the staff"
  expect refusal(`"date": "2027-03-01"`, `"date": "2027-04-01"`)
    == "Ben is pinned to 2027-04-01 night (nurse), but the month has no such shift"
  pin = `{"date": "2027-03-01", "shift": "night", "skill": "nurse", "staff": "Ana"},`
  expect refusal(`"pins": [`, `"pins": [` + pin + pin)
    == "Ben is pinned to 2027-03-01 night (nurse), but other pins fill it"
}

test "a damaged file is read or refused, and never panics" (position: u16, new_byte: u8?) {
  var source = copy sample.bytes
  at = Int(position) % source.size
  if new_byte is some(byte) { source[at] = byte } else { source.truncate(at) }
  _ = read(source) catch _ {}
}
