// How long one person works on each day, which is all that their limits look at.
import ./plan { Duty, Limits, Measure, Page, Total, as_total, diary_pages }
import ./limit_lemmas
import ./rules

pub type Diary {
  pub readonly times: [Total; diary_pages] = [0; diary_pages],
  pub readonly night_times: [Total; diary_pages] = [0; diary_pages],
}

pub spec fn Diary.shows(self, duties: [Duty]) -> Bool {
  opaque

  @times[..] == rules.daily(duties, false) and @night_times[..] == rules.daily(duties, true)
}

// This diary is `earlier` with a duty counted that many more times.
pub spec fn Diary.has_more(self, earlier: Diary, duty: Duty, count: Int) -> Bool {
  every page in 0..diary_pages {
    @times[page] == earlier.times[page] + limit_lemmas.share_of(duty, page, false, count)
      and @night_times[page]
        == earlier.night_times[page] + limit_lemmas.share_of(duty, page, true, count)
  }
}

pub proof fn keeps_showing(
  diary: Diary,
  earlier: Diary,
  after: [Duty],
  before: [Duty],
  duty: Duty,
  count: Int,
) {
  require earlier.shows(before), diary.has_more(earlier, duty, count)
  require limit_lemmas.has_more(after, before, duty, count)
  claim diary.shows(after)
}

pub fn Diary.new(duties: [Duty]) -> Diary {
  claim result.shows(duties)

  var diary = Diary {}
  for done, duty in duties {
    invariant diary.shows(duties[..done])

    diary.add(duty)
  }

  diary
}

pub fn Diary.add(edit self, duty: Duty) {
  claim @has_more(old self, duty, 1)

  @add_time(duty, duty.span.length())
}

pub fn Diary.remove(edit self, duty: Duty) {
  claim @has_more(old self, duty, -1)

  @add_time(duty, -duty.span.length())
}

pub fn Diary.without(self, duty: Duty) -> Diary {
  var rest = copy self
  rest.remove(duty)
  rest
}

fn Diary.add_time(edit self, duty: Duty, seconds: Int) {
  @times[duty.page()] = as_total(@times[duty.page()] + seconds)
  if duty.is_night {
    @night_times[duty.page()] = as_total(@night_times[duty.page()] + seconds)
  }
}

// Whether one more duty would be within the limits.
pub fn Diary.allows(self, duty: Duty, limits: Limits) -> Bool {
  claim result == rules.is_within(limits, @times[..], @night_times[..], duty)

  not (limits.days is some(days) and @figure(:days, duty) > days)
    and not (limits.nights is some(nights) and @figure(:nights, duty) > nights)
    and not (limits.hours is some(hours) and @figure(:hours, duty) > hours)
}

// Measures the whole run, or the worst seven days, that one more duty would be part of.
pub fn Diary.figure(self, measure: Measure, duty: Duty) -> Int {
  claim result == rules.figure_in(@times[..], @night_times[..], measure, duty)

  match measure {
    :days => run_through(@times, duty.page())
    :nights => if duty.is_night { run_through(@night_times, duty.page()) } else { 0 }
    :hours => busiest_week(@times, duty.page()) + duty.span.length()
  }
}

fn run_through(times: [Total; diary_pages], page: Page) -> Int {
  claim result == rules.run_through(times[..], page)

  var first: Int = page, last: Int = page
  while first > 0 and times[first - 1] > 0 { first -= 1 }
  while last < diary_pages - 1 and times[last + 1] > 0 { last += 1 }
  last - first + 1
}

fn busiest_week(times: [Total; diary_pages], page: Page) -> Total {
  claim result == rules.busiest_week(times[..], page)

  var week: Total = 0
  for each_page in page - 6..page + 1 { week = as_total(week + times[each_page]) }

  var most = week
  for last in page + 1..page + 7 {
    week = as_total(as_total(week - times[last - 7]) + times[last])
    most = max(most, week)
  }

  most
}
