// Reads the supervisor's JSON file, and lays its shifts out as the month's slots.
part plan_file/format, plan_file/refusals, plan_file/warnings, plan_file/clocks, plan_file/layout
part plan_file_spec

import json { Json }
import time
import tzdata
import unicode
import zone
import ./plan { Duty, Holder, Limits, Person, Plan, Seconds, Slot, Span }
import ./rules

pub data InvalidPlan { message: Text }

pub fn read(source: [u8]) -> Plan {
  // Nothing that the file says is lost or changed. Parsing JSON and loading a time zone are left
  // to their libraries.
  claim if succeeds {
    json.decode_strict<PlanFile>(source) returns file
      and tzdata.load(file.time_zone) is some(clocks)
      and is_plan(result, file, clocks)
  }

  // The rules know people by their place in the list, and the roster shows them by name.
  claim if succeeds {
    every second, person in result.staff {
      every first in 0..second { name_key(result.staff[first].name) != name_key(person.name) }
    }
  }

  // Nobody is kept off the roster by a skill that matches no need.
  claim if succeeds {
    json.decode_strict<PlanFile>(source) returns file and every person in result.staff {
      every skill in person.skills { is_named_by_a_need(skill, file.shifts) }
    }
  }

  // No need is for no day of the month, which would hide all of its holes.
  claim if succeeds {
    json.decode_strict<PlanFile>(source) returns file and every shift in file.shifts {
      every need in shift.needs { applies_in(need, result.month) }
    }
  }

  // Nobody is kept off it by resting from a shift that can't have been last month's.
  claim if succeeds {
    json.decode_strict<PlanFile>(source) returns file
      and every employee in file.staff { ended_in_time(employee, result.month) }
  }

  // No shift of last month's is counted twice.
  claim if succeeds {
    json.decode_strict<PlanFile>(source) returns file
      and every employee in file.staff { are_distinct(employee.last_month) }
  }

  // A limit on nights is never quietly left with nothing to count.
  claim if succeeds {
    json.decode_strict<PlanFile>(source) returns file and has_nights_if_limited(file)
  }

  // No place is taken for ordinary because its skill was misspelled in the list.
  claim if succeeds {
    json.decode_strict<PlanFile>(source) returns file
      and every skill in result.essential_skills { is_named_by_a_need(skill, file.shifts) }
  }

  file = json.decode_strict<PlanFile>(source) catch e { fail InvalidPlan { message: "{e}" } }
  clocks = ward_clocks(file.time_zone)
  refuse_repeats("shifts", file.shifts.map(shift => copy shift.name))
  refuse_repeats("staff", file.staff.map(employee => copy employee.name))
  for employee in file.staff {
    refuse_unneeded_skills(employee, file.shifts)
    refuse_late_last_shift(employee, file.month)
    refuse_repeated_past_shifts(employee)
  }

  for shift in file.shifts { refuse_empty_days(shift) }

  prove every shift in file.shifts {
    every need in shift.needs { applies_in(need, file.month) }
  } by {
    every_weekday_comes(need, file.month)
  }

  refuse_unmarked_nights(file)
  refuse_unneeded_essentials(file)
  lay_out(file, clocks)
}
