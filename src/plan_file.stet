// Reads the supervisor's JSON file, and lays its shifts out as the month's slots.
part plan_file/format, plan_file/refusals, plan_file/warnings, plan_file/clocks, plan_file/layout
part plan_file_spec

import json { Json }
import time
import tzdata
import unicode
import zone
import ./plan { Duty, Holder, Limits, Person, Plan, Seconds, Slot, Span }
import ./rules

pub data Accepted { plan: Plan, warnings: List<Text> }
pub data InvalidPlan { message: Text }

pub fn read(source: [u8]) -> Accepted {
  // The file has none of the slips, and nothing that it says is lost or changed. Parsing JSON and
  // loading a time zone are left to their libraries.
  claim if succeeds {
    json.decode_strict<PlanFile>(source) returns file
      and has_no_slips(file)
      and tzdata.load(file.time_zone) is some(clocks)
      and is_plan(result.plan, file, clocks)
  }

  file = json.decode_strict<PlanFile>(source) catch e { fail InvalidPlan { message: "{e}" } }
  clocks = ward_clocks(file.time_zone)
  refuse_slips(file)
  Accepted { plan: lay_out(file, clocks), warnings: warnings_about(file) }
}
