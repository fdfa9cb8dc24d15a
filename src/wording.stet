// How slots, hours and broken rules are put to the supervisor.
import zone
import ./audit { Breach, Obstacle }
import ./plan { Plan, Slot }

pub fn slot(slot: Slot) -> Text {
  day = zone.format("%a %-d %b", slot.date.start_of_day())
  "{day} {slot.shift} ({slot.skill}{if slot.pinned_to is none { "" } else { ", pinned" }})"
}

type Hours = Decimal(2)

pub fn hours(seconds: Int) -> Text {
  Hours.units((seconds + 18).floor_div(36)).text().without_trailing_zeros()
}

pub fn obstacle(plan: Plan, obstacle: Obstacle) -> Text {
  match obstacle {
    :lacks_skill => "lacks the skill"
    :on_leave => "on leave"
    :resting_from_last_month => "too little rest after last month"
    :too_close_to(other) => "too close to {slot(plan.slots[other])}"
    // Rounding up keeps a few seconds from showing as 0.
    :over_hours(excess) => "would be {hours(excess.round_up(36))} h over contract"
    :over_limit(:days, days, limit) => run_too_long(days, "day", limit)
    :over_limit(:nights, nights, limit) => run_too_long(nights, "night", limit)
    // A few seconds too many mustn't look like the limit itself.
    :over_limit(:hours, seconds, limit) =>
      "would work {hours(max(seconds, limit + 36))} h in 7 days (limit {hours(limit)})"
  }
}

fn run_too_long(count: Int, noun: Str, limit: Int) -> Text {
  "would work {count.with_noun(noun)} in a row (limit {limit})"
}

pub fn breach(plan: Plan, breach: Breach) -> Text {
  match breach {
    :misshapen => "the roster doesn't match the plan's slots and staff"
    :pin_moved(at) => "{slot(plan.slots[at])} isn't held by the person who's pinned to it"
    :barred(at, who, reason) =>
      "{plan.staff[who].name} can't work {slot(plan.slots[at])}: {obstacle(plan, reason)}"
  }
}

expect [0, 1200, 2400, 27_000, 360_000].map(hours) == ["0", "0.33", "0.67", "7.5", "100"]
