import ./audit
import ./plan { Limits, Person }
import ./samples { hour, january, limited_plan, person, plan_of, random_plan, slot, slots_on, span }

// Describes each chain by its trades, as "slot:from>to".
fn described(plan: Plan, roster: [Holder]) -> List<Text> {
  expect audit.breaches(plan, roster) == []  // The search is only ever given a safe roster.
  find(plan, roster).map(chain => {
    chain.map(trade => "{trade.slot}:{trade.from.map(who => "{who}") else ""}>{trade.to}").join(" ")
  })
}

test "a hole goes straight to whoever has most hours to spare" {
  expect described(plan_of([slot(0)], [person(hours: 8), person(hours: 9)]), [none]) == ["0:>1"]
}

test "a weekend hole goes to whoever has fewest weekends" {
  plan = plan_of([slot(120), slot(144)], [person(hours: 100), person(hours: 8)])
  expect described(plan, [0, none]) == ["1:>1"]
}

test "a chain is as long as it has to be" {
  // Each person has their own slot's skill and the next one's, and the last has only the first's.
  var slots: List<Slot> = [slot(0, "a")], staff: List<Person> = [person("a")]
  var roster = List<Holder>()
  letters = "abcdefghijklmnopqrstuvwxyz"
  for who in 0..25 {
    slots.push(slot(0, letters[who + 1..who + 2]))
    staff.insert(who, person(letters[who..who + 2]))
    roster.push(who)
  }

  roster.push(none)
  expect find(plan_of(slots, staff), roster).map(chain => chain.size) == [26]
}

test "a short chain is chosen over a long one" {
  slots = [slot(0, "a"), slot(0, "b"), slot(0, "c"), slot(0, "d")]
  staff = [person("ad"), person("ab"), person("cd"), person("bc")]
  expect described(plan_of(slots, staff), [0, 1, 2, none]) == ["3:>2 2:2>3"]
}

test "a chain forks when a night clashes with the days on both sides" {
  plan = plan_of([slot(14), slot(22, "b"), slot(33)], [person("ab"), person("a"), person("a")])
  expect described(plan, [0, none, 0]) == ["1:>0 0:0>1 2:0>2"]
}

test "shifts on other days are handed on to make room in someone's hours" {
  slots = [slot(0, hours: 4), slot(48, hours: 4), slot(96, "b")]
  plan = plan_of(slots, [person("ab", hours: 8), person("a")])
  expect described(plan, [0, 0, none]) == ["2:>0 0:0>1 1:0>1"]
}

test "two people can swap with each other" {
  slots = [slot(0, "b"), slot(8), slot(22)]
  plan = plan_of(slots, [person("ab"), person("a")])
  expect described(plan, [none, 0, 1]) == ["0:>0 1:0>1 2:1>0"]
}

test "a chain is found though the shorter tries have already reached its slots" {
  slots = [slot(22, hours: 4), slot(31, hours: 10), slot(38, hours: 10), slot(55)]
  plan = plan_of(slots, [person(hours: 16), person(hours: 26)])
  expect described(plan, [1, 0, 1, none]) == ["3:>1 2:1>0 1:0>1 0:1>0"]
}

test "no chain moves a pin or calls on someone who's away" {
  pinned = plan_of([slot(0, pinned_to: 0), slot(8, "b")], [person("ab"), person("a")])
  expect described(pinned, [0, none]) == []
  away = plan_of([slot(0), slot(8, "b")], [person("ab"), person("a", leave: span(0, 24))])
  expect described(away, [0, none]) == []
}

// P0 has these limits and holds these slots, and alone can fill the hole, which comes last.
fn chains_for(limits: Limits, held: [Slot], hole: Slot, others: [Person]) -> List<Text> {
  var slots = copy held, staff: List<Person> = [person("abc", limits: limits)]
  var roster: List<Holder> = List.filled(held.size, 0)
  slots.push(Slot { ..hole, skill: "b" })
  roster.push(none)
  staff.extend(others)
  described(plan_of(slots, staff), roster)
}

fn day(date: Int) -> Slot { slots_on([date])[0] }

test "one shift is handed on to break a run, if one is enough" {
  held = slots_on([1, 2, 3, 4, 5, 7])
  expect chains_for(Limits { days: 5 }, held, day(6), [person()]) == ["6:>0 4:0>1"]
  expect chains_for(Limits { days: 7 }, held, day(6), [person()]) == ["6:>0"]
  expect chains_for(Limits { days: 0 }, [], day(6), [person()]) == []
}

test "a run is broken on both sides of a hole" {
  held = slots_on([1, 2, 3, 5, 6, 7])
  expect chains_for(Limits { days: 3 }, held, day(4), [person()]) == ["6:>0 2:0>1 3:0>1"]
}

test "both of a day's shifts are handed on to free it, or else neither" {
  var held: List<Slot> = [slot(0), slot(24), slot(24 + 19, hours: 3)]
  limits = Limits { days: 2 }
  expect chains_for(limits, held[1..] + [day(4)], day(3), [person()]) == ["3:>0 2:0>1"]
  expect chains_for(Limits { days: 1 }, held[1..], day(3), [person()]) == ["2:>0 0:0>1 1:0>1"]
  held[1].pinned_to = 0
  expect chains_for(limits, held, day(3), [person()]) == ["3:>0 0:0>1"]
}

test "a night is handed on for a run of nights, and not a day shift" {
  held = [slot(0), slot(22), slot(24 + 22)]
  expect chains_for(Limits { nights: 2 }, held, slot(48 + 22), [person()]) == ["3:>0 2:0>1"]
}

test "several shifts are handed on for the hours in seven days, but none from outside them" {
  held = [slot(9), slot(24 * 6, hours: 4), slot(24 * 8, hours: 4), slot(24 * 20)]
  expect chains_for(Limits { hours: 12 * hour }, held, slot(24 * 10, hours: 10), [person()])
    == ["4:>0 2:0>1 1:0>1"]
}

test "if nobody can cover the first choice of shifts, others are handed on" {
  held = slots_on([1, 7]) + slots_on([2, 3, 5, 6], skill: "c")
  expect chains_for(Limits { days: 5 }, held, day(4), [person()]) == ["6:>0 0:0>1 1:0>1"]
  expect chains_for(Limits { days: 4 }, held, day(4), [person()]) == []
}

test "one trade can make room in both a limit and someone's hours" {
  slots = [slot(9), slot(24 + 9, hours: 4), slot(48 + 9, "b")]
  staff = [person("ab", hours: 12, limits: Limits { days: 2 }), person(hours: 8)]
  expect described(plan_of(slots, staff), [0, 0, none]) == ["2:>0 0:0>1"]
}

test "whoever covers a shift is kept within their own limits, with last month's shifts" {
  tired = person(limits: Limits { days: 2 }, last_month: january([30, 31]))
  expect chains_for(Limits { days: 1 }, [day(1)], day(2), [tired]) == []
  expect chains_for(Limits { days: 1 }, [day(1)], day(2), [tired, person(hours: 8)])
    == ["1:>0 0:0>2"]
}

test "each chain fills one hole, and leaves a roster that keeps the rules" {
  has_limits = each(false, true)
  for seed in 0..2000 {
    plan = if has_limits { limited_plan(u32(seed), 14, 4) } else { random_plan(u32(seed), 14, 6) }
    var roster = plan.slots.map(each_slot => each_slot.pinned_to)
    for chain in find(plan, roster) {
      for position, trade in chain {
        expect roster[trade.slot] == trade.from and trade.from != trade.to
        expect (trade.from is none) == (position == 0)
        roster[trade.slot] = trade.to
      }

      expect audit.breaches(plan, roster) == []
    }
  }
}

test "no hole is given up on that a deeper try would fill, up to eight links" {
  for seed in 0..1000 {
    plan = random_plan(u32(seed), slot_count: 14, staff_count: 6)
    var roster = plan.slots.map(each_slot => each_slot.pinned_to)
    for chain in find(plan, roster) {
      for trade in chain { roster[trade.slot] = trade.to }
    }

    var search = Search(plan, roster)
    for hole, holder in roster {
      if holder is not none { continue }
      for depth in 1..=8 { expect search.fill(hole, depth) is none }
    }
  }
}

// Tries every way to give the wanted slots, from `at` on, to the staff.
fn can_fill(plan: Plan, wanted: [Bool], edit roster: List<Holder>, at: Size) -> Bool {
  if at == roster.size { return true }
  if roster[at] is not none or not wanted[at] { return can_fill(plan, wanted, edit roster, at + 1) }
  for who in 0..plan.staff.size {
    if not audit.obstacles(plan, roster, at, who).is_empty() { continue }
    roster[at] = who
    if can_fill(plan, wanted, edit roster, at + 1) { return true }
    roster[at] = none
  }

  false
}

// Counts the holes that the search leaves, and those that trying every rearrangement would fill.
fn holes_and_misses(plans: [Plan]) -> (Int, Int) {
  var holes = 0, missed = 0
  for plan in plans {
    pins = plan.slots.map(each_slot => each_slot.pinned_to)
    var wanted = pins.map(pin => pin is not none)
    for chain in find(plan, pins) { wanted[chain[0].slot] = true }

    for hole in 0..wanted.size {
      if wanted[hole] { continue }
      var roster = copy pins
      wanted[hole] = true
      holes += 1
      if can_fill(plan, wanted, edit roster, 0) { missed += 1 }
      wanted[hole] = false
    }
  }

  (holes, missed)
}

// The search isn't exhaustive. This is how well it does today, and it mustn't get worse.
test "the search seldom leaves a hole that trying every rearrangement would fill" {
  (holes, missed) = holes_and_misses(List.filled_by(500, seed => random_plan(u32(seed))))
  expect holes > 1000 and missed <= 5
}

test "it seldom leaves one under limits either" {
  (holes, missed) = holes_and_misses(List.filled_by(500, seed => limited_plan(u32(seed))))
  expect holes > 1000 and missed <= 21
}
