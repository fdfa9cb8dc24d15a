import ./audit
import ./plan { Person }
import ./samples { person, plan_of, random_plan, slot, span }

// Describes each chain by its trades, as "slot:from>to".
fn described(plan: Plan, roster: [Holder]) -> List<Text> {
  expect audit.breaches(plan, roster) == []  // The search is only ever given a safe roster.
  find(plan, roster).map(chain => {
    chain.map(trade => "{trade.slot}:{trade.from.map(who => "{who}") else ""}>{trade.to}").join(" ")
  })
}

test "a hole goes straight to whoever has most hours to spare" {
  expect described(plan_of([slot(0)], [person(hours: 8), person(hours: 9)]), [none]) == ["0:>1"]
}

test "a weekend hole goes to whoever has fewest weekends" {
  plan = plan_of([slot(120), slot(144)], [person(hours: 100), person(hours: 8)])
  expect described(plan, [0, none]) == ["1:>1"]
}

test "a chain is as long as it has to be" {
  // Each person has their own slot's skill and the next one's, and the last has only the first's.
  var slots: List<Slot> = [slot(0, "a")], staff: List<Person> = [person("a")]
  var roster = List<Holder>()
  letters = "abcdefghijklmnopqrstuvwxyz"
  for who in 0..25 {
    slots.push(slot(0, letters[who + 1..who + 2]))
    staff.insert(who, person(letters[who..who + 2]))
    roster.push(who)
  }

  roster.push(none)
  expect find(plan_of(slots, staff), roster).map(chain => chain.size) == [26]
}

test "a short chain is chosen over a long one" {
  slots = [slot(0, "a"), slot(0, "b"), slot(0, "c"), slot(0, "d")]
  staff = [person("ad"), person("ab"), person("cd"), person("bc")]
  expect described(plan_of(slots, staff), [0, 1, 2, none]) == ["3:>2 2:2>3"]
}

test "a chain forks when a night clashes with the days on both sides" {
  plan = plan_of([slot(14), slot(22, "b"), slot(33)], [person("ab"), person("a"), person("a")])
  expect described(plan, [0, none, 0]) == ["1:>0 0:0>1 2:0>2"]
}

test "shifts on other days are handed on to make room in someone's hours" {
  slots = [slot(0, hours: 4), slot(48, hours: 4), slot(96, "b")]
  plan = plan_of(slots, [person("ab", hours: 8), person("a")])
  expect described(plan, [0, 0, none]) == ["2:>0 0:0>1 1:0>1"]
}

test "two people can swap with each other" {
  slots = [slot(0, "b"), slot(8), slot(22)]
  plan = plan_of(slots, [person("ab"), person("a")])
  expect described(plan, [none, 0, 1]) == ["0:>0 1:0>1 2:1>0"]
}

test "a chain is found though the shorter tries have already reached its slots" {
  slots = [slot(22, hours: 4), slot(31, hours: 10), slot(38, hours: 10), slot(55)]
  plan = plan_of(slots, [person(hours: 16), person(hours: 26)])
  expect described(plan, [1, 0, 1, none]) == ["3:>1 2:1>0 1:0>1 0:1>0"]
}

test "no chain moves a pin or calls on someone who's away" {
  pinned = plan_of([slot(0, pinned_to: 0), slot(8, "b")], [person("ab"), person("a")])
  expect described(pinned, [0, none]) == []
  away = plan_of([slot(0), slot(8, "b")], [person("ab"), person("a", leave: span(0, 24))])
  expect described(away, [0, none]) == []
}

test "each chain fills one hole, and leaves a roster that keeps the rules" {
  for seed in 0..2000 {
    plan = random_plan(u32(seed), slot_count: 14, staff_count: 6)
    var roster = plan.slots.map(each_slot => each_slot.pinned_to)
    for chain in find(plan, roster) {
      for position, trade in chain {
        expect roster[trade.slot] == trade.from and trade.from != trade.to
        expect (trade.from is none) == (position == 0)
        roster[trade.slot] = trade.to
      }

      expect audit.breaches(plan, roster) == []
    }
  }
}

test "no hole is given up on that a deeper try would fill, up to eight links" {
  for seed in 0..1000 {
    plan = random_plan(u32(seed), slot_count: 14, staff_count: 6)
    var roster = plan.slots.map(each_slot => each_slot.pinned_to)
    for chain in find(plan, roster) {
      for trade in chain { roster[trade.slot] = trade.to }
    }

    var search = Search(plan, roster)
    for hole, holder in roster {
      if holder is not none { continue }
      for depth in 1..=8 { expect search.fill(hole, depth) is none }
    }
  }
}

// Tries every way to give the wanted slots, from `at` on, to the staff.
fn can_fill(plan: Plan, wanted: [Bool], edit roster: List<Holder>, at: Size) -> Bool {
  if at == roster.size { return true }
  if roster[at] is not none or not wanted[at] { return can_fill(plan, wanted, edit roster, at + 1) }
  for who in 0..plan.staff.size {
    if not audit.obstacles(plan, roster, at, who).is_empty() { continue }
    roster[at] = who
    if can_fill(plan, wanted, edit roster, at + 1) { return true }
    roster[at] = none
  }

  false
}

test "the search seldom leaves a hole that trying every rearrangement would fill" {
  var holes = 0, missed = 0
  for seed in 0..500 {
    plan = random_plan(u32(seed))
    pins = plan.slots.map(each_slot => each_slot.pinned_to)
    var wanted = pins.map(pin => pin is not none)
    for chain in find(plan, pins) { wanted[chain[0].slot] = true }

    for hole in 0..wanted.size {
      if wanted[hole] { continue }
      var roster = copy pins
      wanted[hole] = true
      holes += 1
      if can_fill(plan, wanted, edit roster, 0) { missed += 1 }
      wanted[hole] = false
    }
  }

  // The search isn't exhaustive. This is how well it does today, and it mustn't get worse.
  expect holes > 1000 and missed <= 5
}
