import ./legacy { OldRosters }
import ./samples { person, plan_of, slot }

test "no name can hide a hole's row, or run as a formula" {
  name = each(`"Ana`, `Lee, "Jo"`, "=1+1", "@home;=2", "HOLE")
  var plan = plan_of([slot(0), slot(0), slot(0)], [person()])
  plan.staff[0].name = name
  unfilled = OldRosters { draft: [none, none, none], repaired: [none, none, none] }
  rows = csv.rows(text(mending.mend(plan, unfilled)), ',')
  expect rows[1..].map(cells => "{csv.unescape_formula(cells[5])}|{cells[6]}")
    == ["{name}|", "|HOLE", "|HOLE"]
  expect not rows[1][5].starts_with("=") and not rows[1][5].starts_with("@")
}
