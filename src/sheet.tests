import ./samples { mended_from, person, plan_of, slot }

test "no name can hide a hole's row, or run as a formula" {
  name = each(`"Ana`, `Lee, "Jo"`, "=1+1", "@home;=2", "HOLE")
  var plan = plan_of([slot(0), slot(0), slot(0)], [person()])
  plan.staff[0].name = name
  rows = csv.rows(text(mended_from(plan, [none, none, none])), ',')
  expect rows[1..].map(cells => "{csv.unescape_formula(cells[5])}|{cells[6]}")
    == ["{name}|", "|HOLE", "|HOLE"]
  expect not rows[1][5].starts_with("=") and not rows[1][5].starts_with("@")
}
