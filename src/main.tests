// Runs the real main, with the real Python, on a fake disk. The tests here are about the command
// line, the files and the exit codes. Those of the rules are in command/, a file for each subject.
import ./command/plans { Ward, day_or_night, saturdays }

with main

fn run_on_text(source: Str, roster: Str = "roster.csv") -> u8 {
  Fs.files["plan.json"] = copy source.bytes
  Fs.files["roster.csv"] = copy "last time's".bytes
  Env.arguments = ["plan.json", roster]
  main()
}

pub fn run_on(plan: Ward, roster: Str = "roster.csv") -> u8 { run_on_text(plan.json(), roster) }

pub fn saved() -> Text { Fs.files["roster.csv"].utf8_lossy() }

// Expects the plan's roster to be published, and returns the report.
pub fn report_of(plan: Ward) -> Text {
  expect run_on(plan) == 0
  Stdout.out.utf8_lossy()
}

// Expects this exit code, with nothing published or printed and the plan's file as it was.
fn expect_nothing_written(source: Str, exit_code: u8) {
  expect run_on_text(source) == exit_code
  expect saved() == "last time's" and Stdout.out == "" and Fs.files["plan.json"] == source.bytes
}

// Expects the plan to be refused, and returns the reason.
pub fn refusal(plan: Ward) -> Text { refusal_of_text(plan.json()) }

pub fn refusal_of_text(source: Str) -> Text {
  expect_nothing_written(source, exit_code: 2)
  message = Log.lines.join("\n")
  expect message.starts_with("mend-roster: plan.json: ")
  message.trim_prefix("mend-roster: plan.json: ")
}

// Expects the run to fail though the plan is fine, and returns the messages.
pub fn failure(plan: Ward) -> List<Text> {
  expect_nothing_written(plan.json(), exit_code: 1)
  Log.lines
}

test "the mended roster is published, with its pins and holes marked" {
  expect run_on(saturdays) == 0
  expect saved().starts_with("\u{feff}")
  expect saved().lines() == [
    "date,shift,start,end,skill,staff,note",
    "2027-02-06,day,07:00,15:00,aide,Zoë,",
    "2027-02-06,late,14:00,22:00,nurse,Ana,",
    "2027-02-06,night,22:00,07:00,charge,Ben,",
    "2027-02-13,day,07:00,15:00,aide,Zoë,",
    "2027-02-13,late,14:00,22:00,nurse,Ana,",
    "2027-02-13,night,22:00,07:00,charge,Ben,",
    "2027-02-20,day,07:00,15:00,aide,Zoë,",
    "2027-02-20,late,14:00,22:00,nurse,Ana,",
    "2027-02-20,night,22:00,07:00,charge,,HOLE",
    "2027-02-27,day,07:00,15:00,aide,Ana,",
    "2027-02-27,late,14:00,22:00,nurse,Ben,pinned",
    "2027-02-27,night,22:00,07:00,charge,,HOLE",
  ]
}

test "a command line without both files exits with 2" {
  Env.arguments = ["plan.json"]
  expect main() == 2 and Log.lines[0].contains("ROSTER")
}

test "a plan that's missing exits with 2" {
  Env.arguments = ["x", "roster.csv"]
  expect main() == 2 and Log.lines == [`mend-roster: "x": no such file or folder`]
}

test "a plan that's wrong exits with 2" {
  expect refusal_of_text(`{"month": "2027-02", "time_zone": "UTC"}`).contains("rest_hours")
}

test "the roster can't overwrite the plan" {
  plan = each(saturdays, Ward { ..day_or_night, essential_skills: none })
  expect run_on(plan, roster: "plan.json") == 2 and Stdout.out == ""
  expect Log.lines == ["mend-roster: the roster would overwrite the plan"]
  expect Fs.files["plan.json"] == plan.json().bytes
}

test "a roster that can't be saved exits with 1" {
  expect run_on(saturdays, roster: "nowhere/roster.csv") == 1 and Stdout.out == ""
}

test "a disk that fails at any point leaves last time's roster or the whole new one" {
  expect run_on(saturdays) == 0
  whole = saved()
  Fs.failing_changes = [each(0..10)]
  code = run_on(saturdays)
  expect code == 0 or code == 1
  expect saved() == whole or (code == 1 and saved() == "last time's")
}

test "a power cut at any point leaves last time's roster or the whole new one" {
  expect run_on(saturdays) == 0
  whole = saved()
  io.save("roster.csv", "last time's")
  changes = each(0..10)
  Disk.power_loss_after = changes
  code = main()
  Disk.restart(each(0..4))

  // The earliest cut comes before the plan is read.
  expect code == 0 or code == if changes == 0 { 2 } else { 1 }
  expect saved() == whole or (code != 0 and saved() == "last time's")
}

test "a report that can't be printed exits with 3" {
  Stdout.lost = true
  expect run_on(saturdays) == 3 and saved().contains("Zoë")
}
