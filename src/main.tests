// These tests run the real main on a simulated machine.
import server/scenarios { CommandResult, run_command }

fn with_plan(plan: Str, scene: fn()) {
  scenarios.run(main, autostart: false, files: [("plan.json", plan)], scene)
}

test "a plan that's missing or wrong exits with 2" with scenarios {
  with_plan(`{"month": "2027-02"}`, () => {
    expect run_command("x")
      == CommandResult { exit_code: 2, stderr: "mend-roster: \"x\": no such file or folder\n" }
    wrong = run_command("plan.json")
    expect wrong.exit_code == 2 and wrong.stderr.contains("rest_hours")
  })
}
