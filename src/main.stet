// mend-roster PLAN ROSTER
//
// Has the old Python scheduler draft the month, fills the draft's holes by chains of trades,
// publishes the roster and prints a report.
import cli
import io
import system
import tasks
import ./audit { Breach }
import ./legacy { OldRosters, OldScheduler }
import ./mending { Mended }
import ./plan { Plan }
import ./plan_file { Accepted }
import ./report
import ./sheet
import ./wording

// All that's ever saved is the sheet of a Mended, whose type carries the rules. It's made from the
// plan that the command line names, and from the rosters that the old scheduler gave for that plan.
claim before io.save(path, contents, _) {
  any cli.read<Options>(_, _, _, _, _) returned options {
    path == options.roster.path() and any sheet.text(mended) returned text {
      contents == text.bytes and was_read(mended.plan, options) and was_scheduled(mended)
    }
  }
}

// The roster is only saved once its file has been found not to be the plan's.
claim before io.save(path, _, _) {
  any io.is_same_file(plan_path, roster_path) returned is_same {
    not is_same and roster_path == path and io.read(plan_path, _) returned _
  }
}

// All that's printed, apart from help, is the report of the Mended whose sheet has been saved.
claim before io.write_stdout(printed) {
  any report.text(mended) returned text { printed == text.bytes and was_saved(mended) }
}

claim never uses files except [files.read, io.save]
claim never uses Stdout except [cli.read, cli.report, io.write_stdout]

spec fn was_read(plan: Plan, options: Options) -> Bool {
  any io.read(path, _) returned contents {
    path == options.plan.path()
      and any plan_file.read(source) returned found { source == contents and found.plan == plan }
  }
}

spec fn was_scheduled(mended: Mended) -> Bool {
  any OldScheduler.schedule(plan) returned answer {
    plan == mended.plan and answer is :ok(rosters) and rosters == mended.old_rosters
  }
}

spec fn was_saved(mended: Mended) -> Bool {
  any sheet.text(shown) returned text {
    shown == mended and any io.save(_, contents, _) returned _ { contents == text.bytes }
  }
}

// Drafts a month's roster, and fills its holes by chains of trades.
data Options {
  plan: cli.File,    // the shifts, staff, leave and pins, as JSON
  roster: cli.File,  // where to publish the roster, as CSV
}

Options is cli.Cli { plan as "PLAN", roster as "ROSTER" }

table Fault     | exit_code: u8 {
  not_published | 1
  bad_input     | 2
  report_lost   | 3
}

type Failure { fault: Fault, message: Text, details: List<Text> = [] }

fn broken_rules(fault: Fault, message: Str, plan: Plan, breaches: [Breach]) -> Failure {
  Failure { fault, message, details: breaches.map(breach => wording.breach(plan, breach)) }
}

fn read_plan(options: Options) -> Accepted {
  source = io.read(options.plan.path()) catch e {
    fail Failure { fault: :bad_input, message: "{e}" }
  }

  accepted = plan_file.read(source) catch e {
    fail Failure { fault: :bad_input, message: "{options.plan}: {e.message}" }
  }

  plan = accepted.plan
  breaches = audit.breaches(plan, plan.slots.map(slot => slot.pinned_to))
  if not breaches.is_empty() {
    fail broken_rules(:bad_input, "{options.plan}: the pins break the rules", plan, breaches)
  }

  accepted
}

fn run_old_scheduler(plan: Plan) -> OldRosters {
  // The call panics if Python's process dies.
  answer = tasks.isolated(() => OldScheduler.schedule(plan)) catch _ {
    fail Failure { fault: :not_published, message: "the old scheduler failed: it crashed" }
  }

  reason = match answer {
    :ok(rosters) => return rosters
    :failed(e) => copy e.message
    :timed_out | :canceled | :malformed => "it gave no answer"
  }

  fail Failure { fault: :not_published, message: "the old scheduler failed: {reason}" }
}

fn run(options: Options) {
  Accepted { plan, warnings } = read_plan(options)
  would_erase_plan = io.is_same_file(options.plan.path(), options.roster.path()) catch e {
    fail Failure { fault: :not_published, message: "{e}" }
  }

  if would_erase_plan {
    fail Failure { fault: :bad_input, message: "the roster would overwrite the plan" }
  }

  mended = mending.mend(plan, run_old_scheduler(plan)) catch mending.UnsafeOldRoster(e) {
    fail broken_rules(:not_published, "the old scheduler broke the rules", plan, e.breaches)
  }

  io.save(options.roster.path(), sheet.text(mended)) catch e {
    fail Failure { fault: :not_published, message: "{e}" }
  }

  var report_error: io.Error? = none
  io.write_stdout(report.text(mended)) catch e { report_error = e }

  // The warnings come last, where they'll be seen. A published roster needs them, report or not.
  for warning in warnings {
    Log.line("mend-roster: warning: {system.unquoted_line(warning)}")
  }

  if report_error is some(e) {
    fail Failure {
      fault: :report_lost,
      message: "the roster is published, but not its report: {e}",
    }
  }
}

fn main() -> u8 {
  // The exit code says whether the save succeeded, and whether the report was printed.
  claim io.save.calls.size <= 1
  claim (result == 0 or result == 3) == (io.save returned _)
  claim (result == 0) == (io.write_stdout returned _)

  options = cli.read<Options>("mend-roster") catch e { return cli.report(e) }
  run(options) catch failure {
    Log.line("mend-roster: {system.unquoted_line(failure.message)}")
    for detail in failure.details { Log.line("  {system.unquoted_line(detail)}") }
    return failure.fault.exit_code
  }

  0
}
