// mend-roster PLAN
import cli
import io
import system
import ./plan_file

// Reads next month's plan.
data Options { plan: cli.File }

Options is cli.Cli { plan as "PLAN" }

type Failure { exit_code: u8, message: Text }

fn run(options: Options) {
  source = io.read(options.plan.path()) catch e { fail Failure { exit_code: 2, message: "{e}" } }
  plan = plan_file.read(source) catch e {
    fail Failure { exit_code: 2, message: "{options.plan}: {e.message}" }
  }

  Console.print("{plan.month} has {plan.slots.size} slots and {plan.staff.size} staff")
}

fn main() -> u8 {
  options = cli.read<Options>("mend-roster") catch e { return cli.report(e) }
  run(options) catch failure {
    return io.report(failure.exit_code, "mend-roster: {system.unquoted_line(failure.message)}")
  }

  0
}
