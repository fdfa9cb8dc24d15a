// What may be a slip, or may be meant, and so doesn't stop the roster.
part of plan_file

fn warnings_about(file: PlanFile) -> List<Text> {
  file.staff.flat_map(employee => leave_warnings(employee, file.month))
}

fn leave_warnings(employee: Employee, month: time.YearMonth) -> List<Text> {
  employee.leave.filter(leave => leave.is_outside(month)).map(leave => {
    "{employee.name}'s leave from {leave.first} to {leave.last} is outside {month}"
  })
}

// Leave from the next month's first day isn't outside, since this month's last night runs into it.
fn Leave.is_outside(self, month: time.YearMonth) -> Bool {
  @last < month.first_day() or @first.day_number() > month.last_day().day_number() + 1
}
