// The command: reads an exam as JSON, and prints its plan.
import cli
import io
import json
import ./exam_json
import ./exams { Exam }
import ./plans
import ./reports

// Shares out the second readings of an exam's essays. Exits with 1 if an appeal or a check on a
// marker has no reader.
data Options {
  exam: cli.FileOrDash,  // the exam as JSON, or - for standard input
  json: Bool,            // print the plan as JSON
}

Options is cli.Cli { exam as "EXAM" }

const incomplete_plan: u8 = 1
const bad_input: u8 = 2
const lost_output: u8 = 3

fn read_exam(file: cli.FileOrDash) -> Exam {
  exam_json.decode(io.reader_or_stdin(file.path()).read_all())
}

fn main() -> u8 {
  options = cli.read<Options>("second-readings") catch e { return cli.report(e) }
  exam = read_exam(options.exam) catch e { return io.report(bad_input, "second-readings: {e}") }
  plan = plans.make_plan(exam) catch e { return io.report(bad_input, "second-readings: {e}") }

  output = if options.json {
    json.pretty(json.encode(plan)) + "\n"
  } else {
    reports.report(exam, plan)
  }

  io.with_stdout(add => add(output)) catch e {
    return io.report(lost_output, "second-readings: the output is incomplete: {e}")
  }

  if plan.waiting_appeals.is_empty() and plan.missed_checks.is_empty() {
    0
  } else {
    incomplete_plan
  }
}
