// The command: reads an exam as JSON, and prints its plan.
import cli
import io
import json
import ./exams { Exam, Score }
import ./plans
import ./reports

// Shares out the second readings of an exam's essays. Exits with 1 if an appeal or a check on a
// marker has no reader.
data Options {
  exam: cli.FileOrDash,  // the exam as JSON, or - for standard input
  json: Bool,            // print the plan as JSON
}

Options is cli.Cli { exam as "EXAM" }

const incomplete_plan: u8 = 1
const bad_input: u8 = 2
const lost_output: u8 = 3

const score_fields: List<(Text, Text)> = [("essays", "score"), ("handed_out", "second_score")]

data FaultyScore { essay: Text, error: json.Error }

FaultyScore is Shown {
  fn text(self) -> LogLine { "essay {@essay}: {@error}" }
}

// It's strict, since a misspelled "appeals" would otherwise drop every appeal.
fn read_exam(file: cli.FileOrDash) -> Exam {
  source = io.reader_or_stdin(file.path()).read_all()
  json.decode_strict<Exam>(source) catch error {
    essay = essay_at_fault(source, error) else fail error
    fail FaultyScore { essay, error }
  }
}

// If the error is about an essay's score or second score, returns the essay's id. The error's
// message hides that, and its path cuts a long one short, so it's looked up in the source.
fn essay_at_fault(source: [u8], error: json.Error) -> Text? {
  (section, field) = try score_fields.first_where(((section, field)) => {
    error.logged_path().starts_with("{section}.*.{field}")
  })

  // The decoder stopped at this error, so the rest of the source may have other faults.
  options = json.Options { allow_duplicates: true, keep_deeper_raw: true }
  document = json.parse_with(source, options) catch _ { return none }
  for entry in try document.at(section).as_object() {
    score = entry.value.at(field)
    if not score.has_value() { continue }
    _ = score.decode_strict<Score>() catch fault {
      return if fault.reason == error.reason { entry.name } else { none }
    }
  }

  none
}

fn main() -> u8 {
  options = cli.read<Options>("second-readings") catch e { return cli.report(e) }
  exam = read_exam(options.exam) catch e { return io.report(bad_input, "second-readings: {e}") }
  plan = plans.make_plan(exam) catch e { return io.report(bad_input, "second-readings: {e}") }

  output = if options.json {
    json.pretty(json.encode(plan)) + "\n"
  } else {
    reports.report(exam, plan)
  }

  io.with_stdout(add => add(output)) catch e {
    return io.report(lost_output, "second-readings: the output is incomplete: {e}")
  }

  if plan.waiting_appeals.is_empty() and plan.missed_checks.is_empty() {
    0
  } else {
    incomplete_plan
  }
}
