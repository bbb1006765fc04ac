// Writes a plan for people to read.
import unicode
import ./checks { Band }
import ./exams { Exam }
import ./plans { Obstacle, Plan, Reason }
import ./progress { Change, SecondScore }
import ./risks { Risk }

pub fn report(exam: Exam, plan: Plan) -> Text {
  essays = exam.essays.size.with_noun("essay", "essays")
  sections = [
    "{plan.readings.size.with_commas()} of {essays} will be read again.\n{withdrawn_line(exam)}",
    section("Appeals that have no reader", ["Essay", "Why"], waiting_rows(plan)),
    section("Checks that have no reader", ["Marker", "Band", "Why"], missed_rows(plan)),
    section("Changes", ["Essay", "Change"], change_rows(plan)),
    section("Readings", ["Reader", "Essay", "Marker", "Score", "Why"], reading_rows(exam, plan)),
    section(
      "Second scores",
      ["Essay", "Marker", "Reader", "First", "Second", "Grade"],
      second_score_rows(exam, plan),
    ),
    section("Minutes", ["Reader", "Assigned", "Spare"], minute_rows(exam, plan)),
  ]
  sections.filter(text => not text.is_empty()).join("\n")
}

// It's a table of one cell, so that an id is made as safe to print as it is in the other tables.
fn withdrawn_line(exam: Exam) -> Text {
  if exam.withdrawn.is_empty() { return "" }

  ids = Set.of(exam.withdrawn).keys().sorted()
  unicode.format_table([["Withdrawn: {ids.join(", ")}"]], [])
}

// A table under a title, or nothing if it has no rows.
fn section(title: Str, take headings: List<Text>, take rows: List<List<Text>>) -> Text {
  if rows.is_empty() { return "" }
  "{title}\n{unicode.format_table([headings] + rows, [])}"
}

fn waiting_rows(plan: Plan) -> List<List<Text>> {
  plan.waiting_appeals.map(appeal => [appeal.essay, describe_obstacle(appeal.obstacle)])
}

fn missed_rows(plan: Plan) -> List<List<Text>> {
  plan.missed_checks.map(missed => {
    [missed.band.marker, describe_band(missed.band), describe_obstacle(missed.obstacle)]
  })
}

fn change_rows(plan: Plan) -> List<List<Text>> {
  plan.changes.map(change => [change.essay, describe_change(change)])
}

// Each reader's essays are together, ready to hand out.
fn reading_rows(exam: Exam, plan: Plan) -> List<List<Text>> {
  rows: List<List<Text>> = plan.readings.map((id, reading) => {
    essay = exam.essays[id]
    reasons = reading.reasons.map(reason => describe_reason(reason)).join("; ")
    [reading.reader, id, essay.marker, "{essay.score}", reasons]
  })

  rows.sorted()
}

fn second_score_rows(exam: Exam, plan: Plan) -> List<List<Text>> {
  plan.second_scores.map(entry => {
    marker = exam.essays[entry.essay].marker
    reader = plan.readings[entry.essay].reader
    [
      entry.essay,
      marker,
      reader,
      "{entry.first_score}",
      "{entry.second_score}",
      describe_grades(entry),
    ]
  })
}

fn minute_rows(exam: Exam, plan: Plan) -> List<List<Text>> {
  exam.spare_minutes.map((name, spare) => [name, "{plan.assigned_minutes[name]}", "{spare}"])
}

table describe_obstacle(obstacle: Obstacle) -> Str {
  :no_impartial_reader => "everybody is the marker or a teacher of the student"
  :no_time             => "nobody who may read it has time left"
}

fn describe_reason(reason: Reason) -> Text {
  match reason {
    :appeal => "appeal"
    :marker_check(band) => "check {describe_band(band)}"
    :grade_risk(risk) => describe_risk(risk)
    :read_before_withdrawal => "read before it was withdrawn"
  }
}

fn describe_change(change: Change) -> Text {
  match (change.old_reader, change.new_reader) {
    (some(from), some(to)) => "pass from {from} to {to}"
    (some(from), none) => "take back from {from}"
    (none, some(to)) => "give to {to}"
    (none, none) => panic("a change has an old reader or a new one")
  }
}

fn describe_grades(entry: SecondScore) -> Text {
  first = entry.first_grade else "ungraded"
  second = entry.second_grade else "ungraded"
  if entry.first_grade == entry.second_grade { "stays {first}" } else { "{first} to {second}" }
}

fn describe_band(band: Band) -> Text {
  "{band.number} of {band.out_of} (scores {band.lowest_score}-{band.highest_score})"
}

fn describe_risk(risk: Risk) -> Text {
  crossing = if risk.marks_to_cross > 0 {
    "+{risk.marks_to_cross} gains"
  } else {
    "{risk.marks_to_cross} loses"
  }

  "{(risk.chance * 100.0).to_fixed(0)}% risk ({crossing} {risk.nearest_boundary})"
}
