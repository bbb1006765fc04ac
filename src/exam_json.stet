// Reads an exam from JSON, and says whose essay it is if a score is refused.
import json
import ./exams { Exam, Score }

// It's strict, since a misspelled "appeals" would otherwise drop every appeal.
pub fn decode(source: [u8]) -> Exam {
  json.decode_strict<Exam>(source) catch error {
    essay = essay_at_fault(source, error) else fail error
    fail FaultyScore { essay, error }
  }
}

pub data FaultyScore { essay: Text, error: json.Error }

pub FaultyScore is Shown {
  fn text(self) -> LogLine { "essay {@essay}: {@error}" }
}

// Where an essay's scores are: in a section that's keyed by its id, and a field of its entry there.
table ScoreField | section: Str | field: Str {
  first          | "essays"     | "score"
  second         | "handed_out" | "second_score"
}

// If the error is about an essay's score or second score, returns the essay's id. The error's
// message hides that, and its path cuts a long one short, so it's looked up in the source.
fn essay_at_fault(source: [u8], error: json.Error) -> Text? {
  place = try score_field_of(error)

  // The decoder stopped at this error, so the rest of the source may have other faults.
  options = json.Options { allow_duplicates: true, keep_deeper_raw: true }
  document = json.parse_with(source, options) catch _ { return none }
  for entry in try document.at(place.section).as_object() {
    score = entry.value.at(place.field)
    if not score.has_value() { continue }
    _ = score.decode_strict<Score>() catch fault {
      return if fault.reason == error.reason { entry.name } else { none }
    }
  }

  none
}

// An error says where it is only as text, such as "essays.*.score, line 12".
fn score_field_of(error: json.Error) -> ScoreField? {
  ScoreField.all.first_where(place => {
    error.logged_path().starts_with("{place.section}.*.{place.field}")
  })
}
