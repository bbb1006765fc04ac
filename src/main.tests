// Tests the command, by running the real main on a simulated machine. A rule of planning is tested
// with the module that it belongs to, even if the test reads a whole report.
import tasks
import server/scenarios { CommandResult, run_command, start_command }
import ./samples {
  add_essay, exam_out_of_50, exam_with_staff, hand_out, history_exam, pass_or_fail_exam,
}

const example_bytes: [u8] = embed "../examples/history.json"
const under_way_bytes: [u8] = embed "../examples/under_way.json"

const example_report = """
  6 of 10 essays will be read again.

  Readings
  Reader  Essay  Marker  Score  Why
  Ann     H06    Bo      40     check 2 of 2 (scores 31-46); 44% risk (-1 loses A)
  Ann     H08    Bo      28     6% risk (+4 gains B)
  Bo      H07    Ann     22     check 1 of 2 (scores 12-22); 45% risk (+2 gains C)
  Bo      H10    Ann     30     45% risk (+2 gains B)
  Cy      H01    Bo      18     appeal; check 1 of 2 (scores 18-28)
  Cy      H04    Ann     39     appeal; check 2 of 2 (scores 30-39); 60% risk (+1 gains A)

  Minutes
  Reader  Assigned  Spare
  Ann     30        30
  Bo      30        30
  Cy      30        40

  """

fn example() -> Str { example_bytes.utf8() else panic("the example is text") }

fn with_tool(scene: fn()) {
  scenarios.run(main, autostart: false, files: [("exam.json", example())], scene)
}

// Runs the tool on the example, with one piece of its text replaced.
fn run_changed(from: Str, to: Str) -> CommandResult {
  run_command("-", input: example().replace(from, to))
}

fn refusal(message: Str) -> CommandResult {
  CommandResult { exit_code: 2, stderr: "second-readings: {message}\n" }
}

fn expect_run(exam: Exam, expected: CommandResult, args: Str = "-") {
  with_tool(() => {
    expect run_command(args, input: json.encode(exam)) == expected
  })
}

// Runs the command on an exam, and compares all that it prints. The other modules' tests use this
// to show a rule in a whole report.
pub fn expect_report(exam: Exam, report: Str, exit_code: u8 = 0) {
  expect_run(exam, CommandResult { exit_code, stdout: report })
}

// ## Arguments, and the README's examples

test "the example's plan is printed, from a file or from standard input" with scenarios {
  with_tool(() => {
    expect run_command("exam.json") == CommandResult { stdout: example_report }
    expect run_command("-", input: example()) == CommandResult { stdout: example_report }
  })
}

test "the README's example of carrying on" with scenarios {
  report = """
    6 of 10 essays will be read again.

    Changes
    Essay  Change
    H03    give to Cy
    H08    take back from Ann

    Readings
    Reader  Essay  Marker  Score  Why
    Ann     H06    Bo      40     42% risk (-1 loses A)
    Bo      H07    Ann     22     check 1 of 2 (scores 12-22); 49% risk (+2 gains C)
    Bo      H10    Ann     30     49% risk (+2 gains B)
    Cy      H01    Bo      18     appeal; check 1 of 2 (scores 18-28)
    Cy      H03    Bo      46     appeal; check 2 of 2 (scores 31-46)
    Cy      H04    Ann     39     appeal; check 2 of 2 (scores 30-39); 65% risk (+1 gains A)

    Second scores
    Essay  Marker  Reader  First  Second  Grade
    H04    Ann     Cy      39     42      B to A
    H06    Bo      Ann     40     40      stays A

    Minutes
    Reader  Assigned  Spare
    Ann     15        15
    Bo      30        30
    Cy      45        45

    """

  expect_report(json.decode_strict<Exam>(under_way_bytes), report)
}

test "the README's example of withdrawn essays" with scenarios {
  var exam = json.decode_strict<Exam>(under_way_bytes)
  exam.withdrawn = ["H10", "H06"]
  beginning = """
    5 of 10 essays will be read again.
    Withdrawn: H06, H10

    Changes
    Essay  Change
    H03    give to Cy
    H08    take back from Ann
    H10    take back from Bo

    Readings
    Reader  Essay  Marker  Score  Why
    Ann     H06    Bo      40     read before it was withdrawn

    """

  with_tool(() => {
    expect run_command("-", input: json.encode(exam)).stdout.starts_with(beginning)
  })
}

// ## Optional fields

test "each marker gets three checks, unless the exam says otherwise" with scenarios {
  with_tool(() => {
    expect run_changed(`"checks_per_marker": 2,`, "")
      == run_changed(`"checks_per_marker": 2`, `"checks_per_marker": 3`)
  })
}

test "an empty handed_out is the same as none, and the JSON still has both lists" with scenarios {
  with_tool(() => {
    expect run_changed(`"appeals"`, `"handed_out": {}, "appeals"`)
      == CommandResult { stdout: example_report }
    expect run_command("--json exam.json").stdout
      .ends_with("  \"changes\": [],\n  \"second_scores\": []\n}\n")
  })
}

test "an empty withdrawn adds no line" with scenarios {
  var exam = exam_out_of_50([("Ann", 0), ("Bo", 15)], 0, [("Ann", 39), ("Ann", 20)])
  exam.withdrawn = []
  report = """
    1 of 2 essays will be read again.

    Readings
    Reader  Essay  Marker  Score  Why
    Bo      E1     Ann     39     42% risk (+1 gains A)

    Minutes
    Reader  Assigned  Spare
    Ann     0         0
    Bo      15        15

    """

  expect_report(exam, report)
}

// ## The plan as JSON

test "--json prints the whole of the library's plan" with scenarios {
  with_tool(() => {
    printed = run_command("--json exam.json")
    expect printed.exit_code == 0
    expect json.decode_strict<plans.Plan>(printed.stdout) == plans.make_plan(history_exam())
  })
}

test "the JSON gives each waiting appeal and missed check its obstacle" with scenarios {
  essays: List<(Str, Int)> = [("Ann", 10), ("Ann", 30), ("Ann", 48)]
  var exam = pass_or_fail_exam([("Ann", 0), ("Bo", 20)], 3, essays)
  add_essay(edit exam, "E4", "Ann", 49, teachers: ["Bo"])
  add_essay(edit exam, "E5", "Ann", 53, teachers: ["Bo"])
  add_essay(edit exam, "E6", "Ann", 80)
  exam.appeals = ["E1", "E3", "E5"]
  hand_out(edit exam, "E6", "Bo", 0)
  exam.withdrawn = ["E6"]
  plan = """
    \{
      "readings": \{
        "E1": \{
          "reader": "Bo",
          "reasons": [
            \{
              "type": "appeal"
            },
            \{
              "type": "marker_check",
              "marker": "Ann",
              "number": 1,
              "out_of": 3,
              "lowest_score": 10,
              "highest_score": 30
            }
          ]
        },
        "E6": \{
          "reader": "Bo",
          "reasons": [
            \{
              "type": "read_before_withdrawal"
            }
          ]
        }
      },
      "assigned_minutes": \{
        "Ann": 0,
        "Bo": 20
      },
      "waiting_appeals": [
        \{
          "essay": "E3",
          "obstacle": "no_time"
        },
        \{
          "essay": "E5",
          "obstacle": "no_impartial_reader"
        }
      ],
      "missed_checks": [
        \{
          "band": \{
            "marker": "Ann",
            "number": 2,
            "out_of": 3,
            "lowest_score": 48,
            "highest_score": 49
          },
          "obstacle": "no_time"
        },
        \{
          "band": \{
            "marker": "Ann",
            "number": 3,
            "out_of": 3,
            "lowest_score": 53,
            "highest_score": 80
          },
          "obstacle": "no_impartial_reader"
        }
      ],
      "changes": [
        \{
          "essay": "E1",
          "old_reader": null,
          "new_reader": "Bo"
        }
      ],
      "second_scores": [
        \{
          "essay": "E6",
          "first_score": 80,
          "second_score": 0,
          "first_grade": "Pass",
          "second_grade": null
        }
      ]
    }

    """

  expect_run(exam, CommandResult { exit_code: 1, stdout: plan }, "--json -")
}

test "the JSON ends with the changes and the second scores" with scenarios {
  var exam = exam_out_of_50([("Ann", 0), ("Bo", 30)], 0, [
    ("Ann", 20),
    ("Ann", 12),
    ("Ann", 39),
    ("Ann", 31),
  ])
  exam.appeals = ["E1", "E2"]
  hand_out(edit exam, "E1", "Bo", 24)
  hand_out(edit exam, "E3", "Bo")
  plan = """
    \{
      "readings": \{
        "E1": \{
          "reader": "Bo",
          "reasons": [
            \{
              "type": "appeal"
            }
          ]
        },
        "E2": \{
          "reader": "Bo",
          "reasons": [
            \{
              "type": "appeal"
            }
          ]
        }
      },
      "assigned_minutes": \{
        "Ann": 0,
        "Bo": 30
      },
      "waiting_appeals": [],
      "missed_checks": [],
      "changes": [
        \{
          "essay": "E2",
          "old_reader": null,
          "new_reader": "Bo"
        },
        \{
          "essay": "E3",
          "old_reader": "Bo",
          "new_reader": null
        }
      ],
      "second_scores": [
        \{
          "essay": "E1",
          "first_score": 20,
          "second_score": 24,
          "first_grade": null,
          "second_grade": "C"
        }
      ]
    }

    """

  expect_run(exam, CommandResult { stdout: plan }, "--json -")
}

test "the JSON gains no field for a withdrawn essay" with scenarios {
  var exam = exam_out_of_50([("Ann", 0), ("Bo", 30)], 0, [("Ann", 39), ("Ann", 20)])
  exam.appeals = ["E1", "E2"]
  hand_out(edit exam, "E1", "Bo")
  exam.withdrawn = ["E1"]
  plan = """
    \{
      "readings": \{
        "E2": \{
          "reader": "Bo",
          "reasons": [
            \{
              "type": "appeal"
            },
            \{
              "type": "grade_risk",
              "rank": 1,
              "chance": 0.08075665923377104,
              "nearest_boundary": "C",
              "marks_to_cross": 4
            }
          ]
        }
      },
      "assigned_minutes": \{
        "Ann": 0,
        "Bo": 15
      },
      "waiting_appeals": [],
      "missed_checks": [],
      "changes": [
        \{
          "essay": "E1",
          "old_reader": "Bo",
          "new_reader": null
        },
        \{
          "essay": "E2",
          "old_reader": null,
          "new_reader": "Bo"
        }
      ],
      "second_scores": []
    }

    """

  expect_run(exam, CommandResult { stdout: plan }, "--json -")
}

test "the JSON gives a withdrawn essay's finished reading a reason" with scenarios {
  var exam = exam_out_of_50([("Ann", 0), ("Bo", 15)], 1, [("Ann", 39)])
  hand_out(edit exam, "E1", "Bo", 40)
  exam.withdrawn = ["E1"]
  with_tool(() => {
    printed = run_command("--json -", input: json.encode(exam))
    expect printed.exit_code == 0
    expect printed.stdout.words()
      .list()
      .join("")
      .starts_with(
        `{"readings":{"E1":{"reader":"Bo","reasons":[{"type":"read_before_withdrawal"}]}},`
      )
  })
}

// ## Exit codes

test "a plan that leaves out an appeal or a check is printed, and exits with 1" with scenarios {
  with_tool(() => {
    appeal = run_changed(`"H04", "H01"`, `"H09"`)
    expect appeal.exit_code == 1 and appeal.stdout.contains("Appeals that have no reader")
    expect not appeal.stdout.contains("Checks that have no reader")

    checks = run_changed(`"checks_per_marker": 2`, `"checks_per_marker": 4`)
    expect checks.exit_code == 1 and checks.stdout.contains("Checks that have no reader")
    expect not checks.stdout.contains("Appeals that have no reader")
  })
}

test "a reader that goes away ends the tool with 141" with scenarios {
  with_tool(() => {
    process = start_command("exam.json")
    process.close_output()
    expect process.wait_for_exit(1m) == 141
  })
}

// ## Refusals

test "a faulty exam is refused, with the reason" with scenarios {
  with_tool(() => {
    expect run_command("x") == refusal(`"x": no such file or folder`)
    expect run_changed(`"appeals"`, `"apeals"`)
      == refusal("line 23: apeals isn't allowed here. Did you mean appeals?")
    expect run_changed(`"H02"`, `"H01"`) == refusal(`"essays.*, line 13": appears twice`)
    expect run_changed(`"Pat": `, `"Ola": `) == refusal(`"teachers.*, line 8": appears twice`)
    expect run_changed(`"Cy": 40`, `"Cy": -4`)
      == refusal(`"spare_minutes.*, line 6": must be at least 0`)
    expect run_changed(`"student": "Ola"`, `"student": " "`)
      == refusal(`"essays.*.student, line 12": can't be blank`)
    expect run_changed(`"score": 18`, `"score": -1`)
      == refusal(`essay H01: "essays.*.score, line 12": must be at least 0`)
    expect run_changed(": 15", ": 0") == refusal(`"minutes_per_reading": must be at least 1`)
    expect run_changed(`["Cy"]`, `["Cyd"]`)
      == refusal("student Uma: teacher Cyd isn't in spare_minutes")
  })
}

test "a misspelled field is refused by name when the exam is on one line" with scenarios {
  var exam = pass_or_fail_exam([("Ann", 0), ("Bo", 10)], 3, [("Ann", 49)])
  exam.appeals = ["E1"]
  with_tool(() => {
    expect run_command("-", input: json.encode(exam).replace("appeals", "apeals"))
      == refusal("line 1: apeals isn't allowed here. Did you mean appeals?")
  })
}

test "somebody who's listed again in capitals is refused" with scenarios {
  exam = pass_or_fail_exam([("Ann", 0), ("Bo", 0), ("ANN", 10)], 0, [("Ann", 49)])
  expect_run(exam, refusal("spare_minutes: Ann and ANN look like the same person"))
}

test "somebody who's listed again in Turkish capitals is refused" with scenarios {
  exam = pass_or_fail_exam([("Yıldız", 0), ("Bo", 0), ("YILDIZ", 10)], 3, [("Yıldız", 49)])
  expect_run(exam, refusal(`spare_minutes: "Yıldız" and YILDIZ look like the same person`))
}

test "somebody who's listed again with odd spaces and a hidden mark is refused" with scenarios {
  staff: List<(Str, Int)> = [("Ann Lee", 0), ("Bo", 0), ("Ann\u{a0} Lee\u{200e} ", 10)]
  names = "\"Ann Lee\" and \"Ann\u{a0} Lee\\xe2\\x80\\x8e \""
  expect_run(
    pass_or_fail_exam(staff, 0, [("Ann Lee", 49)]),
    refusal("spare_minutes: {names} look like the same person"),
  )
}

test "a reading that was handed to the student's teacher is refused" with scenarios {
  var exam = history_exam()
  hand_out(edit exam, "H01", "Cy")
  hand_out(edit exam, "H06", "Ann")
  hand_out(edit exam, "H07", "Cy")
  hand_out(edit exam, "H08", "Ann")
  hand_out(edit exam, "H10", "Bo")
  expect_run(exam, refusal("essay H07: reader Cy marked it or teaches its student"))
}

test "finished readings that exceed their reader's minutes are refused" with scenarios {
  var exam = history_exam()
  exam.spare_minutes["Cy"] = 29
  hand_out(edit exam, "H01", "Cy", 19)
  hand_out(edit exam, "H04", "Cy", 42)
  hand_out(edit exam, "H06", "Ann")
  hand_out(edit exam, "H07", "Bo")
  hand_out(edit exam, "H08", "Ann")
  hand_out(edit exam, "H10", "Bo")
  expect_run(exam, refusal("reader Cy: the finished readings take more than their spare_minutes"))
}

test "a withdrawn essay that isn't there is refused" with scenarios {
  var exam = exam_out_of_50([("Ann", 0), ("Bo", 15)], 0, [("Ann", 39), ("Ann", 20)])
  exam.withdrawn = ["E1", "E9"]
  expect_run(exam, refusal("withdrawn: essay E9 isn't in essays"))
}

test "a half mark or a negative second score is refused by its essay's id" with scenarios {
  essays: List<(Str, Int)> = [("Ann", 10), ("Ann", 49), ("Ann", 22), ("Ann", 90)]
  var exam = pass_or_fail_exam([("Ann", 0), ("Bo", 20)], 0, essays)
  hand_out(edit exam, "E1", "Bo", 12)
  hand_out(edit exam, "E2", "Bo", 33)
  one_line = json.encode(exam)
  with_tool(() => {
    expect run_command("-", input: one_line.replace("22", "22.5"))
      == refusal(`essay E3: "essays.*.score": must be a whole number`)
    expect run_command("-", input: one_line.replace("33", "-1"))
      == refusal(`essay E2: "handed_out.*.second_score": must be at least 0`)
  })
}

test "of several faults, the one that's reported decides which essay is named" with scenarios {
  with_tool(() => {
    halves = example().replace(`"score": 31`, `"score": 31.5`).replace(`: 46`, `: 46.5`)
    first_half = refusal(`essay H02: "essays.*.score, line 13": must be a whole number`)
    expect run_command("-", input: halves) == first_half
    expect run_command("-", input: halves.replace(`"H10"`, `"H09"`)) == first_half
    expect run_command("-", input: halves.replace(`"score": 18`, `"score": null`))
      == refusal(`"essays.*.score, line 12": is null`)
    expect run_command("-", input: halves.replace(`"Cy": 40`, `"Cy": -4`))
      == refusal(`"spare_minutes.*, line 6": must be at least 0`)
  })
}

test "any essay's faulty score is refused by its id, its field and its fault" with scenarios {
  // A JSON error's own path would cut the long ids short, and make them the same.
  long = "x".repeat(120)
  ids: List<Text> = ["E1", "E10", "a.score", "line\nbreak", "李 \"明\"", long + "1", long + "2"]
  id = ids[each(0..ids.size)]
  is_second = each(false, true)
  is_on_one_line = each(false, true)
  (written, fault) = each(
    ("22.5", "must be a whole number"),
    ("-0.5", "must be a whole number"),
    ("22.0", "must be a whole number, without a point"),
    ("-1", "must be at least 0"),
    ("-99999999999999999999", "is out of range"),
  )

  var exam = exam_with_staff([("Ann", 0), ("Bo", 100)])
  for index, other in ids {
    add_essay(edit exam, other, "Ann", 0)
    hand_out(edit exam, other, "Bo", if index % 2 == 0 { 0 } else { none })
  }

  if is_second { hand_out(edit exam, id, "Bo", 77) } else { exam.essays[id].score = 77 }
  input = if is_on_one_line { json.encode(exam) } else { json.pretty(json.encode(exam)) }
  field = if is_second { "handed_out.*.second_score" } else { "essays.*.score" }
  beginning: LogLine = "second-readings: essay {id}: "
  with_tool(() => {
    refused = run_command("-", input: input.replace("77", written))
    expect refused.exit_code == 2 and refused.stdout == ""
    expect refused.stderr.starts_with(beginning)
    expect refused.stderr.contains(field) and refused.stderr.ends_with(": {fault}\n")
  })
}

// Changes one byte of either example, or cuts it short there.
test "damaged input is planned or refused, without a panic or a hang" (
  position: u16,
  new_byte: u8?,
) {
  var input = copy if each(false, true) { under_way_bytes } else { example_bytes }
  index = Int(position) % input.size
  if new_byte is some(byte) { input[index] = byte } else { input.truncate(index) }
  tasks.isolated(limits: tasks.Limits { cpu: :total(1s), memory: 1 << 28 }, () => {
    exam = exam_json.decode(input) catch _ { return }
    plan = plans.make_plan(exam) catch _ { return }
    _ = reports.report(exam, plan)
  })
}
