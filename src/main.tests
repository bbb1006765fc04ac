// These tests run the real main on a simulated machine.
import tasks
import server/scenarios { CommandResult, run_command, start_command }

const example_bytes: [u8] = embed "../examples/history.json"

const example_report = """
  6 of 10 essays will be read again.

  Readings
  Reader  Essay  Marker  Score  Why
  Ann     H06    Bo      40     check 2 of 2 (scores 31-46); 44% risk (-1 loses A)
  Ann     H08    Bo      28     6% risk (+4 gains B)
  Bo      H07    Ann     22     check 1 of 2 (scores 12-22); 45% risk (+2 gains C)
  Bo      H10    Ann     30     45% risk (+2 gains B)
  Cy      H01    Bo      18     appeal; check 1 of 2 (scores 18-28)
  Cy      H04    Ann     39     appeal; check 2 of 2 (scores 30-39); 60% risk (+1 gains A)

  Minutes
  Reader  Assigned  Spare
  Ann     30        30
  Bo      30        30
  Cy      30        40

  """

fn example() -> Str { example_bytes.utf8() else panic("the example is text") }

fn with_tool(scene: fn()) {
  scenarios.run(main, autostart: false, files: [("exam.json", example())], scene)
}

// Runs the tool on the example, with one piece of its text replaced.
fn run_changed(from: Str, to: Str) -> CommandResult {
  run_command("-", input: example().replace(from, to))
}

fn refusal(message: Str) -> CommandResult {
  CommandResult { exit_code: 2, stderr: "second-readings: {message}\n" }
}

test "the example's plan is printed, from a file or from standard input" with scenarios {
  with_tool(() => {
    expect run_command("exam.json") == CommandResult { stdout: example_report }
    expect run_command("-", input: example()) == CommandResult { stdout: example_report }
  })
}

test "--json prints the whole of the library's plan" with scenarios {
  with_tool(() => {
    printed = run_command("--json exam.json")
    expect printed.exit_code == 0
    expect json.decode_strict<plans.Plan>(printed.stdout)
      == plans.make_plan(json.decode<Exam>(example()))
  })
}

test "a plan that leaves out an appeal or a check is printed, and exits with 1" with scenarios {
  with_tool(() => {
    appeal = run_changed(`"H04", "H01"`, `"H09"`)
    expect appeal.exit_code == 1 and appeal.stdout.contains("Appeals that have no reader")
    expect not appeal.stdout.contains("Checks that have no reader")

    checks = run_changed(`"checks_per_marker": 2`, `"checks_per_marker": 4`)
    expect checks.exit_code == 1 and checks.stdout.contains("Checks that have no reader")
    expect not checks.stdout.contains("Appeals that have no reader")
  })
}

test "each marker gets three checks, unless the exam says otherwise" with scenarios {
  with_tool(() => {
    expect run_changed(`"checks_per_marker": 2,`, "")
      == run_changed(`"checks_per_marker": 2`, `"checks_per_marker": 3`)
  })
}

test "a faulty exam is refused, with the reason" with scenarios {
  with_tool(() => {
    expect run_command("x") == refusal(`"x": no such file or folder`)
    expect run_changed(`"appeals"`, `"apeals"`)
      == refusal("line 23: apeals isn't allowed here. Did you mean appeals?")
    expect run_changed(`"H02"`, `"H01"`) == refusal(`"essays.*, line 13": appears twice`)
    expect run_changed(`"Pat": `, `"Ola": `) == refusal(`"teachers.*, line 8": appears twice`)
    expect run_changed(`"Cy": 40`, `"Cy": -4`)
      == refusal(`"spare_minutes.*, line 6": must be at least 0`)
    expect run_changed(`"student": "Ola"`, `"student": " "`)
      == refusal(`"essays.*.student, line 12": can't be blank`)
    expect run_changed(`"score": 18`, `"score": -1`)
      == refusal(`"essays.*.score, line 12": must be at least 0`)
    expect run_changed(": 15", ": 0") == refusal(`"minutes_per_reading": must be at least 1`)
    expect run_changed(`["Cy"]`, `["Cyd"]`)
      == refusal("student Uma: teacher Cyd isn't in spare_minutes")
  })
}

// Changes one byte of the example, or cuts it short there.
test "damaged input is planned or refused, without a panic or a hang" (
  position: u16,
  new_byte: u8?,
) {
  var input = copy example_bytes
  index = Int(position) % input.size
  if new_byte is some(byte) { input[index] = byte } else { input.truncate(index) }
  tasks.isolated(limits: tasks.Limits { cpu: :total(1s), memory: 1 << 28 }, () => {
    exam = json.decode_strict<Exam>(input) catch _ { return }
    plan = plans.make_plan(exam) catch _ { return }
    _ = reports.report(exam, plan)
  })
}

test "a reader that goes away ends the tool with 141" with scenarios {
  with_tool(() => {
    process = start_command("exam.json")
    process.close_output()
    expect process.wait_for_exit(1m) == 141
  })
}
