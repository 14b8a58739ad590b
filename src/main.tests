// These tests run the real main on a simulated machine.
import unix
import server/scenarios {
  CommandResult, becomes_true, read_file, run_command, start_command, write_file,
}

const conditions = `--start 'event = "login"' --end 'event = "logout"'`
const usual = conditions + " --idle 60s --skew 5s --late late"

const login = `{"time":10,"user":"ann","event":"login"}`
const logout = `{"time":20.5,"user":"ann","event":"logout"}`
const delayed = `{"time":18,"user":"ann","event":"search"}`
const too_late = `{"time":15,"user":"ann","event":"view"}`
const stray = `{"time":90,"user":"b\"ob","event":"view"}`

fn lines(texts: [Str]) -> Text { texts.map(text => "{text}\n").join("") }

fn sample_log() -> Text { lines([login, logout, delayed, "", too_late, stray]) }

fn ann_session() -> Text {
  `{"user":"ann","start":"1970-01-01T00:00:10.000Z","end":"1970-01-01T00:00:20.500Z",`
    + `"duration_seconds":10.5,"start_reason":"start_condition","end_reason":"end_condition",`
    + `"event_count":3,"events":[`
    + "{login},{delayed},{logout}]}\n"
}

fn bob_session() -> Text {
  `{"user":"b\"ob","start":"1970-01-01T00:01:30.000Z","end":"1970-01-01T00:01:30.000Z",`
    + `"duration_seconds":0,"start_reason":"activity","end_reason":"end_of_input",`
    + `"event_count":1,"events":[`
    + "{stray}]}\n"
}

fn late_record() -> Text {
  `{"line":5,"user":"ann","time":"1970-01-01T00:00:15.000Z","behind_seconds":5.5,"behind_line":2,`
    + `"event":`
    + "{too_late}}\n"
}

fn with_tool(scene: fn()) {
  scenarios.run(main, autostart: false, files: [("log", sample_log())], scene)
}

test "sessions are printed, and late events go in the report" with scenarios {
  with_tool(() => {
    expect run_command("{usual} {each("log", "-", "")}", input: sample_log()) == CommandResult {
      stdout: ann_session() + bob_session(),
      stderr: "sessionize: 1 late event; at worst, line 5 was 5.5s behind line 2\n",
    }

    expect read_file("late") == late_record()
  })
}

test "an empty log leaves an empty report in place of the last one" with scenarios {
  with_tool(() => {
    write_file("late", "from the last run\n")
    expect run_command(usual) == CommandResult {}
    expect read_file("late") == ""
  })
}

test "the fields and the unit can be chosen" with scenarios {
  with_tool(() => {
    result = run_command(
      "{usual} --user-field who.id --time-field at --epoch-unit milliseconds",
      input: `{"at":1500,"who":{"id":7}}`,
    )
    expect result.exit_code == 0
    expect result.stdout.starts_with(`{"user":"7","start":"1970-01-01T00:00:01.500Z",`)
  })
}

test "a line that isn't an event is reported, and the rest are placed" with scenarios {
  with_tool(() => {
    expect run_command(usual, input: lines([login, "oops", delayed, `{"time":99}`, logout]))
      == CommandResult {
        exit_code: 1,
        stdout: ann_session(),
        stderr: lines([
          "sessionize: line 2 was skipped: it isn't JSON in UTF-8",
          `sessionize: line 4 was skipped: it has no "user"`,
        ]),
      }
  })
}

test "records are written while the log is still open" with scenarios {
  with_tool(() => {
    process = start_command(usual)
    process.type_text(sample_log())
    expect becomes_true(1s, () => process.stdout() == ann_session())
    expect read_file("late") == late_record()
    process.close_input()
    expect process.wait_for_exit(1s) == 0
    expect process.stdout() == ann_session() + bob_session()
  })
}

test "a mistake on the command line leaves the last report alone" with scenarios {
  with_tool(() => {
    write_file("late", "from the last run\n")
    (mistake, message) = each(
      ("missing", `"missing": no such file or folder`),
      ("--end 'event ='", "--end: expected a name or a value"),
      ("--idle=-1s", "--idle has to be a length of time"),
      ("--skew=-1s", "--skew has to be a length of time"),
    )

    result = run_command("{usual} {mistake}")
    expect result.exit_code == 2 and result.stdout == "" and result.stderr.contains(message)
    expect read_file("late") == "from the last run\n"
  })
}

test "nothing is printed if there's nowhere to put late events" with scenarios {
  with_tool(() => {
    result = run_command("{usual} --late missing/late log")
    expect result.exit_code == 3 and result.stdout == ""
  })
}

test "a reader that goes away ends the tool quietly" with scenarios {
  with_tool(() => {
    process = start_command("{usual} log")
    process.close_output()
    expect process.wait_for_exit(1m) == 141
    expect not process.stderr().contains("incomplete")
  })
}

test "the late report never replaces the log" with scenarios {
  with_tool(() => {
    expect run_command("{usual} --late {each("log", "./log")} log")
      == CommandResult { exit_code: 2, stderr: "sessionize: --late is the log itself\n" }
    expect read_file("log") == sample_log()
  })
}

test "a signal ends the log, and what was read is still written" with scenarios {
  with_tool(() => {
    process = start_command(usual)
    process.type_text(sample_log())
    expect becomes_true(1s, () => process.stdout() == ann_session())
    (signal, exit_code) = each((unix.SignalKind.int, 130), (:term, 143), (:hup, 129))
    process.signal(signal)
    expect process.wait_for_exit(1s) == exit_code
    expect not process.stderr().contains("cut short")
    expect process.stdout() == ann_session() + bob_session()
    expect read_file("late") == late_record()
  })
}

test "the warning about late events points to a line with a wrong date" with scenarios {
  with_tool(() => {
    wrong = `{"time":1000000000,"user":"bob"}`
    result = run_command(usual, input: lines([login, wrong, logout, too_late, delayed]))
    expect result.exit_code == 0
    expect result.stderr
      == "sessionize: 3 late events; at worst, line 4 was 999999985s behind line 2\n"
  })
}
