// Which files --late and --skipped may replace, and what a run that can't start leaves alone.
import file_details
import io
import server/scenarios { CommandResult, read_file, read_file_bytes, run_command, write_file }
import ../main { with_tool }
import ./helpers {
  ann_session, bob_session, choices_of, keeping, late_record, left_logged_in, left_open, lines,
  login, login_to_logout, logout, may_be_piped_log, no_user_record, object_of, record_of, refusal,
  regroup_skipped, regrouped, sample_log, six_names, usual,
}

// One of the two files, with a log that gives it one record, and what else comes of that log.
data Output { name: Text, log: Text, record: Text, sessions: Text, exit_code: Int, earlier: Text }

fn late() -> Output {
  Output {
    name: "late",
    log: sample_log(),
    record: late_record(),
    sessions: ann_session() + bob_session(),
    exit_code: 0,
    earlier: "an earlier report",
  }
}

fn skipped() -> Output {
  Output {
    name: "skipped",
    log: lines([login, `{"time":11}`]),
    record: lines([no_user_record]),
    sessions: record_of("ann", 10, 10, left_logged_in, [login]),
    exit_code: 1,
    earlier: "a file of skipped lines",
  }
}

// Runs the tool with these contents in the output's file, once on a file and once through a pipe,
// and checks all that becomes of them. `link` is another name to give the option.
fn Output.expect_replaced_if(self, is_earlier: Bool, contents: [u8], link: Str? = none) {
  path = link else @name
  write_file("log", @log)
  for source in ["log", "-"] {
    write_file("late", late_record())
    write_file(@name, contents)
    result = run_command("{usual} --{@name} {path} {source}", input: @log)
    may_be_log = @name == "skipped" and source == "-"
    if contents.is_empty() or (is_earlier and not may_be_log) {
      expect result.exit_code == @exit_code and result.stdout == @sessions
      expect read_file(@name) == @record
    } else {
      heading = if may_be_log { may_be_piped_log } else { "--{@name}" }
      problem = if is_earlier { "has an earlier run's skipped lines" } else { "isn't {@earlier}" }
      expect result == refusal(heading, "\"{path}\" {problem}")
      expect read_file_bytes(@name) == copy contents
      expect @name == "late" or read_file("late") == late_record()
    }
  }
}

// ## --late

test "an empty log leaves an empty report in place of the last one" with scenarios {
  with_tool(() => {
    write_file("late", late_record())
    expect run_command(usual) == CommandResult {}
    expect read_file("late") == ""
  })
}

test "the late report never replaces the log" with scenarios {
  with_tool(() => {
    expect run_command("{usual} --late {each("log", "./log")} log")
      == CommandResult { exit_code: 2, stderr: "sessionize: --late is the log itself\n" }
    expect read_file("log") == sample_log()
  })
}

test "the late report doesn't replace a log that's piped in" with scenarios {
  with_tool(() => {
    log = lines([
      `{"time":100,"user":"ann","event":"login"}`,
      `{"time":10,"user":"bob","event":"view"}`,
      `{"time":120,"user":"ann","event":"logout"}`,
    ])
    write_file("app.jsonl", log)
    expect run_command("{usual} --late app.jsonl", input: log)
      == refusal("--late", `"app.jsonl" isn't an earlier report`)
    expect read_file("app.jsonl") == log

    // The log is still good for a run with another report.
    expect run_command("{usual} app.jsonl") == CommandResult {
      stdout: `{"user":"ann","start":"1970-01-01T00:01:40.000Z","end":"1970-01-01T00:02:00.000Z",`
        + `"duration_seconds":20,"start_reason":"start_condition","end_reason":"end_condition",`
        + `"event_count":2,"events":[`
        + "{log.lines()[0]},{log.lines()[2]}]}\n",
      stderr: "sessionize: 1 late event; at worst, line 2 was 90s behind line 1\n",
    }
  })
}

test "the late report doesn't replace another day's log" with scenarios {
  with_tool(() => {
    monday = lines([`{"line":12,"user":"ann","time":10,"event":"login"}`])
    write_file("mon.jsonl", monday)
    write_file("tue.jsonl", lines([`{"line":40,"user":"ann","time":86410,"event":"login"}`]))
    expect run_command("{usual} --late mon.jsonl tue.jsonl")
      == refusal("--late", `"mon.jsonl" isn't an earlier report`)
    expect read_file("mon.jsonl") == monday
  })
}

test "an object starts a report if it has a late record's members, and no more" with scenarios {
  with_tool(() => {
    for names in choices_of(six_names) {
      late().expect_replaced_if(names == six_names, object_of(names))
      late().expect_replaced_if(false, object_of(names + ["level"]))
      if names.first() is some(repeated) {
        late().expect_replaced_if(false, object_of(names + [repeated]))
      }
    }
  })
}

test "a file's first line alone decides whether it's replaced" with scenarios {
  with_tool(() => {
    record = late_record().trim()
    long = "x".repeat(200_000)
    first_lines: List<(Text, Bool)> = [
      (record, true),
      (" {record.replace(",", " , ")} ", true),
      (" ".repeat(200_000) + record, true),
      ("\u{feff}{record}", true),
      (record.replace("view", long), true),
      (`sessionize: line 1 was skipped: it has no "user"`, true),
      ("sessionize: ", true),
      ("sessionize: {long}", true),
      (login, false),
      (ann_session().trim(), false),
      (record[..record.size - 1], false),
      (record + record, false),
      (record + " ".repeat(200_000) + "x", false),
      ("[{record}]", false),
      (record.replace("line", "Line"), false),
      ("sessionize:", false),
      (" sessionize: ", false),
      (long, false),
      (" ", false),
      ("\u{feff}", false),
    ]

    rest = each("", "\n", "\r\n", "\n{login}\n", "\n{record}\n")
    for (first, is_report) in first_lines { late().expect_replaced_if(is_report, first + rest) }
    late().expect_replaced_if(rest.is_empty(), rest)
  })
}

test "a file of any other bytes is left as it was" (contents: List<u8>) with scenarios {
  with_tool(() => {
    late().expect_replaced_if(contents.is_empty() or contents.starts_with("sessionize: "), contents)
  })
}

test "a run can replace the last one's report, whatever its first event was" with scenarios {
  with_tool(() => {
    fields = each(`"a":1,"a":2`, `"\ud800":1e999`, `"a":` + "[".repeat(20_000) + "]".repeat(20_000))
    _ = run_command(usual, input: lines([logout, `{"time":1,"user":"\udce9",` + fields + "}"]))
    report = read_file("late") else ""
    expect report.contains(fields)
    late().expect_replaced_if(true, report)
  })
}

test "a link is judged by what it leads to" with scenarios {
  with_tool(() => {
    file_details.make_symlink("late", "link")
    late().expect_replaced_if(false, sample_log(), "link")
    late().expect_replaced_if(true, late_record(), "link")
  })
}

test "a file that can't be read isn't replaced" with scenarios {
  with_tool(() => {
    contents = each("", late_record(), sample_log())
    write_file("late", contents)
    file_details.chmod("late", 0o200)
    expect run_command("{usual} log") == refusal("--late", `can't read "late": access is denied`)
    expect read_file("late") == contents
  })
}

// ## --skipped

test "the skipped lines never replace the log" with scenarios {
  with_tool(() => {
    write_file("late", late_record())
    file_details.make_symlink("log", "link")
    expect run_command("{usual} --skipped {each("log", "./log", "link")} log")
      == CommandResult { exit_code: 2, stderr: "sessionize: --skipped is the log itself\n" }
    expect read_file("log") == sample_log() and read_file("late") == late_record()
  })
}

test "skipped lines and late events don't share a file, even a new one" with scenarios {
  with_tool(() => {
    refused = CommandResult {
      exit_code: 2,
      stderr: "sessionize: --skipped and --late are the same file\n",
    }

    for name in ["late", "./late"] {
      expect run_command("{usual} --skipped {name} log") == refused
      expect read_file("late") is none
    }

    file_details.make_symlink("late", "link")
    expect run_command("{usual} {each("--skipped link", "--skipped late --late link")} log")
      == refused

    write_file("late", late_record())
    expect run_command("{usual} --skipped {each("late", "link")} log") == refused
    expect read_file("late") == late_record()
  })
}

test "the skipped lines don't replace a file that may be piped in" with scenarios {
  with_tool(() => {
    write_file("late", late_record())
    for contents in [
      sample_log(),
      late_record(),
      lines(["oops", no_user_record]),
      object_of(["line", "reason"]),
      object_of(["line", "reason", "user"]),
      object_of(["line", "reason", "text", "user"]),
    ] {
      write_file("skipped", contents)
      expect run_command(keeping, input: contents)
        == refusal(may_be_piped_log, `"skipped" isn't a file of skipped lines`)
      expect read_file("skipped") == contents and read_file("late") == late_record()
    }

    file_details.chmod("skipped", 0o200)
    expect run_command(keeping, input: login)
      == refusal(may_be_piped_log, `can't read "skipped": access is denied`)
  })
}

test "a command on a file can be repeated, whatever it skipped" (line: List<u8>) with scenarios {
  with_tool(() => {
    write_file("skipped", each("", "sessionize: line 1 was skipped: it isn't a JSON object\n"))
    write_file("log", concat(["x", line]))
    first = run_command("{keeping} log")
    kept = read_file("skipped") else ""
    expect first.exit_code == 1 and kept.starts_with(`{"line":1,`)
    expect run_command("{keeping} log") == first and read_file("skipped") == kept
  })
}

test "even if the log is a file, the skipped lines don't replace notes" with scenarios {
  with_tool(() => {
    write_file("skipped", "some notes\n")
    expect run_command("{keeping} log")
      == refusal("--skipped", `"skipped" isn't a file of skipped lines`)
    expect read_file("skipped") == "some notes\n"
  })
}

test "a --skipped file that can't be read isn't replaced" with scenarios {
  with_tool(() => {
    contents = each("", lines([no_user_record]))
    write_file("skipped", contents)
    file_details.chmod("skipped", 0o200)
    expect run_command("{keeping} log")
      == refusal("--skipped", `can't read "skipped": access is denied`)
    expect read_file("skipped") == contents and read_file("late") is none
  })
}

test "the skipped lines don't replace another day's log" with scenarios {
  with_tool(() => {
    last = `{"time":20,"user":"ann","event":"logout"}`
    monday = lines([login, `{"time":11}`, last])
    write_file("mon.jsonl", monday)
    write_file("tue.jsonl", lines([`{"time":90,"user":"bob"}`, "oops"]))
    write_file("skipped", lines([`{"line":7,"reason":"it isn't a JSON object","text":"[]"}`]))
    result = run_command("{usual} --skipped mon.jsonl tue.jsonl")
    expect result.exit_code == 2 and result.stdout == "" and result.stderr.contains("mon.jsonl")
    expect read_file("mon.jsonl") == monday and read_file("late") is none

    // That log is still good, and an earlier file of skipped lines is still replaced.
    expect run_command("{keeping} mon.jsonl") == CommandResult {
      exit_code: 1,
      stdout: record_of("ann", 10, 20, login_to_logout, [login, last]),
      stderr: lines([`sessionize: line 2 was skipped: it has no "user"`]),
    }

    expect regroup_skipped() == CommandResult { stdout: regrouped(no_user_record) }
  })
}

test "the skipped lines aren't emptied while their repairs are being piped in" with scenarios {
  with_tool(() => {
    write_file("skipped", lines([no_user_record]))
    result = run_command(keeping, input: lines([`{"time":11,"user":"ann"}`]))
    expect result.exit_code == 2 and result.stdout == "" and result.stderr.contains(`"skipped"`)
    expect read_file("skipped") == lines([no_user_record])
  })
}

test "--skipped replaces only an empty file, or an earlier one if there's no pipe" with scenarios {
  with_tool(() => {
    file_details.make_symlink("skipped", "link")
    name = each("skipped", "link")
    first_lines: List<(Text, Bool)> = [
      (no_user_record, true),
      ("\u{feff} {no_user_record}", true),
      (object_of(["text", "line", "reason"]), true),
      ("sessionize: line 1 was skipped: it isn't a JSON object", true),
      (login, false),
      (late_record().trim(), false),
      (ann_session().trim(), false),
      (object_of(["line", "reason"]), false),
      (object_of(["line", "reason", "user"]), false),
      (object_of(["line", "reason", "text", "user"]), false),
      ("some notes", false),
      (" ", false),
    ]

    rest = each("", "\n", "\n{login}\n", "\n{no_user_record}\n")
    for (first, is_earlier) in first_lines {
      skipped().expect_replaced_if(is_earlier, first + rest, name)
    }

    skipped().expect_replaced_if(false, rest, name)
  })
}

test "--skipped leaves a file of any other bytes as it was" (contents: List<u8>) with scenarios {
  with_tool(() => skipped().expect_replaced_if(contents.starts_with("sessionize: "), contents))
}

test "sessions that were saved after a message pass for an earlier file" with scenarios {
  with_tool(() => {
    event = `{"time":10,"user":"ann"}`
    write_file("log", lines([event, "[]"]))
    message = `sessionize: line 1 was skipped: it has no "user"`
    saved = record_of("bob", 1, 1, left_open, [`{"time":1,"user":"bob"}`])
    write_file("skipped", lines([message]) + saved)
    expect run_command("{keeping} log") == CommandResult {
      exit_code: 1,
      stdout: record_of("ann", 10, 10, left_open, [event]),
      stderr: "sessionize: line 2 was skipped: it isn't a JSON object\n",
    }

    kept = `{"line":2,"reason":"it isn't a JSON object","text":"[]"}`
    expect regroup_skipped() == CommandResult { stdout: regrouped(kept) }
  })
}

// ## A run that can't start

test "a mistake on the command line leaves the last report alone" with scenarios {
  with_tool(() => {
    write_file("late", late_record())
    (mistake, message) = each(
      ("missing", `"missing": no such file or folder`),
      ("--end 'event ='", "--end: expected a name or a value"),
      ("--idle=-1s", "--idle has to be a length of time"),
      ("--skew=-1s", "--skew has to be a length of time"),
      ("--quorum 0", "--quorum must be at least 1"),
      ("--quorum -1", "--quorum must be at least 1"),
      ("--quorum 1.5", "--quorum has to be an integer"),
      ("--shift web8", "--shift has to be CLOCK=TIME, such as web8=-90s"),
      ("--shift web8=90", "--shift has to be CLOCK=TIME, such as web8=-90s"),
      ("--shift ann=5s --shift ann=5s", `--shift was given twice for the clock "ann"`),
      ("--shift =1s --shift a=1s --shift =-2s", `--shift was given twice for the clock ""`),
    )

    result = run_command("{usual} {mistake}")
    expect result.exit_code == 2 and result.stdout == "" and result.stderr.contains(message)
    expect read_file("late") == late_record()
  })
}

test "nothing is printed if there's nowhere to put late events" with scenarios {
  with_tool(() => {
    result = run_command("{usual} --late missing/late log")
    expect result.exit_code == 3 and result.stdout == ""
  })
}

test "nothing is printed if there's nowhere to keep skipped lines" with scenarios {
  with_tool(() => {
    message = `can't write the skipped lines: "missing/skipped": no such file or folder`
    expect run_command("{usual} --skipped missing/skipped", input: lines(["oops", login]))
      == CommandResult { exit_code: 3, stderr: "sessionize: {message}\n" }
  })
}

test "a file that can't be created doesn't cost the other one" with scenarios {
  with_tool(() => {
    write_file("late", late_record())
    write_file("skipped", lines([no_user_record]))
    write_file("locked", "")
    file_details.chmod("locked", 0o400)
    io.make_folders("folder")
    path = each("missing/file", "log/file", "locked", "folder")
    result = run_command("{keeping} {each("--skipped", "--late")} {path} log")
    expect result.exit_code == 3 and result.stdout == "" and result.stderr.contains(path)
    expect read_file("late") == late_record() and read_file("skipped") == lines([no_user_record])
  })
}

test "a run that's refused doesn't create the file of skipped lines" with scenarios {
  with_tool(() => {
    write_file("late", sample_log())
    expect run_command("{keeping} {each("log", "missing")}").exit_code == 2
    expect read_file("skipped") is none
  })
}
