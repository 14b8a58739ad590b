// The tool's own records, when they come back through a pipe.
import server/scenarios { CommandResult, read_file, run_command, start_command }
import ../main { with_tool }
import ./helpers {
  Sample, choices_of, keeping, late_record, left_logged_in, lines, login, logout, no_user_record,
  object_of, record_of, six_names, usual,
}

fn own_record_message(line: Int) -> Text {
  "sessionize: the log was cut short: line {line} is one of this tool's own records\n"
}

test "a late record that's piped back in ends the log" with scenarios {
  with_tool(() => {
    log = [
      login,
      `{"line":9,"user":"ann","time":12,"behind_seconds":9,"behind_line":1,"event":"view",`
        + `"host":"web1"}`,
      `{"line":2,"user":"bob","time":"1970-01-01T00:00:11.000Z","behind_seconds":9,`
        + `"behind_line":1,"event":{"time":11,"user":"bob"}}`,
      `{"time":20,"user":"ann","event":"logout"}`,
    ]
    expect run_command(usual, input: log.join("\n") + "\n") == CommandResult {
      exit_code: 2,
      stdout: record_of("ann", 10, 12, left_logged_in, [log[0], log[1]]),
      stderr: own_record_message(3),
    }
  })
}

test "a skipped line's record ends the log too, with 2 in place of 1" with scenarios {
  with_tool(() => {
    record = `{"line":2,"reason":"it isn't a JSON object","text":"[]"}`
    log = [login, "oops", record, `{"time":20,"user":"ann","event":"logout"}`]
    expect run_command(usual, input: lines(log)) == CommandResult {
      exit_code: 2,
      stdout: record_of("ann", 10, 10, left_logged_in, [login]),
      stderr: "sessionize: line 2 was skipped: it isn't JSON in UTF-8\n" + own_record_message(3),
    }
  })
}

// The records that a run leaves in its two files, with at least one in each.
fn records_from(samples: [Sample]) -> List<Text> {
  log = (samples + [:event, :earlier, :prose]).map(sample => "{sample.text}\n").join("")
  _ = run_command("{keeping} --shift eve=9000y", input: log)
  ["late", "skipped"].flat_map(name => {
    (read_file(name) else panic("there's no file")).lines().map(line => "{line}")
  })
}

// The exit code, the sessions, the messages, the late report and the skipped lines.
fn piped_outputs(options: Str, log: Str) -> (Int, Text, Text, Text?, Text?) {
  scenarios.remove_file("skipped")
  result = run_command("{keeping} {options}", input: log)
  (result.exit_code, result.stdout, result.stderr, read_file("late"), read_file("skipped"))
}

test "any record that comes back through a pipe ends the log, and has no other effect" (
  earlier: List<Sample>,
  before: List<Sample>,
  after: List<Sample>,
  chosen: u8,
) with scenarios {
  with_tool(() => {
    written = records_from(earlier)
    record = written[Int(chosen) % written.size]
    start = before.map(sample => "{sample.text}\n").join("")
    rest = after.map(sample => "\n{sample.text}").join("")

    // With these fields, a skipped line's record would be an event and a late one wouldn't.
    for options in ["", "--user-field reason --time-field line"] {
      (_, sessions, messages, late, skipped) = piped_outputs(options, start)
      expect piped_outputs(options, start + record + rest)
        == (2, sessions, messages + own_record_message(before.size + 1), late, skipped)
    }
  })
}

test "a piped object ends the log only if it has just a record's members" with scenarios {
  with_tool(() => {
    all_names = six_names + ["reason", "text", "level"]
    var others = ""
    for names in choices_of(all_names) {
      if names == six_names or names == ["line", "reason", "text"] {
        expect run_command(usual, input: object_of(names))
          == CommandResult { exit_code: 2, stderr: own_record_message(1) }
        others.add(lines([object_of(names + ["line"])]))
      } else {
        others.add(lines([object_of(names)]))
      }
    }

    result = run_command(usual, input: others)
    expect result.exit_code == 1 and result.stderr.count("was skipped") == 1 << all_names.size
  })
}

test "a piped record is known however it's spelled, and whatever it holds" with scenarios {
  with_tool(() => {
    record = each(late_record().trim(), no_user_record)
    for line in [
      "\u{feff}{record}",
      " {record.replace(",", " , ")}\t\r",
      record.replace(`"line"`, `"\u006cine"`),
      record.replace(`"view"`, `1,"event":"\ud800"`),
      record.replace(`"view"`, "[".repeat(20_000) + "]".repeat(20_000)),
    ] {
      expect run_command(usual, input: lines(["", line, login]))
        == CommandResult { exit_code: 2, stderr: own_record_message(2) }
    }
  })
}

test "a record ends a live stream, even if a signal comes in place of its newline" with scenarios {
  with_tool(() => {
    process = start_command(keeping)
    process.type_text(lines([login]) + each(late_record().trim(), no_user_record))
    scenarios.wait(100ms)
    if each(true, false) { process.signal(:term) } else { process.type_text("\n{logout}") }
    expect process.wait_for_exit(1s) == 2
    expect process.stdout() == record_of("ann", 10, 10, left_logged_in, [login])
    expect process.stderr() == own_record_message(2)
    expect read_file("late") == "" and read_file("skipped") == ""
  })
}
