// These tests run the real main on a simulated machine. So do those in scenes/, by topic.
import server/scenarios { CommandResult, becomes_true, read_file, run_command, start_command }
import ./scenes/helpers {
  Sample, ann_session, bob_session, delayed, keeping, late_record, left_logged_in, lines, login,
  logout, no_user_record, object_of, record_of, sample_log, six_names, too_late, usual,
}

pub fn with_tool(scene: fn()) {
  scenarios.run(main, autostart: false, files: [("log", sample_log())], scene)
}

test "sessions are printed, and late events go in the report" with scenarios {
  with_tool(() => {
    expect run_command("{usual} {each("log", "-", "")}", input: sample_log()) == CommandResult {
      stdout: ann_session() + bob_session(),
      stderr: "sessionize: 1 late event; at worst, line 5 was 5.5s behind line 2\n",
    }

    expect read_file("late") == late_record()
  })
}

test "the fields and the unit can be chosen" with scenarios {
  with_tool(() => {
    result = run_command(
      "{usual} --user-field who.id --time-field at --epoch-unit milliseconds",
      input: `{"at":1500,"who":{"id":7}}`,
    )
    expect result.exit_code == 0
    expect result.stdout.starts_with(`{"user":"7","start":"1970-01-01T00:00:01.500Z",`)
  })
}

test "a gap or a delay is one microsecond too long, or not at all" with scenarios {
  with_tool(() => {
    times = ["100", "160", "155", "154.999999", "220.000001"]
    log = times.map(time => "\{\"time\":{time},\"user\":\"ann\"}\n").join("")
    result = run_command(usual, input: log)
    expect result.stdout.lines().map(line => json.parse(line).at("event_count").int()) == [3, 1]
    expect result.stderr
      == "sessionize: 1 late event; at worst, line 4 was 5.000001s behind line 2\n"
    expect (read_file("late") else "").contains(`"behind_seconds":5.000001,"behind_line":2,`)
  })
}

test "records are written while the log is still open" with scenarios {
  with_tool(() => {
    process = start_command(usual)
    process.type_text(sample_log())
    expect becomes_true(1s, () => process.stdout() == ann_session())
    expect read_file("late") == late_record()
    process.close_input()
    expect process.wait_for_exit(1s) == 0
    expect process.stdout() == ann_session() + bob_session()
  })
}

test "the warning about late events points to a line with a wrong date" with scenarios {
  with_tool(() => {
    wrong = `{"time":1000000000,"user":"bob"}`
    result = run_command(usual, input: lines([login, wrong, logout, too_late, delayed]))
    expect result.exit_code == 0
    expect result.stderr
      == "sessionize: 3 late events; at worst, line 4 was 999999985s behind line 2\n"
  })
}

test "a late event is measured from the first line that had the newest time" with scenarios {
  with_tool(() => {
    tied = `{"time":20.5,"user":"bob"}`
    result = run_command(usual, input: lines([login, logout, tied, delayed, too_late, too_late]))
    expect read_file("late") == late_record() + late_record().replace(`"line":5`, `"line":6`)
    expect result.stderr == "sessionize: 2 late events; at worst, line 5 was 5.5s behind line 2\n"
  })
}

test "an event in a leap second comes before those of the next day" with scenarios {
  with_tool(() => {
    log = [
      `{"time":"2016-12-31T23:59:59Z","user":"ann","event":"login"}`,
      `{"time":"2016-12-31T23:59:60.700Z","user":"ann","event":"buy"}`,
      `{"time":"2017-01-01T00:00:00.200Z","user":"ann","event":"logout"}`,
      `{"time":"2017-01-01T05:29:60.5+05:30","user":"bob"}`,
    ]
    expect run_command(usual, input: lines(log)) == CommandResult {
      stdout: `{"user":"ann","start":"2016-12-31T23:59:59.000Z","end":"2017-01-01T00:00:00.200Z",`
        + `"duration_seconds":1.2,"start_reason":"start_condition","end_reason":"end_condition",`
        + "\"event_count\":3,\"events\":[{log[..3].join(",")}]}\n"
        + `{"user":"bob","start":"2016-12-31T23:59:59.999999Z","end":"2016-12-31T23:59:59.999999Z",`
        + `"duration_seconds":0,"start_reason":"activity","end_reason":"end_of_input",`
        + "\"event_count\":1,\"events\":[{log[3]}]}\n",
    }
  })
}

test "events in one leap second tie, and keep the order of their lines" with scenarios {
  with_tool(() => {
    seconds = ["60.9", "59.999999", "60.1", "59.999998"]
    log = seconds.map(second => "\{\"time\":\"2016-12-31T23:59:{second}Z\",\"user\":\"ann\"}")
    session = json.parse(run_command(usual, input: log.join("\n")).stdout)
    expect session.at("events").items().map(event => event.json())
      == [log[3], log[0], log[1], log[2]]
  })
}

fn own_record_message(line: Int) -> Text {
  "sessionize: the log was cut short: line {line} is one of this tool's own records\n"
}

test "a late record that's piped back in ends the log" with scenarios {
  with_tool(() => {
    log = [
      login,
      `{"line":9,"user":"ann","time":12,"behind_seconds":9,"behind_line":1,"event":"view",`
        + `"host":"web1"}`,
      `{"line":2,"user":"bob","time":"1970-01-01T00:00:11.000Z","behind_seconds":9,`
        + `"behind_line":1,"event":{"time":11,"user":"bob"}}`,
      `{"time":20,"user":"ann","event":"logout"}`,
    ]
    expect run_command(usual, input: log.join("\n") + "\n") == CommandResult {
      exit_code: 2,
      stdout: record_of("ann", 10, 12, left_logged_in, [log[0], log[1]]),
      stderr: own_record_message(3),
    }
  })
}

// The records that a run leaves in its two files, with at least one in each.
fn records_from(samples: [Sample]) -> List<Text> {
  log = (samples + [:event, :earlier, :prose]).map(sample => "{sample.text}\n").join("")
  _ = run_command("{keeping} --shift eve=9000y", input: log)
  ["late", "skipped"].flat_map(name => {
    (read_file(name) else panic("there's no file")).lines().map(line => "{line}")
  })
}

// The exit code, the sessions, the messages, the late report and the skipped lines.
fn piped_outputs(options: Str, log: Str) -> (Int, Text, Text, Text?, Text?) {
  scenarios.remove_file("skipped")
  result = run_command("{keeping} {options}", input: log)
  (result.exit_code, result.stdout, result.stderr, read_file("late"), read_file("skipped"))
}

test "any record that comes back through a pipe ends the log, and has no other effect" (
  earlier: List<Sample>,
  before: List<Sample>,
  after: List<Sample>,
  chosen: u8,
) with scenarios {
  with_tool(() => {
    written = records_from(earlier)
    record = written[Int(chosen) % written.size]
    start = before.map(sample => "{sample.text}\n").join("")
    rest = after.map(sample => "\n{sample.text}").join("")

    // With these fields, a skipped line's record would be an event and a late one wouldn't.
    for options in ["", "--user-field reason --time-field line"] {
      (_, sessions, messages, late, skipped) = piped_outputs(options, start)
      expect piped_outputs(options, start + record + rest)
        == (2, sessions, messages + own_record_message(before.size + 1), late, skipped)
    }
  })
}

test "a piped object ends the log only if it has just a record's members" with scenarios {
  with_tool(() => {
    all_names = six_names + ["reason", "text", "level"]
    var others = ""
    for chosen in 0..1 << all_names.size {
      var names = List<Text>()
      for bit, name in all_names {
        if ((chosen >> bit) & 1) == 1 { names.push(name) }
      }

      if names == six_names or names == ["line", "reason", "text"] {
        expect run_command(usual, input: object_of(names))
          == CommandResult { exit_code: 2, stderr: own_record_message(1) }
        names.push("line")
      }

      others.add("{object_of(names)}\n")
    }

    result = run_command(usual, input: others)
    expect result.exit_code == 1 and result.stderr.count("was skipped") == 1 << all_names.size
  })
}

test "a piped record is known however it's spelled, and whatever it holds" with scenarios {
  with_tool(() => {
    record = each(late_record().trim(), no_user_record)
    for line in [
      "\u{feff}{record}",
      " {record.replace(",", " , ")}\t\r",
      record.replace(`"line"`, `"\u006cine"`),
      record.replace(`"view"`, `1,"event":"\ud800"`),
      record.replace(`"view"`, "[".repeat(20_000) + "]".repeat(20_000)),
    ] {
      expect run_command(usual, input: lines(["", line, login]))
        == CommandResult { exit_code: 2, stderr: own_record_message(2) }
    }
  })
}

test "a record ends a live stream, even if a signal comes in place of its newline" with scenarios {
  with_tool(() => {
    process = start_command(keeping)
    process.type_text(lines([login]) + each(late_record().trim(), no_user_record))
    scenarios.wait(100ms)
    if each(true, false) { process.signal(:term) } else { process.type_text("\n{logout}") }
    expect process.wait_for_exit(1s) == 2
    expect process.stdout() == record_of("ann", 10, 10, left_logged_in, [login])
    expect process.stderr() == own_record_message(2)
    expect read_file("late") == "" and read_file("skipped") == ""
  })
}
