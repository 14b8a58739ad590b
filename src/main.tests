// These tests run the real main on a simulated machine. So do those in scenes/, by topic.
import json
import server/scenarios { CommandResult, becomes_true, read_file, run_command, start_command }
import ./scenes/helpers {
  ann_session, bob_session, delayed, late_record, left_logged_in, lines, login, logout, record_of,
  sample_log, too_late, usual,
}

pub fn with_tool(scene: fn()) {
  scenarios.run(main, autostart: false, files: [("log", sample_log())], scene)
}

test "sessions are printed, and late events go in the report" with scenarios {
  with_tool(() => {
    expect run_command("{usual} {each("log", "-", "")}", input: sample_log()) == CommandResult {
      stdout: ann_session() + bob_session(),
      stderr: "sessionize: 1 late event; at worst, line 5 was 5.5s behind line 2\n",
    }

    expect read_file("late") == late_record()
  })
}

test "the fields and the unit can be chosen" with scenarios {
  with_tool(() => {
    result = run_command(
      "{usual} --user-field who.id --time-field at --epoch-unit milliseconds",
      input: `{"at":1500,"who":{"id":7}}`,
    )
    expect result.exit_code == 0
    expect result.stdout.starts_with(`{"user":"7","start":"1970-01-01T00:00:01.500Z",`)
  })
}

test "a repeated option keeps its last value, and a shift may match no clock" with scenarios {
  with_tool(() => {
    first = `{"time":10,"user":"bob","user":"ann","event":"open","host":"web8"}`
    second = `{"time":20,"user":"ann","event":"login","host":"web8"}`
    options = usual + ` --start 'event = "open"' --shift web8=-5s`
    expect run_command(options, input: "\u{feff}{first}\n \n{second}")
      == CommandResult { stdout: record_of("ann", 10, 20, left_logged_in, [first, second]) }
  })
}

test "each user's events are held to the gap and the delay, to the microsecond" with scenarios {
  with_tool(() => {
    log = [
      `{"time":100,"user":"ann"}`,
      `{"time":160,"user":"ann"}`,
      `{"time":155,"user":"bob"}`,
      `{"time":154.999999,"user":"bob"}`,
      `{"time":220.000001,"user":"ann"}`,
    ]
    expect run_command(usual, input: lines(log)) == CommandResult {
      stdout: record_of("bob", 155, 155, ("activity", "idle_timeout"), [log[2]])
        + record_of("ann", 100, 160, ("activity", "idle_timeout"), [log[0], log[1]])
        + `{"user":"ann","start":"1970-01-01T00:03:40.000001Z","end":"1970-01-01T00:03:40.000001Z",`
        + `"duration_seconds":0,"start_reason":"activity","end_reason":"end_of_input",`
        + "\"event_count\":1,\"events\":[{log[4]}]}\n",
      stderr: "sessionize: 1 late event; at worst, line 4 was 5.000001s behind line 2\n",
    }
  })
}

test "a gap or a delay is one microsecond too long, or not at all" with scenarios {
  with_tool(() => {
    times = ["100", "160", "155", "154.999999", "220.000001"]
    log = times.map(time => "\{\"time\":{time},\"user\":\"ann\"}\n").join("")
    result = run_command(usual, input: log)
    expect result.stdout.lines().map(line => json.parse(line).at("event_count").int()) == [3, 1]
    expect result.stderr
      == "sessionize: 1 late event; at worst, line 4 was 5.000001s behind line 2\n"
    expect (read_file("late") else "").contains(`"behind_seconds":5.000001,"behind_line":2,`)
  })
}

test "records are written while the log is still open" with scenarios {
  with_tool(() => {
    process = start_command(usual)
    process.type_text(sample_log())
    expect becomes_true(1s, () => process.stdout() == ann_session())
    expect read_file("late") == late_record()
    process.close_input()
    expect process.wait_for_exit(1s) == 0
    expect process.stdout() == ann_session() + bob_session()
  })
}

test "the warning about late events points to a line with a wrong date" with scenarios {
  with_tool(() => {
    wrong = `{"time":1000000000,"user":"bob"}`
    result = run_command(usual, input: lines([login, wrong, logout, too_late, delayed]))
    expect result.exit_code == 0
    expect result.stderr
      == "sessionize: 3 late events; at worst, line 4 was 999999985s behind line 2\n"
  })
}

test "a late event is measured from the first line that had the newest time" with scenarios {
  with_tool(() => {
    tied = `{"time":20.5,"user":"bob"}`
    result = run_command(usual, input: lines([login, logout, tied, delayed, too_late, too_late]))
    expect read_file("late") == late_record() + late_record().replace(`"line":5`, `"line":6`)
    expect result.stderr == "sessionize: 2 late events; at worst, line 5 was 5.5s behind line 2\n"
  })
}

test "a time is read to the microsecond, from a number or a text" with scenarios {
  with_tool(() => {
    log = [
      `{"at":1799312400000001999,"actor":{"id":"ann"},"event":"login"}`,
      `{"at":1799312400000001000,"actor.id":"ann"}`,
      `{"at":"2027-01-07T10:00:01.5+01:00","actor":{"id":"ann"},"event":"logout"}`,
    ]
    options = "{usual} --user-field actor.id --time-field at --epoch-unit nanoseconds"
    expect run_command(options, input: lines(log)) == CommandResult {
      stdout: `{"user":"ann","start":"2027-01-07T09:00:00.000001Z",`
        + `"end":"2027-01-07T09:00:01.500Z","duration_seconds":1.499999,`
        + `"start_reason":"start_condition","end_reason":"end_condition",`
        + "\"event_count\":3,\"events\":[{log.join(",")}]}\n",
    }
  })
}

test "an event in a leap second comes before those of the next day" with scenarios {
  with_tool(() => {
    log = [
      `{"time":"2016-12-31T23:59:59Z","user":"ann","event":"login"}`,
      `{"time":"2016-12-31T23:59:60.700Z","user":"ann","event":"buy"}`,
      `{"time":"2017-01-01T00:00:00.200Z","user":"ann","event":"logout"}`,
      `{"time":"2017-01-01T05:29:60.5+05:30","user":"bob"}`,
    ]
    expect run_command(usual, input: lines(log)) == CommandResult {
      stdout: `{"user":"ann","start":"2016-12-31T23:59:59.000Z","end":"2017-01-01T00:00:00.200Z",`
        + `"duration_seconds":1.2,"start_reason":"start_condition","end_reason":"end_condition",`
        + "\"event_count\":3,\"events\":[{log[..3].join(",")}]}\n"
        + `{"user":"bob","start":"2016-12-31T23:59:59.999999Z","end":"2016-12-31T23:59:59.999999Z",`
        + `"duration_seconds":0,"start_reason":"activity","end_reason":"end_of_input",`
        + "\"event_count\":1,\"events\":[{log[3]}]}\n",
    }
  })
}

test "events in one leap second tie, and keep the order of their lines" with scenarios {
  with_tool(() => {
    seconds = ["60.9", "59.999999", "60.1", "59.999998"]
    log = seconds.map(second => "\{\"time\":\"2016-12-31T23:59:{second}Z\",\"user\":\"ann\"}")
    session = json.parse(run_command(usual, input: log.join("\n")).stdout)
    expect session.at("events").items().map(event => event.json())
      == [log[3], log[0], log[1], log[2]]
  })
}
