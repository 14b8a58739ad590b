// Surviving a wrong clock, finding it and correcting it.
import server/scenarios { CommandResult, read_file, run_command }
import ../main { with_tool }
import ./helpers {
  left_logged_in, left_open, lines, login, login_to_logout, record_of, timed_out, usual,
}

// The clock on web8 is 90 seconds fast.
const fast_log: List<Text> = [
  `{"time":100,"user":"ann","event":"login","host":"web1"}`,
  `{"time":195,"user":"ann","event":"cart","host":"web8"}`,
  `{"time":110,"user":"bob","event":"login","host":"web2"}`,
  `{"time":120,"user":"ann","event":"logout","host":"web1"}`,
  `{"time":130,"user":"bob","event":"view","host":"web2"}`,
]

const by_host = usual + " --idle 30m --clock-field host"

// ## --shift

test "a shift puts a fast clock's events back where they belong" with scenarios {
  with_tool(() => {
    log = fast_log.map(line => line[..])
    expect run_command("{by_host} --shift web8=-90s --shift web9=1h", input: lines(log))
      == CommandResult {
        stdout: record_of("ann", 100, 120, login_to_logout, [log[0], log[1], log[3]])
          + record_of("bob", 110, 130, left_logged_in, [log[2], log[4]]),
      }
  })
}

test "a shift's clock is matched exactly, and conditions see the time as logged" with scenarios {
  with_tool(() => {
    log = [
      `{"time":40,"user":"ann","event":"login","host":"id=1"}`,
      `{"time":3710,"user":"ann","event":"view"}`,
      `{"time":253402300799,"user":"bob","event":"view","host":"id=1"}`,
      `{"time":120,"user":"ann","event":"view","host":"ID=1"}`,
      `{"time":70,"user":"ann","event":"view","host":"id=1"}`,
    ]
    options = "{by_host} --end 'time = 70' --shift id=1=1m --shift =-1h"
    problem = `--shift moves its "time" outside the years 0 to 9999`
    expect run_command(options, input: lines(log)) == CommandResult {
      exit_code: 1,
      stdout: record_of("ann", 100, 130, login_to_logout, [log[0], log[1], log[3], log[4]]),
      stderr: "sessionize: line 3 was skipped: {problem}\n",
    }
  })
}

test "by default a shift is for a user, and a late record has the shifted time" with scenarios {
  with_tool(() => {
    log = [`{"time":20,"who":"ann"}`, `{"time":30,"who":"-bob"}`]
    expect run_command("{usual} --user-field who --shift -bob=-20s", input: lines(log))
      == CommandResult {
        stdout: record_of("ann", 20, 20, left_open, [log[0]]),
        stderr: "sessionize: 1 late event; at worst, line 2 was 10s behind line 1\n",
      }

    expect read_file("late")
      == `{"line":2,"user":"-bob","time":"1970-01-01T00:00:10.000Z","behind_seconds":10,`
        + `"behind_line":1,"event":`
        + "{log[1]}}\n"
  })
}

// ## --quorum

test "with a quorum of two, one fast clock makes nothing late" with scenarios {
  with_tool(() => {
    log = fast_log.map(line => line[..])
    expect run_command("{by_host} --quorum 2", input: lines(log)) == CommandResult {
      stdout: record_of("ann", 100, 120, login_to_logout, [log[0], log[3]])
        + record_of("bob", 110, 130, left_logged_in, [log[2], log[4]])
        + record_of("ann", 195, 195, left_open, [log[1]]),
      stderr: lines([`sessionize: clock "web8" may be fast: line 3 was 85s behind line 2`]),
    }

    expect read_file("late") == ""
  })
}

test "an event a year ahead times out only its own user's session" with scenarios {
  with_tool(() => {
    log = [
      `{"time":100,"user":"ann","event":"login"}`,
      `{"time":145,"user":"eve","event":"login"}`,
      `{"time":150,"user":"cy","event":"login"}`,
      `{"time":190,"user":"bob","event":"login"}`,
      `{"time":31536190,"user":"bob","event":"logout"}`,
      `{"time":200,"user":"dee","event":"login"}`,
      `{"time":205,"user":"cy","event":"view"}`,
    ]
    expect run_command("{usual} --quorum 2", input: lines(log)) == CommandResult {
      stdout: record_of("ann", 100, 100, timed_out, [log[0]])
        + record_of("bob", 190, 190, timed_out, [log[3]])
        + record_of("bob", 31536190, 31536190, ("activity", "end_condition"), [log[4]])
        + record_of("eve", 145, 145, left_logged_in, [log[1]])
        + record_of("dee", 200, 200, left_logged_in, [log[5]])
        + record_of("cy", 150, 205, left_logged_in, [log[2], log[6]]),
      stderr: lines([`sessionize: clock "bob" may be fast: line 6 was 31535990s behind line 5`]),
    }
  })
}

test "a late event is measured from the line where the quorum's clock gave its time"
    with scenarios {
  with_tool(() => {
    log = [
      `{"time":500,"user":"ann","event":"login","host":"a"}`,
      `{"time":510,"user":"ann","event":"view","host":"a"}`,
      `{"time":100,"user":"bob","event":"login","host":"c"}`,
      `{"time":100,"user":"cy","event":"login","host":"b"}`,
      `{"time":95,"user":"bob","event":"view","host":"b"}`,
      `{"time":94,"user":"cy","event":"view","host":"a"}`,
    ]
    expect run_command("{by_host} --quorum 2", input: lines(log)) == CommandResult {
      stdout: record_of("bob", 95, 95, ("activity", "restart"), [log[4]])
        + record_of("bob", 100, 100, left_logged_in, [log[2]])
        + record_of("cy", 100, 100, left_logged_in, [log[3]])
        + record_of("ann", 500, 510, left_logged_in, [log[0], log[1]]),
      stderr: lines([
        "sessionize: 1 late event; at worst, line 6 was 6s behind line 3",
        `sessionize: clock "a" may be fast: line 5 was 415s behind line 2`,
      ]),
    }

    record = `{"line":6,"user":"cy","time":"1970-01-01T00:01:34.000Z","behind_seconds":6,`
      + `"behind_line":3,"event":`
      + "{log[5]}}"
    expect run_command("{usual} --idle 30m --late late2 late")
      == CommandResult { stdout: record_of("cy", 94, 94, left_open, [record]) }
  })
}

const too_few_clocks = "sessionize: the log had fewer clocks than --quorum"

test "with too few clocks, nothing is late and no last session times out" with scenarios {
  with_tool(() => {
    log = [
      `{"time":900,"user":"ann","event":"view","device":{"id":7}}`,
      `{"time":800,"user":"bob","event":"view","device":{"id":"7"}}`,
      `{"time":700,"user":"cy","event":"view"}`,
      `{"time":600,"user":"dee","event":"view","device":{"id":""}}`,
      `{"time":500,"user":"eve","event":"view","device":{"id":true}}`,
      `{"time":100,"user":"ann","event":"login","device":{"id":7.0}}`,
    ]
    options = "{usual} --clock-field device.id --quorum {each(3, Int.max_value())}"
    expect run_command(options, input: lines(log)) == CommandResult {
      stdout: record_of("ann", 100, 100, timed_out, [log[5]])
        + record_of("eve", 500, 500, left_open, [log[4]])
        + record_of("dee", 600, 600, left_open, [log[3]])
        + record_of("cy", 700, 700, left_open, [log[2]])
        + record_of("bob", 800, 800, left_open, [log[1]])
        + record_of("ann", 900, 900, left_open, [log[0]]),
      stderr: lines([
        too_few_clocks,
        `sessionize: clock "7" may be fast: line 6 was 800s behind line 1`,
      ]),
    }
  })
}

test "a skipped line gives no clock, and a log with no events needs none" with scenarios {
  with_tool(() => {
    options = "{usual} --quorum 2 --shift bob=9000y"
    skipped = each(`{"user":"bob"}`, `{"time":1,"user":"bob"}`)
    message = run_command(usual + " --shift bob=9000y", input: skipped).stderr
    expect run_command(options) == CommandResult {}
    expect run_command(options, input: skipped) == CommandResult { exit_code: 1, stderr: message }
    expect run_command(options, input: lines([skipped, login])).stderr
      == message + lines([too_few_clocks])
  })
}

test "the clock that may be fast is named as JSON, and ties go to the first lines" with scenarios {
  with_tool(() => {
    clock = each(`""`, `"a\"\n\\"`, `"Jos\udce9"`)
    log = [
      `{"time":100,"user":"ann","host":` + clock + "}",
      `{"time":100,"user":"ann","host":"b"}`,
      `{"time":95,"user":"ann","host":"b"}`,
      `{"time":94.999999,"user":"ann","host":"c"}`,
      `{"time":94.999999,"user":"ann","host":"c"}`,
    ]
    expect run_command("{by_host} --quorum 3", input: log[..3].join("\n")).stderr
      == lines([too_few_clocks])
    result = run_command("{by_host} --quorum 3", input: log.join("\n"))
    expect result.exit_code == 0
    expect result.stderr
      == "sessionize: clock {clock} may be fast: line 4 was 5.000001s behind line 1\n"
  })
}
