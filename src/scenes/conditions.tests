// How --start and --end find an event's fields.
import server/scenarios { CommandResult, run_command }
import ../main { with_tool }
import ./helpers { left_open, lines, login_to_logout, record_of, sessions_of, timed_out, usual }

test "a direct visit doesn't come from our own site" with scenarios {
  with_tool(() => {
    start = each(
      `referrer.host != "shop.example"`,
      `not referrer.host = "shop.example"`,
      "referrer.host = null",
    )
    expect sessions_of(start, "false", [`"referrer":{"host":"shop.example"}`, ""])
      == ["activity [10] restart", "start_condition [20] end_of_input"]
  })
}

test "a dotted field is null wherever the way to it ends" with scenarios {
  with_tool(() => {
    expect sessions_of("false", "auth.token.id = null", [
      `"auth":{"token":{"id":1}}`,
      "",
      `"auth":null`,
      `"auth":{"token":"expired"}`,
      `"auth":{"token":{"id":0}}`,
      `"auth":{"token":{}}`,
    ])
      == [
        "activity [10, 20] end_condition",
        "activity [30] end_condition",
        "activity [40] end_condition",
        "activity [50, 60] end_condition",
      ]
  })
}

test "a negated comparison holds when the parent is missing" with scenarios {
  with_tool(() => {
    expect sessions_of(`page.path not starts_with "/app"`, `device.os not in ("ios", "android")`, [
      `"page":{"path":"/app/a"},"device":{"os":"ios"}`,
      `"device":{"os":"android"}`,
      `"page":{"path":"/app/b"}`,
      `"page":{"path":"/app/c"},"device":{"os":"ios"}`,
    ])
      == [
        "activity [10] restart",
        "start_condition [20, 30] end_condition",
        "activity [40] end_of_input",
      ]
  })
}

test "through a list, != is about every object, and a written any is about one" with scenarios {
  with_tool(() => {
    expect sessions_of("errors.code != 7", "errors.any(code != 7)", [
      `"errors":[{"code":7}]`,
      `"errors":[{"code":7},{"code":8}]`,
      `"errors":[]`,
      "",
      `"errors":[{"code":8}]`,
    ])
      == [
        "activity [10, 20] end_condition",
        "start_condition [30] restart",
        "start_condition [40] restart",
        "start_condition [50] end_condition",
      ]
  })
}

test "through a list, a field is null only if no object has a value for it" with scenarios {
  with_tool(() => {
    expect sessions_of("errors.code = null", "errors.code != null", [
      `"errors":[]`,
      `"errors":[{"code":null},{}]`,
      `"errors":[{},{"code":7}]`,
    ]) == ["start_condition [10] restart", "start_condition [20, 30] end_condition"]
  })
}

test "a parent may be missing on the right of a comparison, or inside any" with scenarios {
  with_tool(() => {
    expect sessions_of("to.host != from.host", "items.any(seller.id != ^user)", [
      `"to":{"host":"a"},"from":{"host":"a"},"items":[{"seller":{"id":"ann"}}]`,
      `"to":{"host":"a"}`,
      `"to":{"host":"b"},"from":{"host":"b"},"items":[{"seller":{"id":"ann"}},{"sku":1}]`,
    ]) == ["activity [10] restart", "start_condition [20, 30] end_condition"]
  })
}

test "a dot in backticks, a text or a number isn't a step" with scenarios {
  with_tool(() => {
    expect sessions_of("`event.action` = \"a.b != c\"", "load.avg > 1.5 or job.done", [
      `"load":{"avg":1.5}`,
      `"event.action":"a.b != c"`,
      `"event":{"action":"a.b != c"},"job":{"done":true}`,
      `"load":{"avg":2}`,
    ])
      == [
        "activity [10] restart",
        "start_condition [20, 30] end_condition",
        "activity [40] end_condition",
      ]
  })
}

test "a condition finds a member whose name has a dot in it" with scenarios {
  with_tool(() => {
    end = `log.level = "fatal" or app.errors.any(http.status >= 500)`
    expect sessions_of(`event.action = "login"`, end, [
      `"event.action":"login"`,
      `"event.action":"view","event":{"action":"login"}`,
      `"log.level":"fatal"`,
      `"event":{"action":"login"}`,
      `"event.action":null,"event":{"action":"login"}`,
      `"app.errors":[{"http.status":503}]`,
    ])
      == [
        "start_condition [10, 20, 30] end_condition",
        "start_condition [40, 50, 60] end_condition",
      ]
  })
}

test "like and contains ignore case, and are false of a number" with scenarios {
  with_tool(() => {
    log = [
      `{"time":10,"user":"ann","path":"/APP/1/home"}`,
      `{"time":20,"user":"ann","path":"/app/12/home"}`,
      `{"time":30,"user":"ann","path":"/app/2/","note":"Fatal error"}`,
      `{"time":30,"user":"ann","note":7}`,
    ]
    options = usual + ` --start 'path like "/app/_/%"' --end 'note contains "FATAL"'`
    expect run_command(options, input: lines(log)) == CommandResult {
      stdout: record_of("ann", 10, 20, ("start_condition", "restart"), [log[0], log[1]])
        + record_of("ann", 30, 30, login_to_logout, [log[2]])
        + record_of("ann", 30, 30, left_open, [log[3]]),
    }
  })
}

test "only a condition goes through a list, and a number isn't a date" with scenarios {
  with_tool(() => {
    log = [
      `{"time":10,"who":{"id":"ann"},"items":[{"id":1},{"id":2}]}`,
      `{"time":20,"who":[{"id":"ann"}]}`,
      `{"time":1799312400,"who":{"id":"ann"},"tags":["vip"]}`,
    ]
    conditions = `--start 'items.id = 2' --end 'time > 2027-01-07 or tags = "vip"'`
    result = run_command("{usual} {conditions} --user-field who.id", input: lines(log))
    expect result == CommandResult {
      exit_code: 1,
      stdout: record_of("ann", 10, 10, timed_out, [log[0]])
        + record_of("ann", 1799312400, 1799312400, left_open, [log[2]]),
      stderr: lines([`sessionize: line 2 was skipped: it has no "who.id"`]),
    }
  })
}

test "curly quotes are part of a field's name" with scenarios {
  with_tool(() => {
    expect sessions_of("event = “login”", "false", [`"event":"login"`, `"event":1,"“login”":1`])
      == ["activity [10] restart", "start_condition [20] end_of_input"]
  })
}
