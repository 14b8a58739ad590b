// Which ids are one user, and which are no user.
import json
import server/scenarios { CommandResult, read_file, run_command }
import ../condition
import ../main { with_tool }
import ./helpers { left_open, lines, login, login_to_logout, logout, record_of, sessions_of, usual }

// ## Texts

// Python logs a name that isn't UTF-8 in this way. These are José and Josè, from Latin-1.
test "ids that differ only in half a character are different users" with scenarios {
  with_tool(() => {
    log = [
      `{"time":1,"user":"Jos\udce9","event":"login"}`,
      `{"time":2,"user":"Jos\udce8","event":"logout"}`,
    ]
    records = run_command(usual, input: lines(log)).stdout.lines().map(line => json.parse(line))
    expect records.map(record => (record.at("user").json(), record.at("end_reason").text()))
      == [(`"Jos\udce8"`, "end_condition"), (`"Jos\udce9"`, "end_of_input")]

    expect sessions_of("from != to", "false", [`"from":"Jos\udce9","to":"Jos\udce8"`])
      == ["start_condition [10] end_of_input"]
  })
}

// Ways to write one UTF-16 unit in JSON. Two of the halves make a character if they're in order.
const unit_spellings: List<(Text, Text)> = [
  ("a", `\u0061`),
  ("A", `\u0041`),
  ("é", `\u00e9`),
  (`\"`, `\u0022`),
  (`\\`, `\u005c`),
  (`\n`, `\u000a`),
  (`\ud83d`, `\uD83D`),
  (`\ud83e`, `\uD83E`),
  (`\ude00`, `\uDE00`),
  ("\u{fffd}", `\ufffd`),
]

// Every id of up to two of those units, as two JSON strings that are spelled differently.
fn every_id() -> List<(Text, Text)> {
  pairs = unit_spellings.flat_map(a => unit_spellings.map(b => (a.0 + b.0, a.1 + b.1)))
  ([("", "")] + unit_spellings + pairs).map(id => ("\"{id.0}\"", "\"{id.1}\""))
}

test "each id is one user however it's spelled, and no other id is that user" with scenarios {
  with_tool(() => {
    ids = every_id().filter(id => id.0 != `""`)  // That one is no user.
    logins = ids.map(id => "\{\"time\":1,\"event\":\"login\",\"user\":{id.0}}\n")
    logouts = ids.map(id => "\{\"time\":2,\"event\":\"logout\",\"user\":{id.1}}\n")
    again = ids.map(id => "\{\"time\":-9,\"user\":{id.1}}\n")
    sessions = run_command(usual, input: (logins + logouts + again).join("")).stdout.lines()
    late = (read_file("late") else "").lines()
    expect sessions.map(line => json.parse(line).at("event_count").int()) == ids.map(_ => 2)
    for records in [sessions, late] {
      expect records.map(line => json.normalize(json.parse(line).at("user").json()))
        == ids.map(id => json.normalize(id.0))
    }
  })
}

test "in a condition, each id is equal to itself and to no other" {
  equal = condition.parse("a = b")
  ids = every_id()
  for i, first in ids {
    for j, second in ids {
      event = "\{\"a\":{first.0},\"b\":{second.1}}"
      expect (event, equal.is_met_by(json.parse(event).root())) == (event, i == j)
    }
  }
}

// ## Numbers

test "a whole number is one user, however it's written" with scenarios {
  with_tool(() => {
    log = [
      `{"time":10,"user":42,"event":"login"}`,
      `{"time":11,"user":42.0}`,
      `{"time":12,"user":"42.0"}`,
      `{"time":13,"user":4.2e1}`,
      `{"time":14,"user":42.5}`,
      `{"time":15,"user":"42"}`,
      `{"time":16,"user":420e-1,"event":"logout"}`,
    ]
    expect run_command(usual, input: lines(log)) == CommandResult {
      stdout: record_of("42", 10, 16, login_to_logout, [log[0], log[1], log[3], log[5], log[6]])
        + record_of("42.0", 12, 12, left_open, [log[2]])
        + record_of("42.5", 14, 14, left_open, [log[4]]),
    }
  })
}

test "a numeric id isn't rounded, and its plain digits order the sessions" with scenarios {
  with_tool(() => {
    log = [
      `{"time":10,"user":9007199254740993.0}`,
      `{"time":10,"user":9007199254740992}`,
      `{"time":10,"user":9007199254740993}`,
      `{"time":10,"user":1.2345678E7}`,
      `{"time":10,"user":12345678}`,
      `{"time":10,"user":-0}`,
      `{"time":10,"user":0.0}`,
      `{"time":10,"user":1e400}`,
    ]
    expect run_command(usual, input: lines(log)) == CommandResult {
      stdout: record_of("0", 10, 10, left_open, [log[5], log[6]])
        + record_of("12345678", 10, 10, left_open, [log[3], log[4]])
        + record_of("1e400", 10, 10, left_open, [log[7]])
        + record_of("9007199254740992", 10, 10, left_open, [log[1]])
        + record_of("9007199254740993", 10, 10, left_open, [log[0], log[2]]),
    }
  })
}

test "a late record has the plain digits, and the event as it was written" with scenarios {
  with_tool(() => {
    log = lines([`{"time":200,"user":"cy"}`, `{"time":30,"user":7.0}`])
    expect run_command(usual, input: log).exit_code == 0
    record = `{"line":2,"user":"7","time":"1970-01-01T00:00:30.000Z","behind_seconds":170,`
      + `"behind_line":1,"event":{"time":30,"user":7.0}}`
    expect read_file("late") == lines([record])
    expect run_command("{usual} --late second late")
      == CommandResult { stdout: record_of("7", 30, 30, left_open, [record]) }
  })
}

test "a condition still tells a number from a text, though they're one user" with scenarios {
  with_tool(() => {
    log = [`{"time":10,"user":42.0}`, `{"time":20,"user":42}`, `{"time":30,"user":"42"}`]
    expect run_command(usual + ` --end 'user = "42"'`, input: lines(log))
      == CommandResult { stdout: record_of("42", 10, 30, ("activity", "end_condition"), log) }
  })
}

// ## No id

test "a visitor with an empty id is skipped, and makes nothing late" with scenarios {
  with_tool(() => {
    log = [
      `{"time":10,"user":"ann","event":"login"}`,
      `{"time":9000,"user":"","event":"view"}`,
      `{"time":20,"user":" "}`,
      `{"time":30,"user":"ann","event":"logout"}`,
    ]
    expect run_command("{usual} --idle 30m", input: lines(log)) == CommandResult {
      exit_code: 1,
      stdout: record_of("ann", 10, 30, login_to_logout, [log[0], log[3]])
        + record_of(" ", 20, 20, left_open, [log[2]]),
      stderr: "sessionize: line 2 was skipped: it has no \"user\"\n",
    }

    expect read_file("late") == ""
  })
}

type Id = ann | space | zero | empty | null | missing
type Action = login | logout | view
data Visit { id: Id, action: Action, time: u8? }

// A line with the visit's id between `before` and `after`, which spell the user field.
fn Visit.line(self, before: Str, after: Str) -> Text {
  time = if @time is some(seconds) { "\"time\":{seconds}," } else { "" }
  start = "\{{time}\"event\":\"{@action.name}\""
  id = match @id {
    :ann => `"ann"`
    :space => `" "`
    :zero => "0"
    :empty => `""`
    :null => "null"
    :missing => return "{start}}"
  }

  "{start},{before}{id}{after}}"
}

test "a line with no id has a message and no other effect" (visits: List<Visit>) with scenarios {
  with_tool(() => {
    for (field, before, after) in [
      ("user", `"user":`, ""),
      ("who.id", `"who.id":`, ""),
      ("who.id", `"who":{"id":`, "}"),
    ] {
      var log = "", events = "", messages = ""
      for index, visit in visits {
        line = visit.line(before, after)
        has_user = visit.id is :ann | :space | :zero
        is_event = has_user and visit.time is not none
        log.add("{line}\n")
        events.add(if is_event { "{line}\n" } else { "\n" })
        if is_event { continue }
        absent = if has_user { "time" } else { field }
        messages.add("sessionize: line {index + 1} was skipped: it has no \"{absent}\"\n")
      }

      options = "{usual} --user-field {field}"
      expected = run_command(options, input: events)
      expected_late = read_file("late")
      expect expected.exit_code == 0
      expect run_command(options, input: log) == CommandResult {
        exit_code: if messages.is_empty() { 0 } else { 1 },
        stdout: expected.stdout,
        stderr: messages + expected.stderr,
      }

      expect read_file("late") == expected_late
    }
  })
}
