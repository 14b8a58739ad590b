// The options, lines and records that the tests of the whole command share.
import json
import server/scenarios { CommandResult, run_command }

const conditions = `--start 'event = "login"' --end 'event = "logout"'`
pub const usual = conditions + " --idle 60s --skew 5s --late late"
pub const keeping = usual + " --skipped skipped"

pub const login = `{"time":10,"user":"ann","event":"login"}`
pub const logout = `{"time":20.5,"user":"ann","event":"logout"}`
pub const delayed = `{"time":18,"user":"ann","event":"search"}`
pub const too_late = `{"time":15,"user":"ann","event":"view"}`
pub const stray = `{"time":90,"user":"b\"ob","event":"view"}`

pub fn lines(texts: [Str]) -> Text { texts.map(text => "{text}\n").join("") }

pub fn sample_log() -> Text { lines([login, logout, delayed, "", too_late, stray]) }

pub fn ann_session() -> Text {
  `{"user":"ann","start":"1970-01-01T00:00:10.000Z","end":"1970-01-01T00:00:20.500Z",`
    + `"duration_seconds":10.5,"start_reason":"start_condition","end_reason":"end_condition",`
    + `"event_count":3,"events":[`
    + "{login},{delayed},{logout}]}\n"
}

pub fn bob_session() -> Text {
  `{"user":"b\"ob","start":"1970-01-01T00:01:30.000Z","end":"1970-01-01T00:01:30.000Z",`
    + `"duration_seconds":0,"start_reason":"activity","end_reason":"end_of_input",`
    + `"event_count":1,"events":[`
    + "{stray}]}\n"
}

pub fn late_record() -> Text {
  `{"line":5,"user":"ann","time":"1970-01-01T00:00:15.000Z","behind_seconds":5.5,"behind_line":2,`
    + `"event":`
    + "{too_late}}\n"
}

// The reasons why a session starts and ends.
pub const login_to_logout = ("start_condition", "end_condition")
pub const left_open = ("activity", "end_of_input")
pub const left_logged_in = ("start_condition", "end_of_input")
pub const timed_out = ("start_condition", "idle_timeout")

// The record of a session whose times are these seconds since 1970.
pub fn record_of(user: Str, start: Int, end: Int, reasons: (Str, Str), events: [Str]) -> Text {
  "\{\"user\":\"{user}\","
    + "\"start\":\"{Moment.from_seconds(start)}\",\"end\":\"{Moment.from_seconds(end)}\","
    + "\"duration_seconds\":{end - start},"
    + "\"start_reason\":\"{reasons.0}\",\"end_reason\":\"{reasons.1}\","
    + "\"event_count\":{events.size},\"events\":[{events.join(",")}]}\n"
}

// Runs the tool on events of one user, ten seconds apart, which have these other fields. Describes
// each session by its start reason, its events' times and its end reason.
pub fn sessions_of(start: Str, end: Str, fields: [Str]) -> List<Text> {
  var log = ""
  for index, others in fields {
    comma = if others.is_empty() { "" } else { "," }
    log.add("\{\"time\":{10 * (index + 1)},\"user\":\"ann\"{comma}{others}}\n")
  }

  options = "--start '{start}' --end '{end}' --idle 30m --skew 5s --late late"
  result = run_command(options, input: log)
  expect result.exit_code == 0 and result.stderr == ""
  result.stdout.lines().map(line => {
    record = json.parse(line)
    times = record.at("events").items().map(event => event.at("time").int())
    "{record.at("start_reason").text()} {times} {record.at("end_reason").text()}"
  })
}

pub fn object_of(names: [Text]) -> Text {
  "\{" + names.map(name => "\"{name}\":null").join(",") + "}"
}

// Every way to choose some of the names, from none to all.
pub fn choices_of(names: [Text]) -> List<List<Text>> {
  var choices: List<List<Text>> = [[]]
  for name in names { choices.append(choices.map(chosen => chosen + [name])) }
  choices
}

// A late record's members.
pub const six_names: List<Text> = ["behind_line", "behind_seconds", "event", "line", "time", "user"]

pub const no_user_record = `{"line":2,"reason":"it has no \"user\"","text":"{\"time\":11}"}`

// Groups the file of skipped lines as a log, with a session for each record.
pub fn regroup_skipped() -> CommandResult {
  fields = "--user-field reason --time-field line"
  run_command("skipped {fields} --start false --end true --idle 1s --skew 0s --late late2")
}

// The session that `regroup_skipped` makes of a record.
pub fn regrouped(record: Str) -> Text {
  document = json.parse(record)
  reason = document.at("reason").json()
  line = document.at("line").int()
  record_of(reason[1..reason.size - 1], line, line, ("activity", "end_condition"), [record])
}

// A run that wouldn't replace a file. The heading is the file's option, or `may_be_piped_log`.
pub fn refusal(heading: Str, problem: Str) -> CommandResult {
  message = "{heading}: {problem}, so remove it or choose another"
  CommandResult { exit_code: 2, stderr: "sessionize: {message}\n" }
}

pub const may_be_piped_log = "--skipped may be the log that's piped in"

// Each kind of line, with the reason why it's skipped, if it is. That needs `--shift eve=9000y`.
pub table Sample | text: Text                     | reason: Text {
  event          | `{"time":100,"user":"ann"}`    | ""
  earlier        | `{"time":1,"user":"bob"}`      | ""
  blank          | ""                             | ""
  prose          | `disk "c:\" is full`           | "it isn't JSON in UTF-8"
  list           | "[1, 2]"                       | "it isn't a JSON object"
  no_user        | `{"time":1,"user":""}`         | `it has no "user"`
  bad_user       | `{"time":1,"user":true}`       | `its "user" isn't a text or a number`
  no_time        | `{"user":"ann"}`               | `it has no "time"`
  bad_time       | `{"time":"noon","user":"ann"}` | `its "time" isn't a time such as 2027-01-07T09:30:00Z, or seconds since 1970`
  shifted        | `{"time":1,"user":"eve"}`      | `--shift moves its "time" outside the years 0 to 9999`
}
