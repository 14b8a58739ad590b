// Writes the three outputs' records, each a line of JSON. own_records.stet recognizes a late
// event's and a skipped line's by their members, so a change to those belongs there too.
import decimal
import json
import ./reorder { Late }
import ./session { Ended }

pub fn session_line(ended: Ended) -> Text {
  session = ended.session
  record = json.object()
    .raw("user", session.first().user.json)
    .put("start", session.first().time)
    .put("end", session.last().time)
    .raw("duration_seconds", seconds(session.duration()))
    .put("start_reason", if session.first().is_start { "start_condition" } else { "activity" })
    .put("end_reason", ended.reason.name)
    .put("event_count", session.events.size)
    .raw_list("events", session.events.map(event => event.json))
  record.finish() + "\n"
}

pub fn late_line(late: Late) -> Text {
  record = json.object()
    .put("line", late.event.line)
    .raw("user", late.event.user.json)
    .put("time", late.event.time)
    .raw("behind_seconds", seconds(late.behind()))
    .put("behind_line", late.log_time.line)
    .raw("event", late.event.json)
  record.finish() + "\n"
}

pub fn skipped_line(number: Int, reason: Str, line: [u8]) -> Text {
  record = json.object().put("line", number).put("reason", reason).put("text", line.utf8_lossy())
  record.finish() + "\n"
}

fn seconds(duration: Duration) -> Text {
  decimal.text(duration.micros(), 6).without_trailing_zeros()
}
