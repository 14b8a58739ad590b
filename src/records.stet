// The three outputs' records, each a line of JSON.
import decimal
import json { Node }
import ./reorder { Late }
import ./session { Ended }

pub fn session_line(ended: Ended) -> Text {
  session = ended.session
  record = json.object()
    .raw("user", session.first().user.json)
    .put("start", session.first().time)
    .put("end", session.last().time)
    .raw("duration_seconds", seconds(session.duration()))
    .put("start_reason", if session.first().is_start { "start_condition" } else { "activity" })
    .put("end_reason", ended.reason.name)
    .put("event_count", session.events.size)
    .raw_list("events", session.events.map(event => event.json))
  record.finish() + "\n"
}

pub fn late_line(late: Late) -> Text {
  record = json.object()
    .put("line", late.event.line)
    .raw("user", late.event.user.json)
    .put("time", late.event.time)
    .raw("behind_seconds", seconds(late.behind()))
    .put("behind_line", late.log_time.line)
    .raw("event", late.event.json)
  record.finish() + "\n"
}

pub fn skipped_line(number: Int, reason: Str, line: [u8]) -> Text {
  record = json.object().put("line", number).put("reason", reason).put("text", line.utf8_lossy())
  record.finish() + "\n"
}

// The files that a run writes, with the members of their records.
pub table Report | names: List<Text> {
  late           | ["line", "user", "time", "behind_seconds", "behind_line", "event"]
  skipped        | ["line", "reason", "text"]
}

// A report that was shared with standard error may begin with a message.
pub fn starts_report(report: Report, first_line: [u8]) -> Bool {
  first_line.starts_with("sessionize: ") or is_record(report, first_line)
}

// Returns false if no line that begins like this starts a report, however it goes on.
pub fn may_start_report(report: Report, start: [u8]) -> Bool {
  text = (start.strip_prefix("\u{feff}") else start).trim_start()
  text.is_empty() or text.starts_with("\{") or starts_report(report, start)
}

fn is_record(report: Report, line: [u8]) -> Bool {
  // The event in a record may repeat a name, and be nested to any depth.
  options = json.Options { allow_duplicates: true, keep_deeper_raw: true }
  document = json.parse_with(line, options) catch _ { return false }
  has_members_of(report, document.root())
}

// Whether it's the record of a late event or of a skipped line.
pub fn is_own_record(node: Node) -> Bool {
  // This is asked of every piped line, and the one name that both have rules most of them out.
  node.get("line") is not none and (has_members_of(:late, node) or has_members_of(:skipped, node))
}

fn has_members_of(report: Report, node: Node) -> Bool {
  node.as_object() is some(members)
    and members.count() == report.names.size
    and report.names.all(name => node.get(name) is not none)
}

fn seconds(duration: Duration) -> Text {
  decimal.text(duration.micros(), 6).without_trailing_zeros()
}
