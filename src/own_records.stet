// Recognizes what records.stet wrote to a --late or --skipped file, when the tool meets it again:
// in a file that a run would replace, or in a log that's piped in.
import json { Node }
import ./messages

// The two kinds of record, each named for its file's option.
pub table RecordKind | members: List<Text> {
  late               | ["line", "user", "time", "behind_seconds", "behind_line", "event"]
  skipped            | ["line", "reason", "text"]
}

// Whether it's the record of a late event or of a skipped line.
pub fn is_own_record(node: Node) -> Bool {
  // This is asked of every piped line, and the one name that both have rules most of them out.
  node.get("line") is not none and (has_members_of(:late, node) or has_members_of(:skipped, node))
}

// Whether a file with this first line is an earlier run's file of that kind. One that was shared
// with standard error may begin with a message.
pub fn starts_earlier_file(kind: RecordKind, first_line: [u8]) -> Bool {
  first_line.starts_with(messages.prefix) or is_record(kind, first_line)
}

// Returns false if no line that begins like this starts an earlier file, however it goes on.
pub fn may_start_earlier_file(kind: RecordKind, start: [u8]) -> Bool {
  text = (start.strip_prefix("\u{feff}") else start).trim_start()
  text.is_empty() or text.starts_with("\{") or starts_earlier_file(kind, start)
}

fn is_record(kind: RecordKind, line: [u8]) -> Bool {
  // The event in a record may repeat a name, and be nested to any depth.
  options = json.Options { allow_duplicates: true, keep_deeper_raw: true }
  document = json.parse_with(line, options) catch _ { return false }
  has_members_of(kind, document.root())
}

fn has_members_of(kind: RecordKind, node: Node) -> Bool {
  node.as_object() is some(members)
    and members.count() == kind.members.size
    and kind.members.all(name => node.get(name) is not none)
}
